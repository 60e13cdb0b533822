// The suppliers and the files that the scenes about payment runs begin with.
import calls
import ./details { Profile }
import ./fixtures { Team, bank_details }
import ./people { invited }
import ./runs
import ./suppliers

// Acme's first account, Birch's, and two that nobody has yet.
pub const a = "55550001"
pub const b = "55550002"
pub const x = "11110010"
pub const y = "11110011"

// One team, at work on Acme (00123) and on Birch (V-200). Each one's contract names a Dana.
pub fn acme_and_birch() -> (Team, Team) {
  team = Team {
    ann: invited("ann").0,
    bo: invited("bo").0,
    cleo: invited("cleo", :controller).0,
    acme: "",
  }

  (at_work_on(team, "Acme", "00123", a), at_work_on(team, "Birch", "V-200", b))
}

fn at_work_on(team: Team, name: Str, vendor_number: Str, account: Str) -> Team {
  id = team.ann.send(Server.suppliers.add(Profile { name, vendor_number }, bank_details(account)))
  working = Team { ..team, acme: id }
  working.add_contact(:independent(:contract), "Dana", "020 7946 {account[4..]}")
  working
}

pub const header = "Vendor number,Account,Amount"

pub fn file_of(lines: [Str]) -> Text { "{header}\n{lines.join("\n")}\n" }

pub fn upload(bytes: [u8]) -> calls.Upload<2_000_000> {
  calls.Upload { client_file_name: "run.csv", client_content_type: "text/csv", bytes }
}

// Cleo loads a file of these lines, and this returns the run's number.
pub fn load(team: Team, lines: [Str]) -> Int {
  team.cleo.send(Server.runs.load(upload(file_of(lines))))
}
