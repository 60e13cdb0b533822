// The files and the steps that the scenes about payment runs use.
import calls { Seen }
import ./fixtures { Team }
import ./run_review
import ./runs { Results, RunStage }

pub const header = "Vendor number,Account,Amount"

pub fn file_of(lines: [Str]) -> Text { "{header}\n{lines.join("\n")}\n" }

pub const mixed_file = """
  Reference,amount,Vendor number,ACCOUNT
  "Inv 1, part",100.10,00123,5555-0001
  Inv 2,0.2, v-200 ,55550002
  Inv 3,7,123,55550001
  Inv 4,8,00123,55550002
  Inv 5,50,00123,55550001
  Inv 6,9,00123,12
  Inv 7,-5,V-200,55550002
  Inv 8,"1,000.00",V-200,55550002
  Inv 9,1,V-200
  """

pub fn upload(bytes: [u8]) -> calls.Upload<2_000_000> {
  calls.Upload { client_file_name: "run.csv", client_content_type: "text/csv", bytes }
}

// Cleo loads a file of these lines, and this returns the run's number.
pub fn load(team: Team, lines: [Str]) -> Int {
  team.cleo.send(Server.runs.load(upload(file_of(lines))))
}

// Each line's result and the requests that it names, in the file's order.
pub fn results(team: Team, run: Int) -> List<Text> {
  page = team.cleo.send(Server.run_review.one(run))
  (page.stopped + page.to_pay)
    .sorted_by(row => row.number)
    .map(row => "{row.result.title}{row.requests.map(it => Text(" CR-{it}")).join("")}")
}

pub fn look(team: Team, run: Int) -> Seen<Results> {
  Seen.of(team.cleo.send(Server.run_review.one(run)).results)
}

pub fn approve(team: Team, run: Int) { team.cleo.send(Server.runs.approve(look(team, run))) }

pub fn seen_stage(team: Team, run: Int) -> Seen<RunStage> {
  Seen.of(RunStage { number: run, stage: team.cleo.send(Server.run_review.one(run)).stage })
}

pub fn cancel(team: Team, run: Int) {
  team.cleo.send(Server.runs.cancel(seen_stage(team, run), "It never went."))
}
