import test_tabs { css }
import unicode
import server/scenarios
import ./details { Arrival, Profile }
import ./fixtures { Team, acme_and_birch, arrival, bank_details, person }
import ./main { play }
import ./requests
import ./run_fixtures
import ./suppliers

with scenarios

const secret = "20457731926819"

test "a request's note can't give away its account number" {
  play(() => {
    team = Team()
    pasted = Arrival { ..arrival(), note: "Sort code 20-45-77, account 3192 6819" }
    entering = Server.requests.enter(team.supplier_id, bank_details(secret), pasted, none)
    expect team.ann.send(entering) fails e and e.message.starts_with("Take the account number out")
  })
}

test "an account number can't hide in a request's sender, holder, bank or contact, or across lines" {
  play(() => {
    team = Team()
    var asked_for = bank_details(secret), arrived = arrival()
    var named = person("Mal", "07700 900666")
    match each(0..7) {
      0 => arrived.note = "Our new account is 20-45-77 3192\r\n6819."
      1 => arrived.sender = "Mal, about 31926819"
      2 => asked_for.holder = "Acme 31926819"
      3 => asked_for.bank = "Westbank 20-45-77 31926819"
      4 => named.name = "Mal 31926819"
      5 => named.job_title = "Account 31926819"
      else => named.note = "Under 31926819 in the letter"
    }

    entering = Server.requests.enter(team.supplier_id, asked_for, arrived, named)
    expect team.ann.send(entering) fails e and e.message.starts_with("Take the account number out")
  })
}

test "a pasted email can't give away its account number, with a thin space or a quoted line" {
  play(() => {
    team = Team()
    pasted = Arrival { ..arrival(), note: each("3192\u{202f}6819", "3192–6819", "> 3192\n> 6819") }
    entering = Server.requests.enter(team.supplier_id, bank_details(secret), pasted, none)
    expect team.ann.send(entering) fails e and e.message.starts_with("Take the account number out")
  })
}

test "a new supplier's bank can't give away its account number" {
  play(() => {
    account = BankDetails { ..bank_details(secret), bank: "Westbank 20-45-77 31926819" }
    adding = Server.suppliers.add(Profile { name: "Birch", vendor_number: "V-200" }, account)
    expect Team().ann.send(adding) fails e and e.message.starts_with("Take the account number out")
  })
}

test "an IBAN with 00, 01 or 99 is refused in both forms, and is unreadable in a run"
    with test_tabs {
  (wrong, right) = each(
    ("GB99 WEST 1234 5698 7600 82", "GB02 WEST 1234 5698 7600 82"),
    ("GB00 WEST 1234 5698 7610 88", "GB97 WEST 1234 5698 7610 88"),
    ("GB01 WEST 1234 5698 7610 70", "GB98 WEST 1234 5698 7610 70"),
  )
  play(() => {
    team = acme_and_birch().0
    requesting = team.ann.open_tab("/new-request?supplier={team.supplier_id}")
    requesting.type("Who it says it's from", "Dana")
    adding = team.ann.open_tab("/suppliers")
    adding.click("New supplier")
    adding.type("Name", "Cedar")
    adding.type("Number in your ledger", "V-20")
    for (tab, button) in [(requesting, "Enter and hold payments"), (adding, "Add supplier")] {
      fixtures.fill_account(tab, wrong)
      tab.click(button)
      expect tab.has_text(css("main"), "Check this for a typo.")
      fixtures.fill_account(tab, right)
      tab.click(button)
    }

    expect requesting.address() == "/requests/1" and adding.texts(css("h1")) == ["Cedar"]
    run = run_fixtures.load(team, ["V-20,{wrong},5", "V-20,{right},5"])
    expect run_fixtures.results(team, run) == ["Unreadable", "Pay"]
  })
}

// Every text that's typed beside an account number, in either form.
type TextField =
  | first_holder
  | first_bank
  | holder
  | bank
  | sender
  | message
  | name
  | job_title
  | note

fn submit(team: Team, field: TextField, text: Str, number: Str) {
  var account = bank_details(number), arrived = arrival(), named = person("Mal", "07700 900666")
  match field {
    :first_holder | :holder => account.holder = text
    :first_bank | :bank => account.bank = text
    :sender => arrived.sender = text
    :message => arrived.note = text
    :name => named.name = text
    :job_title => named.job_title = text
    :note => named.note = text
  }

  if field is :first_holder | :first_bank {
    _ = team.ann.send(
      Server.suppliers.add(Profile { name: "Birch", vendor_number: field.name }, account)
    )
  } else {
    _ = team.ann.send(Server.requests.enter(team.supplier_id, account, arrived, named))
  }
}

// The digits with these characters between them, in turn.
fn spread_out(digits: Str, gaps: [Char]) -> Text {
  var text = ""
  for at, digit in digits.bytes { text.add("{Char(digit)}{gaps[at % gaps.size]}") }
  text
}

test "a text is refused if it has an account's last eight digits, whatever is between them" (
  drawn: List<Char>,
) {
  gaps = drawn.filter(char => not unicode.is_letter(char) and not unicode.is_digit(char)) + [' ']
  play(() => {
    team = Team()
    for field in TextField.all {
      number: Text = "{secret}{Int(field)}"
      expect submit(team, field, spread_out(number[number.size - 8..], gaps), number) fails e
        and e.message.starts_with("Take the account number out")
      submit(team, field, spread_out(number[number.size - 7..], gaps), number)
    }
  })
}
