import server/backend
import server/private_rows { Private }
import ./ledger_files { Content, Payment }
import ./details { Profile }
import ./register { Register, call_to, request_by, stamp }
import ./run_lines
import ./state { Event, EventKind, Logged }
import ./suppliers

// Acme's CR-1 and CR-2 both ask for 11110010, and these decisions were made in the same instant.
fn register_after(decisions: [(EventKind, Int)]) -> State {
  var db = State {}, register = Register {}
  register.requests[1] = request_by("ann", :fraudulent)
  register.requests[2] = request_by("ann", :released(call_to(0), stamp("cleo")))
  account = register.requests[1].account
  db.numbers.insert(account.number_id, Private("controllers", Text("11110010")))
  profile = Profile { name: "Acme", vendor_number: "V-1" }
  db.suppliers.insert("acme", Supplier { id: "acme", profile, first_account: account, register })
  for at, (kind, request) in decisions {
    event = Event { kind, text: "", request }
    db.history.insert(("acme", "{at}"), Logged { event, stamp: stamp("cleo") })
  }

  db
}

fn finding_after(decisions: [(EventKind, Int)], vendor_number: Str = "V-1") -> Finding {
  content = Content.payment(Payment { vendor_number, account: "11110010", amount: 1 })
  finding(register_after(decisions), backend.fake_user("cleo"), Line {
    number: 2,
    row: "",
    content,
  })
}

// A verdict used not to hold the other changes to its account, and such data is still on file.
test "a change that an earlier verdict left released doesn't clear the fraud's account" {
  expect finding_after([(:release, 2), (:fraud, 1)]) == :fraud([1])
  expect finding_after([(:release, 2), (:fraud, 1), (:note, 2)]) == :fraud([1])
}

test "a release after the verdict clears a fraud's account, even in the same instant" {
  expect finding_after([(:fraud, 1), (:release, 2)]) is :pay(_)
  expect finding_after([(:release, 2), (:fraud, 1), (:hold, 2), (:release, 2)]) is :pay(_)
  expect finding_after([(:fraud, 1), (:release, 2), (:note, 1)]) is :pay(_)
}

test "a release clears a fraud's account only for its own supplier" {
  other = each(Text("V-2"), Text(""), "V".repeat(100_000))
  expect finding_after([(:fraud, 1), (:release, 2)], other) == :fraud([1])
}

// Check digits of 00, 01 and 99 used to be accepted, and such data is still on file.
test "a saved account with impossible check digits stays on record, but no run pays it" {
  (iban, cleo) = (Text("GB99WEST12345698760082"), backend.fake_user("cleo"))
  var db = register_after([(:fraud, 1), (:release, 2)])
  db.numbers.put("n", Private("controllers", iban))
  expect suppliers.one(cleo, db, "acme").change_in_force == 2
  fresh = ledger_files.read("Vendor number,Account,Amount\nV-1,{iban},1").lines[0]
  saved = Line {
    ..fresh,
    content: :payment(Payment { vendor_number: "V-1", account: iban, amount: 1 }),
  }

  line = each(copy fresh, copy saved)
  expect finding(db, cleo, line) is :unreadable
  expect run_lines.row(db, cleo, line, :unreadable).why.starts_with("Its account isn't valid.")
}
