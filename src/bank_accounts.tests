import server/scenarios
import ./details { Arrival, Profile }
import ./fixtures { Team, arrival, bank_details }
import ./main { play }
import ./requests
import ./suppliers

with scenarios

const secret = "20457731926819"

test "a pasted email can't give away its account number, with a thin space or a quoted line" {
  play(() => {
    team = Team()
    pasted = Arrival { ..arrival(), note: each("3192\u{202f}6819", "3192–6819", "> 3192\n> 6819") }
    entering = Server.requests.enter(team.acme, bank_details(secret), pasted, none)
    expect team.ann.send(entering) fails e and e.message.starts_with("Take the account number out")
  })
}

test "a new supplier's bank can't give away its account number" {
  play(() => {
    account = BankDetails { ..bank_details(secret), bank: "Westbank 20-45-77 31926819" }
    adding = Server.suppliers.add(Profile { name: "Birch", vendor_number: "V-200" }, account)
    expect Team().ann.send(adding) fails e and e.message.starts_with("Take the account number out")
  })
}
