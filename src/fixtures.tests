// The people and the supplier that most scenes begin with.
import server/scenarios { TestClient }
import ./details { BankDetails, Profile }
import ./people { invited }
import ./suppliers

pub const first_number = "GB82 WEST 1234 5698 7654 32"

// Ann and Bo are clerks, and Cleo is a controller. `acme` is their one supplier's id.
pub data Team { ann: TestClient, bo: TestClient, cleo: TestClient, acme: Text }

pub fn Team.new() -> Team {
  (ann, bo, cleo) = (invited("ann").0, invited("bo").0, invited("cleo", :controller).0)
  acme = add_supplier(ann, "Acme", "V-100")
  Team { ann, bo, cleo, acme }
}

pub fn bank_details(account_number: Str) -> BankDetails {
  BankDetails { holder: "Acme Ltd", bank: "Westbank", account_number }
}

pub fn add_supplier(clerk: TestClient, name: Str, vendor_number: Str) -> Text {
  clerk.send(Server.suppliers.add(Profile { name, vendor_number }, bank_details(first_number)))
}
