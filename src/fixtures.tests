// The people and the suppliers that scenes begin with.
import calls { Edit, Seen }
import test_tabs { BrowserTab }
import time
import server/scenarios { TestClient }
import ../share/cases { Case }
import ./activity { Entry }
import ./details { Arrival, BankDetails, ContactDetails, Profile }
import ./people { invited }
import ./suppliers
import ./contacts
import ./directory
import ./register { Outcome, Source }
import ./requests
import ./callbacks
import ./decisions
import ./review
import ./verdicts { Verdict }

// Acme's first account, Birch's, and two that nobody has yet.
pub const acmes_account = "55550001"
pub const birchs_account = "55550002"
pub const x = "11110010"
pub const y = "11110011"

pub const iban = "GB82 WEST 1234 5698 7654 32"

// Ann and Bo are clerks, and Cleo is a controller. Their steps are about one supplier.
pub data Team { ann: TestClient, bo: TestClient, cleo: TestClient, supplier_id: Text }

// The team at work on Acme (00123). Its contract names Dana, who is contact 0.
pub fn Team.new(first_account: Str = acmes_account) -> Team {
  (ann, bo, cleo) = (invited("ann").0, invited("bo").0, invited("cleo", :controller).0)
  acme = Team { ann, bo, cleo, supplier_id: add_supplier(ann, "Acme", "00123", first_account) }
  acme.add_contact(:independent(:contract), "Dana", "020 7946 0001")
  acme
}

// The same team at work on Birch (V-200). Its contract names a Dana too.
pub fn Team.with_birch(self) -> Team {
  birch = @with_supplier("Birch", "V-200", birchs_account)
  birch.add_contact(:independent(:contract), "Dana", "020 7946 0100")
  birch
}

pub fn acme_and_birch() -> (Team, Team) {
  acme = Team()
  birch = acme.with_birch()
  (acme, birch)
}

// The same team at work on a new supplier, which has no contacts.
pub fn Team.with_supplier(self, name: Str, vendor_number: Str, account: Str = iban) -> Team {
  Team { ..self, supplier_id: add_supplier(@ann, name, vendor_number, account) }
}

pub fn add_supplier(clerk: TestClient, name: Str, vendor_number: Str, account: Str = iban) -> Text {
  clerk.send(Server.suppliers.add(Profile { name, vendor_number }, bank_details(account)))
}

pub fn bank_details(account_number: Str) -> BankDetails {
  BankDetails { holder: "Acme Ltd", bank: "Westbank", account_number }
}

pub fn person(name: Str, phone: Str) -> ContactDetails {
  ContactDetails { name, job_title: "Accounts", phone, note: "Page 4" }
}

pub fn arrival(received: Str = "2027-02-26") -> Arrival {
  day = time.Date.parse(received) else panic("not a date")
  Arrival {
    channel: :email,
    sender: "billing@supplier_id.example",
    received: day,
    is_urgent: false,
    note: "",
  }
}

pub fn Team.rename(self, name: Str) {
  was = @ann.send(Server.suppliers.one(@supplier_id)).profile
  _ = @ann.send(Server.suppliers.rename(@supplier_id, Edit.of(was, Profile { ..was, name })))
}

pub fn Team.add_contact(self, source: Source, name: Str, phone: Str) {
  @ann.send(Server.contacts.add(@supplier_id, source, person(name, phone)))
}

// Ann enters a request, and this returns its number.
pub fn Team.enter(self, account_number: Str, contact: ContactDetails? = none) -> Int {
  @ann.send(Server.requests.enter(@supplier_id, bank_details(account_number), arrival(), contact))
}

pub fn Team.safe_names(self) -> List<Text> {
  listed = @bo.send(Server.directory.of_supplier(@supplier_id)).contacts
  listed.filter(contact => contact.standing is :safe).map(contact => Text(contact.details.name))
}

// Bo phones a contact, who reads out this account number.
pub fn Team.phone(self, request: Int, contact: Int, heard: Str) -> Outcome {
  @bo.send(Server.callbacks.record(request, contact, :read_out(heard), ""))
}

pub fn Team.case(self, request: Int) -> Case { @cleo.send(Server.review.of_request(request)).case }

pub fn Team.release(self, request: Int, note: Str = "") {
  @cleo.send(Server.decisions.release(Seen.of(@case(request)), note))
}

pub fn Team.rule(self, request: Int, verdict: Verdict) {
  @cleo.send(Server.decisions.rule_against(Seen.of(@case(request)), verdict, "The bank told us."))
}

// Takes a change through all three steps.
pub fn Team.complete(
  self,
  account_number: Str,
  confirmed_by: Int,
  contact: ContactDetails? = none,
) {
  request = @enter(account_number, contact)
  expect @phone(request, confirmed_by, account_number) is :confirmed
  @release(request)
}

// Up to three released changes, each of which relies on the one before. Dana confirms CR-1, which
// brings Mal. Mal confirms CR-2, which brings Nia. Nia confirms CR-3. The last one brings nobody.
pub fn Team.with_changes(count: Int) -> Team {
  team = Team()
  brought = [person("Mal", "07700 900666"), person("Nia", "07700 900777")]
  for at in 0..count {
    team.complete("{at + 1}".repeat(8), at, brought[..count - 1].get(at))
  }

  team
}

// Acme's CR-1 and CR-2 and Birch's CR-3 ask for one account. CR-3 brings Mal, who confirms CR-4.
pub fn one_account_three_times() -> (Team, Team) {
  (acme, birch) = acme_and_birch()
  acme.complete("11110010", 0)
  acme.complete("11110010", 0)
  _ = birch.phone(birch.enter("11110010", person("Mal", "07700 900666")), 0, "11110010")
  birch.release(3, note: "They share a factor.")
  birch.complete("11110011", 1)
  (acme, birch)
}

pub fn Team.account_on_record(self) -> Text {
  @cleo.send(Server.suppliers.one(@supplier_id)).account.number
}

// Follows Activity's "Older" from this cursor to the end.
pub fn pages_from(reader: TestClient, take cursor: Text?) -> List<List<Entry>> {
  var pages = List<List<Entry>>()
  loop {
    page = reader.send(Server.activity.all(cursor))
    pages.push(page.entries)
    cursor = page.next else return pages
  }
}

pub fn fill_account(tab: BrowserTab, account_number: Str) {
  tab.type("Account holder", "Acme Ltd")
  tab.type("Bank", "Westbank")
  tab.type("IBAN, or bank code and account number", account_number)
}
