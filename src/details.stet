// What people type into forms. A form shows the message that follows each `where`.
import time
import ../share/account_numbers
import ../share/phones
import ../share/references { supplier_label }

pub type Name = Text
  where not it.is_blank() and it.char_count() <= 100, "Enter a name of up to 100 characters."

pub type VendorNumber = Text
  where not it.is_blank() and it.char_count() <= 20, "Enter a vendor number of up to 20 characters."

pub data Profile { name: Name, vendor_number: VendorNumber }

pub fn Profile.label(self) -> Text { supplier_label(@name, @vendor_number) }

pub type AccountNumber = Text
  where account_numbers.is_valid(it),
    "Check this for a typo. Enter a valid IBAN, or else the bank code and then the account number."

pub data BankDetails { holder: Name, bank: Name, account_number: AccountNumber }

pub type Phone = Text where phones.is_valid(it), "Enter a phone number, such as +44 20 7946 0958."
pub type JobTitle = Text where it.char_count() <= 100, "Keep this to 100 characters."
pub type Note = Text where it.char_count() <= 2_000, "Keep this to 2,000 characters."

pub type Reason = Text
  where not it.is_blank() and it.char_count() <= 2_000, "Write a few words, up to 2,000 characters."

pub data ContactDetails { name: Name, job_title: JobTitle, phone: Phone, note: Note = "" }

pub table Channel | title: Str {
  email           | "Email"
  letter          | "Letter"
  phone           | "Phone call"
  invoice         | "Note on an invoice"
  portal          | "Supplier portal"
}

// How a request arrived. `sender` is only who it says that it's from.
pub data Arrival {
  channel: Channel,
  sender: Name,
  received: time.Date,
  is_urgent: Bool,
  note: Note,
}
