// What people type into forms. A form shows the message that follows each `where`.
import ../share/account_numbers

pub type Name = Text
  where not it.is_blank() and it.char_count() <= 100, "Enter a name of up to 100 characters."

pub type VendorNumber = Text
  where not it.is_blank() and it.char_count() <= 20, "Enter a vendor number of up to 20 characters."

pub data Profile { name: Name, vendor_number: VendorNumber }

pub type AccountNumber = Text
  where account_numbers.is_valid(it),
    "Check this for a typo. Enter a valid IBAN, or else the bank code and then the account number."

pub data BankDetails { holder: Name, bank: Name, account_number: AccountNumber }
