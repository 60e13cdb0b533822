// What people type into forms. A form shows the message that follows each `where`.

pub type Name = Text
  where not it.is_blank() and it.char_count() <= 100, "Enter a name of up to 100 characters."

pub type VendorNumber = Text
  where not it.is_blank() and it.char_count() <= 20, "Enter a vendor number of up to 20 characters."

pub data Profile { name: Name, vendor_number: VendorNumber }
