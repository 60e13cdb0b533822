// What people call things, on the page and in the server's messages.

pub fn reference(number: Int) -> Text { "CR-{number}" }

pub fn run_reference(number: Int) -> Text { "PR-{number}" }

pub fn fraud_label(number: Int, supplier_name: Str) -> Text {
  "{reference(number)}, a fraudulent request for {supplier_name}"
}

pub fn supplier_label(name: Str, vendor_number: Str) -> Text { "{name} ({vendor_number})" }
