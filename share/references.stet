// What people call a request.
pub fn reference(number: Int) -> Text { "CR-{number}" }
