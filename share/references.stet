// What people call a request.
pub fn reference(number: Int) -> Text { "CR-{number}" }

// What people call a payment run.
pub fn run_reference(number: Int) -> Text { "PR-{number}" }
