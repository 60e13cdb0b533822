// A request's status, as the page shows it.

pub table Stage | title: Str          | tone: Literal | is_open: Bool {
  disputed      | "Denied by contact" | "danger"      | true
  back_on_hold  | "Back on hold"      | "danger"      | true
  needs_call    | "Needs a call"      | "warning"     | true
  needs_release | "Needs release"     | "primary"     | true
  released      | "Released"          | "success"     | false
  closed        | "Closed"            | "muted"       | false
  fraudulent    | "Fraudulent"        | "danger"      | false
}
