// What the history has to say about a save, for State.rules. Each thing that changed needs a new
// event of the right kind, under the right request, that names whom it's about.
import ../share/references { reference }
import ./changes
import ./history
import ./register { Register, Request, Status }
import ./state { EventKind, State, Supplier }

// One save, and a supplier that it changed. The wording has a rule of its own, which isn't proved.
pub data Save {
  before: read State,
  after: read State,
  supplier_id: Str,
  checks_wording: Bool = false,
}

pub fn Save.tells_of(self, before: Supplier?, after: Supplier?) -> Bool {
  now = after else return false
  was = before?.register else Register {}
  mention = if before is none { now.first_account.ending } else { now.profile.name }
  (before?.profile == now.profile or @has_event(:supplier, none, [mention]))
    and @tells_of_contacts(was, now.register)
    and now.register.requests.all((number, request) => match was.requests.get(number) {
      some(earlier) => @tells_of_request(now.register, number, earlier, request)
      none => @has_event(:request, number, [reference(number)])
    })
}

fn Save.tells_of_contacts(self, before: Register, after: Register) -> Bool {
  for id, now in after.contacts {
    request = if now.source is :request(number) { some(number) } else { none }
    is_told = match before.contacts.get(id) {
      some(was) => was.is_retired == now.is_retired
        or @has_event(:contact, none, ["retired", now.details.name])
      none => @has_event(:contact, request, [now.details.name, now.details.phone])
    }

    if not is_told { return false }
  }

  true
}

fn Save.tells_of_request(
  self,
  register: Register,
  number: Int,
  was: Request,
  now: Request,
) -> Bool {
  (was.status == now.status or @has_event(kind_for(now.status), number, [reference(number)]))
    and changes.new_calls(was, now).all(call => {
      phoned = register.contacts.get(call.contact) else return false
      @has_event(:call, number, [phoned.details.phone, history.wording(call.outcome)])
    })
}

pub table kind_for(status: Status) -> EventKind {
  :confirmed(_) or :disputed => :call
  :released(_, _)            => :release
  :waiting or :reopened(_)   => :hold
  :closed                    => :close
  :fraudulent                => :fraud
}

fn Save.has_event(self, kind: EventKind, request: Int?, mentions: [Str]) -> Bool {
  claim if @after.history.has_same_origin(@before.history)
      and history.has_new(@before, @after, @supplier_id, kind, request) {
    result or @checks_wording
  }

  not @after.history.all_changes(@before.history, (key, _, added) => {
    event = added?.event else return true
    not (key.0 == @supplier_id
      and event.kind == kind
      and event.request == request
      and (not @checks_wording or mentions.all(words => event.text.contains(words))))
  })
}
