// The open requests, and whose turn it is on each.
import server/backend { User }
import ../share/cases { Warning }
import ./access
import ./register { Request }
import ./requests { RequestRow }
import ./review
import ./state { State }
import ./warnings

pub data Waiting {
  request: RequestRow,
  since: Moment,
  warnings: List<Warning>,
  has_nobody_to_phone: Bool,
}

pub data Queue {
  supplier_count: Int,
  on_hold_count: Int,
  mine: List<Waiting> = [],
  others: List<Waiting> = [],
}

export query open(user: User, db: State) -> Queue {
  on_hold = access.suppliers_on_hold(db)
  var queue = Queue { supplier_count: access.supplier_count(db, user), on_hold_count: on_hold.size }
  for supplier in on_hold {
    for number, request in supplier.register.requests {
      if not request.status.is_open() { continue }
      waiting = Waiting {
        request: requests.row(db, supplier, number, request),
        since: request.entered.at,
        warnings: warnings.of_request(db, user, supplier, number),
        has_nobody_to_phone: request.status.needs_call()
          and not supplier.register.has_someone_to_confirm(number),
      }

      if is_turn_of(user, request) { queue.mine.push(waiting) } else { queue.others.push(waiting) }
    }
  }

  queue.mine.sort_by(priority)
  queue.others.sort_by(priority)
  queue
}

fn is_turn_of(user: User, request: Request) -> Bool {
  options = review.options_for(user, request)
  match request.status {
    :confirmed(_) => options.may_release
    :disputed => not options.verdicts.is_empty()
    else => options.may_call
  }
}

// Those that point to a fraud come first, and then the oldest.
fn priority(waiting: Waiting) -> (Bool, Int) {
  (waiting.request.stage is not (:disputed | :back_on_hold), waiting.request.number)
}
