// What holds.stet plans and saves, and why a verdict that's saved that way keeps State.rules for
// every supplier. None of this runs.
import server/backend { Tx }
import ./audit
import ./changes { Actor }
import ./history
import ./holds { Effect, Ruling }
import ./register { Request, Stamp }
import ./soundness { confirms_account, is_confirmed, is_supported, only_reopens, stays_sound }
import ./state { State, Supplier }
import ./verdicts { Verdict, is_held_though_trusted }

// ## Planning

// How a verdict may leave any one supplier.
spec fn follows(ruling: Ruling, id: Text, was: Supplier, now: Supplier) -> Bool {
  opaque

  identical(now, Supplier { ..was, register: now.register })
    and only_reopens(
      was.register,
      now.register,
      if id == ruling.supplier_id { some(ruling.number) } else { none },
    )
    and (if is_supported(was.register) { is_supported(now.register) })
    and (if ruling.verdict is :fraud { not confirms_account(now.register, ruling.number_id) })
    and every change, it in now.register.requests {
      if is_held_though_trusted(was.register, now.register, change) {
        ruling.verdict is :fraud
          and it.status == :reopened(ruling.number)
          and it.account.number_id == ruling.number_id
      }
    }
}

// The request may be given this verdict, and nothing but its status has changed.
spec fn is_given(verdict: Verdict, before: Request?, after: Request?) -> Bool {
  before is some(was)
    and after is some(now)
    and verdicts.refusal(verdict, was.status) is none
    and now.status == verdict.status
    and identical(now, Request { ..was, status: now.status })
}

pub spec fn is_effect_of(ruling: Ruling, db: State, effect: Effect) -> Bool {
  identical(db.suppliers.row(effect.after.id), some(effect.before))
    and follows(ruling, effect.after.id, effect.before, effect.after)
}

// The request's own supplier comes first, and a fraud misses none that has a change to its account.
pub spec fn is_plan(ruling: Ruling, db: State, effects: [Effect]) -> Bool {
  opaque

  own = effects.first() else return false
  own.after.id == ruling.supplier_id
    and own.before.register.requests.get(ruling.number)?.account.number_id == ruling.number_id
    and is_given(
      ruling.verdict,
      own.before.register.requests.get(ruling.number),
      own.after.register.requests.get(ruling.number),
    )
    and (every at, it in effects {
      is_effect_of(ruling, db, it) and (at == 0 or it.after.id != own.after.id)
    })
    and every id: Text, number: Int {
      if ruling.verdict is :fraud
          and db.request_at(id, number)?.account.number_id == ruling.number_id {
        any it in effects { it.after.id == id }
      }
    }
}

// ## Saving

// Only the suppliers differ, and the history has grown.
pub spec fn only_saves(before: State, after: State, by: Stamp) -> Bool {
  identical(after, State { ..before, suppliers: after.suppliers, history: after.history })
    and after.suppliers.has_same_origin(before.suppliers)
    and after.history.has_same_origin(before.history)
    and history.only_grew(before, after, by)
}

pub spec fn is_saved(before: State, after: State, effect: Effect) -> Bool {
  identical(after.suppliers.row(effect.after.id), some(effect.after))
    and logs_holds(before, after, effect.after.id, effect.before, effect.after)
}

spec fn logs_holds(before: State, after: State, id: Text, was: Supplier, now: Supplier) -> Bool {
  every change, it in now.register.requests {
    if it.status is :reopened(_) and is_confirmed(was.register, change) {
      history.has_new(before, after, id, :hold, change)
    }
  }
}

// The suppliers of the first `count` effects are saved, and no other has changed.
pub spec fn are_saved(before: State, after: State, effects: [Effect], count: Int) -> Bool {
  every id: Text {
    (any at in 0..count {
      effects[at].after.id == id and is_saved(before, after, effects[at])
    })
      or (identical(after.suppliers.row(id), before.suppliers.row(id))
        and every at in 0..count { effects[at].after.id != id })
  }
}

// ## The rules of a save

pub proof fn verdict_keeps_rules(
  ruling: Ruling,
  before: State,
  after: State,
  actor: Actor,
  effects: [Effect],
) {
  require actor.is_controller() and after.history.has_same_origin(before.history)
  require is_plan(ruling, before, effects) and are_saved(before, after, effects, effects.size)
  require history.has_new(
    before,
    after,
    ruling.supplier_id,
    audit.kind_for(ruling.verdict.status),
    ruling.number,
  )
  claim after.request_at(ruling.supplier_id, ruling.number) is some(it)
    and it.status == ruling.verdict.status
    and it.account.number_id == ruling.number_id
  claim if ruling.verdict is :fraud { not after.confirms_account(ruling.number_id) }
  claim all_keep_rules(before, after, actor)

  plan_is_followed(ruling, before, after, effects)
  prove every id: Text {
    if before.suppliers.row(id) is some(was)
        and after.suppliers.row(id) is some(now)
        and not identical(was, now) {
      keeps_rules(before, after, actor, id, was, now)
    }
  } by {
    if before.suppliers.row(id) is some(earlier)
        and after.suppliers.row(id) is some(later)
        and not identical(earlier, later) {
      supplier_keeps_rules(ruling, before, after, actor, id, earlier, later)
    }
  }
}

proof fn plan_is_followed(ruling: Ruling, before: State, after: State, effects: [Effect]) {
  require is_plan(ruling, before, effects) and are_saved(before, after, effects, effects.size)
  claim every id: Text {
    (before.suppliers.row(id) is none) == (after.suppliers.row(id) is none)
  }

  claim every id: Text {
    if before.suppliers.row(id) is some(was)
        and after.suppliers.row(id) is some(now)
        and not identical(was, now) {
      follows(ruling, id, was, now) and logs_holds(before, after, id, was, now)
    }
  }

  claim takes_effect(ruling, before, after)
}

spec fn takes_effect(ruling: Ruling, before: State, after: State) -> Bool {
  request = before.request_at(ruling.supplier_id, ruling.number)
  request?.account.number_id == ruling.number_id
    and is_given(ruling.verdict, request, after.request_at(ruling.supplier_id, ruling.number))
    and if ruling.verdict is :fraud { not after.confirms_account(ruling.number_id) }
}

proof fn supplier_keeps_rules(
  ruling: Ruling,
  before: State,
  after: State,
  actor: Actor,
  id: Text,
  was: Supplier,
  now: Supplier,
) {
  require actor.is_controller() and after.history.has_same_origin(before.history)
  require identical(before.suppliers.row(id), some(was))
    and identical(after.suppliers.row(id), some(now))
  require not identical(was, now)
    and follows(ruling, id, was, now)
    and logs_holds(before, after, id, was, now)
  require takes_effect(ruling, before, after)
  require history.has_new(
    before,
    after,
    ruling.supplier_id,
    audit.kind_for(ruling.verdict.status),
    ruling.number,
  )
  claim keeps_rules(before, after, actor, id, was, now)
}

// A mutation that saves through holds.stet claims this, and State.rules is then proved of it.
pub spec fn is_fair_save(before: State, after: State, tx: Tx) -> Bool {
  all_keep_rules(before, after, Actor { id: tx.user_id, rank: tx.role, now: tx.now })
    and only_saves(before, after, history.stamp(tx))
}

spec fn all_keep_rules(before: State, after: State, actor: Actor) -> Bool {
  (every id: Text {
    (before.suppliers.row(id) is none) == (after.suppliers.row(id) is none)
  })
    and every id: Text {
      if before.suppliers.row(id) is some(was)
          and after.suppliers.row(id) is some(now)
          and not identical(was, now) {
        keeps_rules(before, after, actor, id, was, now)
      }
    }
}

// What State.rules asks of each supplier that has changed. `if rule() returns kept { kept }` says
// that the rule is true if it returns at all, for the reason that `stays_sound` gives.
spec fn keeps_rules(
  before: State,
  after: State,
  actor: Actor,
  id: Text,
  was: Supplier,
  now: Supplier,
) -> Bool {
  (earlier, later) = (was.register, now.register)
  was.profile == now.profile
    and identical(earlier.contacts, later.contacts)
    and stays_sound(earlier, later)
    and (if state.keeps_entries(was, now) returns kept { kept })
    and (if changes.numbers_new_requests(
      earlier, later, before.last_request, after.last_request,
    ) returns kept {
      kept
    })
    and (if changes.may_change_requests(actor, earlier, later) returns kept { kept })
    and (if changes.moves_are_in_order(earlier, later) returns kept { kept })
    and (if changes.holds_have_cause(before, after, earlier, later) returns kept { kept })
    and (if changes.frauds_stop_their_accounts(after, earlier, later) returns kept { kept })
    and (if changes.calls_are_in_order(earlier, later) returns kept { kept })
    and (if audit.Save { before, after, supplier_id: id }.tells_of(was, now) returns kept { kept })
}
