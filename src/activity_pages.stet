// Cuts a page from two lists that are each newest first: the register's events and the runs' steps.
// They share no order but the clock's, which can stand still or be set back. So each list keeps its
// own order, and a cursor has a place in both.
import ./access { HistoryRow, StepRow }
import ./run_steps { Order }

pub type Row = event(HistoryRow) | step(StepRow)

// What's left is the event with this id and those before it, and the steps below this order. The id
// is "" once there are no more events.
pub data Cursor { event: Text, steps_below: Order }

pub fn Cursor.text(self) -> Text {
  (ms, number, position) = @steps_below
  "{@event}_{ms}_{number}_{position}"
}

pub fn Cursor.read(text: Str) -> Cursor? {
  [event, ms, number, position] = text.split('_').list() else return none
  Cursor { event, steps_below: (try ms.to_int(), try number.to_int(), try position.to_int()) }
}

pub data Page { rows: List<Row>, next: Cursor? }

// Both lists begin at the cursor, and need just their first `size + 1` rows. `steps_below` is the
// cursor's, or none for the newest page.
pub fn cut(events: [HistoryRow], steps: [StepRow], steps_below: Order?, size: Size) -> Page {
  spec shown_events = events_of(result.rows)
  spec shown_steps = steps_of(result.rows)
  claim result.rows.size == min(size, events.size + steps.size)
  claim (result.next is none) == (events.size + steps.size <= size)
  claim shown_events.size <= events.size and shown_events == events[..shown_events.size]
  claim shown_steps.size <= steps.size and shown_steps == steps[..shown_steps.size]

  // The next cursor leaves just the rows that this page didn't show, and none of an earlier page's.
  claim if result.next is some(next) and are_in_order(events, steps, steps_below) {
    (every i in 0..events.size { (events[i].0.1 <= next.event) == (i >= shown_events.size) })
      and (every i in 0..steps.size { (steps[i].0 < next.steps_below) == (i >= shown_steps.size) })
      and (if steps_below is some(bound) { next.steps_below <= bound })
  }

  var rows = List<Row>(), next_event = 0, next_step = 0
  var lowest = steps_below else (Int.max_value(), 0, 0)
  while next_event < events.size or next_step < steps.size {
    invariant 0 <= next_event <= events.size and 0 <= next_step <= steps.size
    invariant rows.size == next_event + next_step and rows.size <= size
    invariant events_of(rows) == events[..next_event] and steps_of(rows) == steps[..next_step]
    invariant if are_in_order(events, steps, steps_below) {
      (every i in 0..steps.size { (steps[i].0 < lowest) == (i >= next_step) })
        and (if steps_below is some(bound) { lowest <= bound })
    }

    if rows.size == size {
      event = if events.get(next_event) is some(((_, id), _)) { id } else { "" }
      return Page { rows, next: Cursor { event, steps_below: lowest } }
    }

    if next_event == events.size
        or (next_step < steps.size and steps[next_step].0 >= order_of(events[next_event])) {
      rows.push(:step(steps[next_step]))
      lowest = steps[next_step].0
      next_step += 1
    } else {
      rows.push(:event(events[next_event]))

      // This keeps a step that's taken meanwhile off the older pages.
      if order_of(events[next_event]) < lowest { lowest = order_of(events[next_event]) }
      next_event += 1
    }
  }

  Page { rows, next: none }
}

// An event goes below the steps of its instant.
fn order_of(event: HistoryRow) -> Order { (event.1.stamp.at.ms(), 0, 0) }

// ## For proofs

spec fn events_of(rows: [Row]) -> [HistoryRow] {
  rows.filter_map(row => if row is :event(it) { some(it) } else { none })
}

spec fn steps_of(rows: [Row]) -> [StepRow] {
  rows.filter_map(row => if row is :step(it) { some(it) } else { none })
}

// This is how the store gives them.
spec fn are_in_order(events: [HistoryRow], steps: [StepRow], steps_below: Order?) -> Bool {
  (every i in 0..events.size {
    events[i].0.1 > "" and every j in 0..i { events[j].0.1 > events[i].0.1 }
  })
    and every i in 0..steps.size {
      steps[i].0 < (steps_below else (Int.max_value(), 0, 0))
        and every j in 0..i { steps[j].0 > steps[i].0 }
    }
}
