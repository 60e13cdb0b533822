import ./register { Stamp }
import ./run_steps { Step }
import ./state { Event, Logged }

type Instant = Int where 0 <= it < 6
type PageSize = Int where 1 <= it <= 4

// Something that's done, and what the clock said. There are few instants, so many are tied.
data Doing { is_step: Bool, ms: Instant }

// Each row is numbered by when it was really done.
fn rows_of(doings: [Doing]) -> List<Row> {
  List.filled_by(doings.size, i => {
    stamp = Stamp { by: "cleo", at: Moment.epoch() + Duration.from_ms(doings[i].ms) }
    if doings[i].is_step {
      Row.step(((Int(doings[i].ms), i + 1, 0), Step { deed: :loaded(1), stamp }))
    } else {
      logged = Logged { event: Event { kind: :note, text: "" }, stamp }
      Row.event((("acme", i.zero_pad(6)), logged))
    }
  })
}

fn events_in(rows: [Row]) -> List<HistoryRow> {
  rows.filter_map(row => if row is :event(it) { some(copy it) } else { none })
}

fn steps_in(rows: [Row]) -> List<StepRow> {
  rows.filter_map(row => if row is :step(it) { some(copy it) } else { none })
}

// Does what the store does for a page.
fn page_of(saved: [Row], cursor: Cursor?, size: PageSize) -> Page {
  var events = events_in(saved).reversed(), steps = steps_in(saved).sorted_by(it => it.0).reversed()
  if cursor is some(start) {
    events.retain(it => it.0.1 <= start.event)
    steps.retain(it => it.0 < start.steps_below)
  }

  events.truncate(size + 1)
  steps.truncate(size + 1)
  cut(events, steps, cursor?.steps_below, size)
}

// Follows every page. The first is read when `known` rows are saved, and one more is for each
// other.
fn read_through(rows: [Row], known: Int, size: PageSize) -> List<Row> {
  var shown = List<Row>(), cursor: Cursor? = none, count = known
  loop {
    page = page_of(rows[..min(count, rows.size)], cursor, size)
    expect cursor is none or not page.rows.is_empty()
    shown.extend(page.rows)
    next = page.next else return shown
    expect page.rows.size == size
    cursor = Cursor.read(next.text()) else panic("a cursor reads back")
    count += 1
  }
}

test "the pages have every row once, by time" (doings: List<Doing>, size: PageSize) {
  in_time = doings.sorted_by(it => it.ms)
  rows = rows_of(in_time)
  positions = List.filled_by(rows.size, i => i).sorted_by(i => (in_time[i].ms, in_time[i].is_step))
  expect read_through(rows, rows.size, size) == positions.reversed().map(i => copy rows[i])
}

test "whatever the clock does, what's done meanwhile skips, repeats and moves nothing" (
  before: List<Doing>,
  meanwhile: List<Doing>,
  size: PageSize,
) {
  rows = rows_of(before + meanwhile)
  known = rows[..before.size]
  shown = read_through(rows, known.size, size)
  expect shown.all(row => shown.count(it => it == row) == 1)
  expect shown.filter(row => known.has(row)) == read_through(known, known.size, size)
  expect events_in(shown) == events_in(known).reversed()
  expect steps_in(known).all(it => shown.has(:step(it)))
}

test "what's done later stays off the older pages" (doings: List<Doing>, size: PageSize) {
  rows = rows_of(doings.sorted_by(it => it.ms))
  known = doings.count(it => it.ms < 3)
  expect read_through(rows, known, size) == read_through(rows[..known], known, size)
}

expect Cursor.read(each("", "a", "a_1_2", "a_1_2_x", "a_1_2_3_4")) is none
expect Cursor.read("_-5_0_0") == Cursor { event: "", steps_below: (-5, 0, 0) }
