import ./payment_runs { Transfer }
import ./register { stamp }

fn pay(amount: Money) -> Finding {
  :pay(Transfer { supplier_id: "acme", number_id: "a", amount })
}

fn told(run: Run) -> List<Text> {
  of(run).map(it => Text("{it.stamp.by} {it.deed.wording(7)}"))
}

test "each step adds to a run's story, and a cancelled run keeps its approval" {
  var run = Run { loaded: stamp("cleo"), line_count: 3 }
  story: List<Text> = [
    "cleo loaded PR-7, with 3 lines",
    "di approved PR-7: 2 payments, for 150.30",
    "eve cancelled PR-7",
  ]

  expect told(run) == story[..1]
  run.approve([pay(100.10), :unknown_supplier, pay(50.20)], stamp("di"))
  expect told(run) == story[..2]
  run.cancel([], stamp("eve"), "Rejected")
  expect told(run) == story and of(run)[2].deed == :cancelled("Rejected")
}

test "a run that's cancelled unapproved has no approval, though it had a line to pay" {
  var run = Run { loaded: stamp("cleo"), line_count: 1 }
  run.cancel([pay(10)], stamp("di"), "A repeat")
  expect told(run) == ["cleo loaded PR-7, with 1 line", "di cancelled PR-7"]
}

fn at(ms: Int) -> Stamp {
  Stamp { by: "cleo", at: Moment.epoch() + Duration.from_ms(ms) }
}

test "a run's steps keep their order when the clock is set back" {
  var run = Run { loaded: at(50), line_count: 1 }
  run.approve([pay(10)], at(20))
  run.cancel([], at(60), "Rejected")
  expect orders(7, run) == [(50, 7, 0), (50, 7, 1), (60, 7, 2)]
  expect of(run)[1].stamp == at(20)
}

expect Deed.approved(1, 1250).wording(1) == "approved PR-1: 1 payment, for 1,250.00"
expect Deed.loaded(5000).wording(1000) == "loaded PR-1000, with 5,000 lines"
