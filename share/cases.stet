// What a controller sees before deciding on a request, and how much of it a decision depends on.
import ./stages { Stage }

// The page passes back what the controller saw, and their decision is refused if its grounds have
// changed since.
pub data Case {
  number: Int,
  stage: Stage,
  call_count: Int,
  warnings: List<Warning>,
  newer_change: Int?,     // A later change that's in force, and that releasing this won't replace.
  if_sent_back: Fallout,  // A denial or a closing undoes the same.
  if_fraudulent: Fallout? = none,
}

// A controller has to give a reason for releasing a change that has a serious warning.
pub data Warning { text: Text, is_serious: Bool = false }

// All that a step puts back on hold, and the account that the request's own supplier is left with.
pub data Fallout { held: List<Held>, account: Text }
pub data Held { supplier: Text, changes: List<Int> }

// The part of a case that a decision depends on. For a verdict of fraud, that's all of it. Any
// other touches just one supplier, so it doesn't matter what a fraud would hold, or what the
// supplier is now called.
pub fn Case.grounds(self, for_fraud: Bool = false) -> Case {
  var grounds = copy self
  if for_fraud { return grounds }
  grounds.if_fraudulent = none
  for edit held in grounds.if_sent_back.held { held.supplier = "" }
  grounds
}
