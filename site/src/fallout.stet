// What a step will undo, for the dialog that comes before it.
import ../../share/cases { Fallout }
import ../../share/references { reference }

pub view FalloutFacts(fallout: Fallout) {
  <div class="panel">
    <dl class="facts">
      <dt>"Goes back on hold"</dt>
      <dd>
        if fallout.held.is_empty() { "No other change" }
        for i, held in fallout.held key i {
          <div class="held">
            <strong class="danger">
              {held.changes.map(number => reference(number)).join(", ")}
            </strong>
            " for {held.supplier}"
          </div>
        }
      </dd>
      <dt>"Account afterward"</dt>
      <dd>{fallout.account}</dd>
    </dl>
  </div>
}
