// The runs that the reader has finished by hand.
import ./logbook
import ./rig { Rig }
import ./run { Run }
import ./words

var finished: List<Run> = []

pub fn record(run: Run) { @finished.push(run) }

// Only a run on the very same rig is a fair comparison.
pub fn latest_on(rig: Rig) -> Run? { @finished.last_where(run => run.rig == rig) }

pub view Attempts() {
  live rows = logbook.rows(@finished)

  if not @rows.is_empty() {
    <div class="attempts">
      <p class="eyebrow">"Your runs"</p>
      <ol>
        for row in @rows {
          <li>
            "Run {row.number}, {words.seconds(row.delay)} pipe "
            <b class="{row.summary.tone.name}">{row.summary.headline}</b>
          </li>
        }
      </ol>
    </div>
  }
}
