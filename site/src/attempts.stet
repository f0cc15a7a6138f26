// The runs that the reader has finished by hand.
import ./rig { Rig }
import ./run { Run }
import ./summary { summarize }
import ./words

const most_listed = 4

var finished: List<Run> = []

pub fn record(run: Run) { @finished.push(run) }

// Only a run on the very same rig is a fair comparison.
pub fn latest_on(rig: Rig) -> Run? { @finished.last_where(run => run.rig == rig) }

pub view Attempts() {
  if not @finished.is_empty() {
    <div class="attempts">
      <p class="eyebrow">"Your runs"</p>
      <ol>
        for i in reverse max(@finished.size - most_listed, 0)..@finished.size {
          <Attempt number={i + 1} run={@finished[i]}/>
        }
      </ol>
    </div>
  }
}

view Attempt(number: Int, run: Run) {
  live summary = summarize(run)

  <li>
    "Run {number}, {words.seconds(run.rig.delay)} pipe "
    <b class="{@summary.tone.name}">{@summary.headline}</b>
  </li>
}
