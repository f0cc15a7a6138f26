// What's listed of the runs that the reader has finished by hand.
import ./rig { Delay }
import ./run { Run }
import ./summary { Summary, summarize }

const most_listed = 4

// Runs are numbered from 1, in the order that they were finished.
pub data Row { key number: Int, delay: Delay, summary: Summary }

// The last four runs, newest first, each with its own pipe and its own verdict.
pub fn rows(finished: [Run]) -> List<Row> {
  claim never panics
  claim result.size == min(finished.size, 4)
  claim every age, row in result {
    row.number == finished.size - age
      and row.delay == finished[row.number - 1].rig.delay
      and row.summary.is_true_of(finished[row.number - 1])
  }

  List.filled_by(min(finished.size, most_listed), age => {
    number = finished.size - age
    run = finished[number - 1]
    Row { number, delay: run.rig.delay, summary: summarize(run) }
  })
}
