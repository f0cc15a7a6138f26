// When the scald cut-off acts in a run.
import ./controller { Tuning }
import ./run { Run }
import ./units { Step, degree }

// Some steps in a row, with both ends included.
pub data Stretch { key first: Step, last: Step }

spec fn covers(stretches: [Stretch], step: Int) -> Bool {
  any stretch in stretches { stretch.first <= step <= stretch.last }
}

// The stretches that the valve's chart shades.
pub fn stretches(tuning: Tuning, run: Run) -> List<Stretch> {
  claim never panics
  claim every step: Step {
    covers(result, step)
      == (tuning.has_cut_off and step < run.size() and run.readings[step] > 43 * degree)
  }

  var found = List<Stretch>()
  for step, reading in run.readings {
    invariant every stretch in found { stretch.first <= stretch.last < step }

    // What's claimed of the whole run holds of the steps so far.
    invariant every earlier in 0..step {
      covers(found, earlier) == tuning.cuts_off(run.readings[earlier])
    }

    if not tuning.cuts_off(reading) { continue }
    if found.last()?.last == step - 1 {
      found[found.size - 1].last = step
    } else {
      found.push(Stretch { first: step, last: step })
    }
  }

  found
}
