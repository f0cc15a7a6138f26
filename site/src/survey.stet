// A survey of a grid of tunings. Each column has one accumulated gain and each row one present
// gain, and they span the whole of those two sliders.
import ./controller { Tuning, steer }
import ./knobs { Knob, Settings }
import ./run { Run }
import ./units { Step, steps_per_second }
import ./verdict { Verdict, judge, settles, settles_at }

pub const gain_per_column = 3
pub const gain_per_row = 50
pub const column_count = Knob.accumulated.high / gain_per_column + 1
pub const row_count = Knob.present.high / gain_per_row + 1

pub type Column = Int where 0 <= it < column_count
pub type Row = Int where 0 <= it < row_count

// A cell has its own two gains, and every other setting is the reader's.
spec fn of_cell(settings: Settings, column: Column, row: Row) -> Settings {
  Settings {
    ..settings,
    tuning: Tuning { ..settings.tuning, accumulated: 3 * column, present: 50 * row },
  }
}

pub fn at_cell(settings: Settings, column: Column, row: Row) -> Settings {
  claim result == of_cell(settings, column, row)

  var chosen = settings
  chosen.set(:accumulated, column * gain_per_column)
  chosen.set(:present, row * gain_per_row)
  chosen
}

pub table Pace | within_seconds: Int {
  quick        | 10
  fair         | 20
  slow         | 35
  barely       | 50
}

// How quickly a run settled, or none if it didn't.
fn pace(verdict: Verdict) -> Pace? {
  :settled(step) = verdict else return none
  Pace.all.first_where(pace => step <= pace.within_seconds * steps_per_second)
}

// A cell is shaded just when its run settles, and by the quickest pace whose time it meets.
spec fn is_shaded_for(shade: Pace?, run: Run) -> Bool {
  pace = shade else return not settles(run)
  settles(run) and every step: Step {
    if settles_at(run, step) {
      every other: Pace {
        (step <= other.within_seconds * steps_per_second)
          == (pace.within_seconds <= other.within_seconds)
      }
    }
  }
}

spec fn is_true_cell(settings: Settings, column: Column, row: Row, shade: Pace?) -> Bool {
  cell = of_cell(settings, column, row)
  is_shaded_for(shade, steer(cell.rig, cell.tuning).run)
}

fn shade(settings: Settings, column: Column, row: Row) -> Pace? {
  claim is_true_cell(settings, column, row, result)

  cell = at_cell(settings, column, row)
  pace(judge(steer(cell.rig, cell.tuning).run))
}

// One pace for each row, from the bottom up.
pub fn column(settings: Settings, index: Column) -> List<Pace?> {
  claim never panics
  claim result.size == row_count
  claim every row, cell in result { is_true_cell(settings, index, row, cell) }

  List.filled_by(row_count, row => shade(settings, index, row))
}

expect pace(:settled(100)) == :quick and pace(:settled(101)) == :fair
expect pace(:settled(500)) == :barely and pace(:too_late(501)) is none
