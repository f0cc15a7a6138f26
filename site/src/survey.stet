// A survey of a grid of tunings. Each column has one accumulated gain and each row one present
// gain, and they span the whole of those two sliders.
import ./controller { steer }
import ./knobs { Knob, Settings }
import ./units { steps_per_second }
import ./verdict { Verdict, judge }

pub const gain_per_column = 3
pub const gain_per_row = 50
pub const column_count = Knob.accumulated.high / gain_per_column + 1
pub const row_count = Knob.present.high / gain_per_row + 1

pub fn at_cell(settings: Settings, column: Int, row: Int) -> Settings {
  var chosen = settings
  chosen.set(:accumulated, column * gain_per_column)
  chosen.set(:present, row * gain_per_row)
  chosen
}

pub table Pace | within_seconds: Int {
  quick        | 10
  fair         | 20
  slow         | 35
  barely       | 50
}

// How quickly a run settled, or none if it didn't.
fn pace(verdict: Verdict) -> Pace? {
  :settled(step) = verdict else return none
  Pace.all.first_where(pace => step <= pace.within_seconds * steps_per_second)
}

// One pace for each row, from the bottom up.
pub fn column(settings: Settings, index: Int) -> List<Pace?> {
  List.filled_by(row_count, row => {
    cell = at_cell(settings, index, row)
    pace(judge(steer(cell.rig, cell.tuning).run))
  })
}

expect pace(:settled(100)) == :quick and pace(:settled(101)) == :fair
expect pace(:settled(500)) == :barely and pace(:too_late(501)) is none
