// A survey of a grid of tunings. Each column has one accumulated gain and each row one present
// gain, and they span the whole of those two sliders.
import ./controller { Tuning, steer }
import ./knobs { Knob, Settings }
import ./run { Run }
import ./units { Step, steps_per_second }
import ./verdict { Safety, Verdict, judge, safety, settles, settles_at }

pub const gain_per_column = 3
pub const gain_per_row = 50
pub const column_count = Knob.accumulated.high / gain_per_column + 1
pub const row_count = Knob.present.high / gain_per_row + 1

pub type Column = Int where 0 <= it < column_count
pub type Row = Int where 0 <= it < row_count

// A cell has its own two gains, and every other setting is the reader's.
spec fn of_cell(settings: Settings, column: Column, row: Row) -> Settings {
  Settings {
    ..settings,
    tuning: Tuning { ..settings.tuning, accumulated: 3 * column, present: 50 * row },
  }
}

pub fn at_cell(settings: Settings, column: Column, row: Row) -> Settings {
  claim result == of_cell(settings, column, row)

  var chosen = settings
  chosen.set(:accumulated, column * gain_per_column)
  chosen.set(:present, row * gain_per_row)
  chosen
}

pub table Pace | within_seconds: Int {
  quick        | 10
  fair         | 20
  slow         | 35
  barely       | 50
}

// How quickly a run settled, or none if it didn't.
fn pace(verdict: Verdict) -> Pace? {
  :settled(step) = verdict else return none
  Pace.all.first_where(pace => step <= pace.within_seconds * steps_per_second)
}

// How a cell is drawn if its run settles.
pub data Shade { pace: Pace, safety: Safety }

// A cell is shaded just when its run settles, and by the quickest pace whose time it meets. It's
// safe or scalded just as its run is.
spec fn is_shaded_for(cell: Shade?, run: Run) -> Bool {
  shade = cell else return not settles(run)
  settles(run) and shade.safety.is_true_of(run) and every step: Step {
    if settles_at(run, step) {
      every other: Pace {
        (step <= other.within_seconds * steps_per_second)
          == (shade.pace.within_seconds <= other.within_seconds)
      }
    }
  }
}

spec fn is_true_cell(settings: Settings, column: Column, row: Row, shade: Shade?) -> Bool {
  cell = of_cell(settings, column, row)
  is_shaded_for(shade, steer(cell.rig, cell.tuning).run)
}

spec fn is_true_column(settings: Settings, column: Column, cells: [Shade?]) -> Bool {
  cells.size == row_count and every row, cell in cells { is_true_cell(settings, column, row, cell) }
}

fn shade(settings: Settings, column: Column, row: Row) -> Shade? {
  claim is_true_cell(settings, column, row, result)

  cell = at_cell(settings, column, row)
  run = steer(cell.rig, cell.tuning).run
  Shade { pace: try pace(judge(run)), safety: safety(run) }
}

// One shade for each row, from the bottom up.
fn column(settings: Settings, index: Column) -> List<Shade?> {
  claim never panics
  claim is_true_column(settings, index, result)

  List.filled_by(row_count, row => shade(settings, index, row))
}

// The map as far as it's been worked out. The columns from `done` on are left from earlier
// settings.
pub type Survey { conditions: Settings, pub readonly columns: List<List<Shade?>>, done: Int }
  claim 0 <= @done <= @columns.size == column_count
  claim every index in 0..@done { is_true_column(@conditions, index, @columns[index]) }

pub fn Survey.new() -> Survey {
  Survey { conditions: Settings {}, columns: List.filled(column_count, []), done: 0 }
}

// What a map depends on, which is every setting but the two gains that are its axes.
pub fn conditions(settings: Settings) -> Settings { at_cell(settings, 0, 0) }

// How many columns, from the left, are true of these settings. The rest must be drawn as stale.
pub fn Survey.fresh(self, settings: Settings) -> Int {
  claim 0 <= result <= column_count
  claim every index in 0..result { is_true_column(settings, index, @columns[index]) }

  if @conditions == conditions(settings) { @done } else { 0 }
}

// Works out one more column, beginning again at the left if the settings have changed.
pub fn Survey.advance(edit self, settings: Settings) {
  require @fresh(settings) < column_count
  claim never panics
  claim @fresh(settings) == old @fresh(settings) + 1

  index = @fresh(settings)
  @conditions = conditions(settings)
  @columns[index] = column(@conditions, index)
  @done = index + 1
}

pub data Tally { settled: Int, safe: Int }

// How many tunings settle, and how many of those are safe. There's no answer until every column is
// true of these settings.
pub fn Survey.tally(self, settings: Settings) -> Tally? {
  claim (result is not none) == (@fresh(settings) == column_count)
  claim if result is some(tally) {
    tally.settled == @columns.sum(cells => cells.size - cells.count_of(none))
      and tally.safe
        == @columns.sum(cells => cells.count(cell => cell is some(it) and it.safety == :safe))
  }

  if @fresh(settings) < column_count { return none }
  Tally {
    settled: @columns.sum(cells => cells.count(cell => cell is not none)),
    safe: @columns.sum(cells => cells.count(cell => cell?.safety == :safe)),
  }
}

expect pace(:settled(100)) == :quick and pace(:settled(101)) == :fair
expect pace(:settled(500)) == :barely and pace(:too_late(501)) is none
