import ./helpers { as_tuned }
import ./rig { Rig }
import ./units { percent }
import ./valve { Valve }

// The strips in this file were worked out apart from the page, by a model in floating point. Each
// letter is a notch: S is safe, x is settled but scalded, and a dot is not settled.
fn strip(margin: Margin) -> Text {
  margin.cells
    .map(cell => match cell.safety {
      :safe => "S"
      :scalded => "x"
      :unsettled => "."
    })
    .join("")
}

test "too weak is sent up, too strong is sent down, and both ends of the stretch are in it" {
  margin = Margin(Settings { tuning: as_tuned })
  expect strip(margin) == ".SSSSSSSSSSSSxxxxxxxxxx......"
  expect margin.advise(2).text() == "Turn it up to ×0.3"
  for hers in 3..=14 {
    expect margin.advise(hers).text() == "Safe from ×0.3 to ×1.4"
  }

  for hers in 15..=30 { expect margin.advise(hers).text() == "Turn it down to ×1.4" }
}

test "with two stretches, she's told of her own or sent to the nearer, and down on a tie" {
  margin = Margin(Settings {
    rig: Rig { delay: 50, valve: Valve { stroke: 200 } },
    tuning: Tuning { present: 70, accumulated: 21, rate: 350, cap: 60 * percent },
  })

  expect strip(margin) == "...S...SSSSSSSSSSSSSSSSSSSSSS"
  expect margin.advise(5).text() == "Safe only at ×0.5"
  expect margin.advise(7).text() == "Turn it down to ×0.5"
  expect margin.advise(8).text() == "Turn it up to ×0.9"
  expect margin.advise(10).text() == "Safe from ×0.9 to ×3.0"
}

test "with no gains, no strength is safe" {
  expect Margin(Settings {}).advise(10).text() == "No strength is safe here"
}

test "a stretch can begin at the weakest notch" {
  margin = Margin(Settings { tuning: Tuning { present: 600, accumulated: 80, rate: 500 } })
  expect margin.advise(2).text() == "Safe from ×0.2 to ×0.7"
}
