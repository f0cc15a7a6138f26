import test_tabs { css, open_tab }
import ./controller { Tuning, steer }
import ./helpers { all_lessons, outcome, slide }
import ./knobs { Settings }
import ./units { Temperature, degree, last_step }
import ./rig

with test_tabs

// The water that comes out of the shower head, at each step of the minute.
fn spray(settings: Settings) -> List<Temperature> {
  run = steer(settings.rig, settings.tuning).run
  List.filled_by(last_step + 1, step => run.water(step - settings.rig.delay))
}

test "\"As tuned\" is safe though its water reaches 63°C, and the essay says so" {
  water = spray(lessons.strength.experiments[0].settings)
  expect water.max().map(peak => (peak + degree / 2) / degree) == 63
  expect water.count(it => it > 43 * degree) == 55

  tab = open_tab("/")
  expect outcome(tab, "strength")[0] == "Settled at 7.8 s"
  expect tab.is_visible(css("#strength .outcome.good"))
  expect not tab.has_text(css("#strength .note"), "before it hurts someone")
  expect tab.has_text(css(".small-print"), "“As tuned” is safe, yet its water reaches 63°C")
  definition = css(".prose p", showing: "if it settles and never scalds")
  expect tab.has_text(definition, "Settled, scalds and safe all go by the slow sensor")
  expect tab.has_text(definition, "can be much hotter, even in a safe run")
}

test "a run gets its tick while its valve still swings, and the small print says that it can" {
  water = spray(Settings {
    rig: rig.Rig { delay: 20 },
    tuning: Tuning { present: 300, accumulated: 20, rate: 1100 },
  })

  expect water[500..].any(it => it < 31 * degree) and water[500..].any(it => it > 45 * degree)

  tab = open_tab("/")
  slide(tab, "workshop", "Accumulated gain", 20)
  slide(tab, "workshop", "Rate gain", 1100)
  slide(tab, "workshop", "Time in the pipe", 20)
  expect outcome(tab, "workshop")[0] == "Settled at 47.1 s"
  expect tab.is_visible(css("#workshop .outcome.good"))
  expect tab.has_text(css(".small-print"), "the valve can still be swinging in a settled run")
}

fn has_word(text: Str, stems: [Str]) -> Bool {
  stems.any(stem => text.lower_ascii().contains(stem))
}

fn speaks_of_harm(text: Str) -> Bool {
  has_word(text, ["hurt", "harmless", "unharmed", "burn", "someone", "anyone", "no one"])
}

test "where a run's water passes 43°C, its note leaves harm out, and credits safety to the sensor" {
  for lesson in all_lessons {
    for experiment in lesson.experiments {
      if spray(experiment.settings).all(water => water <= 43 * degree) { continue }
      note = experiment.note
      expect not speaks_of_harm(note)
      if has_word(note, ["safe"]) { expect has_word(note, ["sensor"]) }

      // It's the reading that's judged against the band.
      expect not (has_word(note, ["the water"]) and has_word(note, ["the band"]))
    }
  }
}

test "wherever the essay speaks of harm beside safety, it says that the water can be hotter" {
  passages = open_tab("/").texts(css("header p, p.prose, .prose p, .prose li"))
  promises = passages.filter(it => speaks_of_harm(it) and has_word(it, ["safe"]))
  expect not promises.is_empty()
  expect promises.filter(it => not (it.contains("sensor") and it.contains("hotter"))) == []
}
