// How the three terms are stacked as bands. Those that open the valve pile up from zero, and those
// that close it hang below.
import ./controller { Terms }
import ./plot { Scale, hundredths_open }

// The accumulated term is nearest to zero, so that its cap is a level line.
pub type Term = accumulated | present | rate

pub fn Term.of(self, terms: Terms) -> Int {
  match self {
    :accumulated => terms.accumulated
    :present => terms.present
    :rate => terms.rate
  }
}

pub type Side = opening | closing

fn Side.part(self, value: Int) -> Int {
  if self == :opening { max(value, 0) } else { min(value, 0) }
}

// A band's two edges at one step. The inner one is nearer to zero.
data Edges { inner: Int, outer: Int }

fn edges(terms: Terms, term: Term, side: Side) -> Edges {
  claim never panics

  inner = match term {
    :accumulated => 0
    :present => side.part(terms.accumulated)
    :rate => side.part(terms.accumulated) + side.part(terms.present)
  }

  Edges { inner, outer: inner + side.part(term.of(terms)) }
}

// A band is as thick as its term, and the top of the stack, less its depth below zero, is what the
// valve is asked for.
pub proof fn bands_add_up(terms: Terms, term: Term) {
  spec above = edges(terms, term, :opening)
  spec below = edges(terms, term, :closing)
  spec size = match term {
    :accumulated => terms.accumulated
    :present => terms.present
    :rate => terms.rate
  }

  claim above.outer - above.inner == max(size, 0)
  claim below.outer - below.inner == min(size, 0)
  claim edges(terms, :rate, :opening).outer + edges(terms, :rate, :closing).outer == terms.sum()
}

// The stack starts at zero, and no band hides another or leaves a gap.
pub proof fn bands_touch(terms: Terms, side: Side) {
  claim edges(terms, :accumulated, side).inner == 0
  claim edges(terms, :present, side).inner == edges(terms, :accumulated, side).outer
  claim edges(terms, :rate, side).inner == edges(terms, :present, side).outer
}

// The outline of a term's band on one side of zero.
pub fn outline(history: [Terms], term: Term, side: Side) -> Text {
  band = history.map(terms => edges(terms, term, side))
  plot.area(band.map(it => hundredths_open(it.outer)), band.map(it => hundredths_open(it.inner)))
}

// The valve's chart always has room beyond its travel, so that it holds still for most runs.
const usual_scale = Scale { low: -6500, high: 15_000 }
const padding = 1000

// A scale for the valve's chart. A band that was clipped would look as if it had a cap.
pub fn scale(history: [Terms]) -> Scale {
  claim never panics
  claim result.low < 0 and result.high > 10_000
  claim every terms in history {
    every term: Term, side: Side {
      result.low < hundredths_open(edges(terms, term, side).outer) < result.high
    }
  }

  lowest = history.map(terms => edges(terms, :rate, :closing).outer).min() else 0
  highest = history.map(terms => edges(terms, :rate, :opening).outer).max() else 0
  Scale {
    low: min(usual_scale.low, hundredths_open(lowest) - padding),
    high: max(usual_scale.high, hundredths_open(highest) + padding),
  }
}

test "the scale grows only for a stack that needs it" {
  expect scale([Terms { accumulated: 900_000, present: 500_000, rate: -550_000 }]) == usual_scale
  expect scale([Terms { accumulated: 900_000, present: 800_000 }, Terms { rate: -700_000 }])
    == Scale { low: -8000, high: 18_000 }
}

test "a term that changes sign moves to the other stack" {
  history = [
    Terms { accumulated: 4000, present: 900, rate: -200 },
    Terms { accumulated: 4100, present: -500, rate: -300 },
  ]
  expect outline(history, :present, :opening) == "M0 -49L1 -41L1 -41L0 -40Z"
  expect outline(history, :present, :closing) == "M0 0L1 5L1 0L0 0Z"
  expect outline(history, :rate, :closing) == "M0 2L1 8L1 5L0 0Z"
}
