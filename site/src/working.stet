// The controller's sum at one step, which is also the key to the bands' colors.
import ./bands { Term }
import ./controller { Steered, Tuning }
import ./units { Step }
import ./words

pub view Working(steered: Steered, tuning: Tuning, shown: List<Term>, now: Step) {
  live terms = steered.terms[now]
  live opening = steered.run.opening(now)

  <p class="working">
    <span class="moment">"{words.seconds(now)}, {words.celsius(steered.run.reading(now))}"</span>
    for i, term in shown key i {
      if i > 0 { <span>"+"</span> }
      <span class="term {term.name}">"{term.name} "<b>{words.percentage(term.of(@terms))}</b></span>
    }
    // The terms are rounded for show, so they may not add up to the last digit.
    if shown.size > 1 {
      <span class="sum">"≈ "<b>{words.percentage(@terms.sum())}</b></span>
    }
    if tuning.cuts_off(steered.run.reading(now)) {
      <span class="cut-off">"cut off: the valve is at "<b>{words.percentage(@opening)}</b></span>
    } else if words.percentage(@opening) != words.percentage(@terms.sum()) {
      <span class="held">"but the valve is held to "<b>{words.percentage(@opening)}</b></span>
    }
  </p>
}
