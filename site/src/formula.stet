// The controller written out, with as many terms as the essay has reached.
import ./bands { Term }
import ./controller { unit_strength }
import ./knobs { Knob, Settings }
import ./words

table gain_of(term: Term) -> Knob {
  :present     => :present
  :accumulated => :accumulated
  :rate        => :rate
}

table multiplies(term: Term) -> Str {
  :present     => "error, in °C"
  :accumulated => "error so far, in °C·s"
  :rate        => "error's growth, in °C/s"
}

// The gain in effect. At ×1.0 it reads just as it does on its slider.
fn gain(settings: Settings, knob: Knob) -> Text {
  if settings.tuning.strength == unit_strength { return settings.describe(knob) }
  words.thousandths(settings.tuning.in_effect(settings.get(knob)))
}

pub view Formula(settings: Settings, shown: List<Term>) {
  <div class="formula">
    <p class="eyebrow">"Percent asked of the valve"</p>
    for i, term in shown key i {
      <p class="line {term.name}">
        <span>
          if i == 0 { "=" } else { "+" }
        </span>
        <b>{gain(settings, gain_of(term))}</b>
        <span>"× {multiplies(term)}"</span>
      </p>
    }
  </div>
}
