// The controller written out, with as many terms as the essay has reached.
import ./bands { Term }
import ./knobs { Knob, Settings }

table gain_of(term: Term) -> Knob {
  :present     => :present
  :accumulated => :accumulated
  :rate        => :rate
}

table multiplies(term: Term) -> Str {
  :present     => "error, in °C"
  :accumulated => "error so far, in °C·s"
  :rate        => "error's growth, in °C/s"
}

pub view Formula(settings: Settings, shown: List<Term>) {
  <div class="formula">
    <p class="eyebrow">"Percent asked of the valve"</p>
    for i, term in shown key i {
      <p class="line {term.name}">
        <span>
          if i == 0 { "=" } else { "+" }
        </span>
        <b>{settings.describe(gain_of(term))}</b>
        <span>"× {multiplies(term)}"</span>
      </p>
    }
  </div>
}
