// A strip under the strength's slider, which shows what each of its notches would give.
import ./knobs { Settings }
import ./margin { Margin }
import ./safety_key { SafetyKey }
import ./words

pub view MarginView(edit settings: Settings) {
  live hers = @settings.tuning.strength

  // The cells don't depend on her strength, so dragging its slider doesn't redo them. Any other
  // change redoes them all at once, so none is ever left from earlier settings.
  live conditions = margin.conditions(@settings)
  live strip = Margin(@conditions)

  <div class="margin" role="group" aria-label="What each strength gives">
    <div class="cells">
      for cell in @strip.cells {
        // The slider does the same job for the keyboard, so Tab skips these.
        <button
          class="plain"
          tabindex="-1"
          aria-pressed={cell.strength == @hers}
          aria-label="{words.times(cell.strength)}: {cell.safety.label}"
          on.click={@settings.set(:strength, cell.strength)}
        >
          <span class="swatch {cell.safety.name}"></span>
        </button>
      }
    </div>
    <SafetyKey/>
    <p class="advice" role="status">{@strip.advise(@hers).text()}</p>
  </div>
}
