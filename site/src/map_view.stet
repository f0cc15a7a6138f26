// A map of which gains settle and which are safe, on which the reader can pick a tuning.
import ./knobs { Settings }
import ./map { Pace, Shade, Survey, Tally, column_count, gain_per_column, gain_per_row }
import ./map { row_count }
import ./verdict { Safety }

// The survey is spread over several frames, so that a slider stays smooth while it's dragged.
const columns_per_frame = 3

pub view MapView(edit settings: Settings) {
  var survey = Survey()
  var is_button_down = false

  // The cells don't depend on the two gains, so dragging the ring doesn't redo them.
  live conditions = map.conditions(@settings)

  // The columns from this one on are left from earlier settings, and are drawn in gray.
  live fresh = @survey.fresh(@conditions)

  task resurvey {
    restart on @conditions

    while @fresh < column_count {
      index = @fresh
      @survey.advance(@conditions)
      if index % columns_per_frame == 0 { _ = await Window.next_frame() }
    }
  }

  fn pick(event: PointerEvent) {
    column = (event.x / event.width * F64(column_count)).floor().to_int_clamped(0, column_count - 1)
    from_top = (event.y / event.height * F64(row_count)).floor().to_int_clamped(0, row_count - 1)
    @settings = map.at_cell(@settings, column, row_count - 1 - from_top)
  }

  <div class="map">
    <Heading tally={@survey.tally(@conditions)}/>
    // A mouse can drag the ring, but a finger can't, since a drag up the map would look just like a
    // scroll. So there's no need for finger.stet: a finger picks only by the browser's own click,
    // which never follows a drag or a scroll. The sliders do the same job for the keyboard.
    <div
      class="field"
      role="presentation"
      on.click={pick(event)}
      on.pointerdown={@is_button_down = event.button == 0 and not event.touch}
      on.pointermove={if @is_button_down { pick(event) }}
      on.pointerup={@is_button_down = false}
      on.pointercancel={@is_button_down = false}
    >
      <svg
        viewBox="0 0 {column_count} {row_count}"
        preserveAspectRatio="none"
        role="img"
        aria-label="Which gains settle, and which are safe"
      >
        for index, shades in @survey.columns key index {
          <Column index={index} shades={shades} is_stale={index >= @fresh}/>
        }
      </svg>
      <span
        class="marker"
        style.left="{across(@settings.tuning.accumulated)}%"
        style.bottom="{up(@settings.tuning.present)}%"
      ></span>
    </div>
    <p class="axis upright present"><span>"0"</span>"present gain"<span>"10"</span></p>
    <p class="axis level accumulated"><span>"0"</span>"accumulated gain"<span>"1.2"</span></p>
  </div>
}

// These give the middle of a gain's cell, in percent of the map.
fn across(gain: Int) -> F64 {
  100.0 * (F64(gain) / F64(gain_per_column) + 0.5) / F64(column_count)
}

fn up(gain: Int) -> F64 {
  100.0 * (F64(gain) / F64(gain_per_row) + 0.5) / F64(row_count)
}

view Heading(tally: Tally?) {
  <p class="heading">
    <strong>
      if tally is some(count) {
        "Tunings that settle: {count.settled} of {column_count * row_count}, {count.safe} safely"
      } else {
        "Trying every tuning…"
      }
    </strong>
    <span class="keys">
      for safety in [Safety.safe, :scalded] {
        <span class="{safety.name}">
          "{safety.name}, within"
          for pace in Pace.all {
            <span class="key {pace.name}">"{pace.within_seconds} s"</span>
          }
        </span>
      }
    </span>
  </p>
}

view Column(index: Int, shades: List<Shade?>, is_stale: Bool) {
  <g class.stale={is_stale}>
    for row, cell in shades key row {
      if cell is some(shade) {
        top = row_count - 1 - row
        <rect class="{shade.pace.name} {shade.safety.name}" x={index} y={top} width="1" height="1"/>
        if shade.safety == :scalded {
          <line class="slash" x1={index} y1={top + 1} x2={index + 1} y2={top}/>
        }
      }
    }
  </g>
}
