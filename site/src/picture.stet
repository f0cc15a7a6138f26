// The rig as it is at one step of a run.
import ./pipework { color }
import ./run { Run }
import ./units { Opening, Temperature, cold_supply, fully_open }
import ./verdict { is_in_band }
import ./words

pub view RigPicture(run: Run, now: Int) {
  live delay = run.rig.delay
  live reading = run.reading(now)

  <div class="rig">
    <svg viewBox="0 0 780 124" role="img" aria-label="A valve, a winding pipe and a shower head">
      <Pipe run={run} now={now}/>
      <MixingValve
        opening={run.opening(now)}
        widest={run.rig.valve.widest}
        hot={run.rig.hot_water(now)}
      />
      <ShowerHead water={run.water(now - @delay)} reading={@reading} now={now}/>
    </svg>
    <dl>
      <div><dt>"Valve"</dt><dd>"{words.percentage(run.opening(now))} open"</dd></div>
      <div><dt>"Pipe"</dt><dd>"{words.seconds(@delay)} = {@delay} steps"</dd></div>
      <div>
        <dt>"Sensor"</dt><dd class.in-band={is_in_band(@reading)}>{words.celsius(@reading)}</dd>
      </div>
    </dl>
  </div>
}

// The pipe holds one parcel of water for each step of its delay. Each is a dash along the same
// path, and is drawn over the end of the one before, so that no seam shows.
view Pipe(run: Run, now: Int) {
  live route = pipework.route(run.rig.delay)

  <path class="casing" d={@route}/>
  for age in 0..run.rig.delay {
    <path
      class="water parcel"
      d={@route}
      pathLength={run.rig.delay}
      stroke-dasharray="1.5 200"
      stroke-dashoffset={-age}
      stroke="{color(run.water(now - age))}"
    />
  }
}

// The dial's needle sweeps three quarters of a turn, from shut to fully open.
const dial_sweep = 270

view MixingValve(opening: Opening, widest: Opening, hot: Temperature) {
  <Supply route="M0 14H30Q44 14 54 24L82 52" water={hot}/>
  <Supply route="M0 102H30Q44 102 54 92L82 64" water={cold_supply}/>
  <g transform="translate(88 58)">
    <circle class="body" r="33"/>
    <g transform="rotate(135)">
      <Arc class="travel" share={widest}/>
      <Arc class="opened" share={opening}/>
      <line class="needle" x2="19" transform="rotate({dial_sweep * opening / fully_open})"/>
    </g>
    <circle class="hub" r="5"/>
  </g>
}

view Arc(share: Opening, ...circle) {
  <circle r="25" pathLength="360" stroke-dasharray="{dial_sweep * share / fully_open} 360" .../>
}

view Supply(route: Str, water: Temperature) {
  <path class="casing" d={route}/>
  <path class="water" d={route} stroke="{color(water)}"/>
}

// The spray is the water that has just arrived, and the head is what the sensor reads.
view ShowerHead(water: Temperature, reading: Temperature, now: Int) {
  spray = color(water)

  <Supply route="M689 58Q704 58 704 42V34Q704 14 722 14Q740 14 740 32" water={water}/>
  <g transform="translate(740 56)">
    for jet in -2..=2 {
      <g stroke-dashoffset={jet * jet * 4 - now * 5}>
        <path class="jet edge" d="M{jet * 9} 2L{jet * 16} 64"/>
        <path class="jet" d="M{jet * 9} 2L{jet * 16} 64" stroke="{spray}"/>
      </g>
    }
    <path class="head" d="M-26 0A26 26 0 0 1 26 0Z" fill="{color(reading)}"/>
    <circle class="sensor" class.in-band={is_in_band(reading)} cy="-11" r="6"/>
  </g>
}
