// The essay's words, with its figures between them.
import ./figure { Figure }
import ./lessons
import ./replay

view Chapter(kicker: Str, title: Str, children: view()) {
  <section class="prose">
    <p class="eyebrow">{kicker}</p>
    <h2>{title}</h2>
    children()
  </section>
}

pub view DelayChapter() {
  <Chapter kicker="The trouble" title="You are always answering old news">
    <p>
      "If you scalded yourself, you did what nearly everyone does. The water was cold, so you "
      "opened the valve. It stayed cold, so you opened it more. By the time the sensor agreed that "
      "you had done enough, three seconds of too much were already in the pipe, and nothing could "
      "call them back."
    </p>
    <p>
      "Engineers call this "<em>"dead time"</em>". It turns up wherever something has to travel: "
      "along a conveyor, through a kiln, down a heating main. Here time moves in steps of a tenth "
      "of a second, and the pipe holds thirty of them. The sensor, in its heavy shower head, then "
      "takes some seconds more to warm through."
    </p>
    <p>
      "We'll call a run "<strong class="target">"settled"</strong>" only if it gets into the green "
      "band and stays there for the rest of the minute, with at least ten seconds to go."
    </p>
    <p>
      "Settling isn't enough, since a run can get far too hot on the way. A run "
      <strong class="scald">"scalds"</strong>" if the sensor ever reads above 43°C, the line on "
      "each temperature chart, and cooling down afterward doesn't undo that. A run is "
      <strong class="target">"safe"</strong>" if it settles and never scalds. Settled, scalds and "
      "safe all go by the slow sensor. The water itself can be much hotter, even in a safe run, "
      "and hot enough to hurt someone."
    </p>
    <p>"Now let's build a machine that settles and never scalds, one idea at a time."</p>
  </Chapter>
}

pub view PresentChapter() {
  <Chapter kicker="The first term" title="Answer the present error">
    <p>
      "The "<em>"error"</em>" is how far the sensor is below 38°C. The simplest controller opens "
      "the valve in proportion to the "<strong class="present">"present error"</strong>". With a "
      <em>"gain"</em>" of 2, it opens by 2% for each degree that's missing."
    </p>
    <p>
      "The figure shows its whole minute at once. Point at the charts to see any moment, or press "
      "play to watch it at {replay.speed} times life speed. The water ends up too cold, so do the "
      "obvious thing, and turn the gain up."
    </p>
  </Chapter>
  <Figure lesson={lessons.present}/>
  <p class="prose">
    "No gain works. Holding 38°C takes a valve that's 46% open, but at 38°C there is no error, and "
    "this controller would shut it. It has to stay wrong to do anything at all. More gain shrinks "
    "that gap, but each correction is three seconds stale when it lands. Push hard enough, and "
    "every correction causes a miss as big as the one that it answered."
  </p>
}

pub view AccumulatedChapter() {
  <Chapter kicker="The second term" title="Remember the error so far">
    <p>
      "You wouldn't stand under a cold shower forever. The longer it went on, the further you'd "
      "turn the valve. So let the controller keep a running total, which grows for every moment "
      "that the water is too cold, and shrinks for every moment that it's too hot."
    </p>
    <p>
      "This "
      <strong class="accumulated">"accumulated error"</strong>
      " only stops changing when the "
      "error is zero, so it can hold the valve open when nothing is wrong. The two terms are drawn "
      "as stacked bands, and the valve follows their sum. A term that's pushing the valve shut hangs "
      "below zero."
    </p>
  </Chapter>
  <Figure lesson={lessons.accumulated}/>
  <p class="prose">
    "Nobody told the controller that the answer was 46%. It found that out. But notice that the "
    "total climbs fastest in the first three seconds, when the valve is already open and the news "
    "just hasn't arrived. Turn it up, and it makes the same mistake as an impatient hand."
  </p>
}

pub view RateChapter() {
  <Chapter kicker="The third term" title="See where it's heading">
    <p>
      "A driver brakes before the stop line, and not at it. If the temperature is racing upward, "
      "it's time to ease off, even though the water is still too cold."
    </p>
    <p>
      "The third term answers the error's "<strong class="rate">"rate of change"</strong>", and "
      "leans against any movement. Here the first two gains are a little too eager. See if you can "
      "brake the run into the band in under eight seconds."
    </p>
  </Chapter>
  <Figure lesson={lessons.rate}/>
  <p class="prose">
    "That's the whole machine. The trade calls it "<em>"PID"</em>", for "
    <strong class="present">"proportional"</strong>", "
    <strong class="accumulated">"integral"</strong>" and "
    <strong class="rate">"derivative"</strong>". Each term cures something, and too much of any "
    "of them makes the water swing. The brake is no exception, since it's reading old news too."
  </p>
}

pub view PipeChapter() {
  <Chapter kicker="The first surprise" title="Now lengthen the pipe">
    <p>
      "The controller is tuned, and everyone goes home. A year later somebody moves the shower down "
      "the hall, or the flow is throttled, or the conveyor is slowed. Nobody touches the gains."
    </p>
    <p>
      "Stretch the pipe, and watch the "
      <em>"overshoot"</em>
      ": how far the sensor's hottest reading goes past 38°C."
    </p>
  </Chapter>
  <Figure lesson={lessons.pipe}/>
  <p class="prose">
    "It looks like a controller that isn't trying hard enough, and the temptation is to turn it up."
  </p>
}

pub view StrengthChapter() {
  <Chapter kicker="The temptation" title="Go on, turn it up">
    <p>
      "Here is one knob for the whole controller. Its "<em>"strength"</em>" multiplies all three "
      "gains at once, so at ×2.0 each term answers twice as hard. As you move it, the ×1.0 run "
      "stays behind as a dashed line."
    </p>
    <p>
      "The strip under the slider has a cell for each strength, and the green ones are the safe "
      <em>"margin"</em>". Turn it up a notch at a time, and see what happens past their end. Then "
      "lengthen the pipe, and watch the margin shrink."
    </p>
  </Chapter>
  <Figure lesson={lessons.strength}/>
  <p class="prose">
    "It scalds before it stops settling, and the longer the pipe, the less it takes. The "
    "controller was never too weak. It's already doing too much in the time that it takes to hear "
    "back. The cure is to turn it "<em>"down"</em>", and accept that a long pipe can't be hurried."
  </p>
}

pub view LimitsChapter() {
  <Chapter kicker="The second surprise" title="A real valve can't keep up">
    <p>
      "Go back to the three second pipe, and the controller as it was tuned. So far the valve has "
      "leapt to wherever it was sent, between shut and fully open. A real one may be too small for "
      "the job, and its motor takes time to turn."
    </p>
    <p>
      "You might expect a weaker valve to overshoot less. Limit this one, and watch the violet band."
    </p>
  </Chapter>
  <Figure lesson={lessons.limits}/>
  <p class="prose">
    "The controller doesn't know that the valve is doing its best. It only sees cold water, so the "
    <strong class="accumulated">"accumulated error"</strong>" keeps growing, far past anything "
    "useful. This is "<em>"windup"</em>". There's just one way for that total to come down again, "
    "which is for the water to be too hot."
  </p>
}

pub view CapChapter() {
  <Chapter kicker="The cure" title="Put a cap on its memory">
    <p>
      "If the total does harm beyond some point, don't let it get there. Here is the slow valve "
      "again, which takes 20 seconds to open. Bring the "<strong class="accumulated">"cap"</strong>
      " down, and watch it slice the top off the violet band. Then keep going, until it's too low."
    </p>
  </Chapter>
  <Figure lesson={lessons.cap}/>
  <p class="prose">
    "The accumulated term is what holds the valve open in the end, so the cap has to leave it room "
    "for the worst day that the plant will have. Set it just above that, and no higher."
  </p>
}

pub view WorkshopChapter() {
  <Chapter kicker="Your turn" title="Find the island">
    <p>
      "Here is every knob at once, and a map. Each square on it is a whole minute's run, with a "
      "different pair of gains. The green ones are safe, and the slashed yellow ones settle but "
      "scald. The bolder the color, the sooner they settle. Everywhere else is too timid or too "
      "wild. Every square is run at the strength that you've set."
    </p>
    <p>
      "Pick a square to try it. The gain sliders can also stop between squares, so near the edge "
      "of the green, go by the verdict on your own run. Then lengthen the pipe, and watch the "
      "island sink."
    </p>
    <p>
      "Why not just shut the valve when the water is too hot? Turn the strength up until it scalds, "
      "and try the "<em>"scald cut-off"</em>". Whenever the sensor reads above 43°C, it overrules "
      "the controller, and shuts the valve as fast as the valve can go. It comes too late because "
      "it reads old news too: by then the scalding water has already come down the pipe."
    </p>
  </Chapter>
  <Figure lesson={lessons.workshop}/>
}

pub view EndingChapter() {
  <Chapter kicker="To take back to the plant" title="Before you turn it up">
    <ul>
      <li>
        <strong>"If it swings, try less."</strong>" A loop with a delay is often wrong because it "
        "has already done too much, and hasn't heard yet."
      </li>
      <li>
        <strong>"Leave a margin."</strong>
        " A loop can scald and still settle. Find out how far is safe by the sensor, and stop well "
        "short of it. Even then, the water can be much hotter than the sensor reads."
      </li>
      <li>
        <strong>"Shorten the delay if you can."</strong>" Moving the sensor nearer the valve buys "
        "speed that no tuning can."
      </li>
      <li>
        <strong>"Cap the accumulated error."</strong>" Every valve has limits, and some day yours "
        "will reach one."
      </li>
    </ul>
    <p class="small-print">
      "This is a model for teaching, and its gains are no guide to a real plant. The valve mixes "
      "15°C water with 65°C water in proportion, the pipe loses no heat, and the sensor has a six "
      "second time constant and no noise. Real sensors are noisy, which the rate term amplifies. "
      "A sensor this slow misses a lot: “As tuned” is safe, yet its water reaches 63°C, and is "
      "above 43°C for 5.5 seconds. And the valve can still be swinging in a settled run."
    </p>
  </Chapter>
}
