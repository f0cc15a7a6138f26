import icons { Icon }
import ./summary { Summary }

// The verdict on a run. Only the headline is announced, since the detail may change at every step.
pub view Outcome(summary: Summary) {
  <div class="outcome {summary.tone.name}">
    <p class="headline" role="status">
      if summary.tone == :good { <Icon name={icons.circle_check}/> }
      if summary.tone == :caution { <Icon name={icons.triangle_alert}/> }
      if summary.tone == :bad { <Icon name={icons.circle_x}/> }
      {summary.headline}
    </p>
    <p class="detail">{summary.detail}</p>
  </div>
}
