import widgets/tooltips
import ./essay
import ./hand { HandFigure }

view Page() {
  <main>
    <header>
      <h1>"Steering with a Delay"</h1>
      <p>
        "This shower is {hand.chosen_pipe.in_words} from its valve. Bring it to "
        <strong class="target">"38°C, give or take a degree"</strong>
        ", and hold it there. How hard can that be?"
      </p>
    </header>
    <HandFigure/>
    <essay.DelayChapter/>
    <essay.PresentChapter/>
    <essay.AccumulatedChapter/>
    <essay.RateChapter/>
    <essay.PipeChapter/>
    <essay.StrengthChapter/>
    <essay.LimitsChapter/>
    <essay.CapChapter/>
    <essay.WorkshopChapter/>
    <essay.EndingChapter/>
  </main>
  <tooltips.Tooltips/>
}
