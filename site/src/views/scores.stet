import ../review/fault { Aspect }
import ../study/record { Record }

// How often each of the four headings has been right.
pub view Scores(record: Record) {
  <dl class="scores">
    for aspect in Aspect.all {
      tally = record.tally(aspect)
      <div class="paper">
        <dt>{aspect.label}</dt>
        if tally.percent() is some(percent) {
          <dd class="figure">"{percent}%"</dd>
          <dd class="bar" aria-hidden="true"><span style.width="{percent}%"></span></dd>
          <dd class="muted">"{tally.right} of {tally.judged()} right"</dd>
        } else {
          <dd class="muted">"Not judged yet"</dd>
        }
      </div>
    }
  </dl>
}
