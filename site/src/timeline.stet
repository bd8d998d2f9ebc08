// Draws a measure against its problems, so that it's plain which closing its days are counted from.
import locale
import ../../src/summaries { Summary }

// The stretch of time that the drawing covers.
data Scale { start: Moment, end: Moment }

// Returns how far across the drawing a moment is, from 0 to 100.
fn Scale.percent(self, at: Moment) -> Int {
  length = max(@end - @start, 1s)
  (100 * (at - @start).ms() / length.ms()).clamp(0, 100)
}

pub view Timeline(measure: Summary, now: Moment) {
  live taken = measure.in_place_since
  live scale = Scale {
    start: min(@taken, measure.reasons.map(reason => reason.began).min() else @taken),
    end: now,
  }

  live lifted = if measure.standing is :put_back | :withdrawn { measure.decided?.at } else { none }

  // The page says all of this in words too, so a screen reader can skip it.
  <div class="timeline" aria-hidden="true">
    for reason in measure.reasons {
      <span class="name muted">{reason.title}</span>
      <div class="track">
        <Bar
          scale={@scale}
          from={reason.began}
          to={reason.closed_at else now}
          kind={if reason.closed_at is none { "open" } else { "closed" }}
        />
      </div>
    }
    <strong class="name">"This measure"</strong>
    <div class="track">
      <Bar scale={@scale} from={@taken} to={@lifted else now} kind="in-place"/>
      if measure.lingering is some(lingering) {
        <Bar scale={@scale} from={max(lingering.since, @taken)} to={now} kind="lingering"/>
      }
    </div>
    <small class="axis muted">
      <span>{locale.moment_date(@scale.start)}</span><span>"Now"</span>
    </small>
  </div>
}

view Bar(scale: Scale, from: Moment, to: Moment, kind: Literal) {
  <div
    class="bar {kind}"
    style.left="{min(scale.percent(from), 99)}%"
    style.right="{100 - scale.percent(to)}%"
  ></div>
}
