// Draws when each witness came to report one detail. Time runs from the thread's first event to its
// latest, so the charts of different details can be compared.
import locale
import ./timeline { Event }

// The rest of the width is left so that the latest report still has a bar.
const used_percent = 92

data Period { start: Moment, end: Moment }

// How far across the chart a moment is, to the nearest percent.
fn Period.percent(self, at: Moment) -> Int {
  length = max((@end - @start).ms(), 1)
  ((at - @start).ms() * used_percent + length / 2) / length
}

pub view SpreadChart(all: List<Event>, trail: List<Event>) {
  (some(earliest), some(latest)) = (all.first(), all.last()) else return
  period = Period { start: earliest.at, end: latest.at }
  posts = trail.filter(event => event.step is :posted(_))

  <figure class="card">
    <figcaption>
      <span><i class="key"></i>"In their first account"</span>
      <span><i class="key reading"></i>"Could read the thread"</span>
      <span><i class="key later"></i>"Added later"</span>
      <span><i class="key post"></i>"A post that mentions it"</span>
    </figcaption>
    <div class="plot" role="img" aria-label="A timeline of the reports that are listed below">
      for event in trail { <Lane event={event} period={period}/> }
      <div class="marks">
        for event in posts {
          <i class="mark" style.left="{period.percent(event.at)}%"></i>
        }
      </div>
    </div>
    <div class="axis">
      <span>{locale.date_time(period.start)}</span>
      <span>{locale.date_time(period.end)}</span>
    </div>
  </figure>
}

view Lane(event: Event, period: Period) {
  (witness, is_later) = match event.step {
    :answered(reporter) => (reporter, false)
    :added(reporter, _) => (reporter, true)
    :posted(_) => return
  }

  <div class="lane">
    <span class="who">{witness.name}</span>
    <span class="track">
      if is_later {
        <i class="key reading" style.left="{period.percent(witness.answered_at)}%"></i>
      }
      <i class="key report" class.later={is_later} style.left="{period.percent(event.at)}%"></i>
    </span>
  </div>
}
