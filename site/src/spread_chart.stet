// Draws when each witness came to report one detail. Time runs from the thread's first event to its
// latest, so the charts of different details can be compared.
import locale
import ../../share/testimony { Witness }
import ./short_name { ShortName }
import ./timeline { Event }

// The rest of the width is left so that the latest report still has a bar.
const used_percent = 92

data Period { start: Moment, end: Moment }

// How far across the chart a moment is, to the nearest percent.
fn Period.percent(self, at: Moment) -> Int {
  length = max((@end - @start).ms(), 1)
  ((at - @start).ms() * used_percent + length / 2) / length
}

pub view SpreadChart(all: List<Event>, trail: List<Event>) {
  start = all.first()?.at else return
  period = Period { start, end: all.last()?.at else start }
  posts = trail.filter(event => event.step is :posted(_))

  <figure class="card">
    <figcaption>
      <span><i class="key"></i>"Independent"</span>
      <span><i class="key heard"></i>"Had heard about it"</span>
      <span><i class="key reading"></i>"Could read the thread"</span>
      <span><i class="key later"></i>"Added later"</span>
      <span><i class="key post"></i>"A post that mentions it"</span>
    </figcaption>
    <div class="plot" role="img" aria-label="A timeline of the reports that are listed below">
      for event in trail {
        match event.step {
          :answered(witness) => <Lane witness={witness} period={period}/>
          :added(witness, later) => <Lane witness={witness} period={period} added_at={later.at}/>
          :posted(_) => {}
        }
      }
      <div class="marks inked">
        for event in posts {
          <i class="mark" style.left="{period.percent(event.at)}%"></i>
        }
      </div>
    </div>
    <div class="axis">
      <span>{locale.date_time(period.start)}</span>
      <span>{locale.date_time(period.end)}</span>
    </div>
  </figure>
}

view Lane(witness: Witness, period: Period, added_at: Moment? = none) {
  live answered = period.percent(witness.answered_at)

  <div class="lane">
    <span class="who"><ShortName name={witness.name} number={witness.number}/></span>
    <span class="track">
      if added_at is some(at) {
        <i class="key reading" style.left="{@answered}%"></i>
        <i class="key report later" style.left="{period.percent(at)}%"></i>
      } else {
        <i
          class="key report"
          class.heard={witness.first.had_heard is :yes}
          style.left="{@answered}%"
        ></i>
      }
    </span>
  </div>
}
