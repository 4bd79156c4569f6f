// Draws when each witness came to report one detail. Time runs from the thread's first event to its
// latest, so the charts of different details can be compared.
import locale
import ../../share/testimony { TickKind, Witness }
import ./account_name { ShortName }
import ./tick_key { Key, LabelledKey }
import ./timeline { Event }

// The rest of the width is left so that the latest report still has a bar.
const used_percent = 92

data Period { start: Moment, end: Moment }

// How far across the chart a moment is, to the nearest percent.
fn Period.percent(self, at: Moment) -> Int {
  length = max((@end - @start).ms(), 1)
  ((at - @start).ms() * used_percent + length / 2) / length
}

pub view SpreadChart(all: List<Event>, trail: List<Event>) {
  start = all.first()?.at else return
  period = Period { start, end: all.last()?.at else start }
  posts = trail.filter(event => event.step is :posted(_))

  <figure class="card">
    <figcaption>
      <span><LabelledKey kind={:independent}/></span>
      <span><LabelledKey kind={:heard}/></span>
      <span><i class="key reading"></i>"Could read the thread"</span>
      <span><LabelledKey kind={:later}/></span>
      <span><i class="key post"></i>"A post that mentions it"</span>
    </figcaption>
    <div class="plot" role="img" aria-label="A timeline of the reports that are listed below">
      for event in trail {
        match event.step {
          :answered(witness) => <Lane
            witness={witness}
            kind={witness.first.tick_kind()}
            at={event.at}
            period={period}
          />
          :added(witness, _) => <Lane
            witness={witness}
            kind={:later}
            at={event.at}
            period={period}
          />
          :posted(_) => {}
        }
      }
      <div class="marks inked">
        for event in posts {
          <i class="mark" style.left="{period.percent(event.at)}%"></i>
        }
      </div>
    </div>
    <div class="axis">
      <span>{locale.date_time(period.start)}</span>
      <span>{locale.date_time(period.end)}</span>
    </div>
  </figure>
}

// One witness's tick, as a bar from the moment that they made it.
view Lane(witness: Witness, kind: TickKind, at: Moment, period: Period) {
  <div class="lane">
    <span class="who"><ShortName witness={witness}/></span>
    <span class="track">
      if kind is :later {
        <i class="key reading" style.left="{period.percent(witness.answered_at)}%"></i>
      }
      <Key kind={kind} class="report" style.left="{period.percent(at)}%"/>
    </span>
  </div>
}
