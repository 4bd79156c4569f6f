// The details, sorted by whether witnesses reported them before or after they had anyone else's
// description.
import icons { Icon }
import locale
import ../../share/details { Detail }
import ../../share/findings { Finding, Verdict }
import ../../src/room { Room }
import ./detail_tag { DetailIcon }
import ./wording

pub table title(verdict: Verdict) -> Str {
  :corroborated => "Independent, and backed up"
  :one_source   => "Independent, from one source"
  :only_heard   => "Only from witnesses who had heard about it"
  :only_later   => "Only after people talked"
  :unreported   => "Not reported"
}

pub table meaning(verdict: Verdict) -> Str {
  :corroborated => "Two or more sources ticked it before they had anyone else's description. A source is one witness, or a party who watched together."
  :one_source   => "Just one source ticked it before they had anyone else's description."
  :only_heard   => "Everyone who ticked it at first had already seen a video, or had someone else's description."
  :only_later   => "It's in no first account that counts. It may be true, but the talk could have suggested it."
  :unreported   => "Nobody has ticked it or added it, in any account that counts."
}

pub view FindingsTab(room: Room) {
  live total = room.witnesses.count(witness => witness.is_counted())
  live all = Detail.all.map(detail => findings.tally(room.witnesses, detail))
  live unreported = findings.with_verdict(room.witnesses, :unreported)

  <dl class="stats">
    <div><dt>"Witnesses"</dt><dd>"{@total}"</dd></div>
    <div>
      <dt><i class="key"></i>"Independent ticks"</dt><dd>"{@all.sum(it => it.independent)}"</dd>
    </div>
    <div>
      <dt><i class="key heard"></i>"Ticks after hearing"</dt><dd>"{@all.sum(it => it.heard)}"</dd>
    </div>
    <div><dt><i class="key later"></i>"Added later"</dt><dd>"{@all.sum(it => it.later)}"</dd></div>
    <div><dt>"Saw nothing"</dt><dd>"{room.saw_nothing_count}"</dd></div>
    <div><dt>"Set aside"</dt><dd>"{room.witnesses.size - @total}"</dd></div>
  </dl>
  if @total == 0 {
    <p class="empty">{wording.no_witnesses(room.witnesses)}</p>
  } else {
    for verdict in Verdict.all if verdict is not :unreported {
      <Group room={room} verdict={verdict}/>
    }
    if not @unreported.is_empty() {
      names = @unreported.map(finding => finding.detail.label.lower_ascii())
      nobody = if @total < room.witnesses.size { "No account that counts" } else { "Nobody" }
      <p class="muted unreported">"{nobody} reported {locale.list(names, :disjunction)}."</p>
    }
  }
}

view Group(room: Room, verdict: Verdict) {
  live found = findings.with_verdict(room.witnesses, verdict)

  <div class="group" data-verdict={verdict.name}>
    <hgroup><h2>{title(verdict)}</h2><p>{meaning(verdict)}</p></hgroup>
    if @found.is_empty() {
      <p class="muted none">"None so far"</p>
    } else {
      <ul>
        for finding in @found {
          <FindingRow room={room} finding={finding}/>
        }
      </ul>
    }
  </div>
}

view FindingRow(room: Room, finding: Finding) {
  live total = room.witnesses.count(witness => witness.is_counted())

  <li>
    <a class="name" href="/meteors/{room.thread_id}/details/{finding.detail.name}">
      <DetailIcon detail={finding.detail}/>{finding.detail.label}<Icon name={icons.chevron_right}/>
    </a>
    <span class="counts">
      <b>{finding.sources.with_noun("source", "sources")}</b>
      <span><i class="key"></i>"{finding.independent} of {@total} independent"</span>
      <span class.muted={finding.heard == 0}>
        <i class="key heard"></i>"{finding.heard} had heard about it"
      </span>
      <span class.muted={finding.later == 0}>
        <i class="key later"></i>"{finding.later} added later"
      </span>
      if finding.has_grown() { <span class="badge warning">"Grew in the telling"</span> }
    </span>
    <span class="bar" aria-hidden="true">
      <span class="key" style.width="{percent(finding.independent, @total)}%"></span>
      <span class="key heard" style.width="{percent(finding.heard, @total)}%"></span>
      <span class="key later" style.width="{percent(finding.later, @total)}%"></span>
    </span>
  </li>
}

fn percent(part: Int, whole: Int) -> F64 { F64(part * 1000 / max(whole, 1)) / 10.0 }
