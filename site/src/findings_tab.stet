// The details, sorted by whether witnesses reported them before or after they had anyone else's
// description.
import icons { Icon }
import locale
import ../../share/details { Detail }
import ../../share/findings { Finding, Verdict }
import ../../share/testimony { TickKind }
import ../../src/room { Room }
import ./detail_tag { DetailIcon }
import ./tick_key { Key }
import ./wording

pub table title(verdict: Verdict) -> Str {
  :backed_up  => "Independent, and backed up"
  :one_source => "Independent, from one source"
  :only_heard => "Only from witnesses who had heard about it"
  :only_later => "Only after people talked"
  :unreported => "Not reported"
}

pub table meaning(verdict: Verdict) -> Str {
  :backed_up  => "Two or more sources ticked it before they had anyone else's description. A source is one witness, or a party who watched together."
  :one_source => "Just one source ticked it before they had anyone else's description."
  :only_heard => "Everyone who ticked it at first had already seen a video, or had someone else's description."
  :only_later => "It's in no first account that counts. It may be true, but the talk could have suggested it."
  :unreported => "Nobody has ticked it or added it, in any account that counts."
}

table total_label(kind: TickKind) -> Str {
  :independent => "Independent ticks"
  :heard       => "Ticks after hearing"
  :later       => "Added later"
}

pub view FindingsTab(room: Room) {
  live total = room.witnesses.count(witness => witness.is_counted())
  live all = Detail.all.map(detail => findings.tally(room.witnesses, detail))
  live unreported = findings.with_verdict(room.witnesses, :unreported)

  <dl class="stats">
    <div><dt>"Witnesses"</dt><dd>"{@total}"</dd></div>
    for kind in TickKind.all {
      <div>
        <dt><Key kind={kind}/>{total_label(kind)}</dt><dd>"{@all.sum(it => it.count(kind))}"</dd>
      </div>
    }
    <div><dt>"Saw nothing"</dt><dd>"{room.saw_nothing_count}"</dd></div>
    <div><dt>"Set aside"</dt><dd>"{room.witnesses.size - @total}"</dd></div>
  </dl>
  if @total == 0 {
    <p class="empty">{wording.no_witnesses(room.witnesses)}</p>
  } else {
    for verdict in Verdict.all if verdict is not :unreported {
      <Group room={room} verdict={verdict}/>
    }
    if not @unreported.is_empty() {
      names = @unreported.map(finding => finding.detail.label.lower_ascii())
      nobody = if @total < room.witnesses.size { "No account that counts" } else { "Nobody" }
      <p class="muted unreported">"{nobody} reported {locale.list(names, :disjunction)}."</p>
    }
  }
}

view Group(room: Room, verdict: Verdict) {
  live found = findings.with_verdict(room.witnesses, verdict)

  <div class="group" data-verdict={verdict.name}>
    <hgroup><h2>{title(verdict)}</h2><p>{meaning(verdict)}</p></hgroup>
    if @found.is_empty() {
      <p class="muted none">"None so far"</p>
    } else {
      <ul>
        for finding in @found {
          <FindingRow room={room} finding={finding}/>
        }
      </ul>
    }
  </div>
}

view FindingRow(room: Room, finding: Finding) {
  live total = room.witnesses.count(witness => witness.is_counted())

  <li>
    <a class="name" href="/meteors/{room.thread_id}/details/{finding.detail.name}">
      <DetailIcon detail={finding.detail}/>{finding.detail.label}<Icon name={icons.chevron_right}/>
    </a>
    <span class="counts">
      <b>{finding.sources.with_noun("source", "sources")}</b>
      <span><Key kind={:independent}/>"{finding.independent} of {@total} independent"</span>
      <span class.muted={finding.heard == 0}>
        <Key kind={:heard}/>"{finding.heard} had heard about it"
      </span>
      <span class.muted={finding.later == 0}>
        <Key kind={:later}/>"{finding.later} added later"
      </span>
      if finding.has_grown() { <span class="badge warning">"Grew in the telling"</span> }
    </span>
    <span class="bar" aria-hidden="true">
      for kind in TickKind.all {
        <Key kind={kind} class="share" style.width="{percent(finding.count(kind), @total)}%"/>
      }
    </span>
  </li>
}

fn percent(part: Int, whole: Int) -> F64 { F64(part * 1000 / max(whole, 1)) / 10.0 }
