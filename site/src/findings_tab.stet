// The details, sorted by whether witnesses reported them before or after they could read the
// thread.
import icons { Icon }
import locale
import ../../share/findings { Finding, Verdict }
import ../../src/room { Room }
import ./detail_tag { DetailIcon }

pub table title(verdict: Verdict) -> Str {
  :corroborated => "Independent, and backed up"
  :one_witness  => "Independent, from one witness"
  :only_later   => "Only after people talked"
  :unreported   => "Not reported"
}

pub table meaning(verdict: Verdict) -> Str {
  :corroborated => "Two or more witnesses ticked it before they could read anything here."
  :one_witness  => "One witness ticked it before reading, and no other first account has it."
  :only_later   => "It's in nobody's first account. It may be true, but the talk could have suggested it."
  :unreported   => "Nobody has ticked it or added it."
}

pub view FindingsTab(room: Room) {
  live unreported = findings.with_verdict(room.witnesses, :unreported)

  <dl class="stats">
    <div><dt>"Witnesses"</dt><dd>"{room.witnesses.size}"</dd></div>
    <div>
      <dt>"Ticks before reading"</dt>
      <dd>"{room.witnesses.sum(witness => witness.first.details.size)}"</dd>
    </div>
    <div>
      <dt>"Added later"</dt>
      <dd>"{room.witnesses.sum(witness => witness.additions.size)}"</dd>
    </div>
    <div><dt>"Saw nothing"</dt><dd>"{room.saw_nothing_count}"</dd></div>
  </dl>
  if room.witnesses.is_empty() {
    <p class="empty">"Nobody has given an account yet."</p>
  } else {
    for verdict in Verdict.all if verdict is not :unreported {
      <Group room={room} verdict={verdict}/>
    }
    if not @unreported.is_empty() {
      names = @unreported.map(finding => finding.detail.label.lower_ascii())
      <p class="muted unreported">"Nobody reported {locale.list(names, :disjunction)}."</p>
    }
  }
}

view Group(room: Room, verdict: Verdict) {
  live found = findings.with_verdict(room.witnesses, verdict)

  <div class="group" data-verdict={verdict.name}>
    <hgroup><h2>{title(verdict)}</h2><p>{meaning(verdict)}</p></hgroup>
    if @found.is_empty() {
      <p class="muted none">"None so far"</p>
    } else {
      <ul>
        for finding in @found {
          <FindingRow room={room} finding={finding}/>
        }
      </ul>
    }
  </div>
}

view FindingRow(room: Room, finding: Finding) {
  live total = room.witnesses.size

  <li>
    <a class="name" href="/meteors/{room.thread_id}/details/{finding.detail.name}">
      <DetailIcon detail={finding.detail}/>{finding.detail.label}<Icon name={icons.chevron_right}/>
    </a>
    <span class="counts">
      <span><i class="key"></i>"{finding.first} of {@total} before reading"</span>
      if finding.later > 0 {
        <span><i class="key later"></i>"{finding.later} added later"</span>
      }
      if finding.has_grown() { <span class="badge warning">"Grew in the telling"</span> }
    </span>
    <span class="bar" aria-hidden="true">
      <span class="key" style.width="{percent(finding.first, @total)}%"></span>
      <span class="key later" style.width="{percent(finding.later, @total)}%"></span>
    </span>
  </li>
}

fn percent(part: Int, whole: Int) -> F64 { F64(part * 1000 / max(whole, 1)) / 10.0 }
