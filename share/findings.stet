// Which details were reported independently, and which came only from hearsay or the talk.
import ./details { Detail }
import ./testimony { Witness }

// The last three count people, by their `Timing`. All leave out the accounts that are set aside.
pub data Finding { key detail: Detail, sources: Size, independent: Size, heard: Size, later: Size }

pub fn tally(witnesses: [Witness], detail: Detail) -> Finding {
  claim result.detail == detail
  claim result.sources
    == independent_parties(witnesses, detail).size
      + witnesses.count(witness => is_independent(witness, detail) and witness.standing.party is none)
  claim result.independent == witnesses.count(witness => is_independent(witness, detail))
  claim result.heard == witnesses.count(witness => {
    has_ticked(witness, detail) and witness.first.had_heard is :yes
  })

  claim result.later == witnesses.count(witness => {
    has_added(witness, detail) and not has_ticked(witness, detail)
  })

  // Nobody is counted twice.
  claim result.independent + result.heard + result.later <= witnesses.size

  var parties = Set<Int>(), alone = 0, independent = 0, heard = 0, later = 0
  for witness in witnesses {
    if not witness.is_counted() { continue }
    match witness.timing(detail) {
      :independent => {
        independent += 1
        if witness.standing.party is some(number) { parties.add(number) } else { alone += 1 }
      }
      :heard => heard += 1
      :later => later += 1
      :unreported => {}
    }
  }

  Finding { detail, sources: parties.size + alone, independent, heard, later }
}

pub type Verdict = corroborated | one_source | only_heard | only_later | unreported

pub fn Finding.verdict(self) -> Verdict {
  match (@sources, @heard, @later) {
    (0, 0, 0) => :unreported
    (0, 0, _) => :only_later
    (0, _, _) => :only_heard
    (1, _, _) => :one_source
    else => :corroborated
  }
}

// Whether it has a source, but most of those who now report it may have had it from someone else.
pub fn Finding.has_grown(self) -> Bool { @sources > 0 and @heard + @later > @independent }

// The findings that have this verdict, with the best attested first.
pub fn with_verdict(witnesses: [Witness], verdict: Verdict) -> List<Finding> {
  Detail.all
    .map(detail => tally(witnesses, detail))
    .filter(finding => finding.verdict() == verdict)
    .sorted_by(it => (-it.sources, -it.independent, -it.heard, -it.later))
}

spec fn has_ticked(witness: Witness, detail: Detail) -> Bool {
  witness.standing.set_aside is none and witness.first.details.has(detail)
}

spec fn has_added(witness: Witness, detail: Detail) -> Bool {
  witness.standing.set_aside is none and witness.additions.any(it => it.detail == detail)
}

spec fn is_independent(witness: Witness, detail: Detail) -> Bool {
  has_ticked(witness, detail) and witness.first.had_heard is :no | :not_asked
}

spec fn independent_parties(witnesses: [Witness], detail: Detail) -> Set<Int> {
  Set.of(witnesses.filter(it => is_independent(it, detail)).filter_map(it => it.standing.party))
}

// Whether two accounts have an independent tick of it, and aren't in the same party.
spec fn is_backed_up(witnesses: [Witness], detail: Detail) -> Bool {
  any i, one in witnesses {
    any j, other in witnesses {
      i != j and is_independent(one, detail) and is_independent(other, detail)
        and (one.standing.party is none or one.standing.party != other.standing.party)
    }
  }
}

// However many people come to agree, talk can't make a detail look corroborated. Nor can it make
// one that somebody ticked at first look as if it came from the talk.
pub proof fn talk_decides_nothing(witnesses: [Witness], detail: Detail) {
  spec verdict = tally(witnesses, detail).verdict()
  claim (verdict is :corroborated) == is_backed_up(witnesses, detail)
  claim (verdict is :corroborated | :one_source) == witnesses.any(it => is_independent(it, detail))
  claim (verdict is :only_later | :unreported) == not witnesses.any(it => has_ticked(it, detail))
}

// A detail that came only from the talk is never dropped from the findings.
pub proof fn no_report_is_lost(witnesses: [Witness], detail: Detail) {
  spec is_reported = witnesses.any(it => has_ticked(it, detail) or has_added(it, detail))
  claim (tally(witnesses, detail).verdict() is not :unreported) == is_reported
}
