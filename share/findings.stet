// Which details were reported independently, and which came only from hearsay or the talk.
import ./details { Detail }
import ./testimony { TickKind, Witness }

// The last three count people, by their `TickKind`. All leave out the accounts that are set aside.
pub data Finding { key detail: Detail, sources: Size, independent: Size, heard: Size, later: Size }

pub fn tally(witnesses: [Witness], detail: Detail) -> Finding {
  claim result.detail == detail
  claim result.sources == count_sources(witnesses, detail)
  claim result.independent == witnesses.count(witness => is_independent(witness, detail))
  claim result.heard == witnesses.count(witness => {
    has_ticked(witness, detail) and witness.first.had_heard is :yes
  })

  claim result.later == witnesses.count(witness => {
    has_added(witness, detail) and not has_ticked(witness, detail)
  })

  // Nobody is counted twice.
  claim result.independent + result.heard + result.later <= witnesses.size

  var parties = Set<Int>(), sources = 0, independent = 0, heard = 0, later = 0
  for at, witness in witnesses {
    invariant sources == count_sources(witnesses[..at], detail)
    invariant every number: Int {
      parties.has(number) == is_party_a_source(witnesses[..at], number, detail)
    }

    if not witness.is_counted() { continue }
    kind = witness.tick_kind(detail) else continue
    match kind {
      :independent => {
        independent += 1
        is_repeat = witness.standing.party is some(number) and not parties.add(number)
        if not is_repeat { sources += 1 }
      }
      :heard => heard += 1
      :later => later += 1
    }
  }

  Finding { detail, sources, independent, heard, later }
}

pub fn Finding.count(self, kind: TickKind) -> Size {
  match kind {
    :independent => @independent
    :heard => @heard
    :later => @later
  }
}

pub type Verdict = backed_up | one_source | only_heard | only_later | unreported

pub fn Finding.verdict(self) -> Verdict {
  match (@sources, @heard, @later) {
    (0, 0, 0) => :unreported
    (0, 0, _) => :only_later
    (0, _, _) => :only_heard
    (1, _, _) => :one_source
    else => :backed_up
  }
}

// Whether it has a source, but most of those who now report it may have had it from someone else.
pub fn Finding.has_grown(self) -> Bool { @sources > 0 and @heard + @later > @independent }

// The findings that have this verdict, with the best attested first.
pub fn with_verdict(witnesses: [Witness], verdict: Verdict) -> List<Finding> {
  Detail.all
    .map(detail => tally(witnesses, detail))
    .filter(finding => finding.verdict() == verdict)
    .sorted_by(it => (-it.sources, -it.independent, -it.heard, -it.later))
}

spec fn has_ticked(witness: Witness, detail: Detail) -> Bool {
  witness.standing.set_aside is none and witness.first.details.has(detail)
}

spec fn has_added(witness: Witness, detail: Detail) -> Bool {
  witness.standing.set_aside is none and witness.additions.any(it => it.detail == detail)
}

spec fn is_independent(witness: Witness, detail: Detail) -> Bool {
  has_ticked(witness, detail) and witness.first.had_heard is :no | :not_asked
}

// Each independent tick is a source, unless an earlier one came from the same party.
spec fn count_sources(witnesses: [Witness], detail: Detail) -> Int {
  claim result >= 0
  claim (result >= 1) == witnesses.any(it => is_independent(it, detail))
  claim (result >= 2) == is_backed_up(witnesses, detail)

  last = witnesses.last() else return 0
  earlier = witnesses[..witnesses.size - 1]
  is_repeat = last.standing.party is some(number) and is_party_a_source(earlier, number, detail)
  count_sources(earlier, detail) + Int(is_independent(last, detail) and not is_repeat)
}

spec fn is_party_a_source(witnesses: [Witness], number: Int, detail: Detail) -> Bool {
  witnesses.any(it => is_independent(it, detail) and it.standing.party == number)
}

// Whether two accounts have an independent tick of it, and aren't in the same party.
spec fn is_backed_up(witnesses: [Witness], detail: Detail) -> Bool {
  any i, one in witnesses {
    any j, other in witnesses {
      i != j
        and is_independent(one, detail)
        and is_independent(other, detail)
        and (one.standing.party is none or one.standing.party != other.standing.party)
    }
  }
}

// However many people come to agree, talk can't make a detail look backed up. Nor can it make
// one that somebody ticked at first look as if it came from the talk.
pub proof fn talk_decides_nothing(witnesses: [Witness], detail: Detail) {
  spec verdict = tally(witnesses, detail).verdict()
  claim (verdict is :backed_up) == is_backed_up(witnesses, detail)
  claim (verdict is :backed_up | :one_source) == witnesses.any(it => is_independent(it, detail))
  claim (verdict is :only_later | :unreported) == not witnesses.any(it => has_ticked(it, detail))
}

// A detail that came only from the talk is never dropped from the findings.
pub proof fn no_report_is_lost(witnesses: [Witness], detail: Detail) {
  spec is_reported = witnesses.any(it => has_ticked(it, detail) or has_added(it, detail))
  claim (tally(witnesses, detail).verdict() is not :unreported) == is_reported
}

// Witnesses who differ only in their later details, or their words, give a detail the same sources.
pub proof fn additions_change_no_sources(one: [Witness], other: [Witness], detail: Detail) {
  require one.size == other.size
  require every i in 0..one.size {
    one[i].first.details == other[i].first.details
      and one[i].first.had_heard == other[i].first.had_heard
      and one[i].standing == other[i].standing
  }

  claim count_sources(one, detail) == count_sources(other, detail)

  if one.size > 0 {
    additions_change_no_sources(one[..one.size - 1], other[..other.size - 1], detail)
  }
}
