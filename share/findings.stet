// Which details were reported independently, and which came only after people had talked.
import ./details { Detail }
import ./testimony { Witness }

// `first` witnesses had the detail in their first accounts, and `later` others added it afterward.
pub data Finding { key detail: Detail, first: Size, later: Size }

pub fn tally(witnesses: [Witness], detail: Detail) -> Finding {
  claim result.detail == detail
  claim result.first == witnesses.count(witness => witness.first.details.has(detail))
  claim result.later == witnesses.count(witness => {
    not witness.first.details.has(detail) and witness.additions.any(it => it.detail == detail)
  })

  // Nobody is counted twice.
  claim result.first + result.later <= witnesses.size

  var first = 0, later = 0
  for witness in witnesses {
    match witness.timing(detail) {
      :first => first += 1
      :later => later += 1
      :unreported => {}
    }
  }

  Finding { detail, first, later }
}

pub type Verdict = corroborated | one_witness | only_later | unreported

pub fn Finding.verdict(self) -> Verdict {
  match (@first, @later) {
    (0, 0) => :unreported
    (0, _) => :only_later
    (1, _) => :one_witness
    else => :corroborated
  }
}

// Whether it began in a first account, but most of those who now report it added it later.
pub fn Finding.has_grown(self) -> Bool { 0 < @first < @later }

// The findings that have this verdict, with the best attested first.
pub fn with_verdict(witnesses: [Witness], verdict: Verdict) -> List<Finding> {
  all = Detail.all.map(detail => tally(witnesses, detail))
  all.filter(finding => finding.verdict() == verdict).sorted_by(it => (-it.first, -it.later))
}

// However many people come to agree, talk can't make a detail look corroborated. Nor can it make
// one that somebody ticked at first look as if it came from the talk.
pub proof fn talk_decides_nothing(witnesses: [Witness], detail: Detail) {
  spec ticks = witnesses.count(witness => witness.first.details.has(detail))
  spec verdict = tally(witnesses, detail).verdict()
  claim (verdict is :corroborated) == (ticks >= 2)
  claim (verdict is :only_later or verdict is :unreported) == (ticks == 0)
}

// A detail that came only from the talk is never dropped from the findings.
pub proof fn no_report_is_lost(witnesses: [Witness], detail: Detail) {
  spec is_reported = witnesses.any(witness => {
    witness.first.details.has(detail) or witness.additions.any(it => it.detail == detail)
  })

  claim (tally(witnesses, detail).verdict() is not :unreported) == is_reported
}
