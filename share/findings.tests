import ./testimony { FirstAccount, LaterDetail }

fn witness(first: List<Detail>, later: List<Detail>) -> Witness {
  Witness {
    id: "",
    name: "",
    number: 1,
    first: FirstAccount { place: "York", story: "A light.", details: first },
    answered_at: Moment.epoch(),
    additions: later.map(detail => LaterDetail { detail, note: "", at: Moment.epoch() }),
  }
}

test "a witness counts once, however often they report a detail" {
  repeater = witness([:green, :green], [:green, :boom, :boom])
  expect tally([repeater], :green)
    == Finding { detail: :green, sources: 1, independent: 1, heard: 0, later: 0 }
  expect tally([repeater], :boom)
    == Finding { detail: :boom, sources: 0, independent: 0, heard: 0, later: 1 }
}

test "with no witnesses, every detail is unreported" {
  expect with_verdict([], :unreported).size == Detail.all.size
}

test "every detail is under exactly one verdict" (ticks: List<(List<Detail>, List<Detail>)>) {
  witnesses = ticks.map(((first, later)) => witness(first, later))
  listed = Verdict.all.flat_map(verdict => with_verdict(witnesses, verdict))
  expect Detail.all.all(detail => listed.count(finding => finding.detail == detail) == 1)
}

test "a detail has grown only if it has a source, and its independent ticks are outnumbered" {
  counts = [
    (0, 0, 3), (0, 1, 3), (1, 0, 1), (1, 0, 2), (1, 1, 1), (1, 2, 0), (2, 0, 2), (2, 1, 1),
    (2, 0, 3),
  ]
  grown = counts.filter(((independent, heard, later)) => {
    Finding { detail: :boom, sources: min(independent, 1), independent, heard, later }.has_grown()
  })

  expect grown == [(1, 0, 2), (1, 1, 1), (1, 2, 0), (2, 0, 3)]
}
