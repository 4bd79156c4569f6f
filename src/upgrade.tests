// The files in test/before_decisions were saved in a scene of the last release that didn't ask
// whether a witness had heard. Its thread has the ticks of `samples.five_witnesses`.
import test_tabs { css }
import server/scenarios
import ./helpers { groups, joined, room_of, send_account_by_form, shared_rows, signed_in, witness }
import ./main { play_on }

const state_0: [u8] = embed "../test/before_decisions/state.0"
const state_1: [u8] = embed "../test/before_decisions/state.1"
const old_draft: Str = embed "../test/before_decisions/draft.json"
const old_files: [(Str, [u8])] = [("data/state.0", state_0), ("data/state.1", state_1)]

test "older accounts weren't asked, and keep their counts" with scenarios, test_tabs {
  play_on(old_files, () => {
    tab = signed_in("ann").open_tab("/meteors/1")
    expect groups(tab) == [
      "Independent, and backed up",
      "Green 4 sources 4 of 5 independent 0 had heard about it 0 added later",
      "Fragments 2 sources 2 of 5 independent 0 had heard about it 1 added later",
      "A boom 2 sources 2 of 5 independent 0 had heard about it 0 added later",
      "A smell 2 sources 2 of 5 independent 0 had heard about it 0 added later",
      "Independent, from one source",
      "Sparks 1 source 1 of 5 independent 0 had heard about it 0 added later",
      "Only from witnesses who had heard about it",
      "Only after people talked",
      "A hiss or crackle 0 sources 0 of 5 independent 0 had heard about it 1 added later",
    ]

    tab.click("Accounts (5)")
    expect tab.texts(css(".had-heard b")) == List.filled(5, Text("not asked"))
    expect shared_rows([signed_in("ann")], "1")[1][20..] == ["not asked", "", ""]
  })
}

test "older accounts are numbered by their times, and a new one comes after them" with scenarios {
  play_on(old_files, () => {
    scenarios.move_clock(-1h)
    flo = witness("flo", "1", [])
    expect room_of(flo, "1").witnesses.map(it => Text("{it.name} {it.number}"))
      == ["ann 1", "bo 2", "cy 3", "di 4", "ed 5", "flo 6"]
  })
}

test "an older draft comes back, with the question still to answer" with scenarios, test_tabs {
  play_on(old_files, () => {
    tab = joined("flo").open_tab("/")
    tab.store(:unsent, "stet-draft/a078f045-ac11-4401-b389-b50f268a2a64", old_draft)
    tab.visit("/meteors/1")
    expect tab.value("Where were you?") == "Northam"
      and tab.value("What happened?") == "Half a story"
    expect tab.is_checked("Sparks") and not tab.is_checked("Yes") and not tab.is_checked("No")

    tab.click("Yes")
    send_account_by_form(tab)
    tab.click("Accounts (6)")
    expect tab.is_visible("Half a story") and tab.texts(css(".tag.heard")) == ["Sparks"]
  })
}
