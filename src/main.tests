// Scenes run the real main on a simulated network, disk and clock.
import test_tabs { css, open_tab }
import server/scenarios
import ./helpers { groups, join_by_form, send_account_by_form, sign_in_by_form, write_account }
import ./helpers { joined }  // so that stet eval has it

// Starts the server and runs a scene. Put any settings that the server needs here, as in "LIMIT=5".
pub fn play(scene: fn()) { play_on([], scene) }

// The same, on a disk that starts with these files. stet eval needs `play` to take just a scene.
pub fn play_on(files: [(Str, [u8])], scene: fn()) {
  settings: [Str] = [
    "ADMIN_EMAIL=admin@example.com",
    "ADMIN_PASSWORD=a-password",
    "SMTP={scenarios.mail_relay_address("smtp")}",
    "MAIL_FROM=app@example.com",
    "SITE_URL=https://app.example",
  ]

  scenarios.run(main, settings: settings, files: files, scene)
}

test "the server starts with no settings and no data" with scenarios {
  scenarios.run(main, () => { expect scenarios.anonymous().get("/healthz").status() == 200 })
}

test "the example in README.md gives the findings that it shows" with scenarios, test_tabs {
  play(() => {
    tab = open_tab("/")
    sign_in_by_form(tab, "admin", "a-password")
    tab.click("Open a thread")
    tab.type(css("input[placeholder]"), "the Wheatbelt")
    tab.type("Date", "2026-02-28")
    tab.type("Time", "21:42")
    tab.type("By the clocks in", "Perth")
    tab.click("Open it")
    expect tab.is_visible("This thread is sealed")

    witnesses: List<(Text, List<Text>)> = [("Ann", ["Green", "A boom"]), ("Bo", ["Green"])]
    for (name, ticks) in witnesses {
      tab.click("Sign out")
      join_by_form(tab, name)
      tab.click("Meteor over the Wheatbelt")
      write_account(tab, "It crossed the sky.")
      for tick in ticks { tab.click(tick) }
      send_account_by_form(tab)
    }

    tab.click("Add a detail")
    tab.click(css("dialog input[value=boom]"))
    tab.click("Add it")
    expect groups(tab) == [
      "Independent, and backed up",
      "Green 2 sources 2 of 2 independent 0 had heard about it 0 added later",
      "Independent, from one source",
      "A boom 1 source 1 of 2 independent 0 had heard about it 1 added later",
      "Only from witnesses who had heard about it",
      "Only after people talked",
    ]
  })
}
