import test_tabs { css }
import server/scenarios { anonymous }
import ./helpers { joined, onlooker, open_thread, shared_rows, signed_in }
import ./main { play }
import ./moderation
import ./samples { kims_thread, party_without_ann }

test "the spreadsheet says when each detail was reported, and only insiders get it" with scenarios {
  play(() => {
    (admin, ann) = (signed_in("admin"), joined("ann"))
    id = open_thread(admin)
    ann.tell(id, [:green], "=1+1")
    ann.add_later(id, :fragments)
    rows = csv.rows(ann.download(id).body, ',')
    expect rows.size == 2
    expect rows[0][..9].join("|")
      .ends_with("Witness|Place|First account sent|Story|White|Green|Blue|Orange or red|Fragments")
    expect rows[1][..2] == ["ann", "York"] and rows[1][2].starts_with("2027-03-01T09:0")
    expect rows[1][3..10] == ["'=1+1", "", "first account", "", "", "added later", ""]

    expect admin.download(id).status() == 404
    expect anonymous().get("/downloads/{id}").status() == 401
  })
}

test "a place that begins like a formula gains an apostrophe only in the spreadsheet"
    with scenarios, test_tabs {
  play(() => {
    ((id, kim), ann) = (kims_thread(), joined("ann"))
    ann.tell(id, [], place: "-37.81, 144.96")
    expect kim.open_tab("/meteors/{id}?tab=accounts").texts(css(".byline small"))
      == ["-37.81, 144.96 · written 19 hours after the meteor"]
    expect shared_rows([kim, ann], id)[1][1] == "'-37.81, 144.96"
  })
}

test "nobody's spreadsheet has a hidden account's words" with scenarios, test_tabs {
  play(() => {
    ((id, kim), bea, story) = (kims_thread(), joined("bea"), "It went over my house.")
    bea.tell(id, [:green], story, place: "12 Smith St")
    readers = [onlooker("bo", id), copy kim, copy bea]

    kim.send(Server.moderation.set_hidden(id, bea.id, true))
    hidden = shared_rows(readers, id)
    expect hidden.size == 2 and hidden[1][..2] == ["bea", "Hidden"]
    expect hidden[1][3..6] == ["A coordinator has hidden these words.", "", "first account"]
    for reader in [copy kim, copy bea] {
      tab = reader.open_tab("/meteors/{id}?tab=accounts")
      expect tab.is_visible(story) and tab.screen().contains("12 Smith St")
    }

    kim.send(Server.moderation.set_hidden(id, bea.id, false))
    shown = shared_rows(readers, id)
    expect shown[1][1] == "12 Smith St" and shown[1][3..6] == [story, "", "first account"]
  })
}

test "every row ends with what its witness had heard, their party and any reason" with scenarios {
  play(() => {
    five = party_without_ann()
    five.kim.send(Server.moderation.set_hidden(five.id, five.ann.id, true))
    rows = shared_rows([five.kim, five.ann, five.di, five.ed], five.id)
    expect rows.map(row => Text("{row[0]}: {row[20..].join("|")}")) == [
      "Witness: Had heard about it|Party|Set aside",
      "ann: no|1|Saw something else",
      "bo: no|1|",
      "cy: no||",
      "di: yes|1|",
      "ed: no||",
    ]
    expect rows[1][1] == "Hidden" and rows[1][3] == "A coordinator has hidden these words."

    ticks = rows[1..].map(row => {
      List
        .filled_by(16, i => i + 4)
        .filter(at => row[at] != "")
        .map(at => Text("{rows[0][at]}: {row[at]}"))
        .join(", ")
    })

    expect ticks == [
      "Green: first account, Fragments: first account, A boom: first account",
      "Green: first account, A boom: first account",
      "Green: first account, A smell: first account",
      "Green: first account, Fragments: first account, Sparks: first account",
      "Fragments: added later, A hiss or crackle: added later, A smell: first account",
    ]
  })
}
