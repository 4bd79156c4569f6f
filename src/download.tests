import server/scenarios { anonymous }
import ./account { joined, signed_in }
import ./answers { adding, telling }
import ./main { play }
import ./threads { open_thread }

test "the spreadsheet says when each detail was reported, and only insiders get it" with scenarios {
  play(() => {
    (admin, ann) = (signed_in("admin"), joined("ann"))
    id = open_thread(admin)
    ann.send(telling(id, [:green], "=1+1"))
    ann.send(adding(id, :fragments))
    rows = csv.rows(ann.get("/downloads/{id}").body, ',')
    expect rows.size == 2
    expect rows[0][..9].join("|")
      .ends_with("Witness|Place|First account sent|Story|White|Green|Blue|Orange or red|Fragments")
    expect rows[1][..2] == ["ann", "York"] and rows[1][2].starts_with("2027-03-01T09:0")
    expect rows[1][3..10] == ["'=1+1", "", "first account", "", "", "added later", ""]

    expect admin.get("/downloads/{id}").status() == 404
    expect anonymous().get("/downloads/{id}").status() == 401
  })
}
