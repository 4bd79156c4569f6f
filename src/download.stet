// A thread's accounts as a spreadsheet, with a row for each, even one that's set aside, and a
// column for each detail. It's sent on to researchers, so it's the same whoever downloads it.
import csv
import error
import time
import server/backend { User }
import server/http { Request, Response }
import server/sheets
import server/verbs { Verbs }
import ../share/details { Detail }
import ../share/testimony { TickKind, Witness }
import ./room
import ./state { database, State }

pub fn add_routes(edit router: backend.Router) {
  router.read("GET /downloads/:id", (user: User, request: Request, id: Str) => {
    database.read(request, db => reply(user, db, id))
  })
}

pub fn reply(user: User, db: State, id: Str) -> Response {
  pass = db.pass(user, id) else fail error.not_found()
  spreadsheet(db, id, room.witnesses_to_pass_on(db, pass))
}

// A claim in main.stet has every spreadsheet sent from here.
fn spreadsheet(db: State, id: Str, witnesses: [Witness]) -> Response {
  proved require room.are_fit_to_pass_on(db, id, witnesses)

  sheets.download("meteor-{id}.csv", sheet_of(witnesses))
}

fn sheet_of(witnesses: [Witness]) -> csv.Writer {
  var sheet = csv.Writer.for_people(',', [:words, :words, :general, :words])
  headings: List<Text> = ["Witness", "Place", "First account sent", "Story"]
  last_headings: List<Text> = ["Had heard about it", "Party", "Set aside"]
  sheet.write_row(headings + Detail.all.map(detail => Text(detail.label)) + last_headings)
  for witness in witnesses {
    about = [
      witness.name,
      witness.first.place,
      time.format_ms(witness.answered_at),
      witness.first.story,
    ]
    ticks = Detail.all.map(detail => Text(cell(witness.tick_kind(detail))))
    last_cells: List<Text> = [
      witness.first.had_heard.label,
      if witness.standing.party is some(number) { "{number}" } else { "" },
      witness.standing.set_aside?.label else "",
    ]
    sheet.write_row(about + ticks + last_cells)
  }

  sheet
}

table cell(kind: TickKind?) -> Str {
  some(:independent | :heard) => "first account"
  some(:later)                => "added later"
  none                        => ""
}
