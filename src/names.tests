// People type their own names and places, and the page sets those among its own words.
import test_tabs { css }
import server/scenarios
import ./decisions
import ./helpers { joined }
import ./main { play }
import ./samples { kims_thread }
import ./tour { Stop, crowd }

test "a name that ends in an override doesn't turn its entry backward" with scenarios, test_tabs {
  play(() => {
    ((id, kim), al) = (kims_thread(), joined("al", name: "Al\u{202e}"))
    al.tell(id, [])
    kim.send(Server.decisions.set_aside(id, al.id, :not_genuine))
    expect kim.open_tab("/meteors/{id}?tab=decisions").texts(css(".record span"))
      == ["Set aside Al #1's account: Not genuine"]
  })
}

// What each kind of character does to the order of a line, by Unicode's annex 9.
table Kind       | chars: Str {
  plain          | "Q7 "
  pulls          | "\u{5d0}\u{639}\u{661}\u{200f}\u{61c}\u{fb4f}\u{fefc}\u{1e900}"
  embeds         | "\u{202a}\u{202b}\u{202c}\u{202d}\u{202e}"
  isolates       | "\u{2066}\u{2067}\u{2068}"
  ends_isolate   | "\u{2069}"
  ends_paragraph | "\n\u{1c}\u{85}\u{2029}"
}

// Whether the page's own words are all outside any isolate, and nothing out there can move them.
fn reads_forward(line: Str) -> Bool {
  var depth = 0
  for char in line.chars {
    match Kind.all.first_where(kind => kind.chars.contains("{char}")) {
      some(:plain) => {}
      some(:isolates) => depth += 1
      some(:ends_isolate) => depth = max(depth - 1, 0)
      some(:pulls | :embeds) => if depth == 0 { return false }
      some(:ends_paragraph) | none => if depth > 0 { return false }
    }
  }

  depth == 0
}

type Picks = List<(Kind, u8)> where it.size <= 6

const lines =
  "h1, h2, h3, p, small, td, .back, .who, .remembered, hgroup, .list li > div, [role=option]"

fn check_stops(typed: Text, stops: [Stop]) {
  play(() => {
    thread = crowd([typed, typed, typed], coordinator_name: typed, place: typed)
    tab = thread.kim.open_tab("/")
    for stop in stops {
      thread.go_to(tab, stop)
      for line in tab.texts(css(lines)) { expect reads_forward(line) }
    }
  })
}

test "no screen lets a name or a place change how the words around it read"
    with scenarios, test_tabs {
  set_time_limit(2m)
  check_stops("Q\u{2069}\u{202e}\u{639}\u{2029}\u{2067}", Stop.all)
}

test "nor does any other name or place" (picks: Picks, stop: Stop) with scenarios, test_tabs {
  set_time_limit(2m)
  var typed: Text = "Q"
  for (kind, pick) in picks {
    choices = kind.chars.chars.list()
    typed.push_char(choices[Int(pick) % choices.size])
  }

  check_stops(typed, [stop])
}
