// People type their own names and places, and the page sets those among its own words.
import test_tabs { css }
import server/scenarios
import ./answers { telling }
import ./decisions
import ./main { play }
import ./numbers { kims_thread }
import ./tour { named }

test "a name that ends in an override doesn't turn its entry backward" with scenarios, test_tabs {
  play(() => {
    ((id, kim), (al, al_id)) = (kims_thread(), named("al", "Al\u{202e}"))
    al.send(telling(id, []))
    kim.send(Server.decisions.set_aside(id, al_id, :not_genuine))
    expect kim.open_tab("/meteors/{id}?tab=decisions").texts(css(".record span"))
      == ["Set aside Al #1's account: Not genuine"]
  })
}
