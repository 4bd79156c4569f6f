// Long names and places, on narrow and wide screens. These tests need layout, so they run in
// Chromium.
import test_tabs { BoundingBox, BrowserTab, css }
import server/scenarios
import ./helpers { about_to_send, correct, joined, sighting_over }
import ./main { play }
import ./samples { kims_thread }
import ./tour { Stop, crowd }

const widest_name: Text = "W".repeat(100)
const address_as_name = "margaret.featherstonehaugh1957@bigpond.example.com"

fn is_within(inner: BoundingBox, outer: BoundingBox) -> Bool {
  inner.x >= outer.x - 1.0 and inner.x + inner.width <= outer.x + outer.width + 1.0
}

fn fits(tab: BrowserTab, selector: Str) -> Bool { not tab.overflows_horizontally(css(selector)) }

test "a long name leaves its number and its marks in sight, and fits a phone"
    with scenarios, test_tabs {
  set_time_limit(3m)
  play(() => {
    ((id, kim), member) = (kims_thread(), joined("long", name: each(widest_name, address_as_name)))
    member.tell(id, [:green])
    member.add_later(id, :boom)

    tab = kim.open_tab("/meteors/{id}?tab=grid")
    for width in [1920, 1200, 768, 360] {
      tab.resize(width, 800)
      (screen, name_cell) =
        (tab.bounding_box(css("main")), tab.bounding_box(css("tbody td:first-child")))
      marks = tab.bounding_boxes(css("tbody .key"))
      expect marks.size == 2
        and marks.all(it => is_within(it, screen) and not it.overlaps(name_cell))
      expect tab.texts(css("tbody .account-number")) == ["#1"]
      expect is_within(tab.bounding_box(css("tbody .account-number")), name_cell)
    }

    for name in ["findings", "accounts", "grid", "discussion", "decisions"] {
      tab.visit("/meteors/{id}?tab={name}")
      expect fits(tab, "html")
    }

    for detail in ["green", "boom"] {
      tab.visit("/meteors/{id}/details/{detail}")
      expect fits(tab, "html")
      expect is_within(tab.bounding_box(css(".who .account-number")), tab.bounding_box(css(".who")))
    }
  })
}

test "a phone shows a long place and its time whole" with scenarios, test_tabs {
  set_time_limit(3m)
  play(() => {
    ((id, kim), ann) = (kims_thread(), joined("ann", name: "Ann"))
    ann.tell(id, [])
    place = "Cadibarrawirracanna and Mamungkukumpurangkuntjunya Hill, SA"
    correct(kim, id, sighting_over(place, "2026-09-30", "22:42", :melbourne))

    tab = kim.open_tab("/")
    tab.resize(360, 740)
    (address, whole, parts) = each(
      ("/meteors/{id}", ".sky", ".sky hgroup > *"),
      ("/people?accounts_of={ann.id}", "dialog", "dialog li :is(a, small)"),
    )
    tab.visit(address)
    expect tab.texts(css(parts))
      == ["Meteor over {place}", "Wednesday 30 September 2026, 10:42 pm Melbourne time"]
    expect fits(tab, "html") and fits(tab, whole) and fits(tab, parts)
  })
}

test "a phone brings the corrected place and time into view when an account is refused"
    with scenarios, test_tabs {
  set_time_limit(3m)
  play(() => {
    (id, kim) = kims_thread()
    tab = about_to_send(joined("fay", name: "Fay"), id)
    tab.resize(360, 740)
    correct(kim, id, sighting_over("Cue", "2027-02-20"))
    tab.click("Send it")
    scenarios.wait(2s)
    (top_bar, warning) =
      (tab.bounding_box(css(".shell > header")), tab.bounding_box(css(".corrected")))
    expect top_bar.y + top_bar.height <= warning.y + 1.0 and warning.y + warning.height < 600.0
  })
}

// Everything but what's meant to be shortened, or to scroll as a table does.
const whole_things = "html, dialog, .sky, .card, header, h1, h2, h3, p, small, li, td, a, hgroup, li > div, .alert > div, .who, [role=listbox], .account-name"

test "nothing on any screen is cut off or spills out, with the widest names and places"
    with scenarios, test_tabs {
  set_time_limit(5m)
  play(() => {
    names = [widest_name, widest_name, widest_name]
    thread = crowd(names, coordinator_name: widest_name, place: "W".repeat(80))
    tab = thread.kim.open_tab("/")
    tab.resize(each(360, 768, 800, 1200), 800)
    var spills = List<Text>()
    for stop in Stop.all {
      thread.go_to(tab, stop)
      for thing in whole_things.split_text(", ") {
        if tab.is_visible(css(thing)) and not fits(tab, thing) {
          spills.push("{stop.name}: {thing}")
        }
      }
    }

    expect spills.join(", ") == ""
  })
}
