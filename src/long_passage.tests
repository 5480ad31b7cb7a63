// The survey's list, for places that are far in.
import test_tabs { BrowserTab, css }
import server/scenarios { TestClient }
import ../share/cave { Details }
import ./account { signed_in }
import ./main { play }
import ./survey

// Returns the controller. Each of those places lies beyond the one before it.
fn with_passage(names: [Text]) -> TestClient {
  con = signed_in("admin")
  var last: Text? = none
  for name in names { last = con.send(Server.survey.add(last, Details { name })) }
  con
}

fn chambers(count: Int) -> List<Text> { List.filled_by(count, i => "Chamber {i + 1}") }

fn label(name: Str) -> Text { css(".tree-label", text: name) }

// Whether all of that name is in view in the list, as it's scrolled now.
fn is_readable(tab: BrowserTab, name: Str) -> Bool {
  (frame, box) = (tab.bounding_box(css("[role=tree]")), tab.bounding_box(label(name)))
  not tab.overflows_horizontally(label(name))
    and frame.x <= box.x
    and box.x + box.width <= frame.x + frame.width
    and frame.y <= box.y
    and box.y + box.height <= frame.y + frame.height
}

test "each of 101 places in one passage can be read and picked, on a desk and on a phone"
    with scenarios, test_tabs {
  set_time_limit(3m)
  play(() => {
    names = chambers(100) + ["W".repeat(40)]
    tab = with_passage(names).open_tab("/survey")
    tab.resize(each(1280, 390), 800)
    for name in names {
      tab.click(label(name))
      expect is_readable(tab, name) and tab.texts(css(".place-card h2")) == [name]
      expect not tab.overflows_horizontally(css("html"))
    }
  })
}
