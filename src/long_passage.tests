// The survey's list, for places that are far in.
import test_tabs { BrowserTab, css }
import server/scenarios { TestClient }
import ../share/cave { Details, Drop }
import ./club { place, signed_in }
import ./main { play }
import ./survey

// Returns the controller. Each of those places lies beyond the one before it.
fn with_passage(names: [Text]) -> TestClient {
  con = signed_in("admin")
  var last: Text? = none
  for name in names { last = con.send(Server.survey.add(last, Details { name })) }
  con
}

fn chambers(count: Int) -> List<Text> { List.filled_by(count, i => "Chamber {i + 1}") }

fn label(name: Str) -> Text { css(".tree-label", text: name) }

// Whether all of that name is in view in the list, as it's scrolled now.
fn is_readable(tab: BrowserTab, name: Str) -> Bool {
  (frame, box) = (tab.bounding_box(css("[role=tree]")), tab.bounding_box(label(name)))
  not tab.overflows_horizontally(label(name))
    and frame.x <= box.x
    and box.x + box.width <= frame.x + frame.width
    and frame.y <= box.y
    and box.y + box.height <= frame.y + frame.height
}

test "each of 101 places in one passage can be read and picked, on a desk and on a phone"
    with scenarios, test_tabs {
  set_time_limit(3m)
  play(() => {
    names = chambers(100) + ["W".repeat(40)]
    tab = with_passage(names).open_tab("/survey")
    tab.resize(each(1280, 390), 800)
    for name in names {
      tab.click(label(name))
      expect is_readable(tab, name) and tab.texts(css(".place-card h2")) == [name]
      expect not tab.overflows_horizontally(css("html"))
    }
  })
}

test "the list goes on past 200 places in" with scenarios, test_tabs {
  set_time_limit(2m)
  play(() => {
    tab = with_passage(chambers(250)).open_tab("/survey")
    tab.press_in(css("[role=tree]"), "end")
    tab.press("enter")
    expect tab.texts(css(".place-card h2")) == ["Chamber 250"] and is_readable(tab, "Chamber 250")
  })
}

// ## Any cave

type Depth = Int where 1 <= it <= 60
type Length = Int where 0 <= it <= 38

// A place beyond the one before it in the list, or beside that one.
data Addition { is_beside: Bool, has_drop: Bool, has_spaces: Bool, length: Length }

type Additions = List<Addition> where 1 <= it.size <= 4

test "the keys bring any name into view in full, indented by how far in its place is" (
  depth: Depth,
  additions: Additions,
  is_phone: Bool,
) with scenarios, test_tabs {
  set_time_limit(3m)
  play(() => {
    con = with_passage(chambers(depth))
    start = place(con, "Chamber {depth}")
    var last = copy start
    for i, addition in additions {
      name = "{i}"
        + (if addition.has_spaces { "W W" } else { "W" }).repeat(38).first_bytes(addition.length)
        + "m"
      drop: Drop? = if addition.has_drop { Drop { name, meters: 999 } } else { none }
      parent = if addition.is_beside { copy last.parent_id } else { some(copy last.id) }
      _ = con.send(Server.survey.add(parent, Details { name, drop }))
      last = place(con, name)
    }

    tab = con.open_tab("/logbook")
    tab.resize(if is_phone { 390 } else { 1280 }, 800)
    tab.visit("/survey?place={start.id}")
    expect is_readable(tab, start.details.name)
    rows = con.send(Server.survey.places())
    for i in depth..rows.size {
      (above, row) = (rows[i - 1], rows[i])
      tab.press_in(css("[role=tree]"), "down")
      tab.press("enter")
      expect is_readable(tab, row.details.name) and not tab.overflows_horizontally(css("html"))
      step =
        tab.bounding_box(label(row.details.name)).x - tab.bounding_box(label(above.details.name)).x
      expect if row.parent_id == above.id { step >= 8.0 } else { step == 0.0 }
    }
  })
}
