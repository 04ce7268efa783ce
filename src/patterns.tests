import test_tabs { css }
import server/scenarios { anonymous, kill, start }
import ../share/chart { Chart, Repeat, Yarn }
import ./account { joined, signed_in }
import ./cast { approved }
import ./main { play }
import ./orders { usual_order }
import ./people { invited }

// A pattern for tests that only care how wide its repeat is.
pub fn plaid(repeat: Repeat = 8) -> Pattern {
  chart = Chart { repeat, stitches: List.filled(repeat * 8, Yarn.first) }
  Pattern { id: "plaid-{repeat}", name: "Plaid", description: "", chart }
}

test "a new server has the house patterns, and a restart doesn't add them again" with scenarios {
  play(() => {
    ann = joined("ann")
    kill()
    start([])
    repeats = ann.send(Server.patterns.on_offer()).map(pattern => Int(pattern.chart.repeat))
    expect repeats == [4, 6, 8, 10, 12, 16]
    expect anonymous().send(Server.patterns.on_offer()) fails e and e.kind is :signed_out
  })
}

test "the pattern book gives each pattern's name and repeat" with scenarios, test_tabs {
  play(() => {
    tab = joined("ann").open_tab("/patterns")
    expect tab.texts(css("li h2")) == ["Snjór", "Alda", "Fjöll", "Lauf", "Tígull", "Áttablaðarós"]
    expect tab.texts(css("li .badge"))[2] == "8-stitch repeat"
  })
}

test "the book's yokes are drawn in the colors that are chosen" with scenarios, test_tabs {
  play(() => {
    tab = joined("ann").open_tab("/patterns")
    tab.click("Moss green")
    expect tab.count(css(".ring path[fill='#5b6b44']")) == 6
    expect tab.count(css(".ring path[fill='#9b9a96']")) == 0
  })
}

test "a coordinator draws a pattern, and customers are offered it" with scenarios, test_tabs {
  play(() => {
    tab = invited("Kata", :coordinator).0.open_tab("/patterns")
    tab.click("Draw a pattern")
    tab.type("Name", "Dropar")
    tab.click("Add it to the book")
    expect tab.is_visible("Paint some stitches first.")

    tab.type("Stitches in a repeat", "3")
    tab.type("Rounds", "8")
    tab.click("Line 1, stitch 3")
    tab.click("Paint with the third yarn")
    tab.drag("Line 2, stitch 1", "Line 2, stitch 2")
    tab.click("Line 8, stitch 2")
    tab.click("Undo")
    tab.click("Desk")  // It asks before the drawing is lost, and a test's tab says no.
    expect tab.address() == "/patterns/new"
    tab.click("Add it to the book")
    added = copy joined("ann").send(Server.patterns.on_offer())[0]
    expect added.name == "Dropar" and tab.texts(css("li h2"))[0] == "Dropar"
    expect added.chart == Chart.from_picture("..o ##. ... ... ... ... ... ...")
  })
}

test "a copy can only have the same name once the original is retired" with scenarios, test_tabs {
  play(() => {
    admin = signed_in("admin")
    tab = admin.open_tab("/patterns/new?copy_of=lauf")
    tab.type("Name", "LAUF")
    tab.click("Add it to the book")
    expect tab.is_visible("Another pattern on offer has that name.")
    admin.send(Server.patterns.set_retired("lauf", true))
    tab.click("Add it to the book")
    expect tab.texts(css("li h2"))[3] == "LAUF"
    tab.click("Offer Lauf again")
    expect tab.has_text(css("body"), "Another pattern on offer has that name.")
  })
}

test "a retired pattern can't be ordered, but a commission keeps it" with scenarios, test_tabs {
  play(() => {
    scene = approved()
    book = scene.admin.open_tab("/patterns")
    book.click("More for Fjöll")
    book.click("Retire it")
    ordering = Server.orders.place(usual_order())
    expect scene.ann.send(ordering) fails e and e.message.contains("no longer offered")

    tab = scene.ann.open_tab("/sweaters/{scene.id}/change")
    tab.click("Moss green")
    tab.click("Save changes")
    expect scene.sweater().design.colorway is :moss and scene.sweater().status is :approved

    book.click("Offer Fjöll again")
    _ = scene.ann.send(ordering)
  })
}

test "only staff can add or retire a pattern" with scenarios, test_tabs {
  play(() => {
    for person in [joined("ann"), invited("sif", :knitter).0] {
      expect not person.open_tab("/patterns").is_visible("Draw a pattern")
      expect person.send(Server.patterns.add(plaid().chart, "Plaid", "")) fails e
        and e.kind is :forbidden
      expect person.send(Server.patterns.set_retired("lauf", true)) fails e and e.kind is :forbidden
    }
  })
}

test "a zero-width space or a soft hyphen doesn't make a name different" with scenarios {
  play(() => {
    (kata, _) = invited("Kata", :coordinator)
    for name in ["Al\u{200b}da", "Alda\u{ad}"] {
      expect kata.send(Server.patterns.add(plaid().chart, name, "")) fails e
        and e.message == "Another pattern on offer has that name."
    }

    kata.send(Server.patterns.add(plaid().chart, "Alda 2", ""))
    expect kata.send(Server.patterns.on_offer()).size == 7
  })
}
