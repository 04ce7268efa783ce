import test_tabs { css }
import server/scenarios { anonymous, kill, start }
import ../share/chart { Chart, Repeat, Yarn }
import ./account { joined, signed_in }
import ./cast { approved }
import ./main { play }
import ./orders { usual_order }
import ./people { invited }

// A pattern for tests that only care how wide its repeat is.
pub fn plaid(repeat: Repeat = 8) -> Pattern {
  chart = Chart { repeat, stitches: List.filled(repeat * 8, Yarn.first) }
  Pattern { id: "plaid-{repeat}", name: "Plaid", description: "", chart }
}

test "a new server has the house patterns, and a restart doesn't add them again" with scenarios {
  play(() => {
    ann = joined("ann")
    kill()
    start([])
    repeats = ann.send(Server.patterns.on_offer()).map(pattern => Int(pattern.chart.repeat))
    expect repeats == [4, 6, 8, 10, 12, 16]
    expect anonymous().send(Server.patterns.on_offer()) fails e and e.kind is :signed_out
  })
}

test "the pattern book gives each pattern's name and repeat" with scenarios, test_tabs {
  play(() => {
    tab = joined("ann").open_tab("/patterns")
    expect tab.texts(css("li h2")) == ["Snjór", "Alda", "Fjöll", "Lauf", "Tígull", "Áttablaðarós"]
    expect tab.texts(css("li .badge"))[2] == "8-stitch repeat"
  })
}

test "the book's yokes are drawn in the colors that are chosen" with scenarios, test_tabs {
  play(() => {
    tab = joined("ann").open_tab("/patterns")
    tab.click("Moss green")
    expect tab.count(css(".ring path[fill='#5b6b44']")) == 6
    expect tab.count(css(".ring path[fill='#9b9a96']")) == 0
  })
}

test "a coordinator draws a pattern, and customers are offered it" with scenarios, test_tabs {
  play(() => {
    tab = invited("Kata", :coordinator).0.open_tab("/patterns")
    tab.click("Draw a pattern")
    tab.type("Name", "Dropar")
    tab.click("Add it to the book")
    expect tab.is_visible("Paint some stitches first.")

    tab.type("Stitches in a repeat", "3")
    tab.type("Rounds", "8")
    tab.click("Line 1, stitch 3")
    tab.click("Paint with the third yarn")
    tab.drag("Line 2, stitch 1", "Line 2, stitch 2")
    tab.click("Line 8, stitch 2")
    tab.click("Undo")
    tab.click("Desk")  // It asks before the drawing is lost, and a test's tab says no.
    expect tab.address() == "/patterns/new"
    tab.click("Add it to the book")
    added = copy joined("ann").send(Server.patterns.on_offer())[0]
    expect added.name == "Dropar" and tab.texts(css("li h2"))[0] == "Dropar"
    expect added.chart == Chart.from_picture("..o ##. ... ... ... ... ... ...")
  })
}

test "a copy can only have the same name once the original is retired" with scenarios, test_tabs {
  play(() => {
    admin = signed_in("admin")
    tab = admin.open_tab("/patterns/new?copy_of=lauf")
    tab.type("Name", "LAUF")
    tab.click("Add it to the book")
    expect tab.is_visible("Another pattern on offer has that name.")
    admin.send(Server.patterns.set_retired("lauf", true))
    tab.click("Add it to the book")
    expect tab.texts(css("li h2"))[3] == "LAUF"
    tab.click("Offer Lauf again")
    expect tab.has_text(css("body"), "Another pattern on offer has that name.")
  })
}

test "a retired pattern can't be ordered, but a commission keeps it" with scenarios, test_tabs {
  play(() => {
    scene = approved()
    book = scene.admin.open_tab("/patterns")
    book.click("More for Fjöll")
    book.click("Retire it")
    ordering = Server.orders.place(usual_order())
    expect scene.customer.send(ordering) fails e and e.message.contains("no longer offered")

    tab = scene.customer.open_tab("/sweaters/{scene.id}/change")
    tab.click("Moss green")
    tab.click("Save changes")
    expect scene.sweater().design.colorway is :moss and scene.sweater().status is :approved

    book.click("Offer Fjöll again")
    _ = scene.customer.send(ordering)
  })
}

test "only staff can add or retire a pattern" with scenarios, test_tabs {
  play(() => {
    for person in [joined("ann"), invited("sif", :knitter).0] {
      expect not person.open_tab("/patterns").is_visible("Draw a pattern")
      expect person.send(Server.patterns.add(plaid().chart, "Plaid", "")) fails e
        and e.kind is :forbidden
      expect person.send(Server.patterns.set_retired("lauf", true)) fails e and e.kind is :forbidden
    }
  })
}

test "a zero-width space or a soft hyphen doesn't make a name different" with scenarios {
  play(() => {
    (kata, _) = invited("Kata", :coordinator)
    for name in ["Al\u{200b}da", "Alda\u{ad}"] {
      expect kata.send(Server.patterns.add(plaid().chart, name, "")) fails e
        and e.message == "Another pattern on offer has that name."
    }

    kata.send(Server.patterns.add(plaid().chart, "Alda 2", ""))
    expect kata.send(Server.patterns.on_offer()).size == 7
  })
}

fn is_free(name: Str, on_offer: PatternName) -> Bool {
  var db = State {}
  db.patterns.put("1", PatternRow { pattern: Pattern { ..plaid(), name: on_offer } })
  check_name_is_free(db, name) catch _ { return false }
  true
}

// Unicode's own lists, and the empty cell of Braille and the placeholder for an object.
fn unseen_characters() -> List<Char> {
  var found: List<Char> = ['\u{2800}', '\u{fffc}']
  for property in ["Default_Ignorable_Code_Point", "Cc", "Cf", "White_Space"] {
    for range in (unicode.property_ranges(property) else panic("no {property}")).chunks(2) {
      for code in range[0]..=range[1] { found.push(Char.of(code) else panic("not a character")) }
    }
  }

  found
}

// A space that's inside a word does show, and a page draws a run of them as one.
test "no character that doesn't show makes a name different, whichever name has it" {
  set_time_limit(2m)
  for unseen in unseen_characters() {
    var alike: List<Text> = [
      "{unseen}Fjöll 2",
      "Fjöll{unseen} 2",
      "Fjöll {unseen} 2",
      "Fjöll 2{unseen}{unseen}",
    ]
    if unseen.is_space() or unseen == '\u{2800}' {
      alike.push("Fjöll{unseen}2")
    } else {
      alike += ["Fj{unseen}öll 2", "Fjo{unseen}\u{308}ll 2"]
    }

    for name in alike {
      expect not is_free(name, on_offer: "Fjöll 2") and not is_free("Fjöll 2", on_offer: name)
    }
  }
}

test "a character that shows does make a name different" (added: Char) {
  if unicode.is_word_char(added) and not unicode.is_default_ignorable(added) {
    expect is_free("Al{added}da", on_offer: "Alda")
  }

  expect is_free(each("Al da", "Álda", "Al-da", "Alda 2"), on_offer: "Alda")
}

test "a retired pattern isn't offered again beside one that looks the same" with scenarios {
  play(() => {
    admin = signed_in("admin")
    admin.send(Server.patterns.set_retired("alda", true))
    admin.send(Server.patterns.add(plaid().chart, "Al\u{200b}da", ""))
    expect admin.send(Server.patterns.set_retired("alda", false)) fails e
      and e.message == "Another pattern on offer has that name."
  })
}

test "a name with nothing that shows is as blank as no name" with scenarios {
  play(() => {
    adding = Server.patterns.add(plaid().chart, each("\u{ad}", "\u{200e} \u{3164}"), "")
    expect signed_in("admin").send(adding) fails e and e.message.starts_with("Enter a name")
  })
}
