// The desk's search finds a row by what it shows.
import test_tabs { BrowserTab, css }
import server/scenarios { wait }
import ../share/colorway { Colorway }
import ../share/progress { Status }
import ./account { joined }
import ./cast { assigned, started }
import ./main { play }
import ./orders { Order, usual_order }
import ./people { invited }

with scenarios, test_tabs

// The customers whose rows it finds.
fn found_by(desk: BrowserTab, words: Str) -> List<Text> {
  desk.type(css("[type=search]"), words)
  wait(1s)
  desk.texts(css("tbody tr:has(.badge) > :first-child"))
}

test "a row is found by its stage, its sweater and a knitter who has left" {
  play(() => {
    scene = started()
    scene.move_on()
    scene.admin.send(Server.people.set_disabled(scene.knitter_id, true))
    in_moss = Order { ..usual_order(), pattern_id: "alda", colorway: :moss }
    _ = joined("Bo").send(Server.orders.place(in_moss))

    desk = scene.admin.open_tab("/desk")
    for words in ["Being knitted", "Sleeves", "Has left", "Fjöll, ash gray"] {
      expect found_by(desk, words) == ["Ann"]
    }

    expect found_by(desk, "Needs a knitter") == ["Bo"] and found_by(desk, "Washing").is_empty()
    expect desk.texts(css(".stats dd")) == ["1", "0", "1", "0"]
  })
}

test "a row is found by its date" {
  play(() => {
    scene = assigned()
    wait(24h)
    _ = joined("Bo").send(Server.orders.place(usual_order()))
    desk = scene.admin.open_tab("/desk")
    expect ["Mar 1, 2027", "Mar 2, 2027", "Mar 3, 2027"].map(date => found_by(desk, date))
      == [["Ann"], ["Bo"], []]
  })
}

// There's a row at each status and stage, each with a customer of its own, and in every colorway.
fn full_desk(is_una_disabled: Bool) -> BrowserTab {
  (first, una) = (cast.canceled(), invited("Una", :knitter))

  // Each has its customer, its status, and how many stages it has gone beyond that.
  rows: List<(Text, Status, Int)> = [
    ("Bo", :needs_knitter, 0), ("Dis", :needs_gauge, 0), ("Eva", :needs_approval, 0),
    ("Geir", :approved, 0), ("Hlin", :knitting, 0), ("Ivar", :knitting, 1),
    ("Jon", :knitting, 2), ("Kara", :knitting, 3), ("Lif", :finished, 0),
  ]

  for number, (name, status, stages) in rows {
    order = Order { ..usual_order(), colorway: Colorway.all[number % Colorway.all.size] }
    scene = first.another(order, status, customer: joined(name), knitter: una)
    for _ in 0..stages { scene.move_on() }
  }

  first.admin.send(Server.people.set_disabled(una.1, is_una_disabled))
  first.admin.open_tab("/desk")
}

fn column(desk: BrowserTab, number: Int) -> List<Text> {
  desk.texts(css("tbody tr > :nth-child({number})"))
}

// This reads the words off the screen, so it covers any that a cell is given later.
test "whatever a row shows under Customer, Sweater, Status or Knitter finds it" {
  set_time_limit(2m)
  play(() => {
    desk = full_desk(each(false, true))
    columns = [1, 2, 3, 4].map(number => column(desk, number))
    expect columns.all(cells => cells.size == 10)
    for cells in columns {
      for row, shown in cells { expect found_by(desk, shown).has(columns[0][row]) }
    }
  })
}

test "a stage only finds its own row, and the rows still sort and filter by their status" {
  play(() => {
    desk = full_desk(false)
    expect column(desk, 3) == [
      "Needs a knitter", "Needs a gauge", "Needs approval", "Ready to knit",
      "Body", "Sleeves", "Yoke", "Washing", "Finished", "Canceled",
    ]
    expect ["Body", "Sleeves", "Yoke", "Washing", "Finished"].map(stage => found_by(desk, stage))
      == [["Hlin"], ["Ivar"], ["Jon"], ["Kara"], ["Lif"]]
    expect found_by(desk, "Being knitted") == ["Hlin", "Ivar", "Jon", "Kara"]
    expect found_by(desk, "Has left").is_empty() and found_by(desk, "").size == 10

    desk.click("Filter by Status")
    expect desk.screen().contains("Being knitted4")
    desk.press("escape")
    desk.click("Filter by Knitter")
    expect desk.screen().contains("Sif1") and desk.screen().contains("Una8")
  })
}
