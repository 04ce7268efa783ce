// The desk's search finds a row by what it shows.
import test_tabs { BrowserTab, css }
import server/scenarios { wait }
import ./account { joined }
import ./cast { started }
import ./main { play }
import ./orders { Order, usual_order }
import ./people

with scenarios, test_tabs

// The customers whose rows it finds.
fn found_by(desk: BrowserTab, words: Str) -> List<Text> {
  desk.type(css("[type=search]"), words)
  wait(1s)
  desk.texts(css("tbody tr:has(.badge) > :first-child"))
}

test "a row is found by its stage, its sweater and a knitter who has left" {
  play(() => {
    scene = started()
    scene.move_on()
    scene.admin.send(Server.people.set_disabled(scene.sif_id, true))
    in_moss = Order { ..usual_order(), pattern_id: "alda", colorway: :moss }
    _ = joined("Bo").send(Server.orders.place(in_moss))

    desk = scene.admin.open_tab("/desk")
    for words in ["Being knitted", "Sleeves", "Has left", "Fjöll, ash gray"] {
      expect found_by(desk, words) == ["Ann"]
    }

    expect found_by(desk, "Needs a knitter") == ["Bo"] and found_by(desk, "Washing").is_empty()
    expect desk.texts(css(".stats dd")) == ["1", "0", "1", "0"]
  })
}
