// While its knitter is disabled, a commission has nobody working on it, and its customer is told.
import test_tabs { css }
import server/scenarios { TestClient, becomes_true, checkpoint, last_as_reply, wait }
import ./account { signed_in }
import ./cast { Cast, approved, finished, started }
import ./desk
import ./journal
import ./main { play }
import ./orders
import ./people { invited }

with scenarios, test_tabs

const stopped = "Sif is no longer working on it, so the knitting has stopped."
const finding = "Sif is no longer working on it. We'll find you another knitter."

// Returns the link in each mail that Ann gets when Sif is disabled, twice over.
fn disable_sif(scene: Cast, staff: TestClient) -> List<Text> {
  wait(1m)
  since = checkpoint()
  for _ in 0..2 { staff.send(Server.people.set_disabled(scene.sif_id, true)) }
  wait(1m)
  since.outgoing_calls("MAIL ann@example.com").map(call => {
    lines = last_as_reply([copy call]).body.lines().map(line => Text(line))
    expect lines.size == 3 and lines[0] == "Your knitter is no longer working on your sweater."
    copy lines[2]
  })
}

test "a customer is told that the knitting has stopped, until their knitter is back" {
  play(() => {
    (scene, (kata, _), (_, una_id)) =
      (started(), invited("Kata", :coordinator), invited("Una", :knitter))
    (list, screen) = (scene.ann.open_tab("/"), scene.tab_of(scene.ann))
    expect disable_sif(scene, kata) == ["https://app.example/sweaters/{scene.id}"]
    for tab in [copy list, copy screen] {
      expect tab.is_visible(stopped) and not tab.screen().contains("is knitting")
      expect tab.attribute("Order again", "href") == "/order?pattern=fjoll&colors=ash"
    }

    why = "Knitting has started, so nothing can be changed now."
    expect scene.ann.send(Server.orders.cancel(scene.seen())) fails e and e.message == why
    expect kata.send(Server.desk.assign(scene.assignment(), una_id)) fails e and e.message == why

    kata.send(Server.people.set_disabled(scene.sif_id, false))
    for tab in [copy list, copy screen] {
      expect becomes_true(15s, () => tab.is_visible("Sif is knitting the body."))
      expect not tab.is_visible("Order again")
    }

    expect screen.texts(css(".around")) == ["106.7 cm"]
    Cast { ..scene, sif: signed_in("sif") }.move_on()
    expect becomes_true(15s, () => screen.is_visible("Sif is knitting the sleeves."))
  })
}

test "before it's started, a customer is told that another knitter will be found, until one is" {
  play(() => {
    (scene, (kata, _), (_, una_id)) =
      (approved(), invited("Kata", :coordinator), invited("Una", :knitter))
    expect disable_sif(scene, kata).size == 1
    tabs = [scene.ann.open_tab("/"), scene.tab_of(scene.ann)]
    for tab in tabs {
      expect tab.is_visible(finding) and not tab.screen().contains("can cast on")
      expect not tab.is_visible("Order again")
    }

    kata.send(Server.desk.assign(scene.assignment(), una_id))
    for tab in tabs {
      expect becomes_true(
        1s,
        () => tab.is_visible("Una is knitting a swatch to measure her gauge."),
      )
      expect not tab.screen().contains("no longer")
    }

    expect scene.sweater().gauge is none and scene.sweater().approved is none
  })
}

test "a customer whose sweater is finished isn't told anything" {
  play(() => {
    scene = finished()
    expect disable_sif(scene, invited("Kata", :coordinator).0).is_empty()
    expect scene.tab_of(scene.ann).is_visible("Your sweater is finished.")
  })
}
