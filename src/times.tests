// A `title` only shows under a mouse, so it mustn't be the only place that a date and a time are.
import test_tabs { css }
import server/scenarios { TestClient, wait }
import ./cast { gauged }
import ./journal
import ./main { play }

with scenarios, test_tabs

// This finds the times by itself, so it covers one that's added later.
test "each time on a screen has its date and its time of day in plain sight" {
  play(() => {
    scene = gauged()
    scene.customer.send(Server.journal.write(scene.id, "Hello"))
    wait(72h)
    screens: List<(TestClient, Text)> = [
      (copy scene.customer, "/"),
      (copy scene.customer, "/sweaters/{scene.id}"),
      (copy scene.knitter, "/sweaters/{scene.id}"),
      (copy scene.admin, "/desk"),
      (copy scene.admin, "/people"),
      (copy scene.admin, "/patterns"),
    ]

    var found = 0
    for (person, address) in screens {
      tab = person.open_tab(address)
      expect tab.screen().split_text("Mar 1, 2027, 9:00").list().size - 1 == tab.count(css("time"))
      found += tab.count(css("time"))
    }

    // The journal has four entries, and the desk has two times.
    expect found == 10
  })
}
