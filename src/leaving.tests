// Measurements and messages aren't kept on the device, so nothing can bring them back after a
// reload. The page asks first instead.
import test_tabs { css }
import server/scenarios { TestClient }
import ./cast { assigned }
import ./main { play }

with scenarios, test_tabs

test "a reload doesn't throw away a half-written message without asking" {
  play(() => {
    scene = assigned()
    tab = scene.tab_of(scene.ann)
    tab.type("Write to Sif", "His arms are long, so")
    tab.reload()
    expect tab.browser_messages() == ["Leave site?"]
  })
}

// This finds the fields by itself, so it covers one that's added later.
test "each field that isn't kept asks before it's lost, and only if something has been typed" {
  play(() => {
    scene = assigned()
    (person, address): (TestClient, Text) = each(
      (copy scene.ann, "/order"),
      (copy scene.ann, "/sweaters/{scene.id}/change"),
      (copy scene.ann, "/sweaters/{scene.id}"),
      (copy scene.sif, "/sweaters/{scene.id}"),
    )

    tab = person.open_tab(address)
    var fields = tab.texts(css("label:has([data-never-store])"))
    if tab.count(css("textarea")) > 0 { fields.push(css("textarea")) }
    expect not fields.is_empty()

    for asked, field in fields {
      tab.reload()
      expect tab.browser_messages().size == asked
      tab.type(field, "19")
      tab.reload()
      expect tab.browser_messages().size == asked + 1
    }
  })
}
