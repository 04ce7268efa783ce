// Measurements and messages aren't kept on the device, so nothing can bring them back after a
// reload. The page asks first instead.
import test_tabs { css }
import server/scenarios { TestClient }
import ./cast { assigned, gauge_field }
import ./main { play }

with scenarios, test_tabs

test "a reload doesn't throw away a half-written message without asking" {
  play(() => {
    scene = assigned()
    tab = scene.tab_of(scene.customer)
    tab.type("Write to Sif", "His arms are long, so")
    tab.reload()
    expect tab.browser_messages() == ["Leave site?"]
  })
}

// This finds the fields by itself, so it covers one that's added later.
test "each field that isn't kept asks before it's lost, and only if something has been typed" {
  play(() => {
    scene = assigned()
    (person, address): (TestClient, Text) = each(
      (copy scene.customer, "/order"),
      (copy scene.customer, "/sweaters/{scene.id}/change"),
      (copy scene.customer, "/sweaters/{scene.id}"),
      (copy scene.knitter, "/sweaters/{scene.id}"),
    )

    tab = person.open_tab(address)
    var fields = tab.texts(css("label:has([data-never-store])"))
    if tab.count(css("textarea")) > 0 { fields.push(css("textarea")) }
    expect not fields.is_empty()

    for asked, field in fields {
      tab.reload()
      expect tab.browser_messages().size == asked
      tab.type(field, "19")
      tab.reload()
      expect tab.browser_messages().size == asked + 1
    }
  })
}

test "a link asks once, however many forms have typing, and not once they're saved" {
  play(() => {
    scene = assigned()
    tab = scene.tab_of(scene.knitter)
    tab.type(gauge_field, "18")
    tab.type("Write to Ann", "It's 18.")
    tab.click("Patterns")  // A test's tab says no.
    expect tab.address() == "/sweaters/{scene.id}" and tab.value("Write to Ann") == "It's 18."

    tab.click("Save gauge")
    tab.click("Send")
    tab.click("Patterns")
    expect tab.address() == "/patterns"
    expect tab.browser_messages() == ["Leave without saving what you've entered?"]
  })
}

test "an order that's placed, changed or left as it was isn't asked about" {
  play(() => {
    tab = assigned().customer.open_tab("/order")
    tab.type("Who is it for?", "Mom")
    tab.type("Chest, in cm", "88")
    tab.click("Classic")
    tab.click("Place the order")
    for button in ["Save changes", "Leave it as it was"] {
      tab.click("Change the order")
      tab.type("Chest, in cm", if button == "Save changes" { "89" } else { "90" })
      tab.click(button)
      expect tab.is_visible("89 cm")
    }

    tab.click("Patterns")
    expect tab.address() == "/patterns" and tab.browser_messages().is_empty()
  })
}
