// A page keeps what's typed on the device, where the next person could read it. A measurement, a
// size or a message mustn't be kept.
import test_tabs { BrowserTab, TabStorageArea, css }
import server/scenarios { wait }
import ../share/progress { Status }
import ./cast { assigned, gauge_field, gauged, ordered }
import ./main { play }
import ./orders { usual_order }

with scenarios, test_tabs

// All that the page has stored, once it has had every chance to, and the address in its history.
fn left_on_device(tab: BrowserTab) -> Text {
  wait(5s)
  tab.hide()
  var left = tab.address()
  for area in TabStorageArea.all {
    for key in tab.stored_keys(area) { left.add(" {key} {tab.stored(area, key) else ""}") }
  }

  tab.show()
  left
}

fn is_any_kept(tab: BrowserTab, secrets: [Str]) -> Bool {
  left = left_on_device(tab)
  secrets.any(secret => left.contains(secret))
}

// This finds the fields by itself, so it covers one that's added later. `data-never-store` keeps a
// field out of the page's storage. `autocomplete` keeps it out of the files that the browser writes
// to restore a tab, which a sign-out leaves.
test "nothing that's typed about a sweater is kept, at any status, but who it's for" {
  play(() => {
    scene = cast.at(each(Status.all))

    // With another to knit, Sif's gauge form has its checkbox too.
    _ = scene.another(usual_order("Mum"))
    for person in [copy scene.customer, copy scene.knitter] {
      for address in ["/", "/order", "/sweaters/{scene.id}", "/sweaters/{scene.id}/change"] {
        tab = person.open_tab(address)
        fields = tab.count(css("textarea, input:not([type=radio])"))
        wearers = tab.count(css("label", text: "Who is it for?"))
        expect tab.count(css("textarea[autocomplete=off], input[autocomplete=off]")) == fields
        expect tab.count(
          css(
            "input[data-never-store], textarea[data-never-store], [data-never-store] input, [data-never-store] textarea"
          )
        ) == fields - wearers
      }
    }
  })
}

test "an order's measurements stay off the device, while they're typed, sent and shown" {
  play(() => {
    scene = gauged()
    (address, button): (Text, Str) =
      each(("/order", "Place the order"), ("/sweaters/{scene.id}/change", "Save changes"))
    tab = scene.customer.open_tab(address)
    tab.type("Who is it for?", "Grandpa")
    tab.type("Chest, in cm", "123.4")
    tab.type("Looseness, in cm", "17,3")

    // The last three are the wish, and its sizes at Sif's gauge.
    secrets: [Str] = ["123.4", "17,3", "17.3", "140.7", "137.8", "142.2"]

    // The name is kept, which shows that this looks in the right places.
    expect is_any_kept(tab, ["Grandpa"]) and not is_any_kept(tab, secrets)

    tab.set_network(:offline)
    tab.click(button)
    expect not is_any_kept(tab, secrets)

    tab.set_network(:ok)
    wait(30s)
    expect tab.is_visible("123.4 cm") and not is_any_kept(tab, secrets)
  })
}

test "the four measurements and the plan stay off both devices, while they're typed, sent and shown" {
  play(() => {
    scene = gauged()
    (address, button): (Text, Str) =
      each(("/order", "Place the order"), ("/sweaters/{scene.id}/change", "Save changes"))
    tab = scene.customer.open_tab(address)
    tab.type("Who is it for?", "Grandpa")
    tab.type("Chest, in cm", "96")
    tab.type("Looseness, in cm", "8")
    tab.type("Upper arm, in cm", "32,1")
    tab.type("Wrist, in cm", "17.2")
    tab.type("Sleeve length, in cm", "48.3")
    tab.type("Body length, in cm", "42.4")

    // The last is the sleeve's width at Sif's gauge.
    secrets: [Str] = ["32,1", "32.1", "17.2", "48.3", "42.4", "36.7"]
    expect is_any_kept(tab, ["Grandpa"]) and not is_any_kept(tab, secrets)

    tab.set_network(:offline)
    tab.click(button)
    expect not is_any_kept(tab, secrets)

    tab.set_network(:ok)
    wait(30s)
    expect tab.is_visible("32.1 cm") and not is_any_kept(tab, secrets)
    expect not is_any_kept(scene.tab_of(scene.knitter), secrets)
  })
}

test "a message stays off the device, while it's typed, sent and shown" {
  play(() => {
    scene = assigned()
    (writer, field) =
      each((copy scene.customer, "Write to Sif"), (copy scene.knitter, "Write to Ann"))
    tab = scene.tab_of(writer)
    tab.type(field, "His waist is 88.")
    expect not is_any_kept(tab, ["waist"])

    tab.set_network(:offline)
    tab.click("Send")
    expect not is_any_kept(tab, ["waist"])

    tab.set_network(:ok)
    wait(30s)
    expect tab.is_visible("His waist is 88.") and not is_any_kept(tab, ["waist"])
  })
}

test "a gauge, and the sizes that it comes to, stay off the knitter's device" {
  play(() => {
    scene = assigned()
    tab = scene.tab_of(scene.knitter)
    tab.type(gauge_field, "17.5")
    expect tab.is_visible("Ann would be offered 100.6 or 105.1 cm.")
    expect not is_any_kept(tab, ["17.5", "100.6", "105.1"])
  })
}

test "a tab that's opened later isn't shown what was typed in one that was closed" {
  play(() => {
    scene = ordered()
    (address, field): (Text, Str) =
      each(("/order", "Chest, in cm"), ("/sweaters/{scene.id}", "Write to your knitter"))
    first = scene.customer.open_tab(address, browser: "library")
    first.type(field, "123.4")
    wait(5s)
    first.close()

    second = scene.customer.open_tab(address, browser: "library")
    expect second.value(field) == "" and not second.screen().contains("123.4")
    expect not is_any_kept(second, ["123.4"])
  })
}

test "Back doesn't bring a sweater's measurements back after a sign-out" {
  play(() => {
    scene = gauged()
    tab = scene.tab_of(scene.customer)
    expect tab.is_visible("96 cm") and tab.is_visible("106.7 cm")
    tab.click("Patterns")
    tab.click("Sign out")
    for _ in 0..2 {
      if tab.address() != "/sweaters/{scene.id}" { tab.back() }
    }

    expect tab.address() == "/sweaters/{scene.id}" and tab.is_visible("Sign in")
    expect not tab.is_visible("96 cm") and not is_any_kept(tab, ["96.0", "102.2", "106.7"])
  })
}
