// A gauge stays with the pattern that was swatched.
import calls { Edit }
import test_tabs { css }
import server/scenarios { becomes_true, wait }
import ./cast { Cast, approved, assigned, gauged }
import ./knitting
import ./mailbag { mail_after }
import ./main { play, race }
import ./orders { order_in, usual_order }

with scenarios, test_tabs

const field = "Stitches across 10 cm"

test "a new pattern needs a new gauge, and nothing is approved or knitted until it has one" {
  play(() => {
    scene = approved()
    (ann, sif) =
      (scene.customer.open_tab("/sweaters/{scene.id}/change"), scene.tab_of(scene.knitter))
    ann.click("Alda")
    expect mail_after(() => ann.click("Save changes")).news()
      == ["sif: Your customer has changed an order."]
    sweater = scene.sweater()
    expect (sweater.knitter, sweater.gauge, sweater.approved) == ("Sif", none, none)

    for tab in [ann, sif, scene.admin.open_tab("/desk")] {
      expect tab.is_visible(css(".badge", text: "Needs a gauge")) and tab.count(css(".around")) == 0
    }

    expect sif.has_text(css(".gauge"), "Knit a swatch of Alda") and sif.value(field) == ""
    expect scene.approve(31) fails e and e.message == "That size isn't on offer."
    expect scene.move_on() fails e and e.message == "The customer hasn't approved a size."

    sif.type(field, "20")
    sif.click("Save gauge")
    expect scene.sizes() == [(204, 102), (210, 105)]
  })
}

test "other changes to the order keep the gauge, and changing the pattern back doesn't restore it" {
  play(() => {
    scene = gauged()
    tab = scene.tab_of(scene.customer)
    tab.click("Change the order")
    tab.click("Moss green")
    tab.click("Save changes")
    tab.click("Change the order")
    tab.type("Chest, in cm", "88")
    tab.type("Looseness, in cm", "6")
    tab.click("Save changes")
    expect scene.sizes() == [(168, 93.3), (176, 97.8)]

    for pattern_id in ["alda", "fjoll"] {
      scene.change_pattern(pattern_id)
      expect scene.sweater().gauge is none and scene.sizes().is_empty()
    }

    scene.set_gauge(18)
    expect scene.sizes() == [(168, 93.3), (176, 97.8)]
  })
}

test "a new pattern empties what she has typed, and says why" {
  play(() => {
    scene = assigned()
    if each(false, true) { scene.set_gauge(17) }
    tab = scene.tab_of(scene.knitter)
    tab.type(field, "18")
    expect tab.texts(css(".gauge [role=status]")).is_empty()

    sent = mail_after(() => {
      scene.change_pattern("alda")
      expect becomes_true(15s, () => tab.has_text(css(".gauge"), "Knit a swatch of Alda"))
      expect tab.value(field) == "" and not tab.has_text(css("body"), "You had typed")
      expect tab.has_text(css(".gauge [role=status]"), "The pattern has changed to Alda")
      wait(1s)
      tab.click("Save gauge")
    })

    expect scene.sweater().gauge is none and sent.to("ann").is_empty()
    tab.type(field, "20")
    tab.click("Save gauge")
    expect scene.sweater().gauge == 20 and tab.texts(css(".gauge [role=status]")).is_empty()
  })
}

test "a gauge that's on its way when the pattern changes is refused, and she's told why" {
  play(() => {
    scene = assigned()
    if each(false, true) { scene.set_gauge(17) }
    tab = scene.tab_of(scene.knitter)
    tab.type(field, "18")
    sent = mail_after(() => {
      tab.set_network(each(:late_request(2s), :lost_request(1)))
      tab.click("Save gauge")
      scene.change_pattern("alda")
    })

    expect scene.sweater().gauge is none and sent.to("ann").is_empty()
    expect tab.has_text(css("body"), "pattern has changed, so your gauge wasn't saved")
    expect tab.value(field) == "" and not tab.is_visible("Your gauge is saved.")
  })
}

test "a gauge and a new pattern at the same time never leave the new pattern with that gauge" {
  play(() => {
    scene = assigned()
    change = Server.orders.change(scene.id, Edit.of(usual_order(), order_in("alda")))
    gauging = Server.knitting.set_gauge(scene.id, "fjoll", Edit.of(none, some(18)))
    race([scene.customer.new_call(change), scene.knitter.new_call(gauging)], _ => {
      expect scene.sweater().design.pattern.name == "Alda" and scene.sweater().gauge is none
    })
  })
}

test "she's told too if the pattern changes just after her save, before its reply has come" {
  play(() => {
    scene = assigned()
    tab = scene.tab_of(scene.knitter)
    tab.type(field, "18")
    tab.set_network(:lost_reply(1))
    tab.click("Save gauge")
    expect scene.sweater().gauge == 18
    scene.change_pattern("alda")
    wait(15s)
    expect scene.sweater().gauge is none and tab.value(field) == ""
    expect tab.has_text(css(".gauge [role=status]"), "The pattern has changed to Alda")
  })
}

// ## The customer's form

const swatch_warning =
  "Sif will have to swatch again for a new pattern, and you'll have no sizes until she has."

test "the customer is warned that a new pattern needs a new swatch, just if there's a gauge" {
  play(() => {
    lapse_warning = "Saving this cancels your approval, and you'll choose a size again."
    (scene, warnings) = each<(Cast, List<Text>)>(
      (assigned(), []),
      (gauged(), [swatch_warning]),
      (approved(), [swatch_warning, lapse_warning]),
    )

    tab = scene.customer.open_tab("/sweaters/{scene.id}/change")
    tab.click("Alda")
    expect tab.texts(css(".warning")) == warnings
    tab.click("Fjöll")
    tab.type("Chest, in cm", "97")
    expect not tab.is_visible(swatch_warning)
  })
}

test "the sizes under each pattern but the swatched one are called estimates, whichever is chosen" {
  play(() => {
    scene = gauged()
    tab = scene.customer.open_tab("/sweaters/{scene.id}/change")
    tab.click(each("Fjöll", "Alda"))
    expect tab.count(css(".nearest")) == 6
    expect tab.texts(css(".pattern:has(.estimate) strong"))
      == ["Snjór", "Alda", "Lauf", "Tígull", "Áttablaðarós"]
    expect tab.texts(css(".estimate")) == List.filled(5, Text("Estimate"))
  })
}
