// Giving the four measurements that a plan needs, and what that does to an approval.
import calls { Edit }
import test_tabs { BrowserTab, css }
import server/scenarios { TestClient, becomes_true, kill, start }
import ../share/plan { anns_tailoring }
import ../share/sizing { Tailoring }
import ./account { joined }
import ./cast { approved, gauged, plan_approved }
import ./knitting
import ./mailbag { mail_after }
import ./main { play, race }
import ./orders { Order, sweater_of, tailored_order, usual_order }
import ./sweaters

with scenarios, test_tabs

const fields: [Str] = [
  "Upper arm, in cm",
  "Wrist, in cm",
  "Sleeve length, in cm",
  "Body length, in cm",
]

fn type_all(tab: BrowserTab, texts: [Str]) {
  for i, field in fields { tab.type(field, texts[i]) }
}

fn order_form(customer: TestClient, texts: [Str]) -> BrowserTab {
  tab = customer.open_tab("/order")
  tab.type("Who is it for?", "Dad")
  tab.type("Chest, in cm", "96")
  tab.type("Looseness, in cm", "8")
  type_all(tab, texts)
  tab
}

fn only_tailoring(customer: TestClient) -> Tailoring? {
  sweater_of(customer, customer.send(Server.sweaters.mine())[0].id).design.measurements.tailoring
}

fn refused_fields(tab: BrowserTab) -> List<Text> {
  tab.texts(css("label:has([aria-invalid=true])"))
}

test "a customer orders with the four measurements, written with a point or a comma" {
  play(() => {
    ann = joined("ann")
    tab = order_form(ann, each(["32,5", "17.1", "48,2", "42.3"], ["32.5", "17,1", "48.2", "42,3"]))
    tab.click("Place the order")
    expect only_tailoring(ann)
      == Tailoring { upper_arm: 32.5, wrist: 17.1, sleeve_length: 48.2, body_length: 42.3 }
    expect tab.texts(css(".facts dt"))[6..10]
      == ["Upper arm", "Wrist", "Sleeve length", "Body length"]
    expect tab.texts(css(".facts dd"))[6..10] == ["32.5 cm", "17.1 cm", "48.2 cm", "42.3 cm"]
  })
}

test "an order with any one of them left out is refused at that field, until it's given" {
  play(() => {
    (ann, field) = (joined("ann"), fields[each(0..4)])
    tab = order_form(ann, ["32", "17", "48", "42"])
    tab.type(field, "")
    tab.click("Place the order")
    expect refused_fields(tab) == [Text(field)] and tab.is_focused(field)
    expect ann.send(Server.sweaters.mine()).is_empty()
    tab.type(field, "30")
    tab.click("Place the order")
    expect only_tailoring(ann) is not none
  })
}

test "an order with just one of them is refused at the others, until that's emptied too" {
  play(() => {
    (ann, field) = (joined("ann"), fields[each(0..4)])
    tab = order_form(ann, ["", "", "", ""])
    tab.type(field, "30")
    tab.click("Place the order")
    expect refused_fields(tab) == fields.filter(it => it != field).map(it => Text(it))
    tab.type(field, each("", " "))
    tab.click("Place the order")
    expect only_tailoring(ann) is none
  })
}

test "an upper arm that's out of range, too exact or no number is refused at its field" {
  play(() => {
    ann = joined("ann")
    tab = order_form(ann, [each("11.9", "80.1", "32.25", "long"), "17", "48", "42"])
    tab.click("Place the order")
    expect refused_fields(tab) == ["Upper arm, in cm"]
    expect ann.send(Server.sweaters.mine()).is_empty()
  })
}

test "the wish and each pattern's sizes stay in sight while the four are half entered" {
  play(() => {
    scene = gauged()
    tab = scene.customer.open_tab("/sweaters/{scene.id}/change")
    tab.type("Wrist, in cm", "17")
    expect tab.texts(css(".wish")) == ["You're wishing for 104 cm round the chest."]
    expect tab.texts(css(".nearest"))[2] == "102.2 or 106.7 cm"
  })
}

test "adding, changing or removing them cancels the approval, after a warning" {
  play(() => {
    (scene, texts, expected) = each<(cast.Cast, List<Text>, Tailoring?)>(
      (approved(), ["32", "17", "48", "42"], some(anns_tailoring)),
      (
        plan_approved(),
        ["32", "16.9", "48", "42"],
        some(Tailoring { ..anns_tailoring, wrist: 16.9 }),
      ),
      (plan_approved(), ["", "", "", ""], none),
    )

    tab = scene.customer.open_tab("/sweaters/{scene.id}/change")
    type_all(tab, texts)
    expect tab.has_text(css(".alert"), "Saving this cancels your approval")
    tab.click("Save changes")
    expect tab.is_visible("The approval was canceled, because the measurements changed.")
    expect only_tailoring(scene.customer) == expected and scene.sweater().approved is none
  })
}

test "emptying them and entering the same again, or the other way round, changes nothing" {
  play(() => {
    had_them = each(true, false)
    scene = if had_them { plan_approved() } else { approved() }
    (before, tab) = (scene.sweater(), scene.customer.open_tab("/sweaters/{scene.id}/change"))
    for is_filled in [not had_them, had_them] {
      type_all(tab, if is_filled { ["32", "17", "48", "42"] } else { ["", "", "", ""] })
    }

    expect tab.count(css(".alert")) == 0
    tab.click("Save changes")
    expect tab.address() == "/sweaters/{scene.id}" and scene.sweater() == before
  })
}

// ## Swapped figures

const swap_warning = "This is wider than the upper arm. Have the two been swapped?"

fn warnings_beside_wrist(tab: BrowserTab) -> List<Text> {
  tab.texts(css(".columns:nth-of-type(1) > .stack:last-child > .warning"))
}

test "a wrist that's wider than the upper arm is warned of, and can still be saved" {
  play(() => {
    (scene, is_new) = (gauged(), each(true, false))
    tab = if is_new {
      order_form(scene.customer, ["", "", "", ""])
    } else {
      scene.customer.open_tab("/sweaters/{scene.id}/change")
    }

    for (upper_arm, wrist) in [("32", "17"), ("20", "20")] {
      type_all(tab, [upper_arm, wrist, "48", "42"])
      expect tab.count(css(".warning")) == 0
    }

    type_all(tab, ["17", "32", "48", "42"])
    expect warnings_beside_wrist(tab) == [swap_warning]
    tab.click(if is_new { "Place the order" } else { "Save changes" })
    expect only_tailoring(scene.customer)
      == Tailoring { ..anns_tailoring, upper_arm: 17, wrist: 32 }

    tab.click("Change the order")
    expect warnings_beside_wrist(tab) == [swap_warning]
  })
}

test "the warning goes by those two figures alone, to the millimeter" {
  play(() => {
    tab = joined("ann").open_tab("/order")
    for (texts, is_warned) in [
      (["20", "20,1", "", ""], true),
      (["20,1", "20", "", ""], false),
      (["20", "20.0", "", ""], false),
      (["17", " 38 ", "", ""], true),
      (["32", "9", "", ""], false),
      (["", "32", "", ""], false),
      (["17", "wide", "", ""], false),
      (["17", "32.50", "", ""], false),  // The order doesn't read a second decimal place.
      (["80", "8", "10", "42"], false),  // Its increases would be very close together.
    ] {
      type_all(tab, texts)
      expect tab.texts(css(".warning")) == if is_warned { [Text(swap_warning)] } else { [] }
    }
  })
}

test "a figure that's pasted, or is in other digits, gets the warning and can still be saved" {
  play(() => {
    (scene, is_new) = (gauged(), each(true, false))
    tab = if is_new {
      order_form(scene.customer, ["", "", "", ""])
    } else {
      scene.customer.open_tab("/sweaters/{scene.id}/change")
    }

    type_all(tab, ["３２", "17", "48", "42"])
    expect warnings_beside_wrist(tab).is_empty()

    (upper_arm, wrist) = each(
      ("17", "32\u{a0}"),
      ("17", "３２"),
      ("17", "٣٢"),
      ("17", "\u{200e}32"),
      ("17\u{a0}", "32"),
    )

    type_all(tab, [upper_arm, wrist, "48", "42"])
    expect warnings_beside_wrist(tab) == [swap_warning]
    tab.click(if is_new { "Place the order" } else { "Save changes" })
    expect only_tailoring(scene.customer)
      == Tailoring { ..anns_tailoring, upper_arm: 17, wrist: 32 }
  })
}

// Ways to write a figure of two digits. The order takes some of them, and refuses others.
fn spellings(figure: Int) -> List<Text> {
  zeros = [0xff10, 0x660, 0x6f0, 0x966, 0xe50, 0x1d7ce]
  var all = zeros.map(zero => [figure / 10, figure % 10].map(n => "{Char(zero + n)}").join(""))
  for extra in [
    " ", "\u{a0}", "\u{202f}", "\u{3000}", "\u{feff}", "\u{200e}", "\u{200f}", "\u{61c}",
    "\u{200b}", "\u{ad}", "\u{2066}", "+", "0", ".", ",0", "．0", "٫0", "，0", ".00", "cm",
  ] {
    all.extend(["{extra}{figure}", "{figure}{extra}", "{figure / 10}{extra}{figure % 10}"])
  }

  all
}

// The order itself says how each is read, so this doesn't depend on which spellings it takes.
test "however either figure is written, the order is warned of just if it's saved with the swap" {
  set_time_limit(5m)
  play(() => {
    (scene, field) = (gauged(), each(0, 1))
    (upper_arm, wrist) = each((17, 32), (32, 17))
    tab = scene.customer.open_tab("/sweaters/{scene.id}/change")
    var taken = 0
    for spelling in spellings([upper_arm, wrist][field]) {
      var texts: List<Text> = ["{upper_arm}", "{wrist}", "48", "42"]
      texts[field] = spelling
      type_all(tab, texts)
      is_warned = not warnings_beside_wrist(tab).is_empty()
      tab.click("Save changes")
      if tab.address() != "/sweaters/{scene.id}" { continue }

      saved = only_tailoring(scene.customer) else panic("all four were given")
      expect is_warned == (saved.wrist > saved.upper_arm)
      taken += 1
      tab.click("Change the order")
    }

    expect taken >= 25
  })
}

// A swap can put either figure past its field's limit, and the warning then says why it's refused.
test "a figure past its limit is warned of in just the spellings that one within it is" {
  set_time_limit(5m)
  play(() => {
    tab = order_form(joined("ann"), ["17", "32", "48", "42"])
    (field, within, past) = each(("Wrist, in cm", 32, 38), ("Upper arm, in cm", 17, 11))
    for i, spelling in spellings(within) {
      tab.type(field, spelling)
      expected = warnings_beside_wrist(tab)
      tab.type(field, spellings(past)[i])
      expect (spelling, warnings_beside_wrist(tab)) == (spelling, expected)
    }
  })
}

// ## Approval

const longer = Tailoring { ..anns_tailoring, body_length: 43 }

test "new colors leave an approved plan alone" {
  play(() => {
    scene = plan_approved()
    (before, tab) = (scene.sweater(), scene.customer.open_tab("/sweaters/{scene.id}/change"))
    tab.click("Lava black")
    tab.click("Save changes")
    expect tab.is_visible("Lava black") and scene.sweater().approved == before.approved
  })
}

test "a new body length needs a new approval, and the knitter then knits to it" {
  play(() => {
    scene = plan_approved()
    showing_42 = scene.seen()
    expect mail_after(() => scene.tailor(longer)).news()
      == ["sif: Your customer has changed an order."]
    expect scene.move_on() fails e and e.message == "The customer hasn't approved a size."
    expect scene.customer.send(Server.orders.approve(showing_42, 24)) fails e
      and e.code == "changed_elsewhere"

    scene.approve(24)
    expect scene.knitter.send(Server.knitting.move_on(showing_42)) fails e
      and e.code == "changed_elsewhere"
    scene.move_on()
    expect scene.tab_of(scene.knitter).texts(css(".now li"))[0] == "192 stitches for 43 cm"
  })
}

test "an approval that a new body length overtakes is refused, though no stitch count changes" {
  play(() => {
    scene = cast.planned()
    tab = scene.tab_of(scene.customer)
    tab.set_network(:late_request(2s))
    tab.click("Approve 106.7 cm")
    scene.tailor(longer)
    expect becomes_true(10s, () => tab.has_text(css("body"), "has changed since you saw it"))
    expect scene.sweater().approved is none
  })
}

test "none of the four can be added, changed or removed once knitting starts, even after a restart" {
  play(() => {
    had_them = each(true, false)
    scene = if had_them { plan_approved() } else { approved() }
    scene.move_on()
    before = scene.sweater()
    kill()
    start([])
    for other in [
      if had_them { none } else { some(anns_tailoring) },
      Tailoring { ..anns_tailoring, upper_arm: 33 },
      Tailoring { ..anns_tailoring, wrist: 18 },
      Tailoring { ..anns_tailoring, sleeve_length: 49 },
      longer,
    ] {
      expect scene.tailor(other) fails e
        and e.message == "Knitting has started, so nothing can be changed now."
    }

    expect scene.sweater() == before
  })
}

test "of a start and a new body length at the same time, exactly one is saved" {
  play(() => {
    scene = plan_approved()
    var lengthened = tailored_order()
    lengthened.measurements.tailoring = longer
    change = Server.orders.change(scene.id, Edit.of(tailored_order(), lengthened))
    cast_on = Server.knitting.move_on(scene.seen())
    race([scene.customer.new_call(change), scene.knitter.new_call(cast_on)], replies => {
      expect replies.count(reply => reply.status() == 200) == 1
      sweater = scene.sweater()
      outcome =
        (sweater.status, sweater.design.measurements.tailoring, sweater.approved?.plan?.body_length)
      expect outcome == (:knitting, anns_tailoring, 42)
        or outcome == (:needs_approval, longer, none)
    })
  })
}

test "a form that was open follows when they're added or removed in another tab" {
  play(() => {
    had_them = each(true, false)
    scene = if had_them { plan_approved() } else { approved() }
    tab = scene.customer.open_tab("/sweaters/{scene.id}/change")
    wanted = if had_them { none } else { some(anns_tailoring) }
    scene.tailor(wanted)
    expect becomes_true(15s, () => tab.value("Wrist, in cm") == if had_them { "" } else { "17.0" })
    tab.click("Lava black")
    tab.click("Save changes")
    expect tab.is_visible("Lava black") and only_tailoring(scene.customer) == wanted
  })
}
