// Giving the four measurements that a plan needs. approval.tests has what they do to an approval.
import test_tabs { BrowserTab, css }
import server/scenarios { TestClient, becomes_true }
import ../share/plan { anns_tailoring }
import ../share/sizing { Tailoring }
import ./account { joined }
import ./cast { approved, gauged, plan_approved }
import ./main { play }
import ./orders { sweater_of }
import ./sweaters

with scenarios, test_tabs

const fields: [Str] = [
  "Upper arm, in cm",
  "Wrist, in cm",
  "Sleeve length, in cm",
  "Body length, in cm",
]

pub fn type_all(tab: BrowserTab, texts: [Str]) {
  for i, field in fields { tab.type(field, texts[i]) }
}

pub fn order_form(customer: TestClient, texts: [Str]) -> BrowserTab {
  tab = customer.open_tab("/order")
  tab.type("Who is it for?", "Dad")
  tab.type("Chest, in cm", "96")
  tab.type("Looseness, in cm", "8")
  type_all(tab, texts)
  tab
}

pub fn only_tailoring(customer: TestClient) -> Tailoring? {
  sweater_of(customer, customer.send(Server.sweaters.mine())[0].id).design.measurements.tailoring
}

fn refused_fields(tab: BrowserTab) -> List<Text> {
  tab.texts(css("label:has([aria-invalid=true])"))
}

test "a customer orders with the four measurements, written with a point or a comma" {
  play(() => {
    ann = joined("ann")
    tab = order_form(ann, each(["32,5", "17.1", "48,2", "42.3"], ["32.5", "17,1", "48.2", "42,3"]))
    tab.click("Place the order")
    expect only_tailoring(ann)
      == Tailoring { upper_arm: 32.5, wrist: 17.1, sleeve_length: 48.2, body_length: 42.3 }
    expect tab.texts(css(".facts dt"))[6..10]
      == ["Upper arm", "Wrist", "Sleeve length", "Body length"]
    expect tab.texts(css(".facts dd"))[6..10] == ["32.5 cm", "17.1 cm", "48.2 cm", "42.3 cm"]
  })
}

test "an order with any one of them left out is refused at that field, until it's given" {
  play(() => {
    (ann, field) = (joined("ann"), fields[each(0..4)])
    tab = order_form(ann, ["32", "17", "48", "42"])
    tab.type(field, "")
    tab.click("Place the order")
    expect refused_fields(tab) == [Text(field)] and tab.is_focused(field)
    expect ann.send(Server.sweaters.mine()).is_empty()
    tab.type(field, "30")
    tab.click("Place the order")
    expect only_tailoring(ann) is not none
  })
}

test "an order with just one of them is refused at the others, until that's emptied too" {
  play(() => {
    (ann, field) = (joined("ann"), fields[each(0..4)])
    tab = order_form(ann, ["", "", "", ""])
    tab.type(field, "30")
    tab.click("Place the order")
    expect refused_fields(tab) == fields.filter(it => it != field).map(it => Text(it))
    tab.type(field, each("", " "))
    tab.click("Place the order")
    expect only_tailoring(ann) is none
  })
}

test "an upper arm that's out of range, too exact or no number is refused at its field" {
  play(() => {
    ann = joined("ann")
    tab = order_form(ann, [each("11.9", "80.1", "32.25", "long"), "17", "48", "42"])
    tab.click("Place the order")
    expect refused_fields(tab) == ["Upper arm, in cm"]
    expect ann.send(Server.sweaters.mine()).is_empty()
  })
}

test "the wish and each pattern's sizes stay in sight while the four are half entered" {
  play(() => {
    scene = gauged()
    tab = scene.customer.open_tab("/sweaters/{scene.id}/change")
    tab.type("Wrist, in cm", "17")
    expect tab.texts(css(".wish")) == ["You're wishing for 104 cm round the chest."]
    expect tab.texts(css(".nearest"))[2] == "102.2 or 106.7 cm"
  })
}

test "a form that was open follows when they're added or removed in another tab" {
  play(() => {
    had_them = each(true, false)
    scene = if had_them { plan_approved() } else { approved() }
    tab = scene.customer.open_tab("/sweaters/{scene.id}/change")
    wanted = if had_them { none } else { some(anns_tailoring) }
    scene.tailor(wanted)
    expect becomes_true(15s, () => tab.value("Wrist, in cm") == if had_them { "" } else { "17.0" })
    tab.click("Lava black")
    tab.click("Save changes")
    expect tab.is_visible("Lava black") and only_tailoring(scene.customer) == wanted
  })
}
