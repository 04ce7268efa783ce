// What a customer and their knitter see of a plan.
import test_tabs { BrowserTab, css }
import server/scenarios
import ./cast { approved, assigned, gauged, planned, started }
import ./main { play }

with scenarios, test_tabs

const left_to_agree = "Sleeves and length are for the customer and the knitter to agree."

// How many repeats each size's ring is drawn with.
fn rings(tab: BrowserTab) -> List<Int> {
  ["first", "last"].map(place => tab.count(css(".sizes > li:{place}-child use")))
}

test "with each size, a customer sees its sleeve, both lengths and the yoke's repeats" {
  play(() => {
    scene = planned()
    tab = scene.tab_of(scene.ann)
    expect tab.texts(css(".around")) == ["102.2 cm", "106.7 cm"]
    expect tab.texts(css(".count"))
      == ["184 stitches round the chest", "192 stitches round the chest"]
    expect rings(tab) == [32, 33] and tab.texts(css(".yoke span")) == ["×32", "×33"]
    expect tab.texts(css(".counted")) == ["32 repeats round the yoke", "33 repeats round the yoke"]
    brief: List<Text> = [
      "Sleeves 36.7 cm round",
      "4.7 cm wider than the arm",
      "Sleeves 48 cm long",
      "Body 42 cm long",
      "Both to the underarm",
    ]
    expect tab.texts(css(".brief p")) == brief + brief and not tab.is_visible(left_to_agree)

    tab.click("Approve 106.7 cm")
    scene.move_on()
    tab.reload()
    expect tab.texts(css(".brief p")) == brief and tab.count(css(".size use")) == 33
  })
}

test "each size shows its own sleeve" {
  play(() => {
    scene = planned()
    tab = scene.ann.open_tab("/sweaters/{scene.id}/change")
    tab.click("Áttablaðarós")
    tab.click("Save changes")
    expect tab.texts(css(".brief p", showing: "round"))
      == ["Sleeves 36.7 cm round", "Sleeves 37.8 cm round"]
    expect tab.texts(css(".brief p", showing: "wider"))
      == ["4.7 cm wider than the arm", "5.8 cm wider than the arm"]
    expect rings(tab) == [16, 17]
  })
}

test "with no plan, a ring says that it counts the chest" {
  play(() => {
    scene = each(approved(), started())
    tab = scene.tab_of(each(copy scene.ann, copy scene.sif))
    expect tab.texts(css(".counted")).last() == "Counted round the chest"
    expect tab.count(css(".ring[aria-label='24 repeats round the chest'] use")) == 24
    expect tab.count(css(".brief")) == 0
  })
}

test "with no plan, both are told that sleeves and length are for them to agree" {
  play(() => {
    scene = each(assigned(), gauged(), approved(), started())
    for person in [copy scene.ann, copy scene.sif] {
      expect scene.tab_of(person).is_visible(left_to_agree)
    }
  })
}
