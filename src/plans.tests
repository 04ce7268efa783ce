// What a customer and their knitter see of a plan.
import test_tabs { BrowserTab, css }
import server/scenarios
import ../share/plan { anns_tailoring }
import ../share/sizing { Tailoring }
import ./cast { approved, assigned, gauge_field, gauged, plan_approved, planned, started }
import ./main { play }

with scenarios, test_tabs

const left_to_agree = "Sleeves and length are for the customer and the knitter to agree."

// How many repeats each size's ring is drawn with.
fn rings(tab: BrowserTab) -> List<Int> {
  ["first", "last"].map(place => tab.count(css(".sizes > li:{place}-child use")))
}

test "with each size, a customer sees its sleeve, both lengths and the yoke's repeats" {
  play(() => {
    scene = planned()
    tab = scene.tab_of(scene.customer)
    expect tab.texts(css(".around")) == ["102.2 cm", "106.7 cm"]
    expect tab.texts(css(".count"))
      == ["184 stitches round the chest", "192 stitches round the chest"]
    expect rings(tab) == [32, 33] and tab.texts(css(".yoke span")) == ["×32", "×33"]
    expect tab.texts(css(".counted")) == ["32 repeats round the yoke", "33 repeats round the yoke"]
    brief: List<Text> = [
      "Sleeves 36.7 cm round",
      "4.7 cm wider than the arm",
      "Sleeves 48 cm long",
      "Body 42 cm long",
      "Both to the underarm",
    ]
    expect tab.texts(css(".brief p")) == brief + brief and not tab.is_visible(left_to_agree)

    tab.click("Approve 106.7 cm")
    scene.move_on()
    tab.reload()
    expect tab.texts(css(".brief p")) == brief and tab.count(css(".size use")) == 33
  })
}

test "each size shows its own sleeve" {
  play(() => {
    scene = planned()
    tab = scene.customer.open_tab("/sweaters/{scene.id}/change")
    tab.click("Áttablaðarós")
    tab.click("Save changes")
    scene.set_gauge(18)
    tab.reload()
    expect tab.texts(css(".brief p", showing: "round"))
      == ["Sleeves 36.7 cm round", "Sleeves 37.8 cm round"]
    expect tab.texts(css(".brief p", showing: "wider"))
      == ["4.7 cm wider than the arm", "5.8 cm wider than the arm"]
    expect rings(tab) == [16, 17]
  })
}

test "with no plan, a ring says that it counts the chest" {
  play(() => {
    scene = each(approved(), started())
    tab = scene.tab_of(each(copy scene.customer, copy scene.knitter))
    expect tab.texts(css(".counted")).last() == "Counted round the chest"
    expect tab.count(css(".ring[aria-label='24 repeats round the chest'] use")) == 24
    expect tab.count(css(".brief")) == 0
  })
}

test "with no plan, both are told that sleeves and length are for them to agree" {
  play(() => {
    scene = each(assigned(), gauged(), approved(), started())
    for person in [copy scene.customer, copy scene.knitter] {
      expect scene.tab_of(person).is_visible(left_to_agree)
    }
  })
}

// ## The knitter

const body: List<Text> = ["192 stitches for 42 cm", "Set aside 15 stitches at each underarm"]

const sleeves: List<Text> = [
  "A cuff of 38 stitches",
  "14 pairs of increases, 3.2 cm apart",
  "66 stitches at the top, 36.7 cm round",
  "48 cm to the underarm",
  "Set aside 15 stitches at the underarm",
]

const yoke: List<Text> = ["192 + 2 × 66 − 4 × 15 = 264 stitches", "33 repeats"]

test "a knitter sees each size's whole plan" {
  play(() => {
    scene = planned()
    tab = scene.tab_of(scene.knitter)
    expect tab.texts(css(".sizes > li:last-child li")) == body + sleeves + yoke
    smaller = tab.texts(css(".sizes > li:first-child li"))
    expect smaller[0] == "184 stitches for 42 cm"
    expect smaller[7..] == ["184 + 2 × 66 − 4 × 15 = 256 stitches", "32 repeats"]
    expect rings(tab) == [32, 33] and not tab.is_visible(left_to_agree)
  })
}

test "at each stage, what she needs comes first, and the whole plan is below" {
  play(() => {
    scene = plan_approved()
    tab = scene.tab_of(scene.knitter)
    first_card = ".with-aside > .stack > :first-child"
    expect tab.texts(css("{first_card} li")) == body
    for (button, lines) in [
      ("Start knitting", body),
      ("Move on to the sleeves", sleeves),
      ("Move on to the yoke", yoke),
      ("Move on to washing", []),
    ] {
      tab.click(button)
      tab.click("Yes")
      expect tab.texts(css("{first_card} li")) == lines
      expect tab.texts(css(".whole-plan li")) == body + sleeves + yoke
    }

    expect tab.is_visible("192 stitches round the chest, for 106.7 cm")
  })
}

test "on a phone, she reads each stage's part without scrolling" {
  play(() => {
    scene = plan_approved()
    for _ in 0..3 {
      scene.move_on()
      tab = scene.tab_of(scene.knitter)
      tab.resize(360, 740)
      card = tab.bounding_box(css(".now .instructions"))
      expect card.y + card.height < 660.0 and not tab.overflows_horizontally(css("html"))
    }
  })
}

test "a sleeve with no increases is said to be straight, and one pair has no gap" {
  play(() => {
    scene = gauged()
    (wrist, line) = each<(sizing.Wrist, Str)>(
      (35, "No increases: the sleeve is straight"),
      (31, "1 pair of increases, after 24 cm"),
    )

    scene.tailor(Tailoring { ..anns_tailoring, wrist })
    expect scene.tab_of(scene.knitter).texts(css(".sizes > li:last-child li"))[3] == line
  })
}

test "she sees the sleeve and the yoke for a gauge that she hasn't saved" {
  play(() => {
    scene = plan_approved()
    tab = scene.tab_of(scene.knitter)
    tab.type(gauge_field, "20")
    expect tab.texts(css("form .alert")) == [
      "Ann would be offered 104 cm. At 104 cm, the sleeve is 36 cm round and the yoke has 36 repeats. Saving this cancels their approval.",
    ]

    // What she'd knit from is still what was approved.
    expect tab.texts(css(".now li")) == body

    scene.set_gauge(19)
    again = scene.tab_of(scene.knitter)
    again.type(gauge_field, "18")
    expect again.has_text(
      css("form .alert"),
      "At 102.2 cm, the sleeve is 36.7 cm round and the yoke has 32 repeats. At 106.7 cm, the sleeve is 36.7 cm round and the yoke has 33 repeats.",
    )
  })
}
