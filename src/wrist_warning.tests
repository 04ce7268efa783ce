// The order form warns of a wrist that's wider than the upper arm.
import test_tabs { BrowserTab, css }
import server/scenarios
import ../share/plan { anns_tailoring }
import ../share/sizing { Tailoring }
import ./account { joined }
import ./cast { Cast, gauged }
import ./main { play }
import ./tailoring { only_tailoring, order_form, type_all }

with scenarios, test_tabs

const swap_warning = "This is wider than the upper arm. Have the two been swapped?"

fn warnings_beside_wrist(tab: BrowserTab) -> List<Text> {
  tab.texts(css(".columns:nth-of-type(1) > .stack:last-child > .warning"))
}

// The form for a new order, or the one that changes this.
fn form_for(scene: Cast, is_new: Bool) -> BrowserTab {
  if is_new { return order_form(scene.customer, ["", "", "", ""]) }
  scene.customer.open_tab("/sweaters/{scene.id}/change")
}

test "a wrist that's wider than the upper arm is warned of, and can still be saved" {
  play(() => {
    (scene, is_new) = (gauged(), each(true, false))
    tab = form_for(scene, is_new)
    for (upper_arm, wrist) in [("32", "17"), ("20", "20")] {
      type_all(tab, [upper_arm, wrist, "48", "42"])
      expect tab.count(css(".warning")) == 0
    }

    type_all(tab, ["17", "32", "48", "42"])
    expect warnings_beside_wrist(tab) == [swap_warning]
    tab.click(if is_new { "Place the order" } else { "Save changes" })
    expect only_tailoring(scene.customer)
      == Tailoring { ..anns_tailoring, upper_arm: 17, wrist: 32 }

    tab.click("Change the order")
    expect warnings_beside_wrist(tab) == [swap_warning]
  })
}

test "the warning goes by those two figures alone, to the millimeter" {
  play(() => {
    tab = joined("ann").open_tab("/order")
    for (texts, is_warned) in [
      (["20", "20,1", "", ""], true),
      (["20,1", "20", "", ""], false),
      (["20", "20.0", "", ""], false),
      (["17", " 38 ", "", ""], true),
      (["32", "9", "", ""], false),
      (["", "32", "", ""], false),
      (["17", "wide", "", ""], false),
      (["17", "32.50", "", ""], false),  // The order doesn't read a second decimal place.
      (["80", "8", "10", "42"], false),  // Its increases would be very close together.
    ] {
      type_all(tab, texts)
      expect tab.texts(css(".warning")) == if is_warned { [Text(swap_warning)] } else { [] }
    }
  })
}

test "a figure that's pasted, or is in other digits, gets the warning and can still be saved" {
  play(() => {
    (scene, is_new) = (gauged(), each(true, false))
    tab = form_for(scene, is_new)
    type_all(tab, ["３２", "17", "48", "42"])
    expect warnings_beside_wrist(tab).is_empty()

    (upper_arm, wrist) = each(
      ("17", "32\u{a0}"),
      ("17", "３２"),
      ("17", "٣٢"),
      ("17", "\u{200e}32"),
      ("17\u{a0}", "32"),
    )

    type_all(tab, [upper_arm, wrist, "48", "42"])
    expect warnings_beside_wrist(tab) == [swap_warning]
    tab.click(if is_new { "Place the order" } else { "Save changes" })
    expect only_tailoring(scene.customer)
      == Tailoring { ..anns_tailoring, upper_arm: 17, wrist: 32 }
  })
}

// Ways to write a figure of two digits. The order takes some of them, and refuses others.
fn spellings(figure: Int) -> List<Text> {
  zeros = [0xff10, 0x660, 0x6f0, 0x966, 0xe50, 0x1d7ce]
  var all = zeros.map(zero => [figure / 10, figure % 10].map(n => "{Char(zero + n)}").join(""))
  for extra in [
    " ", "\u{a0}", "\u{202f}", "\u{3000}", "\u{feff}", "\u{200e}", "\u{200f}", "\u{61c}",
    "\u{200b}", "\u{ad}", "\u{2066}", "+", "0", ".", ",0", "．0", "٫0", "，0", ".00", "cm",
  ] {
    all.extend(["{extra}{figure}", "{figure}{extra}", "{figure / 10}{extra}{figure % 10}"])
  }

  all
}

// The order itself says how each is read, so this doesn't depend on which spellings it takes.
test "however either figure is written, the order is warned of just if it's saved with the swap" {
  set_time_limit(5m)
  play(() => {
    (scene, field) = (gauged(), each(0, 1))
    (upper_arm, wrist) = each((17, 32), (32, 17))
    tab = scene.customer.open_tab("/sweaters/{scene.id}/change")
    var taken = 0
    for spelling in spellings([upper_arm, wrist][field]) {
      var texts: List<Text> = ["{upper_arm}", "{wrist}", "48", "42"]
      texts[field] = spelling
      type_all(tab, texts)
      is_warned = not warnings_beside_wrist(tab).is_empty()
      tab.click("Save changes")
      if tab.address() != "/sweaters/{scene.id}" { continue }

      saved = only_tailoring(scene.customer) else panic("all four were given")
      expect is_warned == (saved.wrist > saved.upper_arm)
      taken += 1
      tab.click("Change the order")
    }

    expect taken >= 25
  })
}

// A swap can put either figure past its field's limit, and the warning then says why it's refused.
test "a figure past its limit is warned of in just the spellings that one within it is" {
  set_time_limit(5m)
  play(() => {
    tab = order_form(joined("ann"), ["17", "32", "48", "42"])
    (field, within, past) = each(("Wrist, in cm", 32, 38), ("Upper arm, in cm", 17, 11))
    for i, spelling in spellings(within) {
      tab.type(field, spelling)
      expected = warnings_beside_wrist(tab)
      tab.type(field, spellings(past)[i])
      expect (spelling, warnings_beside_wrist(tab)) == (spelling, expected)
    }
  })
}
