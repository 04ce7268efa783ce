// The box that shares a gauge: when it's there, and how long its tick lasts. Whatever happens round
// her open form, only the knitter ticks it.
import test_tabs { BrowserTab, css }
import server/scenarios { becomes_true, wait }
import ../share/sizing { Gauge, Measurements }
import ./cast { assigned, gauge_field }
import ./main { play }
import ./orders { Order, order_in, usual_order }
import ./people { invited }
import ./shared_gauge { Family, box, filled_in }

with scenarios, test_tabs

// This finds it whichever pattern it names.
const any_box = css("#gauge [type=checkbox]")

fn shows_box(tab: BrowserTab) -> Bool { tab.count(any_box) > 0 }

test "the box is only there while another of her sweaters could take the gauge" {
  play(() => {
    dad = assigned()
    alda = dad.another(order_in("alda"))
    her_own =
      dad.another(usual_order("Sif"), customer: dad.knitter, knitter: invited("Una", :knitter))
    tab = dad.tab_of(dad.knitter)
    expect tab.is_visible(gauge_field) and not shows_box(tab)

    mum = dad.another(usual_order("Mum"))
    expect becomes_true(15s, () => shows_box(tab))
    for scene in [alda, her_own] {
      other = scene.tab_of(scene.knitter)
      expect other.is_visible(gauge_field) and not shows_box(other)
    }

    mum.set_gauge(18)
    mum.take_to(:approved)
    if each(true, false) { mum.move_on() } else { mum.cancel() }

    expect becomes_true(15s, () => not shows_box(tab))
  })
}

test "she can tick and untick it by its label, or with the keyboard" {
  play(() => {
    dad = assigned()
    mum = dad.another(usual_order("Mum"))
    (tab, has_mouse) = (dad.tab_of(dad.knitter), each(true, false))
    for is_ticked in [true, false, true] {
      if has_mouse {
        tab.click(css("label:has([type=checkbox])"))
      } else {
        tab.press_in(any_box, "space")
      }

      expect tab.is_checked(any_box) == is_ticked
    }

    tab.type(gauge_field, "18")
    tab.click("Save gauge")
    expect mum.sweater().gauge == 18
  })
}

test "the box is unticked at first and after a save, and works on a gauge that's already saved" {
  play(() => {
    family = Family()
    tab = family.dad.tab_of(family.dad.knitter)
    tab.type(gauge_field, "18")
    tab.click("Save gauge")
    expect tab.is_visible("Your gauge is saved.") and family.gauges() == [18, none, none]
    for told in ["2 other sweaters took it too.", "No other sweater took it."] {
      expect not tab.is_checked(box)
      tab.click(box)
      tab.click("Save gauge")
      expect tab.is_visible("Your gauge is saved. {told}")
      family.check_sizes_at_18()
    }

    tab.type(gauge_field, "19")
    for _ in 0..2 { tab.click(box) }
    tab.click("Save gauge")
    expect family.gauges() == [19, 18, 18]
  })
}

test "a gauge that's refused stays in her form with its tick, and none takes it" {
  play(() => {
    family = Family()
    typed = each("40.1", "")
    tab = filled_in(family.dad, typed)
    tab.click("Save gauge")
    expect tab.attribute(gauge_field, "aria-invalid") == "true"
    expect tab.value(gauge_field) == typed and tab.is_checked(box)
    expect family.gauges() == [none, none, none]
  })
}

test "a change of colors and measurements leaves her typing and her tick" {
  play(() => {
    dad = assigned()
    mum = dad.another(usual_order("Mum"))
    tab = filled_in(dad, "18")
    measurements = Measurements { chest: 88, looseness: 6 }
    dad.change_to(Order { ..dad.order(), colorway: :moss, measurements })
    expect becomes_true(15s, () => tab.is_visible("Ann would be offered 93.3 or 97.8 cm."))
    wait(5s)
    expect tab.value(gauge_field) == "18" and tab.is_checked(box)

    tab.click("Save gauge")
    expect (dad.sweater().gauge, mum.sweater().gauge) == (18, 18)
  })
}

test "a tick for Fjöll doesn't become one for Alda when the customer changes the pattern" {
  play(() => {
    family = Family()
    alda = family.dad.another(order_in("alda"))
    tab = filled_in(family.dad, "18")
    is_overtaken = each(true, false)
    if is_overtaken {
      tab.set_network(:late_request(2s))
      tab.click("Save gauge")
    }

    family.dad.change_pattern("alda")
    wait(15s)
    tab.set_network(:ok)
    expect tab.has_text(css("body"), "pattern or gauge has changed") == is_overtaken
    expect family.gauges() == [none, none, none]
    expect not tab.is_checked("Use it for my other Alda sweaters too")
      and tab.value(gauge_field) == ""
    tab.type(gauge_field, "20")
    tab.click("Save gauge")
    expect family.gauges() == [20, none, none] and alda.sweater().gauge is none
  })
}

test "a tick that went with a change of pattern doesn't come back with the pattern" {
  play(() => {
    family = Family()
    (dad, mum) = (family.dad, family.mum)
    if each(false, true) { _ = dad.another(order_in("alda")) }
    mum.set_gauge(17)
    mum.take_to(:approved)
    tab = filled_in(dad, "18")
    for (pattern_id, name) in [("alda", "Alda"), ("fjoll", "Fjöll")] {
      dad.change_pattern(pattern_id)
      expect becomes_true(15s, () => tab.is_visible("Ann's {name} for Dad"))
      wait(1s)
    }

    expect not tab.is_checked(box)
    tab.type(gauge_field, "18")
    tab.click("Save gauge")
    expect dad.sizes() == [(184, 102.2), (192, 106.7)]
    expect family.gauges() == [18, 17, none] and mum.sweater().status is :approved
  })
}

// Stet's pages put back what was entered in a form that was left, as soon as its field is drawn.
test "a tick that she left behind isn't put back after Back" {
  play(() => {
    dad = assigned()
    mum = dad.another(usual_order("Mum"))
    tab = dad.tab_of(dad.knitter)
    tab.click(any_box)
    tab.click("Patterns")
    changed = each(copy dad, copy mum)
    changed.change_pattern(each("alda", "fjoll"))
    wait(5s)
    tab.back()
    wait(5s)
    changed.change_pattern("fjoll")
    wait(5s)
    expect not tab.is_checked(any_box)

    tab.type(gauge_field, "18")
    tab.click("Save gauge")
    expect (dad.sweater().gauge, mum.sweater().gauge) == (18, none)
  })
}

// ## Any run of events

// Her form is for Dad's, and Mum's is her only other sweater.
type Event = click_box | save | repattern_dads | repattern_mums | repattern_both | reassign_mums
type Events = List<Event> where it.size <= 10

fn other_pattern(pattern_id: Str) -> Text {
  if pattern_id == "fjoll" { "alda" } else { "fjoll" }
}

// The box is ticked just if she has ticked it since the last save, and it has been there for the
// same pattern ever since. Mum's takes a gauge just if it is.
fn check_ticks(events: [Event]) {
  dad = assigned()
  mum = dad.another(usual_order("Mum"))
  tab = dad.tab_of(dad.knitter)
  var dads: Text = "fjoll", mums: Text = "fjoll", has_mums = true, is_ticked = false
  for number, event in events {
    has_box = has_mums and mums == dads
    if event is :click_box and has_box {
      tab.click(any_box)
      is_ticked = not is_ticked
    }

    if event is :save {
      (before, gauge) = (mum.sweater().gauge, Gauge.units(170 + number))
      tab.type(gauge_field, gauge.text())
      tab.click("Save gauge")
      expect dad.sweater().gauge == gauge
      expect mum.sweater().gauge == if is_ticked { gauge } else { before }
    }

    if event is :repattern_dads | :repattern_both {
      dads = other_pattern(dads)
      dad.change_pattern(dads)
    }

    if event is :repattern_mums | :repattern_both {
      mums = other_pattern(mums)
      mum.change_pattern(mums)
    }

    if event is :reassign_mums {
      has_mums = not has_mums
      mum.give_to(if has_mums { copy mum.knitter_id } else { none })
    }

    if event is not :click_box { is_ticked = false }
    wait(5s)
    expect tab.count(any_box) == if has_mums and mums == dads { 1 } else { 0 }
    expect tab.count(css("#gauge :checked")) == if is_ticked { 1 } else { 0 }
  }
}

test "the box is ticked just when she has ticked it for this save" (events: Events) {
  set_time_limit(2m)
  play(() => check_ticks(events))
}

// Generated events seldom undo one another, which is when a tick could come back.
test "no two events bring a tick back" {
  set_time_limit(2m)
  (first, second) = (each(Event.all), each(Event.all))
  play(() => check_ticks([:click_box, first, second, :save]))
}
