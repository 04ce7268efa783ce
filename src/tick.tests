// Whatever happens round her open form, only the knitter ticks the box that shares her gauge.
import test_tabs { css }
import server/scenarios { wait }
import ../share/sizing { Gauge }
import ./cast { assigned }
import ./main { play }
import ./orders { usual_order }

with scenarios, test_tabs

// Her form is for Dad's, and Mum's is her only other sweater.
type Event = click_box | save | repattern_dads | repattern_mums | repattern_both | reassign_mums
type Events = List<Event> where it.size <= 10

const field = "Stitches across 10 cm"
const box = css("#gauge [type=checkbox]")

fn other_pattern(pattern_id: Str) -> Text {
  if pattern_id == "fjoll" { "alda" } else { "fjoll" }
}

// The box is ticked just if she has ticked it since the last save, and it has been there for the
// same pattern ever since. Mum's takes a gauge just if it is.
fn check_ticks(events: [Event]) {
  dad = assigned()
  mum = dad.another(usual_order("Mum"))
  tab = dad.tab_of(dad.knitter)
  var dads: Text = "fjoll", mums: Text = "fjoll", has_mums = true, is_ticked = false
  for number, event in events {
    has_box = has_mums and mums == dads
    if event is :click_box and has_box {
      tab.click(box)
      is_ticked = not is_ticked
    }

    if event is :save {
      (before, gauge) = (mum.sweater().gauge, Gauge.units(170 + number))
      tab.type(field, gauge.text())
      tab.click("Save gauge")
      expect dad.sweater().gauge == gauge
      expect mum.sweater().gauge == if is_ticked { gauge } else { before }
    }

    if event is :repattern_dads | :repattern_both {
      dads = other_pattern(dads)
      dad.change_pattern(dads)
    }

    if event is :repattern_mums | :repattern_both {
      mums = other_pattern(mums)
      mum.change_pattern(mums)
    }

    if event is :reassign_mums {
      has_mums = not has_mums
      mum.give_to(if has_mums { copy mum.knitter_id } else { none })
    }

    if event is not :click_box { is_ticked = false }
    wait(5s)
    expect tab.count(box) == if has_mums and mums == dads { 1 } else { 0 }
    expect tab.count(css("#gauge :checked")) == if is_ticked { 1 } else { 0 }
  }
}

test "the box is ticked just when she has ticked it for this save" (events: Events) {
  set_time_limit(2m)
  play(() => check_ticks(events))
}

// Generated events seldom undo one another, which is when a tick could come back.
test "no two events bring a tick back" {
  set_time_limit(2m)
  (first, second) = (each(Event.all), each(Event.all))
  play(() => check_ticks([:click_box, first, second, :save]))
}

// Stet's pages put back what was entered in a form that was left, as soon as its field is drawn.
test "a tick that she left behind isn't put back after Back" {
  play(() => {
    dad = assigned()
    mum = dad.another(usual_order("Mum"))
    tab = dad.tab_of(dad.knitter)
    tab.click(box)
    tab.click("Patterns")
    changed = each(copy dad, copy mum)
    changed.change_pattern(each("alda", "fjoll"))
    wait(5s)
    tab.back()
    wait(5s)
    changed.change_pattern("fjoll")
    wait(5s)
    expect not tab.is_checked(box)

    tab.type(field, "18")
    tab.click("Save gauge")
    expect (dad.sweater().gauge, mum.sweater().gauge) == (18, none)
  })
}

test "she can tick and untick it by its label, or with the keyboard" {
  play(() => {
    dad = assigned()
    mum = dad.another(usual_order("Mum"))
    (tab, has_mouse) = (dad.tab_of(dad.knitter), each(true, false))
    for is_ticked in [true, false, true] {
      if has_mouse {
        tab.click(css("label:has([type=checkbox])"))
      } else {
        tab.press_in(box, "space")
      }

      expect tab.is_checked(box) == is_ticked
    }

    tab.type(field, "18")
    tab.click("Save gauge")
    expect mum.sweater().gauge == 18
  })
}
