// One swatch serves all of a knitter's sweaters in its pattern. tick.tests has when the box for
// that is there, and when it's ticked.
import test_tabs { BrowserTab, css }
import server/scenarios { TestClient, becomes_true, wait }
import ../share/sizing { Gauge, Measurements }
import ./account { joined }
import ./cast { Cast, assigned, gauge_field }
import ./journal
import ./knitting { SweaterAsShown }
import ./mailbag { mail_after }
import ./main { play, race }
import ./orders { Order, order_in, tailored_order, usual_order }
import ./patterns
import ./people { invited }

with scenarios

// Sif knits all three, in Fjöll, and none has a gauge yet.
pub data Family { dad: Cast, mum: Cast, bo: Cast }

pub fn Family.new() -> Family {
  dad = assigned()
  mums = Order {
    ..usual_order("Mum"),
    colorway: :moss,
    measurements: Measurements { chest: 88, looseness: 6 },
  }

  bos = Order { ..usual_order("Bo"), measurements: Measurements { chest: 110, looseness: 10 } }
  Family { mum: dad.another(mums), bo: dad.another(bos, customer: joined("Bo")), dad }
}

pub fn Family.all(self) -> List<Cast> { [copy @dad, copy @mum, copy @bo] }
pub fn Family.gauges(self) -> List<Gauge?> { @all().map(scene => scene.sweater().gauge) }

// The gauges that its journal has, from the oldest on.
fn gauge_entries(scene: Cast) -> List<Gauge> {
  scene.customer.send(Server.journal.entries(scene.id)).reversed().filter_map(entry => {
    if entry.news is :gauged(gauge) { some(gauge) } else { none }
  })
}

pub fn Family.check_sizes_at_18(self) {
  expect @dad.sizes() == [(184, 102.2), (192, 106.7)]
  expect @mum.sizes() == [(168, 93.3), (176, 97.8)]
  expect @bo.sizes() == [(216, 120)]
  for scene in @all() { expect gauge_entries(scene) == [18] }
}

test "each sweater gets its own sizes, its own entry and its own mail" {
  play(() => {
    family = Family()
    expect mail_after(() => { expect family.dad.share_gauge(18) == 2 }).recipients()
      == ["ann", "ann", "bo"]
    family.check_sizes_at_18()
  })
}

test "a gauge can be shared after it's saved, and sharing it again does nothing" {
  play(() => {
    family = Family()
    family.dad.set_gauge(18)
    expect family.gauges() == [18, none, none]
    expect mail_after(() => { expect family.dad.share_gauge(18) == 2 }).recipients()
      == ["ann", "bo"]
    expect mail_after(() => { expect family.dad.share_gauge(18) == 0 }).all.is_empty()
    family.check_sizes_at_18()
  })
}

test "it replaces another gauge, and leaves alone a sweater that has the same" {
  play(() => {
    family = Family()
    family.mum.set_gauge(17)
    family.bo.set_gauge(20)
    bos = family.bo.sweater()
    expect mail_after(() => { expect family.dad.share_gauge(20) == 1 }).recipients()
      == ["ann", "ann"]
    expect family.dad.sizes() == [(208, 104)] and family.mum.sizes() == [(184, 92), (192, 96)]
    expect family.all().map(gauge_entries) == [[20], [17, 20], [20]]
    expect family.bo.sweater() == bos
  })
}

test "it doesn't reach another pattern, a sweater that she ordered, or one that she's given later" {
  play(() => {
    family = Family()
    dad = family.dad
    alda = dad.another(order_in("alda"))
    her_own =
      dad.another(usual_order("Sif"), customer: dad.knitter, knitter: invited("Una", :knitter))
    later = dad.another(usual_order("Eva"), :needs_knitter)
    expect dad.share_gauge(18) == 2
    later.give_to(dad.knitter_id)
    family.check_sizes_at_18()
    for scene in [alda, her_own, later] { expect scene.sweater().gauge is none }
  })
}

test "a retired pattern is still itself, and a new one with its name and repeat isn't" {
  play(() => {
    family = Family()
    dad = family.dad
    fjoll = dad.sweater().design.pattern
    dad.admin.send(Server.patterns.set_retired(fjoll.id, true))
    dad.admin.send(Server.patterns.add(fjoll.chart, fjoll.name, fjoll.description))
    twins = dad.customer.send(Server.patterns.on_offer()).filter(it => it.name == fjoll.name)
    newer = dad.another(order_in(twins[0].id))

    expect mail_after(() => { expect dad.share_gauge(18) == 2 }).recipients()
      == ["ann", "ann", "bo"]
    family.check_sizes_at_18()
    expect newer.sweater().gauge is none
  })
}

test "it cancels the approval of each sweater whose gauge it changes, and of no other" {
  play(() => {
    family = Family()
    family.mum.set_gauge(17)
    family.bo.set_gauge(18)
    for scene in [copy family.mum, copy family.bo] { scene.take_to(:approved) }
    expect family.dad.share_gauge(18) == 1
    mums = family.mum.sweater()
    expect (mums.status, mums.lapse) == (:needs_approval, :gauge)
    expect family.bo.sweater().status is :approved
  })
}

test "it passes over a sweater that's started, finished, canceled or no longer hers" {
  play(() => {
    family = Family()
    mum = family.mum
    mum.set_gauge(17)
    mum.take_to(:approved)
    (fate, refusal): (Str, Str) = each(
      ("started", "Knitting has started"),
      ("finished", "Knitting has started"),
      ("canceled", "This commission has been canceled."),
      ("handed back", "You have no such commission."),
      ("reassigned", "You have no such commission."),
    )

    match fate {
      "started" => mum.move_on()
      "finished" => for _ in 0..5 { mum.move_on() }
      "canceled" => mum.cancel()
      "handed back" => mum.knitter.send(Server.knitting.hand_back(mum.seen()))
      else => mum.give_to(invited("Una", :knitter).1)
    }

    before = mum.sweater()
    expect mum.share_gauge(18) fails e and e.message.starts_with(refusal)
    expect family.dad.sweater().gauge is none
    expect mail_after(() => { expect family.dad.share_gauge(18) == 1 }).recipients()
      == ["ann", "bo"]
    expect mum.sweater() == before and family.bo.sweater().gauge == 18
  })
}

test "a sweater that takes it gets a plan for its own arm" {
  play(() => {
    dad = assigned()
    tailored = dad.another(tailored_order())
    expect dad.share_gauge(18) == 1
    expect tailored.sweater().sizes.map(fit => fit.plan?.yoke) == [256, 264]
    expect dad.sweater().sizes.all(fit => fit.plan is none)
  })
}

test "if it's refused for this sweater, none takes it" {
  play(() => {
    family = Family()
    dad = family.dad
    call = dad.knitter.new_call(Server.knitting.share_gauge(dad.as_shown(), 18))
    expect scenarios.Call { ..call, body: call.body.replace("18.0", "40.1") }.send().status() == 400
    expect dad.knitter.send(Server.knitting.share_gauge(dad.as_shown(), none)) fails e
      and e.message == "Enter your gauge."

    sharing = Server.knitting.share_gauge(dad.as_shown(), 18)
    expect dad.customer.send(sharing) fails e and e.message == "Only its knitter can do that."
    for other in [copy family.bo.customer, invited("Una", :knitter).0, copy dad.admin] {
      expect other.send(sharing) fails e and e.kind is :not_found
    }

    expect family.gauges() == [none, none, none]
    dad.set_gauge(19)
    expect dad.knitter.send(sharing) fails e and e.code == "changed_elsewhere"
    expect family.gauges() == [19, none, none]
  })
}

test "of a shared gauge and another sweater's start at the same time, that sweater gets just one" {
  play(() => {
    family = Family()
    (dad, mum) = (family.dad, family.mum)
    mum.set_gauge(17)
    mum.take_to(:approved)
    sharing = Server.knitting.share_gauge(dad.as_shown(), 18)
    cast_on = Server.knitting.move_on(mum.seen())
    race([dad.knitter.new_call(sharing), dad.knitter.new_call(cast_on)], _ => {
      outcome = (mum.sweater().status, family.gauges())
      expect outcome == (:knitting, [18, 17, 18]) or outcome == (:needs_approval, [18, 18, 18])
    })
  })
}

test "all of them take it or none does, and only once, if the server crashes or its disk fails" {
  play(() => {
    family = Family()
    same_call = family.dad.knitter.with_header("idempotency-key", "swatch")
    sharing = Server.knitting.share_gauge(family.dad.as_shown(), 18)
    _ = simulate(() => same_call.post_call(sharing))
    expect family.gauges() == [18, 18, 18] or family.gauges() == [none, none, none]
    expect same_call.send(sharing) == 2
    family.check_sizes_at_18()
  })
}

test "it's one change toward her daily limit, and past that none takes it" {
  set_time_limit(2m)
  play(() => {
    family = Family()
    for i in 0..298 {
      family.dad.set_gauge(if i % 2 == 0 { 21 } else { 22 })
    }

    expect family.dad.share_gauge(18) == 2 and family.dad.share_gauge(19) == 2
    expect family.dad.share_gauge(20) fails e
      and e.message == "You can make 300 changes in a day. Try again tomorrow."
    expect family.gauges() == [19, 19, 19]
  })
}

// ## Her form

pub const box = "Use it for my other Fjöll sweaters too"

// She has typed this gauge, and ticked the box.
pub fn filled_in(scene: Cast, gauge: Str) -> BrowserTab {
  tab = scene.tab_of(scene.knitter)
  tab.type(gauge_field, gauge)
  tab.click(box)
  tab
}

test "she ticks the box, and is told how many other sweaters took her gauge" with test_tabs {
  play(() => {
    family = Family()
    tab = filled_in(family.dad, "18")
    tab.set_network(each(:ok, :lost_request(1), :lost_reply(1)))
    tab.click("Save gauge")
    expect becomes_true(
      30s,
      () => tab.is_visible("Your gauge is saved. 2 other sweaters took it too."),
    )
    expect tab.texts(css(".around")) == ["102.2 cm", "106.7 cm"]
      and tab.value(gauge_field) == "18.0"
    family.check_sizes_at_18()

    tab.click("Patterns")
    expect tab.address() == "/patterns" and tab.browser_messages().is_empty()
  })
}

test "she's warned of the other approvals that it would cancel" with test_tabs {
  play(() => {
    family = Family()
    family.mum.set_gauge(17)
    family.bo.set_gauge(20)
    tab = filled_in(family.dad, "18")
    warnings = css("#gauge .warning")
    expect tab.count(warnings) == 0

    for scene in [copy family.mum, copy family.bo] { scene.take_to(:approved) }
    both = "Saving this cancels the approval of 2 other sweaters."
    expect becomes_true(15s, () => tab.texts(warnings) == [Text(both)])
    tab.click(box)
    expect tab.count(warnings) == 0

    tab.click(box)
    tab.type(gauge_field, "20")
    expect tab.texts(warnings) == ["Saving this cancels the approval of 1 other sweater."]
    tab.click("Save gauge")
    expect tab.is_visible("Your gauge is saved. 1 other sweater took it too.")
  })
}

test "a gauge that she has shared from another tab comes into this one's form" with test_tabs {
  play(() => {
    family = Family()
    tab = family.mum.tab_of(family.mum.knitter)
    expect family.dad.share_gauge(18) == 2
    expect becomes_true(15s, () => tab.value(gauge_field) == "18.0")
    tab.type(gauge_field, "19")
    tab.click(box)
    tab.click("Save gauge")
    expect family.gauges() == [19, 19, 19]
  })
}

test "she's asked first if another tab has saved a gauge while she was typing" with test_tabs {
  play(() => {
    family = Family()
    tab = filled_in(family.dad, "18")
    family.dad.set_gauge(19)
    wait(15s)
    tab.click("Save gauge")
    expect family.gauges() == [19, none, none]
    tab.click("Keep mine")
    tab.click("Save gauge")
    expect family.gauges() == [18, 18, 18]
  })
}
