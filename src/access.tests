import calls { Edit, Seen }
import server/access_test { Customer }
import server/request_search
import server/scenarios { TestClient, anonymous }
import server/two_worlds
import ../share/plan { anns_measurements, anns_tailoring }
import ../share/progress { Stage }
import ../share/sizing { Measurements, Tailoring }
import ./account { joined, signed_in }
import ./cast { Cast }
import ./journal
import ./knitting { SweaterAsShown }
import ./main { play }
import ./orders { Order, usual_order }
import ./patterns { plaid }
import ./people { invited }

// This fails if a user can see or change what's another's, or use what's only for staff. It finds
// each export by itself.
test "each route keeps users apart" with scenarios {
  set_time_limit(5m)
  access_test.run(play, set_up_users, [
    :shared("/_calls/account/join"),
    :shared("/_calls/reset/*"),
    :shared_reply("/_calls/patterns/on_offer"),  // There's one pattern book for everyone.
  ])
}

// This sends thousands of generated requests, and fails if one breaks a rule or gets a 500.
test "no request breaks a rule" (seed: request_search.Seed) with scenarios {
  set_time_limit(5m)
  request_search.run(play, seed, set_up_users, requests: 300)
}

// This plays a scene twice, changing only the secret, and fails if any route then sends an outsider
// something different. Una was the knitter before Sif, and Vala knits Ann's other sweater.
test "only the customer and the knitter can tell what the measurements are" with scenarios {
  set_time_limit(5m)
  two_worlds.run(play, worlds => {
    (scene, (una, una_id)) = (cast.ordered(), invited("Una", :knitter))
    vala = knitter_of_another(scene)
    outsiders = [
      una,
      vala,
      invited("Kata", :coordinator).0,
      copy scene.admin,
      joined("Bo"),
      anonymous(),
    ]
    scene.give_to(una_id)
    scene.give_to(scene.knitter_id)
    scene.set_gauge(18)
    _ = worlds.secretly_either(
      owner: scene.knitter,
      outsiders: outsiders,
      () => measure_and_approve(scene, Measurements { chest: 80, looseness: 5 }),
      () => measure_and_approve(scene, Measurements { chest: 120, looseness: 12.5 }),
    )

    try_other_writes(outsiders, scene.id)
  })
}

// The test can't make up these requests by itself.
fn try_other_writes(outsiders: [TestClient], id: Str) {
  shown = Seen.of(SweaterAsShown { id, pattern_id: "fjoll", gauge: 18 })
  for outsider in outsiders {
    _ = outsider.post_call(Server.knitting.set_gauge(id, "fjoll", Edit.of(some(18), some(19))))
    _ = outsider.post_call(Server.knitting.share_gauge(shown, 19))
    _ = outsider.post_call(Server.knitting.to_gauge("fjoll"))
    _ = outsider.post_call(Server.patterns.add(plaid().chart, "Plaid", ""))
  }
}

// Sif has three of Ann's sweaters: one on the needles, one finished and one canceled.
test "nobody else can tell once the knitting has started, or it's over" with scenarios {
  set_time_limit(5m)
  two_worlds.run(play, worlds => {
    first = cast.gauged()
    outsiders = [knitter_of_another(first), copy first.admin]
    second = first.another(usual_order("Jón"), :needs_approval)
    third = first.another(usual_order("Eva"), :needs_approval)
    _ = worlds.secretly_either(
      owner: first.knitter,
      outsiders: outsiders,
      () => carry_on(first, second, third, Measurements { chest: 80, looseness: 5 }),
      () => carry_on(first, second, third, Measurements { chest: 120, looseness: 12.5 }),
    )

    try_other_writes(outsiders, first.id)
  })
}

fn carry_on(
  started: Cast,
  finished: Cast,
  canceled: Cast,
  measurements: Measurements,
) -> scenarios.Reply {
  for scene in [copy started, copy finished, copy canceled] {
    expect measure_and_approve(scene, measurements).status() == 200
  }

  started.move_on()
  for _ in Stage.all { finished.move_on() }
  canceled.cancel()
  started.knitter.post_call(
    Server.journal.write(started.id, "It's to go round {measurements.chest}.")
  )
}

// Sif still knits Ann's other sweater.
test "once it's canceled, its own knitter can't tell either" with scenarios {
  set_time_limit(5m)
  two_worlds.run(play, worlds => {
    scene = cast.gauged()
    _ = scene.another(usual_order("Mom"))
    _ = worlds.secretly_either(
      owner: scene.customer,
      outsiders: [copy scene.knitter],
      () => measure_and_cancel(scene, Measurements { chest: 80, looseness: 5 }),
      () => measure_and_cancel(scene, Measurements { chest: 120, looseness: 12.5 }),
    )

    try_other_writes([copy scene.knitter], scene.id)
  })
}

fn measure_and_cancel(scene: Cast, measurements: Measurements) -> scenarios.Reply {
  expect measure_and_approve(scene, measurements).status() == 200
  scene.customer.post_call(Server.orders.cancel(scene.seen()))
}

// The chest is the same in both worlds. In the second, the upper arm is 41 cm and not 32, or else
// none of the four was given.
fn arms_in_two_worlds() -> (Measurements, Measurements) {
  first = Measurements { chest: 80, looseness: 5, tailoring: anns_tailoring }
  tailoring = each(some(Tailoring { ..anns_tailoring, upper_arm: 41 }), none)
  (copy first, Measurements { ..first, tailoring })
}

test "staff and other knitters can't tell what the upper arm is, or whether there's a plan"
    with scenarios {
  set_time_limit(5m)
  (slim, other) = arms_in_two_worlds()
  two_worlds.run(play, worlds => {
    scene = cast.gauged()
    outsiders = [invited("Kata", :coordinator).0, invited("Una", :knitter).0]
    started = scene.another(usual_order("Jón"), :needs_approval)
    _ = worlds.secretly_either(
      owner: scene.knitter,
      outsiders: outsiders,
      () => approve_and_start(scene, started, slim),
      () => approve_and_start(scene, started, other),
    )

    try_other_writes(outsiders, scene.id)
  })
}

fn approve_and_start(approved: Cast, started: Cast, measurements: Measurements) -> scenarios.Reply {
  for scene in [copy approved, copy started] {
    expect measure_and_approve(scene, measurements).status() == 200
  }

  started.knitter.post_call(Server.knitting.move_on(started.seen()))
}

test "once it's canceled, its own knitter can't tell what the plan was" with scenarios {
  set_time_limit(5m)
  (slim, other) = arms_in_two_worlds()
  two_worlds.run(play, worlds => {
    scene = cast.gauged()
    _ = worlds.secretly_either(
      owner: scene.customer,
      outsiders: [copy scene.knitter],
      () => measure_and_cancel(scene, slim),
      () => measure_and_cancel(scene, other),
    )

    try_other_writes([copy scene.knitter], scene.id)
  })
}

fn knitter_of_another(scene: Cast) -> TestClient {
  scene.another(usual_order("Mom"), :needs_approval, knitter: invited("Vala", :knitter)).knitter
}

fn measure_and_approve(scene: Cast, measurements: Measurements) -> scenarios.Reply {
  scene.change_to(Order { ..scene.order(), measurements })
  scene.customer.send(Server.journal.write(scene.id, "His chest is {measurements.chest} now."))
  scene.customer.post_call(Server.orders.approve(scene.seen(), scene.sweater().sizes[0].repeats))
}

test "only staff can tell what a member's email address is" with scenarios {
  set_time_limit(5m)
  two_worlds.run(play, worlds => {
    (admin, (bo, _)) = (signed_in("admin"), invited("bo"))
    _ = worlds.secretly_either(
      owner: admin,
      outsiders: [bo, anonymous()],
      () => admin.post_call(Server.people.invite("Ann", "ann@example.com", :customer)),
      () => admin.post_call(Server.people.invite("Ann", "amy@example.com", :customer)),
    )
  })
}

// List what a lower role may use after `except`, so that a route that's added later is refused too.
const only_for_admins = """
  /_calls/people/* except /_calls/people/list /_calls/people/invite /_calls/people/withdraw
  /_calls/people/set_disabled
  """

// This is called for each of two customers, on one server. Each has a knitter of their own.
fn set_up_users(name: Str) -> Customer {
  (user, signed_out, admin) = (joined(name), joined("old-{name}"), signed_in("admin"))
  expect signed_out.post("/_calls/sign_out", "").status() == 204
  ((knitter, knitter_id), (clerk, _), (leaver, leaver_id)) = (
    invited("knitter-{name}", :knitter),
    invited("clerk-{name}", :coordinator),
    invited("left-{name}", :coordinator),
  )

  fill_list(Cast(usual_order(name), user, (knitter, knitter_id), admin), name)
  do_staff_work(admin, name)

  Customer {
    people: [user, knitter],
    staff: [copy admin, copy clerk],
    staff_only: [
      "/_calls/people/*",
      "/_calls/desk/*",
      "/_calls/patterns/* except /_calls/patterns/on_offer",
    ],
    refused: [(signed_out, "/_calls/account/my_name"), (clerk, only_for_admins)],
    leavers: [(leaver, admin.new_call(Server.people.set_disabled(leaver_id, true)))],
  }
}

// Gives the customer a commission at each status from which something can be done. The searches
// begin from the requests that this sends, so it also takes the steps that lead to no new status.
fn fill_list(first: Cast, name: Str) {
  plain = usual_order(name)
  tailored = Order { ..plain, measurements: anns_measurements }

  // It's in a pattern of its own, so that the shared gauge leaves it with none.
  assigned = first.another(Order { ..tailored, pattern_id: "alda" })
  gauged = first.another(plain, :needs_approval)
  approved = first.another(tailored)
  for number, scene in [copy first, assigned, gauged, copy approved] {
    scene.change_to(Order { ..scene.order(), wearer: "{name} {number}" })
  }

  approved.set_gauge(17)
  _ = approved.share_gauge(18)
  approved.take_to(:approved)
  _ = first.another(usual_order("{name} 4"), :knitting)

  handed_back = first.another(Order { ..tailored, wearer: "{name} 5" }, :approved)
  handed_back.customer.send(Server.orders.take_back_approval(handed_back.seen()))
  handed_back.knitter.send(Server.knitting.hand_back(handed_back.seen()))
}

// The tests can't make up these requests by themselves.
fn do_staff_work(admin: TestClient, name: Str) {
  chart = admin.send(Server.patterns.chart_to_begin_from("snjor"))
  admin.send(Server.patterns.add(chart, name, ""))
  admin.send(Server.people.set_role(invited("new-{name}").1, :knitter))
}
