// Runs generated steps on the server and on a plain model of NOTES.md, and compares what each
// person can do, sees and is mailed. Ann has two sweaters, so that one can't leak into the other.
// The model calls none of the server's code, so keep it that way.
import calls { Edit, Seen }
import server/scenarios { TestClient, checkpoint, wait }
import ../share/sizing { Cm, Gauge, Measurements, Tailoring }
import ./cast { Cast }
import ./desk
import ./journal
import ./knitting { SweaterAsShown }
import ./mailbag { mail_since }
import ./main { play }
import ./orders { Order, usual_order }
import ./people { invited }
import ./sweaters

type Person = ann | sif | una | admin

type Act =
  | give_to_sif
  | give_to_una
  | unassign
  | decline
  | loose_gauge
  | tight_gauge
  | share_gauge
  | gauge_other_pattern
  | share_other_pattern
  | hand_back
  | move_on
  | remeasure
  | lengthen
  | give_chest_only
  | repattern
  | recolor
  | approve_smaller
  | approve_larger
  | take_back
  | cancel
  | write

// With no act, it's whatever brings the sweater nearer. With no person, it's whoever's part that
// is.
data Step { is_second: Bool, act: Act?, by: Person? }
type Steps = List<Step> where it.size <= 20

// One commission. `approved` is a number of stitches, and `stages` counts those that have been
// reached. With a `body_length`, Ann has given all four measurements.
data Model {
  knitter: Person? = none,
  gauge: Int? = none,
  chest: Int = 96,
  body_length: Int? = none,
  repeat: Int = 8,
  is_green: Bool = false,
  approved: Int? = none,
  stages: Int = 0,
  is_canceled: Bool = false,
  messages: List<Text> = [],
}

// In stitches. The looseness is always 8 cm.
fn Model.sizes(self) -> List<Int> {
  gauge = @gauge else return []
  var stitches = 0
  while stitches * 10 < (@chest + 8) * gauge { stitches += @repeat }
  if stitches * 10 == (@chest + 8) * gauge { [stitches] } else { [stitches - @repeat, stitches] }
}

// The yoke's stitches, for a body of this many. The upper arm is always 32 cm.
fn Model.yoke(self, body: Int) -> Int? {
  (gauge, _) = (try @gauge, try @body_length)
  var usual = 0
  while usual * 100 + 50 <= body * 8 { usual += 1 }
  for sleeve in 1..1_000 {
    for underarm in [usual, usual - 1, usual + 1] {
      yoke = body + 2 * sleeve - 4 * underarm
      if sleeve * 10 >= (32 + 4) * gauge and sleeve >= 2 * underarm and yoke % @repeat == 0 {
        return yoke
      }
    }
  }

  panic("no sleeve would do")
}

fn Model.is_listed_for(self, person: Person) -> Bool { person is :ann or @knitter == person }

fn Model.is_seen_by(self, person: Person) -> Bool {
  person is :ann or (@knitter == person and not @is_canceled)
}

fn Model.next_act(self) -> Act {
  if @knitter is none { return :give_to_sif }
  if @gauge is none { return :loose_gauge }
  if @approved is none { :approve_larger } else { :move_on }
}

fn Model.whose_part(self, act: Act) -> Person? {
  match act {
    :give_to_sif | :give_to_una | :unassign | :decline => :admin
    :loose_gauge | :tight_gauge | :share_gauge | :hand_back | :move_on => @knitter
    :gauge_other_pattern | :share_other_pattern => @knitter
    else => :ann
  }
}

// Returns none if it's refused.
fn Model.after(self, act: Act, by: Person, text: Str) -> Model? {
  may = if act is :write { @is_seen_by(by) } else { @whose_part(act) == by }
  is_fixed = @is_canceled or (@stages > 0 and act is not :move_on | :write)
  if not may or is_fixed { return none }

  var model = copy self
  match act {
    :give_to_sif => model.knitter = :sif
    :give_to_una => model.knitter = :una
    :unassign | :hand_back => model.knitter = none
    :decline if @knitter is not none => return none
    :decline | :cancel => model.is_canceled = true
    :loose_gauge | :share_gauge => model.gauge = 18
    :tight_gauge => model.gauge = 20
    :gauge_other_pattern | :share_other_pattern => return none
    :move_on if @approved is none or @stages == 5 => return none
    :move_on => model.stages += 1
    :remeasure => model.chest += 3
    :lengthen => model.body_length = (@body_length else 41) + 1
    :give_chest_only => model.body_length = none
    :repattern => model.repeat = if @repeat == 8 { 10 } else { 8 }
    :recolor => model.is_green = not @is_green
    :approve_smaller => model.approved = try @sizes().first()
    :approve_larger => model.approved = try @sizes().last()
    :take_back => model.approved = none
    :write => model.messages.push(Text(text))
  }

  if (model.knitter, model.repeat) != (@knitter, @repeat) { model.gauge = none }
  if (model.knitter, model.gauge, model.chest, model.body_length, model.repeat)
      != (@knitter, @gauge, @chest, @body_length, @repeat) {
    model.approved = none
  }

  model
}

fn Model.order(self) -> Order {
  tailoring = @body_length.map(length => Tailoring {
    upper_arm: 32,
    wrist: 17,
    sleeve_length: 48,
    body_length: Cm.units(length * 10),
  })

  Order {
    ..usual_order(),
    pattern_id: if @repeat == 8 { "fjoll" } else { "lauf" },
    colorway: if @is_green { :moss } else { :ash },
    measurements: Measurements { chest: Cm.units(@chest * 10), looseness: 8, tailoring },
  }
}

// Sends the act, and returns whether it was accepted. It's from a screen that's up to date, unless
// it's a gauge for the pattern that the sweater doesn't have.
fn is_accepted(
  person: TestClient,
  scene: Cast,
  una_id: Str,
  act: Act,
  model: Model,
  text: Str,
) -> Bool {
  (id, seen, gauge) = (copy scene.id, scene.seen(), scene.sweater().gauge)
  (smaller, larger) = (model.sizes().first() else 0, model.sizes().last() else 0)
  wanted =
    (Model { ..model, stages: 0, is_canceled: false }.after(act, :ann, text) else model).order()
  (own, other): (Text, Text) = if model.repeat == 8 { ("fjoll", "lauf") } else { ("lauf", "fjoll") }
  (loose, tight) = (Edit<Gauge?>.of(gauge, 18), Edit<Gauge?>.of(gauge, 20))
  stale = Seen.of(SweaterAsShown { id, pattern_id: other, gauge })
  reply = match act {
    :give_to_sif => person.post_call(Server.desk.assign(scene.assignment(), scene.knitter_id))
    :give_to_una => person.post_call(Server.desk.assign(scene.assignment(), Text(una_id)))
    :unassign => person.post_call(Server.desk.assign(scene.assignment(), none))
    :decline => person.post_call(Server.desk.decline(scene.assignment()))
    :loose_gauge => person.post_call(Server.knitting.set_gauge(id, own, loose))
    :tight_gauge => person.post_call(Server.knitting.set_gauge(id, own, tight))
    :share_gauge => person.post_call(Server.knitting.share_gauge(scene.as_shown(), 18))
    :gauge_other_pattern => person.post_call(Server.knitting.set_gauge(id, other, loose))
    :share_other_pattern => person.post_call(Server.knitting.share_gauge(stale, 18))
    :hand_back => person.post_call(Server.knitting.hand_back(seen))
    :move_on => person.post_call(Server.knitting.move_on(seen))
    :remeasure | :lengthen | :give_chest_only | :repattern | :recolor =>
      person.post_call(Server.orders.change(id, Edit.of(model.order(), wanted)))
    :approve_smaller => person.post_call(Server.orders.approve(seen, smaller / model.repeat))
    :approve_larger => person.post_call(Server.orders.approve(seen, larger / model.repeat))
    :take_back => person.post_call(Server.orders.take_back_approval(seen))
    :cancel => person.post_call(Server.orders.cancel(seen))
    :write => person.post_call(Server.journal.write(id, text))
  }

  expect reply.status() < 500
  reply.status() == 200
}

fn check_view(person: TestClient, id: Str, model: Model) {
  sweater = person.send(Server.sweaters.one(id))
  expect sweater.design.measurements == model.order().measurements
  expect sweater.sizes.map(fit => fit.stitches) == model.sizes()
  expect sweater.sizes.map(fit => fit.plan?.yoke) == model.sizes().map(body => model.yoke(body))
  expect sweater.approved?.stitches == model.approved
  if sweater.approved is some(fit) {
    expect fit.plan?.yoke == model.yoke(fit.stitches)
    expect fit.plan?.body_length == model.body_length.map(length => Cm.units(length * 10))
  }

  expect (sweater.stage.map(stage => Int(stage) + 1) else 0) == model.stages
  expect (sweater.status is :canceled) == model.is_canceled

  written = person.send(Server.journal.entries(id)).reversed().filter_map(entry => {
    if entry.news is :message(text) { some(Text(text)) } else { none }
  })

  expect written == model.messages
}

// A stranger isn't even told that there's such a commission.
fn is_refusal(error: calls.CallError, is_listed: Bool) -> Bool {
  if is_listed {
    error.message == "This commission has been canceled."
  } else {
    error.kind is :not_found
  }
}

fn check_steps(steps: [Step]) {
  (first, (una, una_id)) = (cast.ordered(), invited("Una", :knitter))
  scenes = [copy first, first.another(usual_order(), :needs_knitter)]
  clients = [copy first.customer, copy first.knitter, una, copy first.admin]
  var models = [Model {}, Model {}]
  for number, step in steps {
    which = if step.is_second { 1 } else { 0 }
    (before, was, text) = (copy models, copy models[which], "Message {number}")
    act = step.act else was.next_act()
    by = step.by else was.whose_part(act) else :sif

    since = checkpoint()
    expected = was.after(act, by, text)
    expect is_accepted(clients[Int(by)], scenes[which], una_id, act, was, text)
      == (expected is not none)
    models[which] = expected else copy was

    // A shared gauge goes to the other sweater as if she had entered it there.
    other = copy models[1 - which]
    if act is :share_gauge and expected is not none and other.repeat == was.repeat {
      models[1 - which] = other.after(:loose_gauge, by, text) else other
    }

    wait(61m)  // so that no message follows on from the last

    for person in Person.all {
      told_of = [0, 1].count(i => {
        is_theirs = before[i].is_seen_by(person) or models[i].is_seen_by(person)
        models[i] != before[i] and person != by and is_theirs
      })

      expect mail_since(since).to(person.name).size == told_of

      client = clients[Int(person)]
      listed = client.send(Server.sweaters.mine())
      expect listed.size == models.count(model => model.is_listed_for(person))
      for i, scene in scenes {
        if models[i].is_seen_by(person) {
          check_view(client, scene.id, models[i])
        } else {
          is_listed = models[i].is_listed_for(person)
          expect client.send(Server.sweaters.one(scene.id)) fails e and is_refusal(e, is_listed)
          expect client.send(Server.journal.entries(scene.id)) fails e and is_refusal(e, is_listed)
        }
      }
    }
  }
}

test "the server agrees with a plain model" (steps: Steps) with scenarios {
  set_time_limit(5m)
  play(() => check_steps(steps))
}

// Generated steps seldom get far, so everyone tries each act at each point of a sweater's way.
test "each act is accepted just when the model says, from an order to a finished sweater"
    with scenarios {
  set_time_limit(5m)
  (headway, act) = (each(0, 1, 2, 3, 4, 8), each(Act.all))
  play(() => {
    var steps = List.filled(headway, Step { is_second: false, act: none, by: none })
    for by in Person.all.reversed() { steps.push(Step { is_second: false, act, by }) }
    check_steps(steps)
  })
}

test "each act is refused once it's canceled" with scenarios {
  set_time_limit(5m)
  act = each(Act.all)
  play(() => {
    var steps = List.filled(3, Step { is_second: false, act: none, by: none })
    steps.push(Step { is_second: false, act: :cancel, by: none })
    for by in Person.all { steps.push(Step { is_second: false, act, by }) }
    check_steps(steps)
  })
}

test "each act is accepted just when the model says, once a plan is approved or being knitted"
    with scenarios {
  set_time_limit(5m)
  (headway, act) = (each(3, 4), each(Act.all))
  play(() => {
    var steps = List.filled(headway, Step { is_second: false, act: none, by: none })
    steps.insert(0, Step { is_second: false, act: :lengthen, by: none })
    steps.push(Step { is_second: false, act, by: none })
    check_steps(steps)
  })
}

test "a gauge is shared just when the model says, whatever has become of the other sweater"
    with scenarios {
  set_time_limit(5m)
  (headway, act) = (each(1, 3, 4), each(Act.all))
  play(() => {
    var steps = List.filled(headway, Step { is_second: true, act: none, by: none })
    if headway > 1 { steps[1].act = :tight_gauge }
    steps.push(Step { is_second: true, act, by: none })
    steps.push(Step { is_second: false, act: :give_to_sif, by: none })
    steps.push(Step { is_second: false, act: :share_gauge, by: none })
    check_steps(steps)
  })
}
