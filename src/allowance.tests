// Anyone can join, and nothing is ever deleted, so there's a limit to what one account adds in a
// day.
import calls { Edit }
import test_tabs
import server/scenarios { kill, start, wait }
import ../share/sizing { Gauge }
import ./account { joined, signed_in }
import ./cast { Cast, assigned, gauged, ordered }
import ./desk
import ./journal
import ./knitting
import ./mailbag { mail_after }
import ./main { play, race }
import ./orders { Order, sweater_of, usual_order }
import ./sweaters

with scenarios

test "a stranger can't bury the desk in orders" {
  play(() => {
    bo = joined("Bo")
    for _ in 0..100 { _ = bo.post_call(Server.orders.place(usual_order())) }
    expect signed_in("admin").send(Server.desk.count_waiting()) == 50
  })
}

// Every act that a customer or a knitter can repeat, and how often one person may in a day.
table Act    | kind: Str | daily: Int {
  order      | "order"   | 50
  write      | "message" | 200
  write_back | "message" | 200
  recolor    | "step"    | 300
  waver      | "step"    | 300
  regauge    | "step"    | 300
}

fn Act.is_knitters(self) -> Bool { self is :write_back | :regauge }

// Returns whether it was accepted.
fn Act.try_in(self, scene: Cast) -> Bool {
  sweater = scene.sweater()
  reply = match self {
    :order => scene.customer.post_call(Server.orders.place(usual_order()))
    :write => scene.customer.post_call(Server.journal.write(scene.id, "Hello"))
    :write_back => scene.knitter.post_call(Server.journal.write(scene.id, "Hello"))
    :recolor => {
      was = Order { ..usual_order(), colorway: sweater.design.colorway }
      now = Order { ..was, colorway: if was.colorway is :ash { :moss } else { :ash } }
      scene.customer.post_call(Server.orders.change(scene.id, Edit.of(was, now)))
    }
    :waver if sweater.approved is none =>
      scene.customer.post_call(Server.orders.approve(scene.seen(), sweater.sizes[0].repeats))
    :waver => scene.customer.post_call(Server.orders.take_back_approval(scene.seen()))
    :regauge => {
      gauge: Gauge = if sweater.gauge == 18 { 19 } else { 18 }
      scene.knitter.post_call(
        Server.knitting.set_gauge(scene.id, "fjoll", Edit.of(sweater.gauge, some(gauge)))
      )
    }
  }

  expect reply.status() < 500
  reply.status() == 200
}

test "each act stops at its daily limit, which holds up nobody else, no other kind and no other day" {
  set_time_limit(5m)
  play(() => {
    (scene, act) = (gauged(), each(Act.all))
    wait(24h)
    for _ in 0..act.daily { expect act.try_in(scene) }

    wait(1h)
    entries = scene.customer.send(Server.journal.entries(scene.id))
    expect mail_after(() => { expect not act.try_in(scene) }).all.is_empty()
    expect scene.customer.send(Server.journal.entries(scene.id)) == entries

    for other in Act.all {
      is_used_up = other.kind == act.kind and other.is_knitters() == act.is_knitters()
      expect other.try_in(scene) == not is_used_up
    }

    wait(24h)
    expect act.try_in(scene)
  })
}

test "the count begins again at midnight in Iceland, or when the server is restarted" {
  play(() => {
    (ann, ordering) = (assigned().customer, Server.orders.place(usual_order()))
    for _ in 0..49 { _ = ann.send(ordering) }
    is_restarted = each(false, true)
    if not is_restarted { wait(14h + 58m) }  // It's then 23:58.
    expect ann.send(ordering) fails e
      and e.message == "You can place 50 orders in a day. Place the rest tomorrow."

    if is_restarted {
      kill()
      start([])
    } else {
      wait(3m)
    }

    ordered_at = "{sweater_of(ann, ann.send(ordering)).ordered_at}"
    expect ordered_at.starts_with(
      if is_restarted { "2027-03-01T09:00" } else { "2027-03-02T00:01" }
    )
  })
}

test "of orders that race for the day's last one, just one is placed" {
  play(() => {
    bo = joined("Bo")
    for _ in 0..49 { _ = bo.send(Server.orders.place(usual_order())) }
    race(List.filled(3, bo.new_call(Server.orders.place(usual_order()))), replies => {
      expect replies.count(reply => reply.status() == 200) == 1
      expect bo.send(Server.sweaters.mine()).size == 50
    })
  })
}

test "someone who is over a limit is told why, and keeps what they typed" with test_tabs {
  play(() => {
    scene = gauged()
    for _ in 0..200 { scene.customer.send(Server.journal.write(scene.id, "Hello")) }
    tab = scene.tab_of(scene.customer)
    tab.type("Write to Sif", "One more")
    tab.click("Send")
    expect tab.is_visible("You can write 200 messages in a day. Send this one tomorrow.")
    expect tab.value("Write to Sif") == "One more"
  })
}

test "staff have no limit" {
  play(() => {
    scene = ordered()
    for _ in 0..151 {
      scene.give_to(scene.knitter_id)
      scene.give_to(none)
    }

    expect scene.customer.send(Server.journal.entries(scene.id)).size == 303
  })
}
