// The people in most scenes, and one commission that they share.
import calls { Edit, Seen }
import test_tabs { BrowserTab }
import server/scenarios { TestClient }
import ../share/design { Wearer }
import ../share/plan { anns_tailoring }
import ../share/progress { Stage }
import ../share/sizing { Gauge, Tailoring }
import ./account { joined, signed_in }
import ./changes { Version }
import ./desk { Assignment }
import ./knitting { Swatched }
import ./orders { Order, usual_order }
import ./people { invited }
import ./sweaters { Sweater }

// `knitter` is the one who has the commission, or is to be given it.
pub data Cast {
  customer: TestClient,
  knitter: TestClient,
  knitter_id: Text,
  admin: TestClient,
  id: Text,
}

// Ann is the customer, and Sif is the knitter.
pub fn ordered() -> Cast {
  (ann, (sif, sif_id)) = (joined("Ann"), invited("Sif", :knitter))
  Cast {
    customer: copy ann,
    knitter: sif,
    knitter_id: sif_id,
    admin: signed_in("admin"),
    id: ann.send(Server.orders.place(usual_order())),
  }
}

pub fn assigned() -> Cast {
  cast = ordered()
  cast.give_to(cast.knitter_id)
  cast
}

// At 18 stitches, Ann's wish of 104 cm is between 23 and 24 repeats.
pub fn gauged() -> Cast {
  cast = assigned()
  cast.set_gauge(18)
  cast
}

pub fn approved() -> Cast {
  cast = gauged()
  cast.customer.send(Server.orders.approve(cast.seen(), 24))
  cast
}

pub fn started() -> Cast {
  cast = approved()
  cast.move_on()
  cast
}

pub fn finished() -> Cast {
  cast = approved()
  for _ in Stage.all { cast.move_on() }
  cast
}

pub fn canceled() -> Cast {
  cast = approved()
  cast.customer.send(Server.orders.cancel(cast.seen()))
  cast
}

// Ann has given her four measurements too, so both sizes have a plan.
pub fn planned() -> Cast {
  cast = gauged()
  cast.tailor(anns_tailoring)
  cast
}

pub fn plan_approved() -> Cast {
  cast = planned()
  cast.customer.send(Server.orders.approve(cast.seen(), 24))
  cast
}

// The customer adds, changes or removes the four measurements.
pub fn Cast.tailor(self, tailoring: Tailoring?) {
  design = @sweater().design
  was = Order {
    wearer: design.wearer,
    pattern_id: design.pattern.id,
    colorway: design.colorway,
    measurements: design.measurements,
  }

  var now = copy was
  now.measurements.tailoring = tailoring
  _ = @customer.send(Server.orders.change(@id, Edit.of(was, now)))
}

pub fn Cast.change_pattern(self, pattern_id: Str) {
  was = @customer.send(Server.orders.to_change(@id)).order
  _ = @customer.send(Server.orders.change(@id, Edit.of(was, Order { ..was, pattern_id })))
}

// The customer orders another sweater, for `knitter` to be given.
pub fn Cast.another(self, wearer: Wearer, knitter: TestClient, knitter_id: Str) -> Cast {
  id = @customer.send(Server.orders.place(usual_order(wearer)))
  Cast { ..self, knitter, knitter_id, id }
}

pub fn Cast.move_on(self) { @knitter.send(Server.knitting.move_on(@seen())) }

pub fn Cast.set_gauge(self, gauge: Gauge) {
  shown = @sweater()
  change = Edit.of(shown.gauge, some(gauge))
  _ = @knitter.send(Server.knitting.set_gauge(@id, shown.design.pattern.id, change))
}

// Returns how many of her other sweaters took it.
pub fn Cast.share_gauge(self, gauge: Gauge) -> Int {
  @knitter.send(Server.knitting.share_gauge(@swatched(), gauge))
}

pub fn Cast.swatched(self) -> Seen<Swatched> {
  Sweater { id, design, gauge, .. } = @sweater()
  Seen.of(Swatched { id, pattern_id: design.pattern.id, gauge })
}

pub fn Cast.seen(self) -> Seen<Version> { Seen.of(@sweater().version) }

pub fn Cast.give_to(self, knitter_id: Text?) {
  @admin.send(Server.desk.assign(@assignment(), knitter_id))
}

pub fn Cast.assignment(self) -> Seen<Assignment> {
  lines = @admin.send(Server.desk.overview()).lines
  Seen.of(
    (lines.first_where(line => line.assignment.id == @id) else panic("not listed")).assignment
  )
}

pub fn Cast.sweater(self) -> Sweater { @customer.send(Server.sweaters.one(@id)) }

pub fn Cast.tab_of(self, person: TestClient) -> BrowserTab { person.open_tab("/sweaters/{@id}") }
