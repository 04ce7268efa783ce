// The people in most scenes, and one commission that they share.
import calls { Edit, Seen }
import test_tabs { BrowserTab }
import server/scenarios { TestClient }
import ../share/design { Design }
import ../share/plan { anns_tailoring }
import ../share/progress { Status }
import ../share/sizing { Cm, Gauge, Tailoring }
import ./account { joined, signed_in }
import ./changes { Version }
import ./desk { Assignment }
import ./knitting { SweaterAsShown }
import ./orders { Order, usual_order }
import ./people { invited }
import ./sweaters { Sweater }

pub const gauge_field = "Stitches across 10 cm"

// `knitter` is the one who has the commission, or is to be given it.
pub data Cast {
  customer: TestClient,
  knitter: TestClient,
  knitter_id: Text,
  admin: TestClient,
  id: Text,
}

// The customer places the order.
pub fn Cast.new(
  order: Order,
  customer: TestClient,
  knitter: (TestClient, Text),
  admin: TestClient,
) -> Cast {
  id = customer.send(Server.orders.place(order))
  Cast { customer, knitter: knitter.0, knitter_id: knitter.1, admin, id }
}

// ## Scenes to begin from
// Ann has ordered Fjöll for Dad, and Sif is the knitter. At her gauge of 18, Ann's wish of 104 cm
// is between 23 and 24 repeats.

pub fn at(status: Status) -> Cast {
  cast = Cast(usual_order(), joined("Ann"), invited("Sif", :knitter), signed_in("admin"))
  cast.take_to(status)
  cast
}

pub fn ordered() -> Cast { at(:needs_knitter) }
pub fn assigned() -> Cast { at(:needs_gauge) }
pub fn gauged() -> Cast { at(:needs_approval) }
pub fn approved() -> Cast { at(:approved) }
pub fn started() -> Cast { at(:knitting) }
pub fn finished() -> Cast { at(:finished) }
pub fn canceled() -> Cast { at(:canceled) }

// Ann has given her four measurements too, so both sizes have a plan.
pub fn planned() -> Cast {
  cast = gauged()
  cast.tailor(anns_tailoring)
  cast
}

pub fn plan_approved() -> Cast {
  cast = planned()
  cast.take_to(:approved)
  cast
}

// A second commission, with this one's people unless others are given.
pub fn Cast.another(
  self,
  order: Order,
  status: Status = :needs_gauge,
  customer: TestClient? = none,
  knitter: (TestClient, Text)? = none,
) -> Cast {
  added = Cast(order, customer else @customer, knitter else (@knitter, @knitter_id), @admin)
  added.take_to(status)
  added
}

// ## Steps

// Takes whichever steps are still to come. The gauge is 18 and the larger size is approved, even
// for a commission that's then canceled.
pub fn Cast.take_to(self, status: Status) {
  loop {
    sweater = @sweater()
    if sweater.status == status { return }
    match sweater.status {
      :needs_knitter => @give_to(@knitter_id)
      :needs_gauge => @set_gauge(18)
      :needs_approval => @approve(sweater.sizes[sweater.sizes.size - 1].repeats)
      _ if status is :canceled => @cancel()
      else => @move_on()
    }
  }
}

pub fn Cast.change_to(self, order: Order) {
  _ = @customer.send(Server.orders.change(@id, Edit.of(@order(), order)))
}

pub fn Cast.change_pattern(self, pattern_id: Str) { @change_to(Order { ..@order(), pattern_id }) }

// The customer adds, changes or removes the four measurements.
pub fn Cast.tailor(self, tailoring: Tailoring?) {
  var order = @order()
  order.measurements.tailoring = tailoring
  @change_to(order)
}

pub fn Cast.approve(self, repeats: Int) { @customer.send(Server.orders.approve(@seen(), repeats)) }
pub fn Cast.cancel(self) { @customer.send(Server.orders.cancel(@seen())) }

pub fn Cast.give_to(self, knitter_id: Text?) {
  @admin.send(Server.desk.assign(@assignment(), knitter_id))
}

pub fn Cast.move_on(self) { @knitter.send(Server.knitting.move_on(@seen())) }

pub fn Cast.set_gauge(self, gauge: Gauge) {
  shown = @sweater()
  change = Edit.of(shown.gauge, some(gauge))
  _ = @knitter.send(Server.knitting.set_gauge(@id, shown.design.pattern.id, change))
}

// Returns how many of her other sweaters took it.
pub fn Cast.share_gauge(self, gauge: Gauge) -> Int {
  @knitter.send(Server.knitting.share_gauge(@as_shown(), gauge))
}

// ## How it stands

pub fn Cast.sweater(self) -> Sweater { @customer.send(Server.sweaters.one(@id)) }

// This doesn't ask `orders.to_change`, which is refused once knitting starts.
pub fn Cast.order(self) -> Order {
  Design { wearer, pattern, colorway, measurements } = @sweater().design
  Order { wearer, pattern_id: pattern.id, colorway, measurements }
}

// Each size's stitches, and how far round it is.
pub fn Cast.sizes(self) -> List<(Int, Cm)> {
  @sweater().sizes.map(fit => (fit.stitches, fit.around))
}

pub fn Cast.as_shown(self) -> Seen<SweaterAsShown> {
  Sweater { id, design, gauge, .. } = @sweater()
  Seen.of(SweaterAsShown { id, pattern_id: design.pattern.id, gauge })
}

pub fn Cast.seen(self) -> Seen<Version> { Seen.of(@sweater().version) }

pub fn Cast.assignment(self) -> Seen<Assignment> {
  lines = @admin.send(Server.desk.overview()).lines
  Seen.of(
    (lines.first_where(line => line.assignment.id == @id) else panic("not listed")).assignment
  )
}

pub fn Cast.tab_of(self, person: TestClient) -> BrowserTab { person.open_tab("/sweaters/{@id}") }
