import server/scenarios { TestClient, anonymous, kill, start }
import ./account { joined, signed_in }
import ./main { play }
import ./people { invited }
import ./sweaters { Sweater }

// A wish of 104 cm, in a pattern of 8 stitches.
pub fn usual_order(wearer: Wearer = "Dad") -> Order {
  measurements = Measurements { chest: 96, looseness: 8 }
  Order { wearer, pattern_id: "fjoll", colorway: :ash, measurements }
}

pub fn sweater_of(person: TestClient, id: Str) -> Sweater { person.send(Server.sweaters.one(id)) }

test "an order is placed once, even if it's sent again after a crash" with scenarios {
  play(() => {
    ann = joined("ann")
    same_call = ann.with_header("idempotency-key", "k1")
    id = same_call.send(Server.orders.place(usual_order()))
    kill()
    start([])
    expect same_call.send(Server.orders.place(usual_order())) == id
    expect ann.send(Server.sweaters.mine()).size == 1

    sweater = sweater_of(ann, id)
    expect sweater.design.pattern.name == "Fjöll" and sweater.design.measurements.chest == 96
    expect sweater.status is :needs_knitter and sweater.sizes.is_empty()
  })
}

test "an order needs an account, and a pattern from the book" with scenarios {
  play(() => {
    expect anonymous().send(Server.orders.place(usual_order())) fails e and e.kind is :signed_out
    unknown = Order { ..usual_order(), pattern_id: "tartan" }
    expect joined("ann").send(Server.orders.place(unknown)) fails e and e.kind is :invalid
  })
}

test "no role lets anyone else open a commission" with scenarios {
  play(() => {
    id = joined("ann").send(Server.orders.place(usual_order()))
    for other in [joined("bo"), invited("sif", :knitter).0, signed_in("admin")] {
      expect other.send(Server.sweaters.one(id)) fails e and e.kind is :not_found
      expect other.send(Server.sweaters.mine()).is_empty()
    }
  })
}
