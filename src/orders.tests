import test_tabs { css }
import server/scenarios { TestClient, anonymous, kill, start }
import ../share/plan { anns_measurements }
import ./account { joined, signed_in }
import ./main { play }
import ./people { invited }
import ./sweaters { Sweater }

// A wish of 104 cm, in a pattern of 8 stitches.
pub fn usual_order(wearer: Wearer = "Dad") -> Order {
  measurements = Measurements { chest: 96, looseness: 8 }
  Order { wearer, pattern_id: "fjoll", colorway: :ash, measurements }
}

pub fn order_in(pattern_id: Str) -> Order { Order { ..usual_order(), pattern_id } }

// The usual order, with an upper arm of 32, a wrist of 17, and lengths of 48 and 42.
pub fn tailored_order() -> Order { Order { ..usual_order(), measurements: anns_measurements } }

pub fn sweater_of(person: TestClient, id: Str) -> Sweater { person.send(Server.sweaters.one(id)) }

test "an order is placed once, even if it's sent again after a crash" with scenarios {
  play(() => {
    ann = joined("ann")
    same_call = ann.with_header("idempotency-key", "k1")
    id = same_call.send(Server.orders.place(usual_order()))
    kill()
    start([])
    expect same_call.send(Server.orders.place(usual_order())) == id
    expect ann.send(Server.sweaters.mine()).size == 1

    sweater = sweater_of(ann, id)
    expect sweater.design.pattern.name == "Fjöll" and sweater.design.measurements.chest == 96
    expect sweater.status is :needs_knitter and sweater.sizes.is_empty()
  })
}

test "an order needs an account, and a pattern from the book" with scenarios {
  play(() => {
    expect anonymous().send(Server.orders.place(usual_order())) fails e and e.kind is :signed_out
    unknown = Order { ..usual_order(), pattern_id: "tartan" }
    expect joined("ann").send(Server.orders.place(unknown)) fails e and e.kind is :invalid
  })
}

test "no role lets anyone else open a commission" with scenarios {
  play(() => {
    id = joined("ann").send(Server.orders.place(usual_order()))
    for other in [joined("bo"), invited("sif", :knitter).0, signed_in("admin")] {
      expect other.send(Server.sweaters.one(id)) fails e and e.kind is :not_found
      expect other.send(Server.sweaters.mine()).is_empty()
    }
  })
}

// ## Through the page

test "a customer orders from the pattern book" with scenarios, test_tabs {
  play(() => {
    ann = joined("ann")
    tab = ann.open_tab("/patterns")
    tab.click("Moss green")
    tab.click("Order Lauf")
    expect tab.is_visible("Lauf in moss green")
    tab.click("Tígull")
    tab.type("Who is it for?", "Dad")
    tab.type("Chest, in cm", each("96.5", "96,5"))
    for (ease, looseness) in [("Close", "4.0"), ("Roomy", "18.0"), ("Classic", "10.0")] {
      tab.click(ease)
      expect tab.value("Looseness, in cm") == looseness
    }

    expect tab.texts(css(".wish")) == ["You're wishing for 106.5 cm round the chest."]
    tab.click("Place the order")

    sweater = sweater_of(ann, ann.send(Server.sweaters.mine())[0].id)
    expect tab.address() == "/sweaters/{sweater.id}"
    expect sweater.design.pattern.name == "Tígull" and sweater.design.colorway is :moss
    expect sweater.design.measurements == Measurements { chest: 96.5, looseness: 10 }
  })
}

test "a chest in inches is explained, and what was typed stays" with scenarios, test_tabs {
  play(() => {
    ann = joined("ann")
    tab = ann.open_tab("/order")
    tab.type("Who is it for?", "Dad")
    tab.type("Chest, in cm", "38")
    tab.click("Close")
    tab.click("Place the order")
    expect tab.is_visible("Enter a chest from 40 to 200 cm, such as 96.5.")
    expect tab.value("Who is it for?") == "Dad" and ann.send(Server.sweaters.mine()).is_empty()
  })
}
