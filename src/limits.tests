// The proofs cover whatever the types allow, so they wouldn't notice a limit that had moved.
import calls { Edit }
import server/scenarios { Call }
import ../share/chart { Repeat }
import ./cast { assigned }
import ./knitting
import ./main { play }
import ./orders { tailored_order, usual_order }
import ./sweaters

// Sends a call with one of its numbers replaced, as no page would.
fn is_taken(call: Call, number: Str, other: Str) -> Bool {
  expect call.body.contains(number)
  status = Call { ..call, body: call.body.replace(number, other) }.send().status()
  expect status == 200 or status == 400
  status == 200
}

test "the server takes a chest from 40 to 200 cm, and a looseness from 0 to 40 cm" with scenarios {
  play(() => {
    ann = assigned().customer
    for (number, edges) in [
      ("96.0", ["39.9", "40", "200", "200.1"]),
      ("8.0", ["-0.1", "0", "40", "40.1"]),
    ] {
      taken =
        edges.map(edge => is_taken(ann.new_call(Server.orders.place(usual_order())), number, edge))
      expect taken == [false, true, true, false]
    }
  })
}

test "the server takes each of the four measurements within its limits, to one decimal place"
    with scenarios {
  play(() => {
    ann = assigned().customer
    for (number, edges) in [
      ("32.0", ["11.9", "12", "80", "80.1", "32.25"]),
      ("17.0", ["7.9", "8", "35", "35.1", "17.25"]),
      ("48.0", ["9.9", "10", "90", "90.1", "48.25"]),
      ("42.0", ["9.9", "10", "110", "110.1", "42.25"]),
    ] {
      taken = edges.map(
        edge => is_taken(ann.new_call(Server.orders.place(tailored_order())), number, edge)
      )
      expect taken == [false, true, true, false, false]
    }
  })
}

test "the server refuses an order that has three of the four, and names the other" with scenarios {
  play(() => {
    ann = assigned().customer
    call = ann.new_call(Server.orders.place(tailored_order()))
    wrist = `"wrist":17.0,`
    expect call.body.contains(wrist)
    reply = Call { ..call, body: call.body.replace(wrist, each("", `"wrist":null,`)) }.send()
    expect reply.status() == 400 and reply.body.contains("wrist")
    expect ann.send(Server.sweaters.mine()).size == 1
  })
}

test "the server takes a gauge from 8 to 40 stitches, to one decimal place" with scenarios {
  play(() => {
    scene = assigned()
    call =
      scene.knitter.new_call(Server.knitting.set_gauge(scene.id, "fjoll", Edit.of(none, some(18))))
    (gauge, is_valid) =
      each(("7.9", false), ("8", true), ("40", true), ("40.1", false), ("17.55", false))
    expect is_taken(call, "18.0", gauge) == is_valid
    expect (scene.sweater().gauge is not none) == is_valid
  })
}

test "a repeat is from 2 to 24 stitches" {
  expect [1, 2, 24, 25].map(stitches => Repeat.of(stitches) is not none)
    == [false, true, true, false]
}
