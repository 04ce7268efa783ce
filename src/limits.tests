// The proofs cover whatever the types allow, so they wouldn't notice a limit that had moved.
import calls { Edit }
import test_tabs { BrowserTab }
import server/scenarios { Call }
import ../share/chart { Repeat }
import ./cast { Cast, assigned }
import ./journal
import ./knitting
import ./main { play }
import ./orders { tailored_order, usual_order }
import ./patterns
import ./sweaters
import ./tailoring { order_form }

// Sends a call with one of its numbers replaced, as no page would.
fn is_taken(call: Call, number: Str, other: Str) -> Bool {
  expect call.body.contains(number)
  status = Call { ..call, body: call.body.replace(number, other) }.send().status()
  expect status == 200 or status == 400
  status == 200
}

test "the server takes a chest from 40 to 200 cm, and a looseness from 0 to 40 cm" with scenarios {
  play(() => {
    ann = assigned().customer
    for (number, edges) in [
      ("96.0", ["39.9", "40", "200", "200.1"]),
      ("8.0", ["-0.1", "0", "40", "40.1"]),
    ] {
      taken =
        edges.map(edge => is_taken(ann.new_call(Server.orders.place(usual_order())), number, edge))
      expect taken == [false, true, true, false]
    }
  })
}

test "the server takes each of the four measurements within its limits, to one decimal place"
    with scenarios {
  play(() => {
    ann = assigned().customer
    for (number, edges) in [
      ("32.0", ["11.9", "12", "80", "80.1", "32.25"]),
      ("17.0", ["7.9", "8", "35", "35.1", "17.25"]),
      ("48.0", ["9.9", "10", "90", "90.1", "48.25"]),
      ("42.0", ["9.9", "10", "110", "110.1", "42.25"]),
    ] {
      taken = edges.map(
        edge => is_taken(ann.new_call(Server.orders.place(tailored_order())), number, edge)
      )
      expect taken == [false, true, true, false, false]
    }
  })
}

test "the server refuses an order that has three of the four, and names the other" with scenarios {
  play(() => {
    ann = assigned().customer
    call = ann.new_call(Server.orders.place(tailored_order()))
    wrist = `"wrist":17.0,`
    expect call.body.contains(wrist)
    reply = Call { ..call, body: call.body.replace(wrist, each("", `"wrist":null,`)) }.send()
    expect reply.status() == 400 and reply.body.contains("wrist")
    expect ann.send(Server.sweaters.mine()).size == 1
  })
}

test "the server takes a gauge from 8 to 40 stitches, to one decimal place" with scenarios {
  play(() => {
    scene = assigned()
    call =
      scene.knitter.new_call(Server.knitting.set_gauge(scene.id, "fjoll", Edit.of(none, some(18))))
    (gauge, is_valid) =
      each(("7.9", false), ("8", true), ("40", true), ("40.1", false), ("17.55", false))
    expect is_taken(call, "18.0", gauge) == is_valid
    expect (scene.sweater().gauge is not none) == is_valid
  })
}

test "a repeat is from 2 to 24 stitches" {
  expect [1, 2, 24, 25].map(stitches => Repeat.of(stitches) is not none)
    == [false, true, true, false]
}

// The letter ð takes two bytes, so this would notice a limit that counted those.
test "each form takes a text up to its limit in characters, and says what that is"
    with scenarios, test_tabs {
  play(() => {
    scene = assigned()
    (field, limit, refusal) = each<(Text, Int, Text)>(
      ("Who is it for?", 40, "Say who it's for, in up to 40 characters."),
      ("Write to Sif", 2_000, "Write up to 2,000 characters."),
      ("Name", 40, "Enter a name of up to 40 characters."),
      ("Description", 200, "Keep the description to 200 characters."),
    )

    (tab, button) = form_with(scene, field)
    tab.type(field, "ð".repeat(limit + 1))
    tab.click(button)
    expect tab.is_visible(refusal) and saved_texts(scene).all(text => not text.contains("ðð"))

    tab.type(field, "ð".repeat(limit))
    tab.click(button)
    expect not tab.is_visible(refusal) and saved_texts(scene).has("ð".repeat(limit))
  })
}

// Opens the form that has this field, with the rest filled in, and names its button.
fn form_with(scene: Cast, field: Str) -> (BrowserTab, Text) {
  if field == "Who is it for?" {
    return (order_form(scene.customer, ["", "", "", ""]), "Place the order")
  }

  if field == "Write to Sif" { return (scene.tab_of(scene.customer), "Send") }
  tab = scene.admin.open_tab("/patterns/new?copy_of=lauf")
  tab.type("Name", "Dropar")
  (tab, "Add it to the book")
}

// Who each sweater is for, the messages, and each pattern's name and description.
fn saved_texts(scene: Cast) -> List<Text> {
  var texts = List<Text>()
  for row in scene.customer.send(Server.sweaters.mine()) {
    if row.item is :sweater(sweater) { texts.push(sweater.design.wearer) }
  }

  for entry in scene.customer.send(Server.journal.entries(scene.id)) {
    if entry.news is :message(text) { texts.push(text) }
  }

  for pattern in scene.customer.send(Server.patterns.on_offer()) {
    texts.extend([pattern.name, pattern.description])
  }

  texts
}
