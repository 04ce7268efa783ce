import test_tabs { css }
import server/scenarios { becomes_true, kill, start, wait }
import ./cast { approved, gauged, started }
import ./main { play }
import ./orders { Order, order_in, usual_order }
import ./people { invited }

with scenarios, test_tabs

test "a customer follows the knitting stage by stage" {
  play(() => {
    scene = approved()
    (sif, ann) = (scene.tab_of(scene.knitter), scene.tab_of(scene.customer))
    expect sif.is_visible("192 stitches round the chest, for 106.7 cm")
    expect not ann.is_visible("Start knitting")

    // Each step has its button, the stage that it leads to, and the parts that are then whole.
    steps = [
      ("Start knitting", "Body", 0),
      ("Move on to the sleeves", "Sleeves", 1),
      ("Move on to the yoke", "Yoke", 2),
      ("Move on to washing", "Washing", 3),
    ]
    for (button, stage, whole_parts) in steps {
      sif.click(button)
      sif.click("Yes")
      expect becomes_true(15s, () => ann.texts(css("[aria-current=step]")) == [Text(stage)])
      expect ann.count(css(".sweater > .whole")) == whole_parts
      expect ann.count(css(".on-needles.{stage.lower_ascii()}")) == min(1, 3 - whole_parts)
    }

    sif.click("Mark it finished")
    sif.click("Yes")
    expect becomes_true(15s, () => ann.is_visible("Your sweater is finished."))
    expect ann.count(css(".tracker .done")) == 9 and ann.texts(css(".around")) == ["106.7 cm"]
    expect scene.move_on() fails e and e.message == "This sweater is finished."
  })
}

test "the knitter still has her gauge, and the chart in the customer's colors" {
  play(() => {
    scene = started()
    tab = scene.tab_of(scene.knitter)
    expect tab.is_visible("18 stitches to 10 cm")
    expect tab.count(css(".chart rect")) == 8 * 26 and tab.texts(css(".chart text"))[0] == "26"

    // The tip of Fjöll's highest peak is the fifth stitch of its fourth line.
    expect tab.attribute(css(".chart rect[x='40'][y='30']"), "fill") == "#262423"
    expect tab.attribute(css(".chart rect[x='30'][y='30']"), "fill") == "#f5f1e8"
  })
}

test "only the knitter starts, and only with an approval" {
  play(() => {
    scene = gauged()
    expect not scene.tab_of(scene.knitter).is_visible("Start knitting")
    expect scene.move_on() fails e and e.message == "The customer hasn't approved a size."
    scene.approve(24)
    expect scene.customer.send(Server.knitting.move_on(scene.seen())) fails e
      and e.kind is :forbidden
    expect scene.admin.send(Server.knitting.move_on(scene.seen())) fails e and e.kind is :not_found
  })
}

test "nothing can be changed once knitting starts, even after a restart" {
  play(() => {
    scene = started()
    (before, (_, una_id)) = (scene.sweater(), invited("Una", :knitter))
    kill()
    start([])

    why = "Knitting has started, so nothing can be changed now."
    recolor = Server.orders.change(scene.id, Edit.of(usual_order(), Order {
      ..usual_order(),
      colorway: :moss,
    }))

    expect scene.customer.send(recolor) fails e and e.message == why
    expect scene.approve(23) fails e and e.message == why
    expect scene.customer.send(Server.orders.take_back_approval(scene.seen())) fails e
      and e.message == why
    expect scene.cancel() fails e and e.message == why
    expect scene.set_gauge(19) fails e and e.message == why
    expect scene.knitter.send(Server.knitting.hand_back(scene.seen())) fails e and e.message == why
    expect scene.give_to(una_id) fails e and e.message == why
    expect scene.sweater() == before

    expect not scene.tab_of(scene.customer).is_visible("Change the order")
    expect not scene.tab_of(scene.knitter).is_visible("Save gauge")
    expect not scene.admin.open_tab("/desk").is_visible("Reassign Ann's Fjöll")
    expect scene.customer.open_tab("/sweaters/{scene.id}/change").is_visible(why)
  })
}

test "a knitter doesn't start on a size that she hasn't seen" {
  play(() => {
    scene = approved()
    larger = scene.seen()
    scene.customer.send(Server.orders.approve(larger, 23))
    expect scene.knitter.send(Server.knitting.move_on(larger)) fails e
      and e.code == "changed_elsewhere"
    expect scene.sweater().status is :approved
  })
}

test "one press moves it one stage, whatever the network does" {
  play(() => {
    scene = started()
    tab = scene.tab_of(scene.knitter)
    tab.click("Move on to the sleeves")
    tab.set_network(each(:lost_request(1), :lost_reply(1), :repeat(5s)))
    tab.click("Yes")
    wait(45s)
    expect scene.sweater().stage == :sleeves
  })
}

test "a start is saved once, even if the server crashes or its disk fails" {
  play(() => {
    scene = approved()
    same_call = scene.knitter.with_header("idempotency-key", "cast-on")
    cast_on = Server.knitting.move_on(scene.seen())
    _ = simulate(() => same_call.post_call(cast_on))
    same_call.send(cast_on)
    expect scene.sweater().stage == :body
  })
}
