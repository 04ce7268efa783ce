import server/scenarios { checkpoint, wait }
import ../share/sizing { Measurements, Tailoring }
import ./cast { approved, assigned, gauged, ordered, started }
import ./desk
import ./journal
import ./knitting
import ./mailbag { mail_after, mail_since }
import ./main { play }
import ./orders { Order, order_in, usual_order }
import ./people { id_of, invited }
import ./sweaters

with scenarios

test "each step is mailed to whoever didn't take it" {
  play(() => {
    scene = ordered()
    expect mail_after(() => scene.give_to(scene.knitter_id)).news()
      == ["ann: Your sweater has a knitter.", "sif: You have a new commission."]
    expect mail_after(() => scene.set_gauge(18)).news() == ["ann: Your sizes are ready."]
    expect mail_after(() => scene.approve(24)).news()
      == ["sif: A size is approved, so you can cast on."]
    expect mail_after(() => scene.move_on()).news() == ["ann: The knitting has started."]
  })
}

test "a canceled approval is mailed, and so is a knitter who loses the commission" {
  play(() => {
    (scene, (_, una_id)) = (approved(), invited("Una", :knitter))
    expect mail_after(() => scene.set_gauge(19)).news()
      == ["ann: Your sweater will need a new approval."]
    expect mail_after(() => scene.give_to(una_id)).news() == [
      "ann: Your sweater has a knitter.",
      "sif: A commission has been taken off your list.",
      "una: You have a new commission.",
    ]
  })
}

test "a knitter is mailed when the order is changed, whether or not that cancels its approval" {
  play(() => {
    scene = approved()
    changed = each(
      order_in("lauf"),
      Order { ..usual_order(), measurements: Measurements { chest: 99, looseness: 8 } },
      Order { ..usual_order(), colorway: :moss },
      usual_order("Mom"),
    )

    expect mail_after(() => scene.change_to(changed)).news()
      == ["sif: Your customer has changed an order."]
  })
}

test "a knitter is mailed when the size changes, its approval is taken back, or it's canceled" {
  play(() => {
    scene = approved()
    expect mail_after(() => scene.approve(23)).news()
      == ["sif: A size is approved, so you can cast on."]
    expect mail_after(() => scene.customer.send(Server.orders.take_back_approval(scene.seen())))
        .news()
      == ["sif: Your customer has taken back an approval."]
    expect mail_after(() => scene.cancel()).news()
      == ["sif: Your customer has canceled a commission."]
  })
}

test "a customer is mailed when they lose their knitter, or their order is declined" {
  play(() => {
    scene = assigned()
    expect mail_after(() => scene.knitter.send(Server.knitting.hand_back(scene.seen()))).news()
      == ["ann: We're finding you another knitter."]
    scene.give_to(scene.knitter_id)
    expect mail_after(() => scene.give_to(none)).news() == [
      "ann: We're finding you another knitter.",
      "sif: A commission has been taken off your list.",
    ]
    expect mail_after(() => scene.admin.send(Server.desk.decline(scene.assignment()))).news()
      == ["ann: We can't take your order."]
  })
}

test "a customer is mailed at each stage" {
  play(() => {
    scene = started()
    for _ in 0..3 {
      expect mail_after(() => scene.move_on()).news()
        == ["ann: Your sweater has reached its next stage."]
    }

    expect mail_after(() => scene.move_on()).news() == ["ann: Your sweater is finished."]
  })
}

test "a step that changes nothing isn't mailed, and nor is a knitter who's disabled" {
  play(() => {
    scene = approved()
    expect mail_after(() => scene.set_gauge(18)).all.is_empty()
    scene.admin.send(Server.people.set_disabled(scene.knitter_id, true))
    expect mail_after(() => scene.cancel()).all.is_empty()
  })
}

test "a coordinator can't hide a new knitter from the customer by disabling them meanwhile" {
  play(() => {
    (scene, (kata, _), (second, second_id)) =
      (ordered(), invited("Kata", :coordinator), invited("Una", :knitter))
    ann_id = id_of(kata, "ann")
    sent = mail_after(() => {
      kata.send(Server.people.set_disabled(ann_id, true))
      kata.send(Server.desk.assign(scene.assignment(), second_id))
      expect second.send(Server.sweaters.one(scene.id)).design.measurements.chest == 96
      wait(1m)
      kata.send(Server.people.set_disabled(ann_id, false))
    })

    expect sent.news() == ["ann: Your sweater has a knitter.", "una: You have a new commission."]
  })
}

type Disabling = not_at_all | beforehand | while_mail_waits

// Staff choose who sees the measurements, so nothing that they do may keep it from the customer.
test "whenever someone new can see the measurements, the customer gets a mail about the knitter" {
  play(() => {
    (scene, (_, una_id)) =
      (each(ordered(), assigned(), gauged(), approved()), invited("Una", :knitter))
    disable = Server.people.set_disabled(id_of(scene.admin, "ann"), true)
    disabling = each(Disabling.all)
    sent = mail_after(() => {
      if disabling is :beforehand { scene.admin.send(disable) }
      if disabling is :while_mail_waits { scenarios.set_peer("smtp", :down) }
      scene.give_to(una_id)
      if disabling is :while_mail_waits { scene.admin.send(disable) }
      scenarios.set_peer("smtp", :ok)
      wait(1h)
    })

    to_ann = sent.to("ann")
    expect to_ann.size == 1 and to_ann[0].first_line().contains("knitter")
  })
}

test "a mail waits for a relay that's down, even through a crash" {
  play(() => {
    scene = approved()
    wait(1m)
    scenarios.set_peer("smtp", :down)
    scene.cancel()
    wait(1m)
    scenarios.kill()
    since = checkpoint()
    scenarios.set_peer("smtp", :ok)
    scenarios.start([])
    wait(1h)
    expect mail_since(since).news() == ["sif: Your customer has canceled a commission."]
  })
}

test "a mail outlasts an outage of two days, but is given up after three" {
  play(() => {
    scene = ordered()
    (outage, expected) = each<(Duration, List<Text>)>(
      (48h, ["ann: Your sweater has a knitter.", "sif: You have a new commission."]),
      (80h, []),
    )

    scenarios.set_peer("smtp", :down)
    scene.give_to(scene.knitter_id)
    wait(outage)
    since = checkpoint()
    scenarios.set_peer("smtp", :ok)
    wait(24h)
    expect mail_since(since).news() == expected and scene.sweater().knitter == "Sif"
  })
}

test "no measurement, size or message reaches a mail or the log" {
  play(() => {
    (scene, since) = (assigned(), checkpoint())
    order = Order { ..usual_order(), measurements: Measurements { chest: 123.4, looseness: 17.3 } }
    scene.change_to(order)
    scene.set_gauge(18)
    scene.approve(32)
    scene.customer.send(Server.journal.write(scene.id, "His waist is wide."))
    scene.knitter.send(Server.journal.write(scene.id, "And his wrists?"))
    for _ in 0..5 { scene.move_on() }
    wait(1m)

    expect scene.sweater().sizes.map(fit => fit.around) == [137.8, 142.2]
    expect since.places_reached("Your sweater is finished") == [:mail("ann@example.com")]
    for secret in ["123.4", "17.3", "140.7", "137.8", "142.2", "waist", "wrists"] {
      expect since.places_reached(secret) == []
    }
  })
}

test "none of the four measurements reaches a mail or the log, and no mail has any number" {
  play(() => {
    (scene, since) = (gauged(), checkpoint())
    scene.tailor(Tailoring { upper_arm: 32.1, wrist: 17.2, sleeve_length: 48.3, body_length: 42.4 })
    scene.approve(24)
    for _ in 0..5 { scene.move_on() }
    wait(1m)

    for secret in ["32.1", "17.2", "48.3", "42.4", "36.7"] {
      expect since.places_reached(secret) == []
    }

    mails = mail_since(since).all
    expect mails.size >= 7
    for mail in mails {
      expect not mail.body.replace(scene.id, "").bytes.any(sign => sign.is_digit())
    }
  })
}

test "an answer is mailed at once, and so is a message about another sweater" {
  play(() => {
    scene = assigned()
    other = scene.another(usual_order("Mom"))
    to_sif: List<Text> = ["sif: Your customer has written to you."]
    expect mail_after(() => scene.customer.send(Server.journal.write(scene.id, "Hello"))).news()
      == to_sif
    expect mail_after(() => scene.customer.send(Server.journal.write(other.id, "Hello"))).news()
      == to_sif
    expect mail_after(() => scene.knitter.send(Server.journal.write(scene.id, "Hello"))).news()
      == ["ann: Your knitter has written to you."]

    // A step of her own isn't a message, so what she writes next doesn't follow one.
    other.set_gauge(18)
    expect mail_after(() => scene.knitter.send(Server.journal.write(other.id, "It's 18.")))
        .recipients()
      == ["ann"]
  })
}

test "a run of messages makes one mail, which has a link and none of their words" {
  play(() => {
    scene = assigned()
    sent = mail_after(() => {
      for text in ["His waist is 88.", "No, 89."] {
        scene.customer.send(Server.journal.write(scene.id, text))
      }

      wait(2h)
    })

    expect sent.recipients() == ["sif"]
    expect sent.all[0].body.lines()
      == ["Your customer has written to you.", "", "https://app.example/sweaters/{scene.id}"]
    expect mail_after(() => scene.customer.send(Server.journal.write(scene.id, "Any news?")))
        .recipients()
      == ["sif"]
  })
}

test "a run of messages lasts until an hour passes with none, however long ago it began" {
  play(() => {
    scene = assigned()
    writing = Server.journal.write(scene.id, "Hello")
    sent = mail_after(() => {
      for pause in [0m, 50m, 50m, 50m] {
        wait(pause)
        scene.customer.send(writing)
      }
    })

    expect sent.news() == ["sif: Your customer has written to you."]

    // With the minute that `mail_after` waits on each side, the fifth is 61 minutes after the
    // fourth.
    wait(59m)
    expect mail_after(() => scene.customer.send(writing)).news() == sent.news()
  })
}
