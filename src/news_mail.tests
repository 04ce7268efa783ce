import server/scenarios { checkpoint, last_as_reply, wait }
import ../share/sizing { Measurements, Tailoring }
import ./cast { approved, assigned, gauged, ordered, started }
import ./desk
import ./journal
import ./knitting
import ./main { play }
import ./orders { Order, order_in, usual_order }
import ./people { id_of, invited }
import ./sweaters

with scenarios

// Returns the first line of each mail that a step causes, to Ann and to Sif.
pub fn mail_after(step: fn()) -> (List<Text>, List<Text>) {
  wait(1m)
  since = checkpoint()
  step()
  wait(1m)
  (first_lines(since, "ann"), first_lines(since, "sif"))
}

fn first_lines(since: scenarios.Checkpoint, name: Str) -> List<Text> {
  since.outgoing_calls("MAIL {name}@example.com")
    .map(call => Text(last_as_reply([copy call]).body.lines()[0]))
}

test "each step is mailed to whoever didn't take it" {
  play(() => {
    scene = ordered()
    expect mail_after(() => scene.give_to(scene.knitter_id))
      == (["Your sweater has a knitter."], ["You have a new commission."])
    expect mail_after(() => scene.set_gauge(18)) == (["Your sizes are ready."], [])
    expect mail_after(() => scene.approve(24)) == ([], ["A size is approved, so you can cast on."])
    expect mail_after(() => scene.move_on()) == (["The knitting has started."], [])
  })
}

test "a canceled approval is mailed, and so is a knitter who loses the commission" {
  play(() => {
    (scene, (_, una_id)) = (approved(), invited("Una", :knitter))
    expect mail_after(() => scene.set_gauge(19)) == (["Your sweater will need a new approval."], [])
    expect mail_after(() => scene.give_to(una_id))
      == (["Your sweater has a knitter."], ["A commission has been taken off your list."])
  })
}

test "a knitter is mailed when the order is changed, whether or not that cancels its approval" {
  play(() => {
    scene = approved()
    changed = each(
      order_in("lauf"),
      Order { ..usual_order(), measurements: Measurements { chest: 99, looseness: 8 } },
      Order { ..usual_order(), colorway: :moss },
      usual_order("Mom"),
    )

    expect mail_after(() => scene.change_to(changed))
      == ([], ["Your customer has changed an order."])
  })
}

test "a knitter is mailed when the size changes, its approval is taken back, or it's canceled" {
  play(() => {
    scene = approved()
    expect mail_after(() => scene.approve(23)) == ([], ["A size is approved, so you can cast on."])
    expect mail_after(() => scene.customer.send(Server.orders.take_back_approval(scene.seen())))
      == ([], ["Your customer has taken back an approval."])
    expect mail_after(() => scene.cancel()) == ([], ["Your customer has canceled a commission."])
  })
}

test "a customer is mailed when they lose their knitter, or their order is declined" {
  play(() => {
    (scene, finding) = (assigned(), "We're finding you another knitter.")
    expect mail_after(() => scene.knitter.send(Server.knitting.hand_back(scene.seen())))
      == ([Text(finding)], [])
    scene.give_to(scene.knitter_id)
    expect mail_after(() => scene.give_to(none))
      == ([Text(finding)], ["A commission has been taken off your list."])
    expect mail_after(() => scene.admin.send(Server.desk.decline(scene.assignment())))
      == (["We can't take your order."], [])
  })
}

test "a customer is mailed at each stage" {
  play(() => {
    scene = started()
    for _ in 0..3 {
      expect mail_after(() => scene.move_on()) == (["Your sweater has reached its next stage."], [])
    }

    expect mail_after(() => scene.move_on()) == (["Your sweater is finished."], [])
  })
}

test "a step that changes nothing isn't mailed, and nor is a knitter who's disabled" {
  play(() => {
    scene = approved()
    expect mail_after(() => scene.set_gauge(18)) == ([], [])
    scene.admin.send(Server.people.set_disabled(scene.knitter_id, true))
    expect mail_after(() => scene.cancel()) == ([], [])
  })
}

test "a coordinator can't hide a new knitter from the customer by disabling them meanwhile" {
  play(() => {
    (scene, (kata, _), (second, second_id)) =
      (ordered(), invited("Kata", :coordinator), invited("Una", :knitter))
    ann_id = id_of(kata, "ann")
    (to_ann, _) = mail_after(() => {
      kata.send(Server.people.set_disabled(ann_id, true))
      kata.send(Server.desk.assign(scene.assignment(), second_id))
      expect second.send(Server.sweaters.one(scene.id)).design.measurements.chest == 96
      wait(1m)
      kata.send(Server.people.set_disabled(ann_id, false))
    })

    expect to_ann == ["Your sweater has a knitter."]
  })
}

type Disabling = not_at_all | beforehand | while_mail_waits

// Staff choose who sees the measurements, so nothing that they do may keep it from the customer.
test "whenever someone new can see the measurements, the customer gets a mail about the knitter" {
  play(() => {
    (scene, (_, una_id)) =
      (each(ordered(), assigned(), gauged(), approved()), invited("Una", :knitter))
    disable = Server.people.set_disabled(id_of(scene.admin, "ann"), true)
    disabling = each(Disabling.all)
    (to_ann, _) = mail_after(() => {
      if disabling is :beforehand { scene.admin.send(disable) }
      if disabling is :while_mail_waits { scenarios.set_peer("smtp", :down) }
      scene.give_to(una_id)
      if disabling is :while_mail_waits { scene.admin.send(disable) }
      scenarios.set_peer("smtp", :ok)
      wait(1h)
    })

    expect to_ann.size == 1 and to_ann[0].contains("knitter")
  })
}

test "a mail waits for a relay that's down, even through a crash" {
  play(() => {
    scene = approved()
    wait(1m)
    scenarios.set_peer("smtp", :down)
    scene.cancel()
    wait(1m)
    scenarios.kill()
    since = checkpoint()
    scenarios.set_peer("smtp", :ok)
    scenarios.start([])
    wait(1h)
    expect first_lines(since, "sif") == ["Your customer has canceled a commission."]
  })
}

test "no measurement, size or message reaches a mail or the log" {
  play(() => {
    (scene, since) = (assigned(), checkpoint())
    order = Order { ..usual_order(), measurements: Measurements { chest: 123.4, looseness: 17.3 } }
    scene.change_to(order)
    scene.set_gauge(18)
    scene.approve(32)
    scene.customer.send(Server.journal.write(scene.id, "His waist is wide."))
    scene.knitter.send(Server.journal.write(scene.id, "And his wrists?"))
    for _ in 0..5 { scene.move_on() }
    wait(1m)

    expect scene.sweater().sizes.map(fit => fit.around) == [137.8, 142.2]
    expect since.places_reached("Your sweater is finished") == [:mail("ann@example.com")]
    for secret in ["123.4", "17.3", "140.7", "137.8", "142.2", "waist", "wrists"] {
      expect since.places_reached(secret) == []
    }
  })
}

test "none of the four measurements reaches a mail or the log, and no mail has any number" {
  play(() => {
    (scene, since) = (gauged(), checkpoint())
    scene.tailor(Tailoring { upper_arm: 32.1, wrist: 17.2, sleeve_length: 48.3, body_length: 42.4 })
    scene.approve(24)
    for _ in 0..5 { scene.move_on() }
    wait(1m)

    for secret in ["32.1", "17.2", "48.3", "42.4", "36.7"] {
      expect since.places_reached(secret) == []
    }

    mails = since.outgoing_calls("MAIL").map(call => copy last_as_reply([copy call]).body)
    expect mails.size >= 7
    for mail in mails {
      expect not mail.replace(scene.id, "").bytes.any(sign => sign.is_digit())
    }
  })
}

test "an answer is mailed at once, and so is a message about another sweater" {
  play(() => {
    scene = assigned()
    other = scene.another(usual_order("Mom"))
    to_sif: (List<Text>, List<Text>) = ([], ["Your customer has written to you."])
    expect mail_after(() => scene.customer.send(Server.journal.write(scene.id, "Hello"))) == to_sif
    expect mail_after(() => scene.customer.send(Server.journal.write(other.id, "Hello"))) == to_sif
    expect mail_after(() => scene.knitter.send(Server.journal.write(scene.id, "Hello")))
      == (["Your knitter has written to you."], [])

    // A step of her own isn't a message, so what she writes next doesn't follow one.
    other.set_gauge(18)
    expect mail_after(() => scene.knitter.send(Server.journal.write(other.id, "It's 18."))).0.size
      == 1
  })
}

test "a run of messages makes one mail, which has a link and none of their words" {
  play(() => {
    scene = assigned()
    wait(1m)
    since = checkpoint()
    for text in ["His waist is 88.", "No, 89."] {
      scene.customer.send(Server.journal.write(scene.id, text))
    }

    wait(2h)
    sent = since.outgoing_calls("MAIL sif@example.com")
    expect sent.size == 1
    expect last_as_reply(sent).body.lines()
      == ["Your customer has written to you.", "", "https://app.example/sweaters/{scene.id}"]
    expect mail_after(() => scene.customer.send(Server.journal.write(scene.id, "Any news?"))).1.size
      == 1
  })
}
