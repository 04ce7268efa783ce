import server/scenarios { checkpoint, last_as_reply, wait }
import ./cast { approved, assigned, ordered }
import ./journal
import ./main { play }
import ./orders
import ./people { invited }

with scenarios

// Returns the first line of each mail that a step causes, to Ann and to Sif.
fn mail_after(step: fn()) -> (List<Text>, List<Text>) {
  wait(1m)
  since = checkpoint()
  step()
  wait(1m)
  (first_lines(since, "ann"), first_lines(since, "sif"))
}

fn first_lines(since: scenarios.Checkpoint, name: Str) -> List<Text> {
  since.outgoing_calls("MAIL {name}@example.com")
    .map(call => Text(last_as_reply([copy call]).body.lines()[0]))
}

test "each step is mailed to whoever didn't take it" {
  play(() => {
    scene = ordered()
    expect mail_after(() => scene.give_to(scene.sif_id))
      == (["Your sweater has a knitter."], ["You have a new commission."])
    expect mail_after(() => scene.set_gauge(18)) == (["Your sizes are ready."], [])
    expect mail_after(() => scene.ann.send(Server.orders.approve(scene.seen(), 24)))
      == ([], ["A size is approved, so you can cast on."])
    expect mail_after(() => scene.move_on()) == (["The knitting has started."], [])
  })
}

test "a canceled approval is mailed, and so is a knitter who loses the commission" {
  play(() => {
    (scene, (_, una_id)) = (approved(), invited("Una", :knitter))
    expect mail_after(() => scene.set_gauge(19)) == (["Your sweater will need a new approval."], [])
    expect mail_after(() => scene.give_to(una_id))
      == (["Your sweater has a knitter."], ["A commission has been taken off your list."])
  })
}

test "a run of messages makes one mail, which has a link and none of their words" {
  play(() => {
    scene = assigned()
    wait(1m)
    since = checkpoint()
    for text in ["His waist is 88.", "No, 89."] {
      scene.ann.send(Server.journal.write(scene.id, text))
    }

    wait(2h)
    sent = since.outgoing_calls("MAIL sif@example.com")
    expect sent.size == 1
    expect last_as_reply(sent).body.lines()
      == ["Your customer has written to you.", "", "https://app.example/sweaters/{scene.id}"]
    expect mail_after(() => scene.ann.send(Server.journal.write(scene.id, "Any news?"))).1.size == 1
  })
}
