import test_tabs { css }
import server/scenarios { becomes_true, wait }
import ./account { joined }
import ./cast { approved, assigned, gauged }
import ./main { play }
import ./orders { usual_order }
import ./people { invited }
import ./sweaters

with scenarios, test_tabs

test "the journal tells a commission's story, newest first" {
  play(() => {
    scene = approved()
    scene.set_gauge(19)
    scene.set_gauge(19)
    scene.approve(25)
    scene.customer.send(Server.orders.take_back_approval(scene.seen()))
    scene.approve(24)
    scene.move_on()
    wait(72h)
    scene.move_on()

    tab = scene.tab_of(scene.customer)
    expect tab.texts(css(".said")) == [
      "Sif began the sleeves.",
      "Sif cast on the body.",
      "You approved 101.1 cm.",
      "You took back the approval.",
      "You approved 105.3 cm.",
      "The approval was canceled, because the gauge changed.",
      "Sif measured 19 stitches to 10 cm.",
      "You approved 106.7 cm.",
      "Sif measured 18 stitches to 10 cm.",
      "Admin gave it to Sif to knit.",
      "You placed the order.",
    ]
    expect tab.texts(css(".journal time"))[..2] == ["now", "3 days ago"]
  })
}

test "with no mouse, a customer reads the date and the time of day of their approval" {
  play(() => {
    scene = gauged()
    wait(30h + 25m)
    scene.approve(24)
    wait(72h)
    approval = copy scene.tab_of(scene.customer).texts(css(".journal li"))[0]
    expect approval.contains("You approved 106.7 cm.")
    expect approval.contains("Mar 2, 2027") and approval.contains("3:25")
  })
}

test "a customer and their knitter write to each other, which leaves the approval alone" {
  play(() => {
    scene = approved()
    (ann, sif, before) =
      (scene.tab_of(scene.customer), scene.tab_of(scene.knitter), scene.sweater())
    ann.type("Write to Sif", "His arms are long.")
    ann.click("Send")
    expect ann.value("Write to Sif") == ""
    expect becomes_true(
      15s,
      () => sif.texts(css(".message p")) == ["Ann wrote:", "His arms are long."],
    )
    sif.type("Write to Ann", "  ")
    sif.click("Send")
    expect sif.is_visible("Write up to 2,000 characters.") and scene.sweater() == before
  })
}

test "the journal goes to a new knitter, and nobody else can read it or write in it" {
  play(() => {
    (scene, (una, una_id)) = (assigned(), invited("Una", :knitter))
    scene.customer.send(Server.journal.write(scene.id, "His waist is 88."))
    scene.give_to(una_id)
    expect scene.tab_of(una).is_visible("His waist is 88.")
    for other in [copy scene.knitter, copy scene.admin, joined("Bo")] {
      expect other.send(Server.journal.entries(scene.id)) fails e and e.kind is :not_found
      expect other.send(Server.journal.write(scene.id, "Hello")) fails e and e.kind is :not_found
    }
  })
}

test "a knitter reads only the journal of the sweater that's hers, though its customer has another" {
  play(() => {
    (for_dad, (una, una_id)) = (assigned(), invited("Una", :knitter))
    for_mom = for_dad.another(usual_order("Mom"), knitter: (una, una_id))
    for_dad.customer.send(Server.journal.write(for_dad.id, "His chest is 96."))
    for_mom.customer.send(Server.journal.write(for_mom.id, "Her chest is 88."))

    for (scene, text) in [(copy for_dad, "His chest is 96."), (copy for_mom, "Her chest is 88.")] {
      for person in [copy scene.customer, copy scene.knitter] {
        news = person.send(Server.journal.entries(scene.id)).map(entry => copy entry.news)
        expect news == [:message(text), :assigned(scene.knitter_id), :ordered]
      }
    }

    expect for_dad.knitter.send(Server.journal.entries(for_mom.id)) fails e and e.kind is :not_found
    expect una.send(Server.sweaters.mine()).map(sweater => copy sweater.id) == [copy for_mom.id]
  })
}
