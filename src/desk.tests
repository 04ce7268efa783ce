import test_tabs { css }
import server/scenarios { anonymous, becomes_true, checkpoint }
import ./account { joined, mailed_code, signed_in }
import ./cast { assigned, ordered, started }
import ./main { play }
import ./orders { usual_order }
import ./people { invited }
import ./sweaters
import ./reset

with scenarios

test "a coordinator gives a commission to a knitter, who then sees its measurements"
    with test_tabs {
  play(() => {
    scene = assigned()
    (una, _) = invited("Una", :knitter)
    _ = joined("Bo").send(Server.orders.place(usual_order()))
    (desk, needles) = (invited("Kata", :coordinator).0.open_tab("/desk"), una.open_tab("/"))
    expect desk.texts(css(".stats dd")) == ["1", "1", "0", "0"]
    expect desk.texts(css("tbody .badge")) == ["Needs a knitter", "Needs a gauge"]

    desk.click("Assign Bo's Fjöll")
    expect desk.texts(css("dialog li small"))
      == ["una@example.com", "0 commissions in hand", "sif@example.com", "1 commission in hand"]
    desk.click("Choose Una, una@example.com")
    expect desk.texts(css(".stats dd")) == ["0", "2", "0", "0"]
    expect becomes_true(15s, () => needles.is_visible("Your turn"))
    needles.click("Bo's Fjöll for Dad")
    expect needles.is_visible("96 cm")
    expect scene.knitter.send(Server.sweaters.mine()).size == 1
  })
}

test "a coordinator can tell two knitters with one name apart" with test_tabs {
  play(() => {
    (scene, since) = (ordered(), checkpoint())
    scene.admin.send(Server.people.invite("Sif", "sif2@example.com", :knitter))
    anonymous().send(Server.reset.set_password(mailed_code("sif2", since), "a-password"))

    desk = invited("Kata", :coordinator).0.open_tab("/desk")
    desk.click("Assign Ann's Fjöll")
    expect desk.texts(css("dialog .email")) == ["sif@example.com", "sif2@example.com"]
    desk.click("Choose Sif, sif2@example.com")
    expect signed_in("sif2").send(Server.sweaters.mine()).size == 1
    expect scene.knitter.send(Server.sweaters.mine()).is_empty()

    desk.click("Reassign Ann's Fjöll")
    expect desk.has_text(css("dialog .alert"), "Sif (sif2@example.com) has it now.")
    expect desk.texts(css("dialog .email")) == ["sif@example.com"]
  })
}

test "a knitter loses sight of a commission that's taken from her" with test_tabs {
  play(() => {
    scene = assigned()
    tab = scene.tab_of(scene.knitter)
    expect tab.is_visible("96 cm")
    scene.give_to(each(some(invited("Una", :knitter).1), none))
    expect scene.knitter.send(Server.sweaters.one(scene.id)) fails e and e.kind is :not_found
    expect scene.knitter.send(Server.sweaters.mine()).is_empty()
    expect becomes_true(15s, () => not tab.is_visible("96 cm"))
  })
}

test "only staff can see the desk or choose a knitter" {
  play(() => {
    scene = ordered()
    for person in [copy scene.customer, copy scene.knitter] {
      expect person.send(Server.desk.overview()) fails e and e.kind is :forbidden
      expect person.send(Server.desk.assign(scene.assignment(), scene.knitter_id)) fails e
        and e.kind is :forbidden
    }
  })
}

test "a commission only goes to a working knitter, so a coordinator can't take it themselves" {
  play(() => {
    scene = ordered()
    scene.admin.send(Server.people.set_disabled(scene.knitter_id, true))
    for id in [invited("Kata", :coordinator).1, invited("Bo").1, copy scene.knitter_id, "nobody"] {
      expect scene.give_to(id) fails e
        and e.message.contains("isn't one of the association's knitters")
    }
  })
}

test "a knitter isn't given her own order" {
  play(() => {
    var scene = ordered()
    scene.id = scene.knitter.send(Server.orders.place(usual_order()))
    expect scene.give_to(scene.knitter_id) fails e and e.message.contains("their own")
  })
}

test "of two coordinators who saw it unassigned, the second is refused" {
  play(() => {
    scene = ordered()
    (unassigned, (_, una_id)) = (scene.assignment(), invited("Una", :knitter))
    scene.give_to(scene.knitter_id)
    expect scene.admin.send(Server.desk.assign(unassigned, una_id)) fails e
      and e.code == "changed_elsewhere"
    expect scene.sweater().knitter == "Sif"
  })
}

test "a knitter gets no commission until she has accepted her invitation" {
  play(() => {
    scene = ordered()
    scene.admin.send(Server.people.invite("Una", "una@example.com", :knitter))
    una = copy (scene.admin.send(Server.people.list()).first_where(it => it.is_invited)
      else panic("not listed"))
    expect scene.give_to(una.id) fails e
      and e.message.contains("isn't one of the association's knitters")
  })
}

test "a coordinator is shown that an order is waiting, and declines it" with test_tabs {
  play(() => {
    scene = ordered()
    tab = scene.admin.open_tab("/desk")
    expect tab.texts(css(".waiting")) == ["1"]
    tab.click("Assign Ann's Fjöll")
    tab.click("Decline the order")
    tab.click("Decline it")
    expect tab.count(css(".waiting")) == 0 and tab.texts(css("tbody .badge")) == ["Canceled"]
    expect scene.tab_of(scene.customer).is_visible("Admin canceled the commission.")
  })
}

test "an order that has a knitter can't be declined" {
  play(() => {
    scene = assigned()
    declining = Server.desk.decline(scene.assignment())
    expect scene.admin.send(declining) fails e and e.message.contains("It has a knitter")
    expect scene.knitter.send(declining) fails e and e.kind is :forbidden
  })
}

test "the desk counts a sweater until it's finished, in its totals and its knitter's load"
    with test_tabs {
  play(() => {
    scene = started()
    tab = scene.admin.open_tab("/desk")
    expect tab.texts(css(".stats dd")) == ["0", "0", "1", "0"]
    expect tab.texts(css("tbody td"))[..4] == ["Ann", "Fjöll, ash gray", "Body", "Sif"]
    expect scene.admin.send(Server.desk.overview()).knitters[0].workload == 1

    for _ in 0..4 { scene.move_on() }
    tab.reload()
    expect tab.texts(css(".stats dd")) == ["0", "0", "0", "1"]
    expect scene.admin.send(Server.desk.overview()).knitters[0].workload == 0
  })
}
