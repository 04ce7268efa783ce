// A knitter who is disabled, or is given another role: what her customers and the desk are told.
import test_tabs { BrowserTab, css }
import server/scenarios { TestClient, anonymous, becomes_true, checkpoint, wait }
import ../share/progress { Status }
import ./account { signed_in }
import ./cast { Cast, approved, assigned, finished, ordered, started }
import ./desk
import ./journal
import ./mailbag { Mail, mail_after, mail_since }
import ./main { play, race }
import ./orders { usual_order }
import ./people { id_of, invited }
import ./roles { Role }
import ./sweaters

with scenarios, test_tabs

// ## Her customers

const stopped = "Sif is no longer working on it, so the knitting has stopped."
const finding = "Sif is no longer working on it. We'll find you another knitter."

// The second time is never news.
fn disable_twice(scene: Cast, staff: TestClient) {
  for _ in 0..2 {
    staff.send(Server.people.set_disabled(scene.knitter_id, true))
  }
}

// The one mail that Ann gets about this sweater.
fn stall_mail(scene: Cast) -> Mail {
  link = "https://app.example/sweaters/{scene.id}"
  Mail { to: "ann", body: "Your knitter is no longer working on your sweater.\n\n{link}\n" }
}

test "a customer is told that the knitting has stopped, until their knitter is back" {
  play(() => {
    (scene, (kata, _), (_, una_id)) =
      (started(), invited("Kata", :coordinator), invited("Una", :knitter))
    (list, screen) = (scene.customer.open_tab("/"), scene.tab_of(scene.customer))
    expect mail_after(() => disable_twice(scene, kata)).all == [stall_mail(scene)]
    for tab in [copy list, copy screen] {
      expect tab.is_visible(stopped) and not tab.screen().contains("is knitting")
      expect tab.attribute("Order again", "href") == "/order?pattern=fjoll&colors=ash"
    }

    expect kata.send(Server.sweaters.stalled()).is_empty()

    why = "Knitting has started, so nothing can be changed now."
    expect scene.cancel() fails e and e.message == why
    expect kata.send(Server.desk.assign(scene.assignment(), una_id)) fails e and e.message == why

    kata.send(Server.people.set_disabled(scene.knitter_id, false))
    for tab in [copy list, copy screen] {
      expect becomes_true(15s, () => tab.is_visible("Sif is knitting the body."))
      expect not tab.is_visible("Order again")
    }

    expect screen.texts(css(".around")) == ["106.7 cm"]
    Cast { ..scene, knitter: signed_in("sif") }.move_on()
    expect becomes_true(15s, () => screen.is_visible("Sif is knitting the sleeves."))
  })
}

test "before it's started, a customer is told that another knitter will be found, until one is" {
  play(() => {
    (scene, (kata, _), (_, una_id)) =
      (approved(), invited("Kata", :coordinator), invited("Una", :knitter))
    expect mail_after(() => disable_twice(scene, kata)).all == [stall_mail(scene)]
    tabs = [scene.customer.open_tab("/"), scene.tab_of(scene.customer)]
    for tab in tabs {
      expect tab.is_visible(finding) and not tab.screen().contains("can cast on")
      expect not tab.is_visible("Order again")
    }

    kata.send(Server.desk.assign(scene.assignment(), una_id))
    for tab in tabs {
      expect becomes_true(
        1s,
        () => tab.is_visible("Una is knitting a swatch to measure her gauge."),
      )
      expect not tab.screen().contains("no longer")
    }

    expect scene.sweater().gauge is none and scene.sweater().approved is none
  })
}

test "a customer can approve another size meanwhile, and it stands when their knitter is back" {
  play(() => {
    (scene, (kata, _)) = (approved(), invited("Kata", :coordinator))
    scene.admin.send(Server.people.set_disabled(scene.knitter_id, true))
    (tab, badge) = (scene.tab_of(scene.customer), css("main > header .badge"))
    tab.click("Approve 102.2 cm")
    expect tab.texts(css(".chosen .around")) == ["102.2 cm"]
    expect tab.texts(badge) == ["Needs a knitter"]

    sent = mail_after(() => kata.send(Server.people.set_disabled(scene.knitter_id, false)))
    expect sent.all.is_empty()
    expect tab.texts(badge) == ["Ready to knit"] and scene.sweater().approved?.stitches == 184
  })
}

test "a customer whose sweater is finished isn't told anything" {
  play(() => {
    (scene, (kata, _)) = (finished(), invited("Kata", :coordinator))
    expect mail_after(() => disable_twice(scene, kata)).all.is_empty()
    expect scene.tab_of(scene.customer).is_visible("Your sweater is finished.")
  })
}

// What Ann is told of a sweater at this status, while Sif is disabled.
table notice_at(status: Status) -> Str? {
  :needs_gauge or :needs_approval or :approved => finding
  :knitting                                    => stopped
  :needs_knitter or :finished or :canceled     => none
}

// Ann has a sweater at each status, and one more that's Una's.
test "at every status, a customer is told just while their knitter is disabled, and nothing changes" {
  set_time_limit(5m)
  play(() => {
    (unas, (_, una_id)) = (ordered(), invited("Una", :knitter))
    unas.give_to(una_id)
    scenes = Status.all.map(status => unas.another(usual_order(status.name), status))
    (admin, ann) = (copy unas.admin, copy unas.customer)
    sweaters = ann.send(Server.sweaters.mine())
    journals = scenes.map(scene => ann.send(Server.journal.entries(scene.id)))
    tab = ann.open_tab("/")
    usual = tab.screen()

    wait(1m)
    var since = checkpoint(), was_disabled = false
    admin.send(Server.people.set_role(unas.knitter_id, each(Role.all)))
    for is_disabled in [false, true, true, false, true] {
      admin.send(Server.people.set_disabled(unas.knitter_id, is_disabled))
      wait(1m)
      mails = mail_since(since).all
      is_news = is_disabled and not was_disabled
      expect mails.size == (if is_news { 4 } else { 0 })
      expect mails.all(mail => mail.to == "ann")
      expect (tab.screen() == usual) == not is_disabled
      expect tab.count(css("li p", showing: "no longer")) == (if is_disabled { 4 } else { 0 })

      for i, scene in scenes {
        notice = if is_disabled { notice_at(Status.all[i]) } else { none }
        expect mails.has(stall_mail(scene)) == (is_news and notice is not none)
        screen = scene.tab_of(ann)
        expect screen.screen().contains("no longer") == (notice is not none)
        if notice is some(text) { expect screen.is_visible(text) }
        expect screen.is_visible("Order again") == (notice == stopped)
        screen.close()
      }

      expect ann.send(Server.sweaters.mine()) == sweaters
      expect scenes.map(scene => ann.send(Server.journal.entries(scene.id))) == journals
      (since, was_disabled) = (checkpoint(), is_disabled)
    }
  })
}

test "of two who disable a knitter at the same time, only one causes a mail" {
  play(() => {
    (scene, (kata, _)) = (started(), invited("Kata", :coordinator))
    wait(1m)
    since = checkpoint()
    disabling = Server.people.set_disabled(scene.knitter_id, true)
    race([kata.new_call(disabling), scene.admin.new_call(disabling)], replies => {
      expect replies.all(reply => reply.status() == 200)
      wait(1m)
      expect mail_since(since).all == [stall_mail(scene)]
    })
  })
}

test "a customer who is disabled, or who disables their own knitter, isn't mailed" {
  play(() => {
    scene = started()
    ann_id = id_of(scene.admin, "ann")
    if each(false, true) {
      scene.admin.send(Server.people.set_disabled(ann_id, true))
      expect mail_after(() => disable_twice(scene, scene.admin)).all.is_empty()
    } else {
      scene.admin.send(Server.people.set_role(ann_id, :coordinator))
      expect mail_after(() => disable_twice(scene, scene.customer)).all.is_empty()
      expect scene.tab_of(scene.customer).is_visible(stopped)
    }
  })
}

// ## The desk

// The desk's four totals, and the number beside its link.
fn counts_on(tab: BrowserTab) -> (List<Text>, List<Text>) {
  (tab.texts(css(".stats dd")), tab.texts(css(".waiting")))
}

test "the desk points out a commission whose knitter has left" {
  play(() => {
    scene = assigned()
    expect not scene.admin.open_tab("/desk").is_visible("Has left")
    scene.admin.send(Server.people.set_disabled(scene.knitter_id, true))
    expect scene.admin.open_tab("/desk").is_visible("Has left")
  })
}

test "a knitter who is given another role keeps what she has, and gets no more" {
  play(() => {
    scene = assigned()
    scene.admin.send(Server.people.set_role(scene.knitter_id, each(Role.customer, :coordinator)))
    expect scene.admin.open_tab("/desk").is_visible("Has left")
    scene.set_gauge(18)
    expect scene.tab_of(scene.knitter).is_visible("96 cm")

    expect scene.admin.send(Server.desk.overview()).knitters.is_empty()
    expect scene.another(usual_order("Mom")) fails e
      and e.message.contains("isn't one of the association's knitters")
  })
}

test "a disabled knitter can't get back to the measurements" {
  play(() => {
    scene = assigned()
    scene.admin.send(Server.people.set_disabled(scene.knitter_id, true))
    expect scene.knitter.send(Server.sweaters.one(scene.id)) fails e and e.kind is :signed_out
    expect anonymous().send(Server.account.sign_in("sif@example.com", "a-password")) fails _
  })
}

test "one that's being planned needs a knitter while its own is disabled, wherever they're counted" {
  play(() => {
    (first, (kata, _)) = (started(), invited("Kata", :coordinator))
    _ = first.another(usual_order("Mom"), each(:needs_gauge, :needs_approval, :approved))
    tab = kata.open_tab("/desk")

    kata.send(Server.people.set_disabled(first.knitter_id, true))
    expect becomes_true(15s, () => counts_on(tab) == (["1", "0", "1", "0"], ["1"]))
    expect tab.texts(css("tbody .badge")) == ["Needs a knitter", "Has left", "Body", "Has left"]
    tab.click("Filter by Status")
    for count in ["Needs a knitter1", "Needs a gauge0", "Needs approval0", "Ready to knit0"] {
      expect tab.screen().contains(count)
    }

    kata.send(Server.people.set_disabled(first.knitter_id, false))
    expect becomes_true(15s, () => counts_on(tab) == (["0", "1", "1", "0"], []))
  })
}

test "one whose knitter is disabled can be given to another from the desk" {
  play(() => {
    (scene, _) = (approved(), invited("Una", :knitter))
    scene.admin.send(Server.people.set_disabled(scene.knitter_id, true))
    tab = scene.admin.open_tab("/desk")
    tab.click("Reassign Ann's Fjöll")
    tab.click("Choose Una, una@example.com")
    expect counts_on(tab) == (["0", "1", "0", "0"], [])
  })
}

test "a canceled one doesn't need a knitter, and nor does one whose knitter has another role" {
  play(() => {
    scene = cast.canceled()
    unas = scene.another(usual_order("Mom"), knitter: invited("Una", :knitter))
    scene.admin.send(Server.people.set_disabled(scene.knitter_id, true))
    scene.admin.send(Server.people.set_role(unas.knitter_id, :customer))
    expect counts_on(scene.admin.open_tab("/desk")) == (["0", "1", "0", "0"], [])
  })
}
