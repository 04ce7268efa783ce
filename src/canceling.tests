// Canceling a commission, which takes its measurements, sizes and journal back from its knitter.
import test_tabs { css }
import server/scenarios { becomes_true, kill, start }
import ./cast { approved, canceled, finished }
import ./journal
import ./mailbag { mail_after }
import ./main { play }

with scenarios, test_tabs

// Ann's chest, her two sizes, their stitches and her message, as a reply would have them.
const secrets: [Str] = ["96.0", "102.2", "106.7", ":184", ":192", "my father"]

test "a customer cancels, once they've said that they're sure" {
  play(() => {
    scene = approved()
    tab = scene.tab_of(scene.customer)
    tab.click("Cancel the commission")
    tab.click("Keep it")
    expect scene.sweater().status is :approved
    tab.click("Cancel the commission")
    tab.click("Cancel it")
    expect scene.knitter.open_tab("/").is_visible("Ann canceled this commission.")
    expect scene.set_gauge(19) fails e and e.message == "This commission has been canceled."
  })
}

test "a knitter is sent nothing private about a canceled commission, even after a restart" {
  play(() => {
    scene = approved()
    scene.customer.send(Server.journal.write(scene.id, "It's for my father"))
    scene.cancel()
    if each(false, true) {
      kill()
      start([])
    }

    sif = scene.knitter.open_tab("/")
    expect sif.texts(css("li h2")) == ["Ann's Fjöll for Dad"]
    expect sif.texts(css("li .badge")) == ["Canceled"]
    for screen in ["", "/change"] { sif.visit("/sweaters/{scene.id}{screen}") }
    for secret in secrets { expect not sif.received_text().contains(secret) }

    ann = scene.tab_of(scene.customer)
    for secret in secrets { expect ann.received_text().contains(secret) }
    for text in ["96 cm", "You approved 106.7 cm.", "It's for my father"] {
      expect ann.is_visible(text)
    }
  })
}

test "a knitter's screen that's open loses the plan, and she isn't sent it again" {
  play(() => {
    scene = cast.plan_approved()
    open = scene.knitter.open_tab("/sweaters/{scene.id}", browser: "phone")
    expect open.is_visible("192 stitches for 42 cm")
    scene.cancel()
    expect becomes_true(15s, () => not open.screen().contains("stitches"))

    (sif, ann) = (scene.knitter.open_tab("/"), scene.tab_of(scene.customer))
    for screen in ["", "/change"] { sif.visit("/sweaters/{scene.id}{screen}") }
    for secret in ["32.0", "17.0", "48.0", "42.0", "36.7", ":264"] {
      expect ann.received_text().contains(secret) and not sif.received_text().contains(secret)
    }
  })
}

test "the mail about a canceled commission leads its knitter to her list" {
  play(() => {
    scene = approved()
    sent = mail_after(() => scene.cancel())
    expect sent.to("sif")[0].body.lines()
      == ["Your customer has canceled a commission.", "", "https://app.example"]
  })
}

test "a knitter's screen that's open loses the measurements, and says why" {
  play(() => {
    scene = approved()
    tab = scene.tab_of(scene.knitter)
    expect tab.is_visible("96 cm")
    scene.cancel()
    expect becomes_true(15s, () => tab.is_visible("This commission has been canceled."))
    expect not tab.screen().contains(" cm")
    tab.click("Go to your sweaters")
    expect tab.is_visible("Ann canceled this commission.") and tab.count(css("li a")) == 0
  })
}

test "a canceled commission takes no message from either of them, and has no form for one" {
  play(() => {
    scene = canceled()
    for person in [copy scene.customer, copy scene.knitter] {
      expect person.send(Server.journal.write(scene.id, "Hello")) fails e
        and e.message == "This commission has been canceled."
      expect scene.tab_of(person).count(css("textarea")) == 0
    }
  })
}

test "a half-written message that went with its form doesn't hold up a link" {
  play(() => {
    scene = approved()
    tab = scene.tab_of(scene.customer)
    tab.type("Write to Sif", "On second thoughts")
    tab.click("Cancel the commission")
    tab.click("Cancel it")
    expect tab.is_visible("Only you see this.")
    tab.click("Patterns")
    expect tab.address() == "/patterns"
  })
}

test "a finished sweater stays with its knitter" {
  play(() => {
    scene = finished()
    tab = scene.tab_of(scene.knitter)
    expect tab.is_visible("96 cm") and tab.is_visible("Ann approved 106.7 cm.")
    tab.type("Write to Ann", "Bring it back if it wears through.")
    tab.click("Send")
    expect scene.tab_of(scene.customer).is_visible("Bring it back if it wears through.")
  })
}
