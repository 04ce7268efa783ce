import test_tabs { css }
import server/scenarios
import ./account { joined }
import ./cast
import ./main { play }
import ./orders { usual_order }
import ./people { invited }

with scenarios, test_tabs

test "the first screen lists a customer's own sweaters, newest first" {
  play(() => {
    ann = joined("ann")
    tab = ann.open_tab("/")
    expect tab.has_text(css(".empty"), "You haven't ordered one yet.")
    for wearer in ["Dad", "Mom"] { _ = ann.send(Server.orders.place(usual_order(wearer))) }
    _ = joined("bo").send(Server.orders.place(usual_order("Bo")))
    tab.reload()
    expect tab.texts(css("li h2")) == ["Fjöll for Mom", "Fjöll for Dad"]
  })
}

test "a knitter with nothing to knit is told where it will be" {
  play(() => {
    tab = invited("sif", :knitter).0.open_tab("/")
    expect tab.texts(css("h1")) == ["On your needles"] and tab.count(css(".empty")) == 1
  })
}

test "a sweater's screen shows what was ordered, but not to a stranger" {
  play(() => {
    ann = joined("ann")
    id = ann.send(Server.orders.place(usual_order()))
    tab = ann.open_tab("/")
    tab.click("Fjöll for Dad")
    expect tab.texts(css(".facts dd")) == [
      "Dad", "Fjöll, 8 stitches", "Ash gray", "96 cm", "8 cm", "104 cm", "None yet", "Mar 1, 2027",
    ]
    expect tab.texts(css("[aria-current=step]")) == ["Knitter"]
    expect joined("bo")
      .open_tab("/sweaters/{id}")
      .has_text(css("h1"), "You have no such commission.")
  })
}

test "what's waiting for a knitter comes first, and what's over comes last" {
  play(() => {
    scene = cast.assigned()
    _ = scene.another(usual_order("Mom"), :needs_approval)
    scene.another(usual_order("Jón"), :needs_approval).cancel()
    _ = scene.knitter.send(Server.orders.place(usual_order("Sif")))
    tab = scene.knitter.open_tab("/")
    expect tab.texts(css("h1")) == ["On your needles", "Your sweaters"]
    expect tab.texts(css("li h2"))
      == ["Ann's Fjöll for Dad", "Ann's Fjöll for Mom", "Ann's Fjöll for Jón", "Fjöll for Sif"]
    expect tab.texts(css("li .badge"))
      == ["Needs a gauge", "Needs approval", "Canceled", "Needs a knitter"]
    expect tab.count(css("li .status")) == 1
  })
}

test "a sweater's card shows how much of it has been knitted" {
  play(() => {
    scene = cast.started()
    scene.move_on()
    tab = scene.customer.open_tab("/")
    expect tab.is_visible("Sif is knitting the sleeves.")
    expect tab.count(css(".body.whole, .sleeves.on-needles, .yoke.to-come")) == 3
  })
}
