import ../share/sizing { Measurements }
import ./patterns { plaid }

// Ann wishes for 104 cm, in a pattern of 8 stitches.
pub fn ordered() -> Commission {
  measurements = Measurements { chest: 96, looseness: 8 }
  Commission {
    customer_id: "ann",
    design: Design { wearer: "Ann", pattern: plaid(), colorway: :ash, measurements },
    ordered_at: Moment.epoch(),
    changed_at: Moment.epoch(),
  }
}

// At Sif's gauge, that's between 23 and 24 repeats.
pub fn gauged() -> Commission { ordered().with_knitter("sif").with_gauge(18) }
pub fn approved() -> Commission { gauged().with_approval(24) }

test "a commission goes from an order to a sweater" {
  planned = [ordered(), ordered().with_knitter("sif"), gauged(), approved()]
  expect planned.map(it => it.status())
    == [:needs_knitter, :needs_gauge, :needs_approval, :approved]

  var sweater = approved()
  for stage in Stage.all {
    sweater = sweater.moved_on()
    expect sweater.stage() == stage and sweater.approved?.stitches == 192
    expect sweater.status() == if stage is :finished { Status.finished } else { Status.knitting }
  }

  expect sweater.moved_on() fails e and e.message == "This sweater is finished."
}

test "only a size that's on offer can be approved" {
  expect gauged().with_approval(each(-1, 0, 22, 25)) fails e
    and e.message.contains("isn't on offer")
  expect ordered().with_approval(24) fails _
}

test "a new gauge cancels the approval, even if the same size is still on offer" {
  changed = approved().with_gauge(18.1)
  expect changed.sizes().map(fit => fit.repeats) == [23, 24]
  expect changed.approved is none and changed.lapse == :gauge
  expect changed.with_gauge(18).approved is none
  expect changed.with_approval(24).lapse is none
}

test "a new pattern cancels the approval and removes the gauge, even if its repeat is as wide" {
  var design = approved().design
  design.pattern.id = "another"
  changed = approved().with_design(design)
  expect changed.approved is none and changed.lapse == :pattern
  expect changed.gauge is none and changed.knitter_id == "sif"
}

test "new measurements cancel the approval, even if they add up to the same wish" {
  design = Design { ..ordered().design, measurements: Measurements { chest: 100, looseness: 4 } }
  expect approved().with_design(design).lapse == :measurements
}

test "a new knitter starts with no gauge and no approval" {
  changed = approved().with_knitter(each(some("una"), none))
  expect changed.gauge is none and changed.approved is none and changed.lapse == :knitter
  expect approved().with_knitter("ann") fails e and e.message.contains("their own")
}

test "what doesn't affect the size leaves the approval alone" {
  expect approved().with_gauge(18) == approved() and approved().with_knitter("sif") == approved()
  recolored = Design { ..ordered().design, wearer: "Dad", colorway: :moss }
  expect approved().with_design(recolored).status() is :approved
}

test "knitting doesn't start without an approval" {
  unready = each(ordered(), gauged(), approved().without_approval(), approved().canceled())
  expect unready.moved_on() fails _
}

test "nothing can be changed once knitting has started, or it's canceled" {
  fixed = each(approved().moved_on(), approved().canceled())
  expect fixed.with_design(Design { ..fixed.design, colorway: :moss }) fails _
  expect fixed.with_knitter("una") fails _
  expect fixed.with_gauge(19) fails _
  expect fixed.with_approval(23) fails _
  expect fixed.without_approval() fails _
  expect fixed.canceled() fails _
}
