import ./sizing { Measurements }

pub const anns_tailoring = Tailoring {
  upper_arm: 32,
  wrist: 17,
  sleeve_length: 48,
  body_length: 42,
}

pub const anns_measurements = Measurements { chest: 96, looseness: 8, tailoring: anns_tailoring }

// Each size's body, and its plan.
fn plans(wanted: Measurements, gauge: Gauge, repeat: Repeat) -> List<(Int, Plan)> {
  sizing.offered(wanted, gauge, repeat)
    .map(fit => (fit.stitches, copy (fit.plan else panic("it has no plan"))))
}

// Each size's body, underarm, sleeve and yoke.
fn outlines(wanted: Measurements, gauge: Gauge, repeat: Repeat) -> List<(Int, Int, Int, Int)> {
  plans(wanted, gauge, repeat).map(((body, plan)) => (body, plan.underarm, plan.sleeve, plan.yoke))
}

test "each size has a plan whose yoke closes" {
  smaller = Plan {
    body_length: 42,
    underarm: 15,
    cuff: 38,
    pairs: 14,
    spacing: 3.2,
    sleeve: 66,
    sleeve_around: 36.7,
    sleeve_length: 48,
    yoke: 256,
    yoke_repeats: 32,
  }

  expect plans(anns_measurements, 18, 8)
    == [(184, smaller), (192, Plan { ..smaller, yoke: 264, yoke_repeats: 33 })]
}

test "an underarm gives way by a stitch if that makes the sleeve narrower" {
  expect outlines(anns_measurements, 18, 16) == [(176, 13, 66, 256), (192, 14, 68, 272)]
  expect plans(anns_measurements, 18, 16)
      .map(((_, plan)) => (plan.sleeve_around, plan.yoke_repeats))
    == [(36.7, 16), (37.8, 17)]
}

test "an odd sleeve has an odd cuff" {
  expect outlines(anns_measurements, 18, 7) == [(182, 15, 65, 252), (189, 15, 65, 259)]
  for (_, plan) in plans(anns_measurements, 18, 7) {
    expect plan.cuff == 39 and plan.pairs == 13 and plan.spacing == 3.4
  }
}

test "a sleeve can be exactly wide enough, and of two underarms it takes the smaller" {
  expect outlines(anns_measurements, 20, 8) == [(208, 16, 72, 288)]
  (_, plan) = plans(anns_measurements, 20, 8)[0]
  expect plan.sleeve_around == 36 and plan.cuff == 42 and plan.pairs == 15 and plan.spacing == 3
}

test "half a millimeter of looseness isn't rounded away" {
  looser = Measurements { ..anns_measurements, looseness: 8.1 }
  expect outlines(looser, 20, 8) == [(208, 17, 74, 288), (216, 17, 74, 296)]
  expect plans(looser, 20, 8).all(((_, plan)) => plan.sleeve_around == 37)
}

test "a sleeve has twice its underarm's stitches, and is straight if the cuff would have more" {
  tailoring = Tailoring { ..anns_tailoring, upper_arm: 12, wrist: 35 }
  wanted = Measurements { chest: 200, looseness: 40, tailoring }
  expect outlines(wanted, 8, 8) == [(192, 14, 28, 192)]
  (_, plan) = plans(wanted, 8, 8)[0]
  expect plan.cuff == 28 and plan.pairs == 0 and plan.spacing is none
}

test "an underarm is never 0, though that would make the sleeve narrower" {
  tailoring = Tailoring { ..anns_tailoring, upper_arm: 21 }
  expect outlines(Measurements { chest: 40, looseness: 0, tailoring }, 8, 17)[0] == (17, 1, 19, 51)
}

test "half a millimeter goes up" {
  // 48.8 cm in 16 parts is 3.05 cm, and 58 stitches at a gauge of 16 are 36.25 cm.
  tailoring = Tailoring { ..anns_tailoring, sleeve_length: 48.8 }
  expect plans(Measurements { ..anns_measurements, tailoring }, 20, 8)[0].1.spacing == 3.1
  expect plans(anns_measurements, 16, 8)[0].1.sleeve_around == 36.3
}

test "the largest sweater has a plan" {
  tailoring = Tailoring { upper_arm: 80, wrist: 8, sleeve_length: 10, body_length: 110 }
  wanted = Measurements { chest: 200, looseness: 40, tailoring }
  expect outlines(wanted, 40, 23) == [(943, 74, 401, 1_449), (966, 76, 405, 1_472)]
}

// In tenths.
fn between(low: Int, high: Int, drawn: u16) -> Int { low + Int(drawn) % (high - low + 1) }

test "it agrees with a knitter who tries one stitch at a time, and leaves the chest's sizes alone" (
  drawn: [u16; 5],
  repeat: Repeat,
) {
  (looseness, arm, wrist) =
    (between(0, 400, drawn[0]), between(120, 800, drawn[1]), between(80, 350, drawn[2]))
  chest_only = Measurements {
    chest: Cm.units(between(400, 2_000, drawn[3])),
    looseness: Cm.units(looseness),
  }

  tailoring = Tailoring { ..anns_tailoring, upper_arm: Cm.units(arm), wrist: Cm.units(wrist) }
  gauge = Gauge.units(between(80, 400, drawn[4]))
  wanted = Measurements { ..chest_only, tailoring }
  expect sizing.offered(wanted, gauge, repeat).map(fit => sizing.Fit { ..fit, plan: none })
    == sizing.offered(chest_only, gauge, repeat)

  for (body, plan) in plans(wanted, gauge, repeat) {
    usual = (F64(body) * 0.08).round().to_int() else panic("it's small")
    var sleeve = 0, underarm: Int? = none
    while underarm is none {
      sleeve += 1
      if sleeve * 2_000 < (2 * arm + looseness) * gauge.units { continue }
      underarm = [usual, usual - 1, usual + 1].first_where(
        it => it > 0 and sleeve >= 2 * it and (body + 2 * sleeve - 4 * it) % repeat == 0
      )
    }

    var cuff = 0
    while cuff * 1_000 < (wrist + 40) * gauge.units or (sleeve - cuff) % 2 != 0 { cuff += 1 }
    expect (plan.sleeve, some(plan.underarm), plan.cuff) == (sleeve, underarm, min(cuff, sleeve))
  }
}
