// Works out which sizes a pattern can be knitted in. The server offers these, and the page uses the
// same code to show what a change would do before it's saved.
import ./chart { Repeat }
import ./plan { Plan }
import ./plan_rules

// Its units are millimeters.
pub type Cm = Decimal(1)

pub type Chest = Cm where 40 <= it <= 200, "Enter a chest from 40 to 200 cm, such as 96.5."
pub type Looseness = Cm where 0 <= it <= 40, "Enter a looseness from 0 to 40 cm."
pub type UpperArm = Cm where 12 <= it <= 80, "Enter an upper arm from 12 to 80 cm, such as 32.5."
pub type Wrist = Cm where 8 <= it <= 35, "Enter a wrist from 8 to 35 cm, such as 17.5."
pub type SleeveLength = Cm where 10 <= it <= 90, "Enter a sleeve length from 10 to 90 cm."
pub type BodyLength = Cm where 10 <= it <= 110, "Enter a body length from 10 to 110 cm."

// Stitches across 10 cm. Its units are stitches across a meter.
pub type Gauge = Decimal(1) where 8 <= it <= 40, "Enter from 8 to 40 stitches, such as 17.5."

// The four measurements that a plan needs. Both lengths end at the underarm.
pub data Tailoring {
  upper_arm: UpperArm,
  wrist: Wrist,
  sleeve_length: SleeveLength,
  body_length: BodyLength,
}

pub data Measurements { chest: Chest, looseness: Looseness, tailoring: Tailoring? = none }

// How far round the customer would like the sweater to be.
pub fn Measurements.wish(self) -> Cm { @chest + @looseness }

pub type Side = below | exact | above

// A size that can be knitted. `around` is to the nearest millimeter, but `side` is exact. It's
// counted round the chest, and holds its own plan, so that approving it saves that too.
pub data Fit { key repeats: Int, stitches: Int, around: Cm, side: Side, plan: Plan? = none }

// The nearest size below the wish and then the nearest above it, or just one if that is the wish.
pub fn offered(measurements: Measurements, gauge: Gauge, repeat: Repeat) -> List<Fit> {
  claim never panics
  claim every fit in result { fit.repeats >= 1 and fit.stitches == fit.repeats * repeat }
  claim every fit in result { is_true_to_gauge(fit, gauge) }
  claim every fit in result { has_right_plan(fit, measurements, gauge, repeat) }
  claim result.size == 1 or result.size == 2
  claim if result.size == 1 {
    result[0].side is :exact and excess(result[0].stitches, measurements, gauge) == 0
  } else {
    result[0].side is :below
      and excess(result[0].stitches, measurements, gauge) < 0
      and result[1].side is :above
      and excess(result[1].stitches, measurements, gauge) > 0
      and result[1].repeats == result[0].repeats + 1
  }

  // Whatever the pattern, nobody is left with only sizes that are too small to put on.
  claim result[result.size - 1].around >= measurements.chest

  // These count thousandths of a stitch, so that nothing is rounded.
  (wished, one_repeat) = (measurements.wish().units * gauge.units, repeat * 1_000)
  repeats = wished / one_repeat
  if repeats * one_repeat == wished {
    return [fit_of(repeats, measurements, gauge, repeat, :exact)]
  }

  [
    fit_of(repeats, measurements, gauge, repeat, :below),
    fit_of(repeats + 1, measurements, gauge, repeat, :above),
  ]
}

fn fit_of(repeats: Int, wanted: Measurements, gauge: Gauge, repeat: Repeat, side: Side) -> Fit {
  stitches = repeats * repeat
  plan = wanted.tailoring.map(it => Plan(stitches, it, wanted.looseness, gauge, repeat))
  Fit { repeats, stitches, around: width_of(stitches, gauge), side, plan }
}

// To the nearest millimeter.
pub fn width_of(stitches: Int, gauge: Gauge) -> Cm {
  Cm.units((stitches * 2_000 + gauge.units) / (gauge.units * 2))
}

// Above 0 if this many stitches come out wider than the chest and the looseness together.
spec fn excess(stitches: Int, measurements: Measurements, gauge: Gauge) -> Int {
  stitches * 1_000 - (measurements.chest.units + measurements.looseness.units) * gauge.units
}

// The size that's shown is within half a millimeter of what its stitches come to.
spec fn is_true_to_gauge(fit: Fit, gauge: Gauge) -> Bool {
  -gauge.units <= 2 * (fit.around.units * gauge.units - fit.stitches * 1_000) <= gauge.units
}

// It has a plan just if the four measurements were given.
spec fn has_right_plan(fit: Fit, wanted: Measurements, gauge: Gauge, repeat: Repeat) -> Bool {
  tailoring = wanted.tailoring else return fit.plan is none
  fit.plan is some(plan)
    and plan_rules.is_plan_for(plan, fit.stitches, tailoring, wanted.looseness, gauge, repeat)
    and plan_rules.closes_and_fits(plan, fit.stitches, tailoring, gauge, repeat)
}

// This is negative for a size that's below the wish.
pub fn Fit.difference(self, measurements: Measurements) -> Cm { @around - measurements.wish() }

// How much looser than the chest it really is. This is negative if it would have to stretch.
pub fn Fit.room(self, measurements: Measurements) -> Cm { @around - measurements.chest }
