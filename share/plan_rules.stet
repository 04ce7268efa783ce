// What a plan has to be, in the words that claims use. These say what NOTES.md promises, and don't
// call plan.stet, so that a slip there can't hide in both. A length's units are millimeters, and a
// gauge's are stitches across a meter.
import ./chart { Repeat }
import ./plan { Plan }
import ./sizing { Gauge, Looseness, Tailoring }

// Whatever the other rules say, the yoke that's really knitted closes, and the arm goes in.
pub spec fn closes_and_fits(
  plan: Plan,
  body: Int,
  tailoring: Tailoring,
  gauge: Gauge,
  repeat: Repeat,
) -> Bool {
  sleeve = plan.cuff + 2 * plan.pairs
  (body - 2 * plan.underarm) + 2 * (sleeve - plan.underarm) == plan.yoke_repeats * repeat
    and plan.yoke_repeats >= 1
    and sleeve * 1_000 >= tailoring.upper_arm.units * gauge.units
    and plan.sleeve_around >= tailoring.upper_arm
}

// Only one plan passes this.
pub spec fn is_plan_for(
  plan: Plan,
  body: Int,
  tailoring: Tailoring,
  looseness: Looseness,
  gauge: Gauge,
  repeat: Repeat,
) -> Bool {
  has_best_sleeve(plan, body, 2 * tailoring.upper_arm.units + looseness.units, gauge, repeat)
    and has_best_cuff(plan, tailoring, gauge)
    and has_even_spacing(plan)
    and is_rounded(plan.sleeve_around.units, plan.sleeve * 1_000, gauge.units)
    and plan.yoke == body + 2 * plan.sleeve - 4 * plan.underarm
    and plan.yoke == plan.yoke_repeats * repeat
    and plan.sleeve_length == tailoring.sleeve_length
    and plan.body_length == tailoring.body_length
}

// `both_arms` is twice the upper arm, plus the looseness.
spec fn has_best_sleeve(
  plan: Plan,
  body: Int,
  both_arms: Int,
  gauge: Gauge,
  repeat: Repeat,
) -> Bool {
  usual = (body * 8 + 50) / 100
  would_do(plan.sleeve, plan.underarm, body, both_arms, gauge, repeat)
    and usual - 1 <= plan.underarm <= usual + 1
    and is_rounded(usual, body * 8, 100)
    and every underarm in usual - 1..=usual + 1 {
      every sleeve in 0..=plan.sleeve {
        if would_do(sleeve, underarm, body, both_arms, gauge, repeat) {
          sleeve == plan.sleeve
            and (plan.underarm == usual or (underarm != usual and plan.underarm <= underarm))
        }
      }
    }
}

spec fn would_do(
  sleeve: Int,
  underarm: Int,
  body: Int,
  both_arms: Int,
  gauge: Gauge,
  repeat: Repeat,
) -> Bool {
  underarm > 0
    and (body + 2 * sleeve - 4 * underarm) % repeat == 0
    and 2 * sleeve * 1_000 >= both_arms * gauge.units
    and sleeve >= 2 * underarm
}

// Two stitches fewer wouldn't reach, and one fewer would leave an odd number to increase.
spec fn has_best_cuff(plan: Plan, tailoring: Tailoring, gauge: Gauge) -> Bool {
  needed = (tailoring.wrist.units + 40) * gauge.units
  plan.pairs >= 0
    and plan.cuff + 2 * plan.pairs == plan.sleeve
    and (plan.cuff * 1_000 >= needed or plan.cuff == plan.sleeve)
    and (plan.cuff - 2) * 1_000 < needed
}

spec fn has_even_spacing(plan: Plan) -> Bool {
  spacing = plan.spacing else return plan.pairs == 0
  plan.pairs > 0 and is_rounded(spacing.units, plan.sleeve_length.units, plan.pairs + 1)
}

// It's the nearest whole number to the fraction, a half going up.
spec fn is_rounded(number: Int, numerator: Int, denominator: Int) -> Bool {
  -denominator < 2 * (number * denominator - numerator) <= denominator
}
