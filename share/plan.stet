// Works out the rest of a sweater, once its body has a size. The yoke joins the body and both
// sleeves, so the sleeves and the underarms are chosen to make it close.
import ./chart { Repeat }
import ./plan_rules
import ./sizing { Cm, Gauge, Looseness, Tailoring }

// Each Int counts stitches, but for `pairs` of increases and `yoke_repeats`. Lengths are to the
// nearest millimeter, and a straight sleeve has no `spacing`.
pub data Plan {
  body_length: Cm,
  underarm: Int,
  cuff: Int,
  pairs: Int,
  spacing: Cm?,
  sleeve: Int,
  sleeve_around: Cm,
  sleeve_length: Cm,
  yoke: Int,
  yoke_repeats: Int,
}

const cuff_looseness: Cm = 4

pub fn Plan.new(
  body: Int,
  tailoring: Tailoring,
  looseness: Looseness,
  gauge: Gauge,
  repeat: Repeat,
) -> Plan {
  // Sizes are within a repeat of a wish, which is from 32 to 960 stitches.
  require 17 <= body <= 984 and body % repeat == 0
  claim never panics
  claim plan_rules.is_plan_for(result, body, tailoring, looseness, gauge, repeat)
  claim plan_rules.closes_and_fits(result, body, tailoring, gauge, repeat)

  // Both sides are doubled, so that half the looseness isn't rounded.
  narrowest = ((2 * tailoring.upper_arm.units + looseness.units) * gauge.units).ceil_div(2_000)
  usual = (body * 8 + 50) / 100

  // These are in order of preference, since `min_by` takes the first of those that tie.
  underarms = [usual, max(usual - 1, 1), usual + 1]
  underarm = underarms.min_by(it => sleeve_for(body, it, narrowest, repeat)) else never
  sleeve = sleeve_for(body, underarm, narrowest, repeat)
  tightest = ((tailoring.wrist + cuff_looseness).units * gauge.units).ceil_div(1_000)
  pairs = max(sleeve - tightest, 0) / 2
  yoke = body + 2 * sleeve - 4 * underarm
  Plan {
    body_length: tailoring.body_length,
    underarm,
    cuff: sleeve - 2 * pairs,
    pairs,
    spacing: if pairs > 0 { divided(tailoring.sleeve_length, pairs + 1) } else { none },
    sleeve,
    sleeve_around: sizing.width_of(sleeve, gauge),
    sleeve_length: tailoring.sleeve_length,
    yoke,
    yoke_repeats: yoke / repeat,
  }
}

// The fewest stitches that close the yoke, with this underarm.
fn sleeve_for(body: Int, underarm: Int, narrowest: Int, repeat: Repeat) -> Int {
  require 0 <= body <= 1_000
    and 0 <= underarm <= 100
    and 0 <= narrowest <= 400
    and body % repeat == 0
  claim never panics
  claim max(narrowest, 2 * underarm) <= result < max(narrowest, 2 * underarm) + repeat
  claim (body + 2 * result - 4 * underarm) % repeat == 0
  claim every fewer in max(narrowest, 2 * underarm)..result {
    (body + 2 * fewer - 4 * underarm) % repeat != 0
  }

  // The body is whole repeats already, and each sleeve adds what it has over two underarms. So that
  // can be half repeats, if a repeat can be halved.
  step = if repeat % 2 == 0 { repeat / 2 } else { Int(repeat) }
  2 * underarm + max(narrowest - 2 * underarm, 0).ceil_div(step) * step
}

// To the nearest millimeter.
fn divided(length: Cm, parts: Int) -> Cm { Cm.units((length.units * 2 + parts) / (parts * 2)) }
