test "a wish between two sizes is offered both" {
  // 104 cm at 18 stitches to 10 cm is 187.2 stitches, which is 23.4 repeats of 8.
  wanted = Measurements { chest: 96, looseness: 8 }
  fits = offered(wanted, 18, 8)
  expect fits == [
    Fit { repeats: 23, stitches: 184, around: 102.2, side: :below },
    Fit { repeats: 24, stitches: 192, around: 106.7, side: :above },
  ]
  expect fits.map(fit => fit.difference(wanted)) == [-1.8, 2.7]
  expect fits.map(fit => fit.room(wanted)) == [6.2, 10.7]
}

test "a wish that's a whole number of repeats is offered alone" {
  fits = offered(Measurements { chest: 92, looseness: 8 }, 18, 12)
  expect fits == [Fit { repeats: 15, stitches: 180, around: 100, side: :exact }]
}

test "a size that only rounds to the wish isn't called exact" {
  // 184 stitches are 102.22 cm.
  fits = offered(Measurements { chest: 94.2, looseness: 8 }, 18, 8)
  expect fits.map(fit => (fit.around, fit.side)) == [(97.8, :below), (102.2, :above)]
}

test "the smallest and the largest sweaters have sizes" {
  smallest = offered(Measurements { chest: 40, looseness: 0 }, 8, 24)
  expect smallest.map(fit => fit.around) == [30, 60]
  largest = offered(Measurements { chest: 200, looseness: 40 }, 40, 2)
  expect largest.map(fit => fit.stitches) == [960]
}

test "it agrees with a knitter who adds one repeat at a time" (
  chest: u16,
  looseness: u16,
  tightness: u16,
  repeat: Repeat,
) {
  wanted = Measurements {
    chest: Cm.units(400 + Int(chest) % 1_601),
    looseness: Cm.units(Int(looseness) % 401),
  }

  gauge = Gauge.units(80 + Int(tightness) % 321)
  wish_in_meters = F64(wanted.wish().units) / 1_000.0
  var stitches = 0
  while F64(stitches) / F64(gauge.units) < wish_in_meters { stitches += repeat }
  is_exact = F64(stitches) / F64(gauge.units) == wish_in_meters
  expected: List<Int> = if is_exact { [stitches] } else { [stitches - repeat, stitches] }
  expect offered(wanted, gauge, repeat).map(fit => fit.stitches) == expected
}
