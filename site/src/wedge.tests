test "each stitch is drawn once, in its own yarn and its own place" {
  chart = Chart.from_picture("o. .. .. .. .. .. xx .#")
  wedge = Wedge { degrees: 180.0, neck_radius: 10.0, chest_radius: 100.0 }
  expect Yarn.all.map(yarn => wedge.path(chart, yarn).bytes.count(sign => sign == 'M'))
    == [12, 1, 2, 1]

  // The first stitch begins at the left of the neck, and the last reaches the right of the chest.
  expect wedge.path(chart, :first).starts_with("M-10.00,0.00 ")
  expect wedge.path(chart, :third).contains(" 100.00,0.00 ")
}
