// A yoke pattern's chart, which shows one repeat, stitch by stitch.

// A chart says which yarn each stitch is in, and a colorway gives the yarns their colors.
pub type Yarn = main | first | second | third

// How many stitches wide one repeat is.
pub type Repeat = Int where 2 <= it <= 24, "A repeat is from 2 to 24 stitches wide."

pub const min_rounds = 8
pub const max_rounds = 36

// `stitches` goes round by round, from the neck down to the chest.
pub data Chart { repeat: Repeat, stitches: List<Yarn> }
  where stitches.size % repeat == 0 and min_rounds <= stitches.size / repeat <= max_rounds,
    "A chart has from 8 to 36 complete rounds."

pub fn Chart.rounds(self) -> Int { @stitches.size / @repeat }

pub fn Chart.yarn_at(self, round: Int, column: Int) -> Yarn { @stitches[round * @repeat + column] }

pub fn Chart.blank(repeat: Repeat, rounds: Int) -> Chart {
  Chart { repeat, stitches: List.filled(repeat * rounds, Yarn.main) }
}

// Keeps the stitches that still fit. New ones are in the main yarn.
pub fn Chart.resized(self, repeat: Repeat, rounds: Int) -> Chart {
  stitches = List.filled_by(repeat * rounds, place => {
    (round, column) = (place / repeat, place % repeat)
    if round < @rounds() and column < @repeat { @yarn_at(round, column) } else { Yarn.main }
  })

  Chart { repeat, stitches }
}

// Reads a chart that's written with a word for each round, and a sign for each stitch.
pub fn Chart.from_picture(picture: Str) -> Chart {
  rounds = picture.words().list()
  var stitches = List<Yarn>()
  for round in rounds {
    if round.size != rounds[0].size { panic("every round has to be the same width") }
    for sign in round.bytes { stitches.push(yarn_for(sign)) }
  }

  Chart { repeat: rounds[0].size, stitches }
}

table yarn_for(sign: u8) -> Yarn {
  'o'  => :first
  'x'  => :second
  '#'  => :third
  else => :main
}

test "a picture is read round by round" {
  chart = Chart.from_picture("..o x#. ... ... ... ... ... ..#")
  expect chart.repeat == 3 and chart.rounds() == 8
  expect chart.yarn_at(0, 2) is :first and chart.yarn_at(1, 0) is :second
  expect chart.yarn_at(7, 2) is :third and chart.yarn_at(7, 1) is :main
}

test "a resized chart keeps its stitches in their places" {
  chart = Chart.from_picture("..o x#. ... ... ... ... ... ..#")
  expect chart.resized(2, 9) == Chart.from_picture(".. x# .. .. .. .. .. .. ..")
  expect chart.resized(4, 8) == Chart.from_picture("..o. x#.. .... .... .... .... .... ..#.")
}
