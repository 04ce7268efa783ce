// The shape of one repeat in a round yoke. It's a wedge that hangs straight down from the origin,
// and is narrow at the neck and wide at the chest.
import ../../share/chart { Chart, Yarn }

pub data Wedge { degrees: F64, neck_radius: F64, chest_radius: F64 }

// How far the point of a stitch's V reaches into the round below, in rounds.
const dip = 0.5

// An SVG path that has each of the chart's stitches in this yarn.
pub fn Wedge.path(self, chart: Chart, yarn: Yarn) -> Text {
  var path = ""
  for round in 0..chart.rounds() {
    for column in 0..chart.repeat {
      if chart.yarn_at(round, column) == yarn { path.add(@stitch(chart, F64(round), F64(column))) }
    }
  }

  path
}

fn Wedge.stitch(self, chart: Chart, top: F64, left: F64) -> Text {
  (bottom, middle, right) = (top + 1.0, left + 0.5, left + 1.0)
  corners = [
    (top, left), (top + dip, middle), (top, right),
    (bottom, right), (bottom + dip, middle), (bottom, left),
  ]

  "M{corners.map(((round, column)) => @point(chart, round, column)).join(" ")}Z"
}

// Rounds get taller as they get wider, so that every stitch has the same proportions.
fn Wedge.point(self, chart: Chart, round: F64, column: F64) -> Text {
  radius = @neck_radius * (@chest_radius / @neck_radius).pow(round / F64(chart.rounds()))
  angle = (@degrees * (column / F64(chart.repeat) - 0.5)).to_radians()
  "{(radius * angle.sin()).to_fixed(2)},{(radius * angle.cos()).to_fixed(2)}"
}
