// A chart to knit from. Its rounds are numbered from the bottom, where the knitter begins.
import ../../share/chart { Chart }
import ../../share/colorway { Colorway }

pub view ChartDrawing(chart: Chart, colorway: Colorway) {
  live width = chart.repeat * 10 + 18

  <svg
    class="chart"
    viewBox="-1 -1 {@width} {chart.rounds() * 10 + 2}"
    width="{@width * 3 / 2}"
    role="img"
    aria-label="A chart of {chart.repeat} stitches by {chart.rounds()} rounds"
  >
    for place, yarn in chart.stitches key place {
      <rect
        x="{place % chart.repeat * 10}"
        y="{place / chart.repeat * 10}"
        width="10"
        height="10"
        fill={colorway.color_of(yarn)}
        stroke="gray"
        stroke-width="0.4"
      />
    }
    for round in 0..chart.rounds() {
      <text x="{chart.repeat * 10 + 4}" y="{round * 10 + 7}" font-size="7" fill="currentColor">
        "{chart.rounds() - round}"
      </text>
    }
  </svg>
}
