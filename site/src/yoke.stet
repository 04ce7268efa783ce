// Drawings of a yoke, stitch by stitch.
import page
import ../../share/chart { Chart, Yarn }
import ../../share/colorway { Colorway }
import ./wedge { Wedge }

// The yoke as it's seen from above, with exactly this many repeats round it.
pub view YokeRing(chart: Chart, colorway: Colorway, repeats: Int, counts_chest: Bool = false) {
  live label = if counts_chest {
    "{repeats} repeats round the chest"
  } else {
    "A yoke of {repeats} repeats"
  }

  <svg class="ring" viewBox="-106 -106 212 212" role="img" aria-label={@label}>
    <circle r="70" fill="none" stroke={colorway.main} stroke-width="70"/>
    <Fan
      chart={chart}
      colorway={colorway}
      repeats={repeats}
      degrees={360.0}
      neck={40.0}
      chest={100.0}
    />
  </svg>
}

// Repeats that lie side by side, and together fill this many degrees.
pub view Fan(chart: Chart, colorway: Colorway, repeats: Int, degrees: F64, neck: F64, chest: F64) {
  var id = page.uuid()
  live wedge = Wedge { degrees: degrees / F64(repeats), neck_radius: neck, chest_radius: chest }

  <defs>
    <g id="repeat-{@id}" stroke="black" stroke-opacity="0.16" stroke-width="0.22">
      for yarn in Yarn.all key yarn {
        <path d={@wedge.path(chart, yarn)} fill={colorway.color_of(yarn)}/>
      }
    </g>
  </defs>
  for place in 0..repeats {
    turn = @wedge.degrees * (F64(place) + 0.5) - degrees / 2.0
    <use href="#repeat-{@id}" transform="rotate({turn})"/>
  }
}

// About how many repeats an adult's sweater has, for a picture that isn't of any one size.
pub fn typical_repeats(chart: Chart) -> Int { 168 / chart.repeat }
