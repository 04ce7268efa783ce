// A length of tape measure, with the chest and the wish marked above it, and the sizes below.
import ../../share/sizing { Cm, Fit, Measurements }
import ./wording { cm }

// The part of the tape that's shown, in millimeters.
data Stretch { from: Int, to: Int }

// It leaves room at each end for the marks' labels.
fn Stretch.around(marks: [Cm]) -> Stretch {
  (least, most) = ((marks.min() else 0).units, (marks.max() else 0).units)
  margin = max(20, (most - least) * 2 / 3)
  Stretch { from: least - margin, to: most + margin }
}

fn Stretch.percent_at(self, millimeters: Int) -> F64 {
  F64(((millimeters - @from) * 1_000) / (@to - @from)) / 10.0
}

pub view Tape(measurements: Measurements, sizes: List<Fit>) {
  live wish = measurements.wish()
  live stretch = Stretch.around(sizes.map(fit => fit.around) + [Cm(measurements.chest), @wish])
  live numbered_every = if @stretch.to - @stretch.from > 500 { 10 } else { 5 }

  // The cards under it give the same figures in words.
  <div class="tape" aria-hidden="true">
    <div class="band">
      for tick in max(0, @stretch.from / 10 + 1)..=@stretch.to / 10 {
        is_numbered = tick % @numbered_every == 0
        <span class="tick" class.long={is_numbered} style.left="{@stretch.percent_at(tick * 10)}%">
          if is_numbered { <span>"{tick}"</span> }
        </span>
      }
    </div>
    <span class="mark over before" style.left="{@stretch.percent_at(measurements.chest.units)}%">
      <span>"Chest " <b>{cm(measurements.chest)}</b></span>
    </span>
    <span class="mark over wish" style.left="{@stretch.percent_at(@wish.units)}%">
      <span>"Wish " <b>{cm(@wish)}</b></span>
    </span>
    for fit in sizes {
      <span
        class="mark under"
        class.before={fit.side is :below}
        style.left="{@stretch.percent_at(fit.around.units)}%"
      >
        <span><b>{cm(fit.around)}</b></span>
      </span>
    }
  </div>
}
