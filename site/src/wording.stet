// How figures and causes are written.
import ../../share/progress { Lapse }
import ../../share/sizing { Cm, Fit, Gauge, Measurements }

pub fn cm(length: Cm) -> Text { "{length.text().without_trailing_zeros()} cm" }

pub fn either(sizes: [Fit]) -> Text {
  "{sizes.map(fit => fit.around.text().without_trailing_zeros()).join(" or ")} cm"
}

pub fn gauge(stitches: Gauge) -> Text {
  "{stitches.text().without_trailing_zeros()} stitches to 10 cm"
}

pub fn difference(fit: Fit, measurements: Measurements) -> Text {
  gap = fit.difference(measurements).abs()
  amount = if gap == 0 { "Less than 0.1 cm" } else { cm(gap) }
  match fit.side {
    :below => "{amount} under the wish"
    :exact => "Exactly the wish"
    :above => "{amount} over the wish"
  }
}

pub table cause(lapse: Lapse) -> Str {
  :gauge        => "the gauge changed"
  :pattern      => "the pattern changed"
  :measurements => "the measurements changed"
  :knitter      => "the knitter changed"
}

test "a size that only rounds to the wish isn't called exact" {
  wanted = Measurements { chest: 94.2, looseness: 8 }
  expect sizing.offered(wanted, 18, 8).map(fit => difference(fit, wanted))
    == ["4.4 cm under the wish", "Less than 0.1 cm over the wish"]
}

test "a length drops a point that it doesn't need, but no other zeros" {
  expect cm(100) == "100 cm" and cm(96.5) == "96.5 cm" and cm(0) == "0 cm"
}
