// How figures are written.
import ../../share/sizing { Cm }

pub fn cm(length: Cm) -> Text { "{length.text().without_trailing_zeros()} cm" }

test "a length drops a point that it doesn't need, but no other zeros" {
  expect cm(100) == "100 cm" and cm(96.5) == "96.5 cm" and cm(0) == "0 cm"
}
