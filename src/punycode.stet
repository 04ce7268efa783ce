// Punycode, which spells a part of a domain in ASCII, as prjónafélag is xn--prjnaflag-g4a0i. Its
// numbers are from RFC 3492. addresses.stet says why this isn't left to smtp, and addresses.tests
// compares it with that and with Chromium.

// The ASCII characters come first, and then for each of the others, from the lowest up, a count
// that says which it is and where it goes. A label that's all ASCII stays as it is.
pub fn ascii_label(label: Str) -> Text {
  var codes = List<Int>(), encoded = ""
  for c in label.chars {
    codes.push(Int(c))
    if Int(c) < 128 { encoded.push_char(c) }
  }

  plain = encoded.size
  if plain == codes.size { return encoded }
  if plain > 0 { encoded.add("-") }

  var lowest = 128, skipped = 0, bias = 72, placed: Int = plain
  while codes.filter(code => code >= lowest).min() is some(next) {
    skipped += (next - lowest) * (placed + 1)
    for code in codes {
      if code < next { skipped += 1 }
      if code != next { continue }
      encoded.add(digits_of(skipped, bias))
      bias = next_bias(skipped / (if placed == plain { 700 } else { 2 }), placed + 1)
      skipped = 0
      placed += 1
    }

    skipped += 1
    lowest = next + 1
  }

  "xn--{encoded}"
}

fn digits_of(count: Int, bias: Int) -> Text {
  alphabet = "abcdefghijklmnopqrstuvwxyz0123456789"
  var digits = "", rest = count
  loop {
    threshold = (36 * (digits.size + 1) - bias).clamp(1, 26)
    if rest < threshold { return "{digits}{Char(alphabet[rest])}" }
    digits.push(alphabet[threshold + (rest - threshold) % (36 - threshold)])
    rest = (rest - threshold) / (36 - threshold)
  }
}

fn next_bias(damped: Int, placed: Int) -> Int {
  var rest = damped + damped / placed, bias = 0
  while rest > 455 {
    rest /= 35
    bias += 36
  }

  bias + 36 * rest / (rest + 38)
}
