// Finding an account by the address that someone types. ADMIN_EMAIL saves an address as it's
// written. But Chromium's email field turns its domain into ASCII, so whoever joins there as
// una@prjónafélag.is is saved as una@xn--prjnaflag-g4a0i.is.
import unicode
import server/members { Members }

// Returns the address to look for, and a second if each spelling has an account.
pub fn spellings(accounts: Members, typed: Str) -> (Text, Text?) {
  written = typed.trim()
  in_ascii = with_ascii_domain(written) else return (written, none)
  as_written = accounts.by_name(written) else return (in_ascii, none)
  has_twin = accounts.by_name(in_ascii) is some(other) and other.id != as_written.id
  (written, if has_twin { in_ascii } else { none })
}

const longest_domain = 253

// smtp's `with_ascii_domain` follows a newer standard than Chromium, so it gives another answer for
// straße.de, and none for a symbol or a character that doesn't show.
fn with_ascii_domain(address: Str) -> Text? {
  (name, some(domain)) = address.cut('@') else return none
  var shown = ""
  for c in domain.chars {
    if not unicode.is_default_ignorable(c) { shown.push_char(c) }
  }

  folded = unicode.nfkc(unicode.fold_full(unicode.nfkc(shown))).replace("。", ".")
  if folded.char_count() > longest_domain { return none }
  "{name}@{folded.split('.').list().map(ascii_label).join(".")}"
}

// This is Punycode, and its numbers are from RFC 3492. The ASCII characters come first, and then
// for each of the others, from the lowest up, a count that says which it is and where it goes.
fn ascii_label(label: Str) -> Text {
  var codes = List<Int>(), encoded = ""
  for c in label.chars {
    codes.push(Int(c))
    if Int(c) < 128 { encoded.push_char(c) }
  }

  plain = encoded.size
  if plain == codes.size { return encoded }
  if plain > 0 { encoded.add("-") }

  var lowest = 128, skipped = 0, bias = 72, placed: Int = plain
  while codes.filter(code => code >= lowest).min() is some(next) {
    skipped += (next - lowest) * (placed + 1)
    for code in codes {
      if code < next { skipped += 1 }
      if code != next { continue }
      encoded.add(digits_of(skipped, bias))
      bias = next_bias(skipped / (if placed == plain { 700 } else { 2 }), placed + 1)
      skipped = 0
      placed += 1
    }

    skipped += 1
    lowest = next + 1
  }

  "xn--{encoded}"
}

fn digits_of(count: Int, bias: Int) -> Text {
  alphabet = "abcdefghijklmnopqrstuvwxyz0123456789"
  var digits = "", rest = count
  loop {
    threshold = (36 * (digits.size + 1) - bias).clamp(1, 26)
    if rest < threshold { return "{digits}{Char(alphabet[rest])}" }
    digits.push(alphabet[threshold + (rest - threshold) % (36 - threshold)])
    rest = (rest - threshold) / (36 - threshold)
  }
}

fn next_bias(damped: Int, placed: Int) -> Int {
  var rest = damped + damped / placed, bias = 0
  while rest > 455 {
    rest /= 35
    bias += 36
  }

  bias + 36 * rest / (rest + 38)
}
