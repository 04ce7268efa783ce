// Finding an account by the address that someone types. ADMIN_EMAIL saves an address as it's
// written. But Chromium's email field turns its domain into ASCII, so whoever joins there as
// una@prjónafélag.is is saved as una@xn--prjnaflag-g4a0i.is.
import unicode
import server/members { Members }
import ./punycode

// Returns the address to look for, and a second if each spelling has an account.
pub fn spellings(accounts: Members, typed: Str) -> (Text, Text?) {
  written = typed.trim()
  in_ascii = with_ascii_domain(written) else return (written, none)
  as_written = accounts.by_name(written) else return (in_ascii, none)
  has_twin = accounts.by_name(in_ascii) is some(other) and other.id != as_written.id
  (written, if has_twin { in_ascii } else { none })
}

const longest_domain = 253

// smtp's `with_ascii_domain` follows a newer standard than Chromium, so it gives another answer for
// straße.de, and none for a symbol or a character that doesn't show.
fn with_ascii_domain(address: Str) -> Text? {
  (name, some(domain)) = address.cut('@') else return none
  var shown = ""
  for c in domain.chars {
    if not unicode.is_default_ignorable(c) { shown.push_char(c) }
  }

  folded = unicode.nfkc(unicode.fold_full(unicode.nfkc(shown))).replace("。", ".")
  if folded.char_count() > longest_domain { return none }
  "{name}@{folded.split('.').list().map(punycode.ascii_label).join(".")}"
}
