// Finding an account by the address that someone types. Most browsers save an address as it's
// written, and so does ADMIN_EMAIL. But Chromium's email field turns its domain into ASCII, so
// whoever joins there as una@prjónafélag.is is saved as una@xn--prjnaflag-g4a0i.is.
import charset
import server/members { Members }

// Returns the address to look for, and a second if each spelling has an account.
pub fn spellings(accounts: Members, typed: Str) -> (Text, Text?) {
  written = typed.trim()
  in_ascii = with_ascii_domain(written) else return (written, none)
  as_written = accounts.by_name(written) else return (in_ascii, none)
  has_twin = accounts.by_name(in_ascii) is some(other) and other.id != as_written.id
  (written, if has_twin { in_ascii } else { none })
}

fn with_ascii_domain(address: Str) -> Text? {
  (name, domain) = address.cut('@')
  var older = Text(try domain)
  for (letter, spelling) in older_spellings { older = older.replace(letter, spelling) }
  if charset.url_host_to_ascii(older) is :ascii(host) { "{name}@{host}" } else { none }
}

// Chromium's email field follows the older standard for domains, which differs in just these.
const older_spellings: [(Str, Str)] = [
  ("ß", "ss"),
  ("ẞ", "ss"),
  ("ς", "σ"),
  ("\u{200c}", ""),
  ("\u{200d}", ""),
]
