// Signing in and getting a reset link from the page, with an address that isn't plain ASCII.
import smtp
import test_tabs { BrowserTab, css, open_tab }
import server/scenarios { anonymous }
import ./account { signed_in }
import ./mailbag { Mail, mail_after }
import ./main { play, play_with_admin }
import ./reset
import ./people

with scenarios, test_tabs

const mismatch = "Those details don't match an account."

// Asking about layout moves a test from the simulated browser to Chromium.
fn move_to_chromium() { expect not open_tab("/").overflows_horizontally(css("html")) }

fn sign_in(tab: BrowserTab, typed: Str, password: Str) {
  tab.type("Email", typed)
  tab.type("Password", password)
  tab.click("Sign in")
}

fn ask_for_links(typed: Str) -> List<Mail> {
  tab = open_tab("/forgot-password", browser: "forgetful")
  tab.type("Email", typed)
  sent = mail_after(() => tab.click("Send a link"))
  tab.close()
  sent.all
}

// The account was saved under one address, and its owner types the other.
fn check_way_in(saved: Str, typed: Str) {
  tab = open_tab("/", browser: "owner")
  sign_in(tab, typed, "a-wrong-one")
  expect tab.is_visible(mismatch)
  sign_in(tab, typed, "a-password")
  expect tab.is_visible("Sign out")

  links = ask_for_links(typed)
  expect links.size == 1
  anonymous().send(Server.reset.set_password(links[0].code(), "another-password"))
  anonymous().send(Server.account.sign_in(saved, "another-password"))
}

test "an Icelandic address signs in and gets a reset link, even if its domain was saved in ASCII" {
  set_time_limit(2m)
  (saved, typed) = each(
    ("stjori@prjónafélag.is", "stjori@prjónafélag.is"),
    ("stjóri@example.is", "stjóri@example.is"),
    ("una@xn--prjnaflag-g4a0i.is", "una@prjónafélag.is"),
  )

  play_with_admin(saved, () => {
    move_to_chromium()
    check_way_in(saved, typed)
  })
}

// Each is a way in which a browser's email field might rewrite a domain, or refuse it.
const domains: [Str] = [
  "example.is",
  "prjónafélag.is",
  "PRJÓNAFÉLAG.IS",
  "xn--prjnaflag-g4a0i.is",
  "prjo\u{301}nafe\u{301}lag.is",
  "þæð.öx.is",
  "straße.de",
  "λόγος.gr",
  "☃.ws",
  "ｅxample.is",
]

test "whatever address an account was given, typing it signs in and gets a reset link" {
  set_time_limit(5m)
  address = "{each("stjori", "Stjóri")}@{domains[each(0..domains.size)]}"
  play_with_admin(address, () => check_way_in(address, address))
}

// The invitation's field is the browser's own, so this has Chromium say how each is saved.
test "whatever Chromium made of an address, typing the same again signs in and gets a reset link" {
  set_time_limit(5m)
  pasted: [Str] = [
    "prjónafélag。is",
    "prjóna\u{ad}félag.is",
    "prjóna\u{200d}félag.is ",
    "STRAẞE.de",
  ]
  play(() => {
    move_to_chromium()
    (office, tab) = (signed_in("admin").open_tab("/people"), open_tab("/", browser: "una"))
    for number, domain in domains + pasted {
      typed = "una{number}@{domain}"
      office.click("Invite someone")
      office.type("Their name", "Una")
      office.type("Their email", typed)
      sent = mail_after(() => office.click("Invite"))
      anonymous().send(Server.reset.set_password(sent.all[0].code(), "a-password"))

      sign_in(tab, typed, "a-password")
      tab.click("Sign out")
      expect ask_for_links(typed).size == 1
    }
  })
}

// An admin who couldn't sign in may have joined, which saved the same address in ASCII.
test "if each spelling has an account, the password says which, and each gets a reset link" {
  set_time_limit(2m)
  (typed, in_ascii) = ("stjori@prjónafélag.is", "stjori@xn--prjnaflag-g4a0i.is")
  (password, name) = each(("a-password", "Admin"), ("twins-password", "Twin"))
  play_with_admin(typed, () => {
    admin =
      anonymous().with_login(anonymous().post_call(Server.account.sign_in(typed, "a-password")))
    sent = mail_after(() => admin.send(Server.people.invite("Twin", in_ascii, :customer)))
    anonymous().send(Server.reset.set_password(sent.all[0].code(), "twins-password"))

    tab = open_tab("/", browser: "owner")
    sign_in(tab, typed, "a-wrong-one")
    expect tab.is_visible(mismatch)
    sign_in(tab, typed, password)
    expect tab.has_text(css(".account-link"), name)
    expect ask_for_links(typed).size == 2
  })
}

test "a disabled account doesn't shut out the one with the other spelling, or get in through it" {
  (typed, in_ascii) = ("una@prjónafélag.is", "una@xn--prjnaflag-g4a0i.is")
  play(() => {
    admin = signed_in("admin")
    for address in [typed, in_ascii] {
      sent = mail_after(() => admin.send(Server.people.invite(address, address, :customer)))
      anonymous().send(Server.reset.set_password(sent.all[0].code(), "a-password"))
    }

    signing_in = Server.account.sign_in(typed, "a-password")
    for address in [typed, in_ascii] {
      una = anonymous().with_login(anonymous().post_call(signing_in))
      expect una.send(Server.account.my_name()) == address
      listed = admin.send(Server.people.list()).filter(it => it.email == address)
      admin.send(Server.people.set_disabled(listed[0].id, true))
    }

    expect anonymous().send(signing_in) fails e and e.message == "That account has been disabled."
  })
}

test "a domain is spelled in ASCII just as the smtp library does it, wherever their standards agree" (
  choices: List<u8>,
) {
  letters: [Str] = ["a", "z", "7", "á", "ð", "þ", "æ", "ö", "λ", "ж", "毛", "糸", "𠮷"]
  label = choices[..min(choices.size, 12)].map(n => letters[Int(n) % letters.size]).join("")
  address = "una@a{label}.{label}ö.is"
  expect with_ascii_domain(address)
    == smtp.Address.parse_international(address)?.with_ascii_domain().as_str()
}
