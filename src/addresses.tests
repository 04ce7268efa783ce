// Signing in and getting a reset link from the page, with an address that isn't plain ASCII.
import test_tabs { BrowserTab, css, open_tab }
import server/scenarios { anonymous, checkpoint, last_as_reply, wait }
import ./account
import ./main { play_with_admin }
import ./reset

with scenarios, test_tabs

const mismatch = "Those details don't match an account."

// Only a real browser rewrites or refuses an address. Asking about layout moves a test to one.
fn open_in_chromium(address: Str, browser: Str) -> BrowserTab {
  tab = open_tab(address, browser: browser)
  expect not tab.overflows_horizontally(css("html"))
  tab
}

fn sign_in(tab: BrowserTab, typed: Str, password: Str) {
  tab.type("Email", typed)
  tab.type("Password", password)
  tab.click("Sign in")
}

// The codes in the mails that a step causes.
fn codes_after(step: fn()) -> List<Text> {
  since = checkpoint()
  step()
  wait(1m)
  since.outgoing_calls("MAIL")
    .map(mail => Text(last_as_reply([copy mail]).body.lines()[0].cut('#').1 else ""))
}

fn ask_for_links(typed: Str) -> List<Text> {
  tab = open_in_chromium("/forgot-password", "forgetful")
  tab.type("Email", typed)
  codes_after(() => tab.click("Send a link"))
}

// The only account was saved under one address, and its owner types the other.
fn check_way_in(saved: Str, typed: Str) {
  play_with_admin(saved, () => {
    tab = open_in_chromium("/", "owner")
    sign_in(tab, typed, "a-wrong-one")
    expect tab.is_visible(mismatch)
    sign_in(tab, typed, "a-password")
    expect tab.is_visible("Sign out")

    codes = ask_for_links(typed)
    expect codes.size == 1
    anonymous().send(Server.reset.set_password(codes[0], "another-password"))
    anonymous().send(Server.account.sign_in(saved, "another-password"))
  })
}

test "an admin with an Icelandic address can sign in, and get a reset link" {
  set_time_limit(2m)
  address = each("stjori@prjónafélag.is", "stjóri@example.is")
  check_way_in(address, address)
}

test "so can someone whose domain was saved in ASCII, by typing it in Icelandic" {
  set_time_limit(2m)
  check_way_in("una@xn--prjnaflag-g4a0i.is", "una@prjónafélag.is")
}
