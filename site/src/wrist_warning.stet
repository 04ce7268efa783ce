// Notices a wrist and an upper arm that may have been swapped, as they're typed.
import editing { Draft }
import unicode
import ../../share/sizing { Cm, Tailoring }

// Whatever the order would save is what's compared.
pub fn wrist_warning(draft: Draft<Tailoring?>) -> Text? {
  wrist: Cm = draft.wrist.value() else try without_limits(draft.wrist.text())
  upper_arm: Cm = draft.upper_arm.value() else try without_limits(draft.upper_arm.text())
  if wrist <= upper_arm { return none }
  "This is wider than the upper arm. Have the two been swapped?"
}

// A swap can also put a figure outside its field's limits, and a draft then only gives its text.
fn without_limits(typed: Str) -> Cm? {
  var unlimited = Draft<Cm>.blank()
  editing.enter(edit unlimited, respelled(typed))
  unlimited.value()
}

// A field does this to what's typed before it reads a number, but `editing.enter` doesn't.
// src/wrist_warning.tests checks that the two agree.
fn respelled(typed: Str) -> Text {
  var plain = ""
  for c in typed.chars {
    match c {
      '\u{200e}' | '\u{200f}' | '\u{61c}' => {}  // marks of direction
      '\u{feff}' => plain.add(" ")
      '．' | '٫' => plain.add(".")
      else => if unicode.digit_value(c) is some(digit) {
        plain.add("{digit}")
      } else {
        plain.push_char(c)
      }
    }
  }

  unicode.trim(plain)
}
