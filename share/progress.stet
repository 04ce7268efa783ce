// How far a commission has come.

// An Icelandic sweater is knitted from the hem up.
pub table Stage | label: Str {
  body          | "Body"
  sleeves       | "Sleeves"
  yoke          | "Yoke"
  washing       | "Washing"
  finished      | "Finished"
}

pub fn Stage.next(self) -> Stage? { Stage.all.get(Int(self) + 1) }

// Everything can still be changed in the first four.
pub table Status | label: Str {
  needs_knitter  | "Needs a knitter"
  needs_gauge    | "Needs a gauge"
  needs_approval | "Needs approval"
  approved       | "Ready to knit"
  knitting       | "Being knitted"
  finished       | "Finished"
  canceled       | "Canceled"
}

pub fn Status.is_planning(self) -> Bool { Int(self) <= Int(Status.approved) }
pub fn Status.is_over(self) -> Bool { self is :finished | :canceled }

// The status that a screen shows. Until it's started, a commission whose knitter is disabled needs
// another, though she stays its knitter in what's saved.
pub fn Status.shown(self, is_stalled: Bool) -> Status {
  if is_stalled and @is_planning() { :needs_knitter } else { self }
}

// What changed, and so canceled an approval.
pub type Lapse = gauge | pattern | measurements | knitter
