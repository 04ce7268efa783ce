// How far a commission has come.

// An Icelandic sweater is knitted from the hem up.
pub table Stage | label: Str {
  body          | "Body"
  sleeves       | "Sleeves"
  yoke          | "Yoke"
  washing       | "Washing"
  finished      | "Finished"
}

pub fn Stage.next(self) -> Stage? { Stage.all.get(Int(self) + 1) }

// Everything can still be changed in the first four.
pub table Status | label: Str {
  needs_knitter  | "Needs a knitter"
  needs_gauge    | "Needs a gauge"
  needs_approval | "Needs approval"
  approved       | "Ready to knit"
  knitting       | "Being knitted"
  finished       | "Finished"
  canceled       | "Canceled"
}

pub fn Status.is_planning(self) -> Bool { Int(self) <= Int(Status.approved) }
pub fn Status.is_over(self) -> Bool { self is :finished | :canceled }

// What changed, and so canceled an approval.
pub type Lapse = gauge | pattern | measurements | knitter
