// What a commission's journal can say.
import ./progress { Lapse, Stage }
import ./sizing { Cm, Gauge }

pub type Message = Text
  where not it.is_blank() and it.char_count() <= 2_000, "Write up to 2,000 characters."

pub type News =
  | ordered
  | redesigned
  | assigned(knitter_id: Text)
  | unassigned
  | gauged(Gauge)
  | approved(around: Cm)
  | approval_taken_back
  | approval_lapsed(Lapse)
  | moved_on(Stage)
  | canceled
  | message(Message)
