// What a customer asks for.
import ./colorway { Colorway }
import ./pattern { Pattern }
import ./sizing { Measurements }

pub type Wearer = Text
  where not it.is_blank() and it.char_count() <= 40, "Say who it's for, in up to 40 characters."

// It has its own copy of the pattern, so that its sizes depend on nothing outside it.
pub data Design { wearer: Wearer, pattern: Pattern, colorway: Colorway, measurements: Measurements }
