// A yoke pattern, as it's shown in the pattern book and as a commission keeps it.
import ./chart { Chart }

pub type PatternName = Text
  where not it.is_blank() and it.char_count() <= 40, "Enter a name of up to 40 characters."

pub type Description = Text where it.char_count() <= 200, "Keep the description to 200 characters."

pub data Pattern { key id: Text, name: PatternName, description: Description, chart: Chart }
