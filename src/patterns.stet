// The pattern book, which everyone who is signed in may read, and staff may add to.
import calls
import unicode
import server/backend { Staff, Tx, User }
import server/rules
import ../share/chart { Chart }
import ../share/pattern { Description, Pattern, PatternName }
import ./house_patterns
import ./state { database, PatternRow, State }

// Patterns are never removed, so this only does anything on a server's first start.
pub fn fill_empty_book() {
  if database.state().patterns.size() > 0 { return }
  database.change(rules.no_caller(), (db, _) => {
    if db.patterns.size() > 0 { return }
    for pattern in house_patterns.all() { db.patterns.put(pattern.id, PatternRow { pattern }) }
  })
}

export query on_offer(_user: User, db: State) -> List<Pattern> { listed(db, is_retired: false) }

export query retired(_staff: Staff, db: State) -> List<Pattern> { listed(db, is_retired: true) }

// From the narrowest repeat to the widest.
fn listed(db: State, is_retired: Bool) -> List<Pattern> {
  rows = db.patterns.all().values().filter(row => row.is_retired == is_retired)
  rows.map(row => copy row.pattern).sorted_by(pattern => pattern.chart.repeat)
}

export query chart_to_begin_from(_staff: Staff, db: State, copy_of: Text?) -> Chart {
  id = copy_of else return Chart.blank(8, 24)
  db.patterns.get(id)?.pattern.chart else fail calls.not_found()
}

export mutation add(
  _staff: Staff,
  edit db: State,
  edit tx: Tx,
  chart: Chart,
  name: PatternName,
  description: Description,
) {
  if chart.stitches.all(yarn => yarn is :main) { fail calls.invalid("Paint some stitches first.") }
  if key_of(name).is_empty() {
    fail calls.invalid("Enter a name that can be seen.", field: "name")
  }

  check_name_is_free(db, name)
  id = tx.new_id()
  db.patterns.insert(id, PatternRow { pattern: Pattern { id, name, description, chart } })
}

export mutation set_retired(_staff: Staff, edit db: State, id: Text, is_retired: Bool) {
  row = db.patterns.get(id) else fail calls.not_found()
  if row.is_retired and not is_retired { check_name_is_free(db, row.pattern.name) }
  db.patterns.put(id, PatternRow { ..row, is_retired })
}

// A retired pattern's name is free, so that a corrected copy can have it.
fn check_name_is_free(db: State, name: Str) {
  key = key_of(name)
  if listed(db, is_retired: false).any(other => key_of(other.name) == key) {
    fail calls.invalid("Another pattern on offer has that name.", field: "name")
  }
}

// Names have the same key if they differ only in case, or in characters that don't show. A page
// draws a run of spaces as one.
fn key_of(name: Str) -> Text {
  var shown = ""
  for character in name.chars {
    if character.is_space() or character == empty_braille_cell {
      shown.push(' ')
    } else if not is_invisible(character) {
      shown.push_char(character)
    }
  }

  unicode.name_key(unicode.words(shown).join(" "))
}

const empty_braille_cell = '\u{2800}'
const object_placeholder = '\u{fffc}'

fn is_invisible(character: Char) -> Bool {
  unicode.is_default_ignorable(character)
    or unicode.category(character) is :control | :format
    or character == object_placeholder
}
