// The pattern book, which everyone who is signed in may read.
import server/backend { User }
import server/rules
import ../share/pattern { Pattern }
import ./house_patterns
import ./state { database, PatternRow, State }

// Patterns are never removed, so this only does anything on a server's first start.
pub fn fill_empty_book() {
  if database.state().patterns.size() > 0 { return }
  database.change(rules.no_caller(), (db, _) => {
    if db.patterns.size() > 0 { return }
    for pattern in house_patterns.all() { db.patterns.put(pattern.id, PatternRow { pattern }) }
  })
}

// The patterns that can be chosen, from the narrowest repeat to the widest.
export query on_offer(_user: User, db: State) -> List<Pattern> {
  offered =
    db.patterns.all().values().filter(row => not row.is_retired).map(row => copy row.pattern)
  offered.sorted_by(pattern => pattern.chart.repeat)
}
