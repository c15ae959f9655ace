// Fills the shelves that a switch leaves short with their usual fields.

import ./layout { Layout }
import ./pills { Catalog, Pill }
import ./setup { ChartType, SetupError, ShelfRule }

pub fn check_defaults(catalog: Catalog, charts: [ChartType]) fails SetupError {
  for chart in charts {
    for rule in chart.shelves {
      for name in rule.defaults() {
        best = catalog.get(name) else fail :unknown_default(chart.name, rule.name, name)
        if first_that_counts(rule, best) is none {
          fail :default_never_counts(chart.name, rule.name, name)
        }
      }
    }
  }
}

// Gives each short shelf its defaults, in order, for as long as it's short and has room.
pub fn add_defaults(edit layout: Layout, catalog: Catalog) {
  for at in 0..layout.shelves.size {
    rule = layout.shelves[at].rule
    for name in rule.defaults() {
      if layout.shelves[at].lack() == 0 or not layout.shelves[at].has_room() { break }
      pill = first_that_counts(rule, catalog.get(name) else never) else never
      if not layout.has_pill(pill) { layout.put(at, layout.shelves[at].pills.size, pill) }
    }
  }
}

// The pill's field, in the first of its forms that counts on the shelf.
fn first_that_counts(rule: ShelfRule, pill: Pill) -> Pill? {
  variants = pill.variants()
  variants.first_where(variant => rule.needed_roles().has(variant.role()))
}
