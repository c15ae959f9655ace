// Fills the shelves that a switch leaves short with their usual fields.

import ./pills { Catalog, Pill }
import ./setup { ChartType, SetupError, ShelfRule }

pub fn check_defaults(catalog: Catalog, charts: [ChartType]) fails SetupError {
  for chart in charts {
    for rule in chart.shelves {
      for name in rule.defaults() {
        best = catalog.get(name) else fail :unknown_default(chart.name, rule.name, name)
        if first_that_counts(rule, best) is none {
          fail :default_never_counts(chart.name, rule.name, name)
        }
      }
    }
  }
}

// The pill's field, in the first of its forms that counts on the shelf.
fn first_that_counts(rule: ShelfRule, pill: Pill) -> Pill? {
  variants = pill.variants()
  variants.first_where(variant => rule.needed_roles().has(variant.role()))
}
