// All that a panel remembers of one chart: what's on its shelves, and what's waiting for a place.

import ./layout { Layout, Placed, has_no_repeats, times_listed }
import ./pills { Catalog, Pill }

// A layout, and the pills that are waiting for a chart type with room for them. Each of those
// remembers the shelf that it was last on.
pub type Arrangement {
  pub readonly layout: Layout,
  pub readonly set_aside: List<Placed>,
  // The pills that a switch brought as defaults. After an edit they're the person's own.
  pub readonly defaults: List<Pill>,
}
  claim can_wait(@layout, @set_aside)

Arrangement is Equal

pub fn Arrangement.new(
  take layout: Layout,
  take set_aside: List<Placed> = [],
  take defaults: List<Pill> = [],
) -> Arrangement {
  proved require can_wait(layout, set_aside)

  Arrangement { layout, set_aside, defaults }
}

// Whether no pill waits for a shelf that it's already on, or waits twice for one shelf.
pub spec fn can_wait(layout: Layout, set_aside: [Placed]) -> Bool {
  has_no_repeats(set_aside) and every placed in set_aside { not layout.placements().has(placed) }
}

// Whether the field is on show or set aside.
pub spec fn Arrangement.knows(self, field: Str) -> Bool {
  @layout.has_field(field) or any placed in @set_aside { placed.pill.field.name == field }
}

// Whether the pill, in just this form, is on show or set aside.
pub spec fn Arrangement.has_pill(self, pill: Pill) -> Bool {
  @layout.has_pill(pill) or any placed in @set_aside { placed.pill == pill }
}

// How many shelves the pill is on or is waiting for.
pub spec fn Arrangement.places_of(self, pill: Pill) -> Int {
  @layout.times_shown(pill) + times_listed(@set_aside, pill)
}

// Whether every pill, on show or set aside, is one of the developer's fields.
pub spec fn Arrangement.comes_from(self, catalog: Catalog) -> Bool {
  @layout.comes_from(catalog) and every placed in @set_aside { catalog.describes(placed.pill) }
}
