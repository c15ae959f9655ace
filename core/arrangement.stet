// All that a panel remembers of one chart: what's on its shelves, and what's waiting for a place.

import ./layout { Layout, Placed, has_no_repeats, lists_each_showing, times_listed }
import ./pills { Catalog, Pill }

// A layout, and the pills that are waiting for a chart type with room for them. Each of those
// remembers the shelf that it was last on.
pub type Arrangement {
  pub readonly layout: Layout,
  pub readonly set_aside: List<Placed>,
  // The pills that a switch brought as defaults. After an edit they're the person's own.
  pub readonly brought: List<Pill>,
}
  // No pill waits for a shelf that it's already on, or waits twice for one shelf.
  claim every placed in @set_aside { not @layout.placements().has(placed) }
  claim has_no_repeats(@set_aside)

Arrangement is Equal

pub fn Arrangement.new(
  take layout: Layout,
  take set_aside: List<Placed> = [],
  take brought: List<Pill> = [],
) -> Arrangement {
  proved require every placed in set_aside { not layout.placements().has(placed) }
  proved require has_no_repeats(set_aside)

  Arrangement { layout, set_aside, brought }
}

// Each place that a pill has, with those on show before those that are waiting.
pub fn Arrangement.places(self) -> List<Placed> {
  claim result == @layout.placements() + @set_aside and @has_just(result)

  proof lists_each_showing(@layout)
  @layout.placements() + @set_aside
}

// Whether these are the places of its pills and its fields, once each.
pub spec fn Arrangement.has_just(self, places: [Placed]) -> Bool {
  has_no_repeats(places)
    and (every pill: Pill {
      @has_pill(pill) == any placed in places { placed.pill == pill }
    })
    and (every field: Text {
      @knows(field) == any placed in places { placed.pill.field.name == field }
    })
    and every pill: Pill { @places_of(pill) == times_listed(places, pill) }
}

// Whether the field is on show or set aside.
pub spec fn Arrangement.knows(self, field: Str) -> Bool {
  @layout.has_field(field) or any placed in @set_aside { placed.pill.field.name == field }
}

// Whether the pill, in just this form, is on show or set aside.
pub spec fn Arrangement.has_pill(self, pill: Pill) -> Bool {
  @layout.has_pill(pill) or any placed in @set_aside { placed.pill == pill }
}

// How many shelves the pill is on or is waiting for.
pub spec fn Arrangement.places_of(self, pill: Pill) -> Int {
  @layout.times_shown(pill) + times_listed(@set_aside, pill)
}

// Whether every pill, on show or set aside, is one of the developer's fields.
pub spec fn Arrangement.comes_from(self, catalog: Catalog) -> Bool {
  @layout.comes_from(catalog) and every placed in @set_aside { catalog.describes(placed.pill) }
}
