// Carries an arrangement over to another chart type.

import ./homes { seat, seat_unconverted }
import ./layout { Layout, Placed, same_shelves }
import ./setup { ChartType, are_unambiguous }

// A layout, and the pills that are waiting for a chart type with room for them. Each of those
// remembers the shelf that it was last on.
pub data Arrangement { layout: Layout, set_aside: List<Placed> = [] }

// How an arrangement looks as the named chart type, if there is one.
pub fn Arrangement.as_chart(self, charts: [ChartType], name: Str) -> Arrangement? {
  proved require are_unambiguous(charts) and @layout.follows_one_of(charts)
  claim (result is not none) == any chart in charts { chart.name == name }
  claim if result is some(carried) {
    carried.layout.chart == name and carried.layout.follows_one_of(charts)
  }

  if name == @layout.chart { return self }
  var layout = Layout.empty(try charts.first_where(chart => chart.name == name))

  // What's on show has first choice of the shelves.
  newly_aside = settle(edit layout, @layout.placements())
  still_aside = settle(edit layout, @set_aside)
  shown = layout.placements()
  Arrangement {
    layout,
    set_aside: (newly_aside + still_aside).filter(placed => not shown.has(placed)),
  }
}

// Puts as many of the pills on the shelves as it can, and returns the rest. Each pass is over all
// of them, so that one that fits as it is never loses its place to one that has to be converted.
fn settle(edit layout: Layout, pills: [Placed]) -> List<Placed> {
  claim same_shelves(old layout, layout)

  var moving = List<Placed>(), converting = List<Placed>(), left_over = List<Placed>()
  for placed in pills {
    if not keep_shelf(edit layout, placed) { moving.push(placed) }
  }

  for placed in moving {
    if layout.has_pill(placed.pill) or not seat_unconverted(edit layout, placed.pill) {
      converting.push(placed)
    }
  }

  for placed in converting {
    if layout.has_field(placed.pill.field.name) or not seat(edit layout, placed.pill.variants()) {
      left_over.push(placed)
    }
  }

  left_over
}

// Puts a pill on the shelf with the same name as its old one, if that takes it as it is.
fn keep_shelf(edit layout: Layout, placed: Placed) -> Bool {
  claim same_shelves(old layout, layout)

  shelf = layout.shelves.find_where(other => other.rule.name == placed.shelf) else return false
  if not layout.shelves[shelf].has_room() or not layout.admits(shelf, placed.pill) { return false }
  layout.put(shelf, layout.shelves[shelf].pills.size, placed.pill)
  true
}

// The arrangement after an edit. Once a person adds a field, or takes it off the chart, they've
// said what they want of it, so its pills that were set aside won't come back.
pub fn Arrangement.with_layout(self, layout: Layout) -> Arrangement {
  claim result.layout == layout

  set_aside = @set_aside.filter(placed => {
    layout.has_field(placed.pill.field.name) == @layout.has_field(placed.pill.field.name)
  })

  Arrangement { layout, set_aside }
}
