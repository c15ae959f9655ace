// Works out what double-clicking a field would do.

import ./arrangement { Arrangement }
import ./drops { plan_arrival }
import ./gestures { Aim, Outcome, Plan, landing }
import ./homes { best_opening }
import ./layout { Layout, Shelf, same_shelves }
import ./outcomes {
  can_click, clicks_as_said, displaces_as_said, gives_way_first, has_free_shelf,
  loses_only_homeless, only_adds,
}
import ./pills { Catalog, Pill }
import ./refusals { Refusal }

pub fn plan_double_click(catalog: Catalog, shown: Arrangement, name: Str) -> Plan fails Refusal {
  claim succeeds == (catalog.get(name) is some(best) and can_click(shown.layout, best))
  claim if succeeds {
    catalog.get(name) is some(best) and clicks_as_said(shown, best, result)
  }

  claim if catalog.get(name) is some(best) and has_free_shelf(shown.layout, best) {
    succeeds and only_adds(shown.layout, result.layout, best)
  }

  claim if succeeds and catalog.get(name) is some(best) and not has_free_shelf(shown.layout, best) {
    result.landing is some(landed) and displaces_as_said(shown.layout, best, landed)
  }

  claim if succeeds { loses_only_homeless(shown, result) }
  claim if succeeds { same_shelves(shown.layout, result.layout) }
  claim if succeeds and shown.layout.comes_from(catalog) { result.layout.comes_from(catalog) }

  layout = shown.layout
  best = catalog.get(name) else fail :unknown_field(name)
  variants = best.variants()
  if best_opening(layout, variants) is some(opening) {
    var next = layout
    next.put(opening.shelf, next.shelves[opening.shelf].pills.size, opening.pill)
    return Outcome {
      action: :insert,
      landing: landing(next, opening.shelf, opening.pill, best),
      layout: next,
    }
  }

  // Nothing is pushed out for a field that's already on show.
  placements = layout.placements()
  if placements.first_where(placed => placed.pill.field.name == name) is some(placed) {
    fail :already_there(placed.pill, placed.shelf)
  }

  prove not layout.has_field(name)
  pill = variants.first_where(variant => layout.shelves.any(shelf => shelf.accepts(variant)))
    else fail :no_suitable_shelf(best, layout.chart)
  prove not layout.has_pill(pill)
  prove every at, shelf in layout.shelves {
    if shelf.accepts(pill) { layout.admits(at, pill) and not shelf.has_room() }
  }

  shelf = cheapest_shelf(layout, pill)
  end = Aim { shelf, index: layout.shelves[shelf].pills.size }
  plan = plan_arrival(shown, pill, best, end, vacated: none)
  prove catalog.describes(pill)
  prove if layout.comes_from(catalog) { plan.layout.comes_from(catalog) }
  plan
}

// Of the shelves that accept the pill, which are all full, the one that it should go to.
fn cheapest_shelf(layout: Layout, pill: Pill) -> Int {
  proved require any shelf in layout.shelves { shelf.accepts(pill) }
  proved require every shelf in layout.shelves { not (shelf.accepts(pill) and shelf.has_room()) }
  claim gives_way_first(layout, result, pill)

  costs = layout.shelves.map(shelf => cost_of_displacing(shelf, pill))
  costs.find_min_by(cost => cost) else never
}

// Lower is better. The shelf has to accept the arriving pill. Then its last pill is missed least if
// replacing it leaves the fewest pills missing, then if it's out of its field's best role, and
// after that if the arriving one takes over its role.
fn cost_of_displacing(shelf: Shelf, arriving: Pill) -> (Bool, Int, Bool, Bool) {
  proved require not (shelf.accepts(arriving) and shelf.has_room())

  if not shelf.accepts(arriving) { return (true, 0, true, true) }
  last = shelf.pills.last() else never
  best_form = last.field.allowed_forms().first() else never
  added_lack = shelf.added_lack(shelf.pills.size - 1, arriving)
  (false, added_lack, last.role() == best_form.role(), last.role() != arriving.role())
}
