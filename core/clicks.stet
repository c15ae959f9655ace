// Works out what double-clicking a field would do.

import ./drops { loses_only_homeless, plan_arrival }
import ./gestures { Aim, Landing, Plan, landing }
import ./homes { best_opening }
import ./layout { Layout, Shelf, differs_only_at, same_shelves }
import ./needs { missing_on, missing_with }
import ./outcomes { clicks_as_said, has_role_for, shelf_named }
import ./pills { Catalog, Pill }
import ./refusals { Refusal }

// Whether some shelf has room for the field in one of its forms, and that form isn't already there
// or on a rival axis. This is written from the rules alone, as a check on the code.
pub spec fn has_free_shelf(layout: Layout, best: Pill) -> Bool {
  any shelf in layout.shelves {
    (if shelf.rule.capacity is some(capacity) { shelf.pills.size < capacity })
      and any pill in best.variants() {
        shelf.rule.accepts.has(pill.form.role())
          and not shelf.pills.has(pill)
          and every other in layout.shelves {
            not (shelf.rule.is_axis and other.rule.is_axis and other.pills.has(pill))
          }
      }
  }
}

// With no free shelf, a field can still push a pill out, unless it's already on show.
pub spec fn can_click(layout: Layout, best: Pill) -> Bool {
  has_free_shelf(layout, best)
    or (not layout.has_field(best.field.name)
      and any shelf in layout.shelves { has_role_for(shelf, best) })
}

// Whether one shelf gained one pill of the field, and all else stayed in its place and its order.
pub spec fn only_adds(before: Layout, after: Layout, best: Pill) -> Bool {
  any at in 0..before.shelves.size {
    differs_only_at(before, after, at) and any pill in after.shelves[at].pills {
      pill.field == best.field
        and after.shelves[at].pills.filter(other => other != pill) == before.shelves[at].pills
    }
  }
}

// Whether the pill is in another role than its field's best form, as Count of product is.
spec fn is_out_of_role(pill: Pill) -> Bool {
  pill.field.allowed_forms().first() is some(best) and best.role() != pill.form.role()
}

// Whether the first pill should be pushed out rather than the second, whatever their shelves.
spec fn goes_sooner(first: Pill, second: Pill, arriving: Pill) -> Bool {
  if is_out_of_role(first) != is_out_of_role(second) { return is_out_of_role(first) }
  first.form.role() == arriving.form.role() and second.form.role() != arriving.form.role()
}

// How many more pills the chart would be missing with this one in place of the shelf's last.
spec fn more_missing(shelf: Shelf, arriving: Pill) -> Int {
  require not shelf.pills.is_empty()

  missing_with(shelf.rule, shelf.pills.with_item_at(shelf.pills.size - 1, arriving))
    - missing_on(shelf)
}

// Of the shelves that accept the pill and would leave the fewest missing, whether this is the first
// whose last pill goes soonest.
spec fn gives_way_first(layout: Layout, to: Int, arriving: Pill) -> Bool {
  if not (0 <= to < layout.shelves.size and layout.shelves[to].accepts(arriving)) { return false }
  displaced = layout.shelves[to].pills.last() else return false
  harm = more_missing(layout.shelves[to], arriving)
  every at, shelf in layout.shelves {
    if shelf.accepts(arriving) and shelf.pills.last() is some(spared) {
      if harm != more_missing(shelf, arriving) {
        harm < more_missing(shelf, arriving)
      } else if at < to {
        goes_sooner(displaced, spared, arriving)
      } else {
        not goes_sooner(spared, displaced, arriving)
      }
    }
  }
}

// Whether the field came in its best form that any shelf accepts, and took the shelf that gives
// way first.
pub spec fn displaces_as_said(before: Layout, best: Pill, landed: Landing) -> Bool {
  to = shelf_named(before, landed.shelf) else return false
  gives_way_first(before, to, landed.pill)
    and landed.pill
      == best.variants().first_where(pill => before.shelves.any(shelf => shelf.accepts(pill)))
}

// Whether a pill in its field's own role is gone for the sake of one in another role, though the
// newcomer could have replaced its like. That's how a pie chart would lose its slices to a measure.
// It isn't needless if it leaves fewer pills missing.
pub spec fn loses_role_needlessly(before: Layout, after: Layout, arriving: Pill) -> Bool {
  role = arriving.form.role()
  (any shelf in before.shelves {
    shelf.pills.last() is some(last) and last.form.role() == role
  })
    and any pill: Pill {
      before.has_pill(pill)
        and not after.has_pill(pill)
        and pill.form.role() != role
        and not is_out_of_role(pill)
        and every shelf in before.shelves {
          if shelf.pills.last() == pill { more_missing(shelf, arriving) >= 0 }
        }
    }
}

pub fn plan_double_click(catalog: Catalog, layout: Layout, defaults: [Pill], name: Str) -> Plan
    fails Refusal {
  claim if catalog.get(name) is some(best) and has_free_shelf(layout, best) {
    succeeds and only_adds(layout, result.layout, best)
  }

  claim if succeeds and catalog.get(name) is some(best) and not has_free_shelf(layout, best) {
    result.landing is some(landed)
      and displaces_as_said(layout, best, landed)
      and not loses_role_needlessly(layout, result.layout, landed.pill)
  }

  claim if succeeds { same_shelves(layout, result.layout) }
  claim if succeeds {
    loses_only_homeless(layout, defaults, result.layout, result.landing)
  }

  claim if succeeds {
    catalog.get(name) is some(best)
      and clicks_as_said(layout, defaults, result.layout, best, result.action, result.landing)
  }

  claim if succeeds { result.action is :insert | :replace }
  claim if succeeds and layout.comes_from(catalog) { result.layout.comes_from(catalog) }
  claim succeeds == (catalog.get(name) is some(best) and can_click(layout, best))

  best = catalog.get(name) else fail :unknown_field(name)
  variants = best.variants()
  if best_opening(layout, variants) is some(opening) {
    var next = layout
    next.put(opening.shelf, next.shelves[opening.shelf].pills.size, opening.pill)
    return Plan {
      action: :insert,
      landing: landing(next, opening.shelf, opening.pill, best),
      layout: next,
    }
  }

  // Nothing is pushed out for a field that's already on show.
  placements = layout.placements()
  if placements.first_where(placed => placed.pill.field.name == name) is some(placed) {
    fail :already_there(placed.pill, placed.shelf)
  }

  prove not layout.has_field(name)
  pill = variants.first_where(variant => layout.shelves.any(shelf => shelf.accepts(variant)))
    else fail :no_suitable_shelf(best, layout.chart)
  prove not layout.has_pill(pill)
  prove every at, shelf in layout.shelves {
    if shelf.accepts(pill) { layout.admits(at, pill) and not shelf.has_room() }
  }

  shelf = cheapest_shelf(layout, pill)
  end = Aim { shelf, index: layout.shelves[shelf].pills.size }
  plan = plan_arrival(layout, defaults, pill, best, end, vacated: none)
  prove every other: Pill {
    if layout.has_pill(other) {
      plan.layout.has_pill(other) or layout.shelves[shelf].pills.last() == other
    }
  }

  proof loses_no_role(layout, plan.layout, shelf, pill)
  prove catalog.describes(pill)
  prove if layout.comes_from(catalog) { plan.layout.comes_from(catalog) }
  plan
}

proof fn loses_no_role(before: Layout, after: Layout, to: Int, arriving: Pill) {
  require gives_way_first(before, to, arriving)
  require every other: Pill {
    if before.has_pill(other) {
      after.has_pill(other) or before.shelves[to].pills.last() == other
    }
  }

  claim not loses_role_needlessly(before, after, arriving)
}

// Of the shelves that accept the pill, which are all full, the one that it should go to.
fn cheapest_shelf(layout: Layout, pill: Pill) -> Int {
  proved require any shelf in layout.shelves { shelf.accepts(pill) }
  proved require every shelf in layout.shelves { not (shelf.accepts(pill) and shelf.has_room()) }
  claim gives_way_first(layout, result, pill)

  costs = layout.shelves.map(shelf => cost_of_displacing(shelf, pill))
  costs.find_min_by(cost => cost) else never
}

// Lower is better. The shelf has to accept the arriving pill. Then its last pill is missed least if
// replacing it leaves the fewest pills missing, then if it's out of its field's best role, and
// after that if the arriving one takes over its role.
fn cost_of_displacing(shelf: Shelf, arriving: Pill) -> (Bool, Int, Bool, Bool) {
  proved require not (shelf.accepts(arriving) and shelf.has_room())

  if not shelf.accepts(arriving) { return (true, 0, true, true) }
  last = shelf.pills.last() else never
  best_form = last.field.allowed_forms().first() else never
  added_lack = shelf.added_lack(shelf.pills.size - 1, arriving)
  (false, added_lack, last.role() == best_form.role(), last.role() != arriving.role())
}
