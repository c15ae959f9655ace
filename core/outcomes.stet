// What each gesture has to do, for the claims to use. These are written from the rules, and say
// nothing of how the planners get there. Some look like copies of the code that they check, but
// they're kept apart from it so that one slip can't change both.
//
// Each gesture's terms are in a part of their own, and this file has those that they share. The
// terms for needs and for defaults are in needs.stet and defaults.stet.

part outcomes/arrivals, outcomes/drops, outcomes/clicks, outcomes/pill_edits
part outcomes/switches, outcomes/forgetting

import ./arrangement { Arrangement }
import ./defaults { is_done_with_defaults, is_needed_default, only_gains_defaults }
import ./forms { Form }
import ./gestures { Action, Aim, Landing, Outcome, Source, Target }
import ./homes { is_open }
import ./layout { Layout, Placed, Shelf, Spot, differs_only_at, same_shelves }
import ./needs { missing_on, missing_with, share_no_pill, total_missing }
import ./pills { Catalog, Pill }

// The position of the shelf with this name, and of a pill on it, if there is one.
pub spec fn shelf_named(layout: Layout, name: Str) -> Int? {
  layout.shelves.find_where(shelf => shelf.rule.name == name)
}

pub spec fn spot_named(layout: Layout, name: Str, index: Int) -> Spot? {
  shelf = shelf_named(layout, name) else return none
  if 0 <= index < layout.shelves[shelf].pills.size { Spot { shelf, index } } else { none }
}

// Whether the shelf accepts the pill's role, and the pill wouldn't be a duplicate there. The one
// that's being picked up, if any, doesn't count.
pub spec fn suits(layout: Layout, to: Int, pill: Pill, picked_up: Spot?) -> Bool {
  0 <= to < layout.shelves.size
    and layout.shelves[to].rule.accepts.has(pill.form.role())
    and every at, shelf in layout.shelves {
      if at == to or (shelf.rule.is_axis and layout.shelves[to].rule.is_axis) {
        every index, other in shelf.pills {
          other != pill or picked_up == Spot { shelf: at, index }
        }
      }
    }
}

// Whether the pill is new to the shelf, and the others are these, in this order.
pub spec fn gains(others: [Pill], shelf: Shelf, pill: Pill) -> Bool {
  shelf.pills.has(pill) and shelf.pills.filter(other => other != pill) == others
}

// Whether the landing names this shelf, and its pill is at the position that it gives.
pub spec fn is_at(landed: Landing, after: Layout, to: Int) -> Bool {
  after.has_spot(Spot { shelf: to, index: landed.index })
    and after.shelves[to].rule.name == landed.shelf
    and after.shelves[to].pills[landed.index] == landed.pill
}

// The place that a target means, if there is one. A drop on the shelf itself means its end.
internal spec fn aim_named(layout: Layout, target: Target) -> Aim? {
  match target {
    :shelf(name) => {
      shelf = shelf_named(layout, name) else return none
      Aim { shelf, index: layout.shelves[shelf].pills.size }
    }
    :gap(name, index) => {
      shelf = shelf_named(layout, name) else return none
      if layout.has_gap(shelf, index) { Aim { shelf, index } } else { none }
    }
    :pill(name, index) => {
      spot = spot_named(layout, name, index) else return none
      Aim { shelf: spot.shelf, index, is_on_pill: true }
    }
  }
}

// Whether a hierarchy has a say in where the pill goes among these.
pub spec fn is_ordered_among(pill: Pill, others: [Pill]) -> Bool {
  any other in others { pill.is_coarser_than(other) or other.is_coarser_than(pill) }
}

// Whether the landing is of the original's field, and names the original just if its role changed.
pub spec fn comes_of(landed: Landing, original: Pill) -> Bool {
  landed.pill.is_variant_of(original)
    and landed.converted_from
      == if landed.pill.form.role() == original.form.role() { none } else { some(original) }
}

// Whether the shelf accepts the pill's field in any of its forms.
pub spec fn has_role_for(shelf: Shelf, pill: Pill) -> Bool {
  any form in pill.field.allowed_forms() { shelf.rule.accepts.has(form.role()) }
}

// Whether a hierarchy fixes the order of some two of these.
pub spec fn has_levels(pills: [Pill]) -> Bool {
  any pill in pills { is_ordered_among(pill, pills) }
}
