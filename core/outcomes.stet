// What each gesture has to do, for the claims to use. These are written from the rules, and say
// nothing of how the planners get there.

import ./forms { Form }
import ./gestures { Landing }
import ./layout { Layout, Shelf, Spot, differs_only_at }
import ./pills { Pill }

// The position of the shelf with this name, and of a pill on it, if there is one.
pub spec fn shelf_named(layout: Layout, name: Str) -> Int? {
  layout.shelves.find_where(shelf => shelf.rule.name == name)
}

pub spec fn spot_named(layout: Layout, name: Str, index: Int) -> Spot? {
  shelf = shelf_named(layout, name) else return none
  if 0 <= index < layout.shelves[shelf].pills.size { Spot { shelf, index } } else { none }
}

// Whether the shelf accepts the pill's role, and the pill wouldn't be a duplicate there. The one
// that's being picked up, if any, doesn't count.
pub spec fn suits(layout: Layout, to: Int, pill: Pill, picked_up: Spot?) -> Bool {
  0 <= to < layout.shelves.size
    and layout.shelves[to].rule.accepts.has(pill.form.role())
    and every at, shelf in layout.shelves {
      if at == to or (shelf.rule.is_axis and layout.shelves[to].rule.is_axis) {
        every index, other in shelf.pills {
          other != pill or picked_up == Spot { shelf: at, index }
        }
      }
    }
}

// Whether the pill is new to the shelf, and the others are these, in this order.
pub spec fn gains(others: [Pill], shelf: Shelf, pill: Pill) -> Bool {
  shelf.pills.has(pill) and shelf.pills.filter(other => other != pill) == others
}

// Whether the landing names this shelf, and its pill is at the position that it gives.
pub spec fn is_at(landed: Landing, after: Layout, to: Int) -> Bool {
  after.has_spot(Spot { shelf: to, index: landed.index })
    and after.shelves[to].rule.name == landed.shelf
    and after.shelves[to].pills[landed.index] == landed.pill
}

pub spec fn only_removes(before: Layout, after: Layout, spot: Spot) -> Bool {
  before.has_spot(spot)
    and differs_only_at(before, after, spot.shelf)
    and after.shelves[spot.shelf].pills == before.shelves[spot.shelf].pills.without(spot.index)
}

// The planners lift a pill, and then ask what's left whether it admits one.
pub proof fn suits_once_lifted(before: Layout, rest: Layout, from: Spot, to: Int, pill: Pill) {
  require only_removes(before, rest, from) and 0 <= to < before.shelves.size
  claim rest.admits(to, pill) == suits(before, to, pill, from)
}

pub spec fn can_change_form(layout: Layout, spot: Spot, form: Form) -> Bool {
  layout.has_spot(spot) and any pill in layout.pill_at(spot).variants() {
    pill.form == form and suits(layout, spot.shelf, pill, spot)
  }
}

pub spec fn only_changes_form(
  before: Layout,
  after: Layout,
  spot: Spot,
  form: Form,
  landing: Landing?,
) -> Bool {
  landed = landing else return false
  if not before.has_spot(spot) { return false }
  original = before.pill_at(spot)
  others = before.shelves[spot.shelf].pills.without(spot.index)
  differs_only_at(before, after, spot.shelf)
    and gains(others, after.shelves[spot.shelf], landed.pill)
    and is_at(landed, after, spot.shelf)
    and landed.pill.field == original.field
    and landed.pill.form == form
    and landed.converted_from == if form == original.form { none } else { some(original) }
}
