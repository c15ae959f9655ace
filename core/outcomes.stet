// What each gesture has to do, for the claims to use. These are written from the rules, and say
// nothing of how the planners get there.

import ./forms { Form }
import ./gestures { Action, Aim, Landing, Source, Target }
import ./layout { Layout, Shelf, Spot, differs_only_at, same_shelves }
import ./needs { missing_on }
import ./pills { Catalog, Pill }

// The position of the shelf with this name, and of a pill on it, if there is one.
pub spec fn shelf_named(layout: Layout, name: Str) -> Int? {
  layout.shelves.find_where(shelf => shelf.rule.name == name)
}

pub spec fn spot_named(layout: Layout, name: Str, index: Int) -> Spot? {
  shelf = shelf_named(layout, name) else return none
  if 0 <= index < layout.shelves[shelf].pills.size { Spot { shelf, index } } else { none }
}

// Whether the shelf accepts the pill's role, and the pill wouldn't be a duplicate there. The one
// that's being picked up, if any, doesn't count.
pub spec fn suits(layout: Layout, to: Int, pill: Pill, picked_up: Spot?) -> Bool {
  0 <= to < layout.shelves.size
    and layout.shelves[to].rule.accepts.has(pill.form.role())
    and every at, shelf in layout.shelves {
      if at == to or (shelf.rule.is_axis and layout.shelves[to].rule.is_axis) {
        every index, other in shelf.pills {
          other != pill or picked_up == Spot { shelf: at, index }
        }
      }
    }
}

// Whether the pill is new to the shelf, and the others are these, in this order.
pub spec fn gains(others: [Pill], shelf: Shelf, pill: Pill) -> Bool {
  shelf.pills.has(pill) and shelf.pills.filter(other => other != pill) == others
}

// Whether the landing names this shelf, and its pill is at the position that it gives.
pub spec fn is_at(landed: Landing, after: Layout, to: Int) -> Bool {
  after.has_spot(Spot { shelf: to, index: landed.index })
    and after.shelves[to].rule.name == landed.shelf
    and after.shelves[to].pills[landed.index] == landed.pill
}

pub spec fn only_removes(before: Layout, after: Layout, spot: Spot) -> Bool {
  before.has_spot(spot)
    and differs_only_at(before, after, spot.shelf)
    and after.shelves[spot.shelf].pills == before.shelves[spot.shelf].pills.without(spot.index)
}

// The planners lift a pill, and then ask what's left whether it admits one.
pub proof fn suits_once_lifted(before: Layout, rest: Layout, from: Spot, to: Int, pill: Pill) {
  require only_removes(before, rest, from) and 0 <= to < before.shelves.size
  claim rest.admits(to, pill) == suits(before, to, pill, from)
}

pub spec fn can_change_form(layout: Layout, spot: Spot, form: Form) -> Bool {
  layout.has_spot(spot) and any pill in layout.pill_at(spot).variants() {
    pill.form == form and suits(layout, spot.shelf, pill, spot)
  }
}

pub spec fn only_changes_form(
  before: Layout,
  after: Layout,
  spot: Spot,
  form: Form,
  landing: Landing?,
) -> Bool {
  landed = landing else return false
  if not before.has_spot(spot) { return false }
  original = before.pill_at(spot)
  others = before.shelves[spot.shelf].pills.without(spot.index)
  differs_only_at(before, after, spot.shelf)
    and gains(others, after.shelves[spot.shelf], landed.pill)
    and is_at(landed, after, spot.shelf)
    and (landed.index == spot.index or is_ordered_among(landed.pill, others))
    and landed.pill.is_variant_of(original)
    and landed.pill.form == form
    and landed.converted_from == if form == original.form { none } else { some(original) }
}

// The place that a target means, if there is one. A drop on the shelf itself means its end.
internal spec fn aim_named(layout: Layout, target: Target) -> Aim? {
  match target {
    :shelf(name) => {
      shelf = shelf_named(layout, name) else return none
      Aim { shelf, index: layout.shelves[shelf].pills.size }
    }
    :gap(name, index) => {
      shelf = shelf_named(layout, name) else return none
      if layout.has_gap(shelf, index) { Aim { shelf, index } } else { none }
    }
    :pill(name, index) => {
      spot = spot_named(layout, name, index) else return none
      Aim { shelf: spot.shelf, index, is_on_pill: true }
    }
  }
}

// Whether a hierarchy has a say in where the pill goes among these.
pub spec fn is_ordered_among(pill: Pill, others: [Pill]) -> Bool {
  any other in others { pill.is_coarser_than(other) or other.is_coarser_than(pill) }
}

// The pill that an arrival has to push out: the one that it's dropped on, or a full shelf's last.
internal spec fn pushed_out(layout: Layout, to: Aim) -> Int? {
  require to.is_in(layout)

  shelf = layout.shelves[to.shelf]
  if to.is_on_pill { return to.index }
  if shelf.rule.capacity == shelf.pills.size { shelf.pills.size - 1 } else { none }
}

// Whether a pill that wasn't on the shelf has arrived where it was aimed, as the action says. If it
// came from another shelf, `rest` is the layout once it was lifted, and `vacated` is where from.
// Finding a home for a pill that it pushes out leaves no other shelf missing more.
internal spec fn arrives(
  rest: Layout,
  defaults: [Pill],
  after: Layout,
  vacated: Spot?,
  to: Aim,
  action: Action,
  landed: Landing,
) -> Bool {
  if not (to.is_in(rest) and same_shelves(rest, after)) { return false }
  pills = rest.shelves[to.shelf].pills
  if not is_at(landed, after, to.shelf) or pills.has(landed.pill) { return false }
  if pushed_out(rest, to) is some(index) {
    gains(pills.without(index), after.shelves[to.shelf], landed.pill)
      and (landed.index == min(to.index, index) or is_ordered_among(landed.pill, pills))
      and (every other: Pill {
        if rest.has_pill(other) { other == pills[index] or after.has_pill(other) }
      })
      and (every other: Pill {
        if after.has_pill(other) {
          rest.has_pill(other) or other == landed.pill or other.is_variant_of(pills[index])
        }
      })
      and (every at, shelf in rest.shelves {
        at == to.shelf or missing_on(after.shelves[at]) <= missing_on(shelf)
      })
      and (if defaults.has(pills[index]) {
        swaps_or_goes(rest, after, Spot { shelf: to.shelf, index }, vacated, action)
      })
      and (action == :replace
        or (action == :swap
          and vacated is some(spot)
          and only_trades(rest, after, spot.shelf, to.shelf, pills[index])))
  } else {
    gains(pills, after.shelves[to.shelf], landed.pill)
      and (landed.index == to.index or is_ordered_among(landed.pill, pills))
      and differs_only_at(rest, after, to.shelf)
      and action == if vacated is none { :insert } else { :move }
  }
}

// Whether the pill that was pushed out took the vacated place, if it could as it is, and otherwise
// went to no shelf at all.
internal spec fn swaps_or_goes(
  rest: Layout,
  after: Layout,
  pushed: Spot,
  vacated: Spot?,
  action: Action,
) -> Bool {
  opaque

  require rest.has_spot(pushed) and same_shelves(rest, after)

  pill = rest.pill_at(pushed)
  if vacated is some(spot) and suits(rest, spot.shelf, pill, pushed) {
    action == :swap and after.shelves[spot.shelf].pills.has(pill)
  } else {
    action == :replace and differs_only_at(rest, after, pushed.shelf)
  }
}

// Whether the vacated shelf gained the displaced pill's field, and no third shelf changed.
internal spec fn only_trades(
  rest: Layout,
  after: Layout,
  vacated: Int,
  to: Int,
  displaced: Pill,
) -> Bool {
  same_shelves(rest, after)
    and 0 <= vacated < rest.shelves.size
    and (every at, shelf in rest.shelves {
      at == vacated or at == to or after.shelves[at] == shelf
    })
    and any pill in after.shelves[vacated].pills {
      pill.is_variant_of(displaced)
        and gains(rest.shelves[vacated].pills, after.shelves[vacated], pill)
    }
}

// Whether the landing is of the original's field, and names the original just if its role changed.
pub spec fn comes_of(landed: Landing, original: Pill) -> Bool {
  landed.pill.is_variant_of(original)
    and landed.converted_from
      == if landed.pill.form.role() == original.form.role() { none } else { some(original) }
}

// Whether the pill was moved to the gap, as seen from each pill that no hierarchy ties to it.
pub spec fn slides(before: [Pill], after: [Pill], dragged: Pill, gap: Int) -> Bool {
  0 <= gap <= before.size and is_permutation(after, before) and every at, pill in after {
    every other_at, other in after {
      if pill == dragged
          and other != dragged
          and not dragged.is_coarser_than(other)
          and not other.is_coarser_than(dragged) {
        (other_at < at) == before[..gap].has(other)
      }
    }
  }
}

pub spec fn trades(before: [Pill], after: [Pill], first: Int, second: Int) -> Bool {
  0 <= first < before.size
    and 0 <= second < before.size
    and after == before.with_item_at(first, before[second]).with_item_at(second, before[first])
}

// Whether a drag within one shelf did as the action says, and to that shelf alone.
internal spec fn rearranges(
  before: Layout,
  after: Layout,
  from: Spot,
  target: Target,
  action: Action,
  landed: Landing,
) -> Bool {
  if not (before.has_spot(from) and differs_only_at(before, after, from.shelf)) { return false }
  old_order = before.shelves[from.shelf].pills
  new_order = after.shelves[from.shelf].pills
  is_at(landed, after, from.shelf)
    and landed.pill == old_order[from.index]
    and landed.converted_from is none
    and (action == if target is :pill(_, _) { :swap } else { :reorder }
      or (action == :nothing and after == before))
    and match target {
      :shelf(_) => after == before
      :gap(_, gap) => slides(old_order, new_order, landed.pill, gap)
      :pill(_, index) => trades(old_order, new_order, from.index, index)
    }
}

// Whether a pill went to another shelf as the action says, converted only if it had to be.
internal spec fn crosses(
  before: Layout,
  defaults: [Pill],
  after: Layout,
  from: Spot,
  to: Aim,
  action: Action,
  landed: Landing,
) -> Bool {
  if not (before.has_spot(from) and to.is_in(before)) { return false }
  original = before.pill_at(from)
  arrives(before.without(from), defaults, after, from, to, action, landed)
    and comes_of(landed, original)
    and (landed.pill == original
      or not before.shelves[to.shelf].rule.accepts.has(original.form.role()))
}

// The pill on the shelves that a drop picked up, if any. A field from the list picks up the pill
// that it would duplicate.
internal spec fn origin(before: Layout, source: Source, to: Aim, landed: Pill) -> Spot? {
  require to.is_in(before)

  match source {
    :pill(name, index) => spot_named(before, name, index)
    :field(_) => before.rival(to.shelf, landed)
    :field_as(_, _) => none
  }
}

// Whether a drop took what was dragged to where it was aimed, and its action and its landing are
// true of the shelves that result.
pub spec fn drops_as_said(
  catalog: Catalog,
  before: Layout,
  defaults: [Pill],
  after: Layout,
  source: Source,
  target: Target,
  action: Action,
  landing: Landing?,
) -> Bool {
  to = aim_named(before, target) else return false
  landed = landing else return false
  from = origin(before, source, to, landed.pill)
  is_what_was_dragged = match source {
    :pill(_, _) => from is not none
    :field_as(name, form) => catalog.get(name) is some(best)
      and landed.pill.is_variant_of(best)
      and landed.pill.form == form
      and landed.converted_from is none
    :field(name) => catalog.get(name) is some(best)
      and landed.pill.is_variant_of(best)
      and (from is not none or comes_of(landed, best))
      and (landed.converted_from is none
        or not before.shelves[to.shelf].rule.accepts.has(best.form.role()))
  }

  is_what_was_dragged and match from {
    none => arrives(before, defaults, after, none, to, action, landed)
    some(spot) if spot.shelf == to.shelf => rearranges(before, after, spot, target, action, landed)
    some(spot) => crosses(before, defaults, after, spot, to, action, landed)
  }
}

// Whether the pill could go from its place to the shelf, as it is or else in a role that suits. It
// can't be converted to replace a pill of its own field.
internal spec fn can_cross(layout: Layout, from: Spot, to: Aim) -> Bool {
  if not (layout.has_spot(from) and to.is_in(layout)) { return false }
  pill = layout.pill_at(from)
  shelf = layout.shelves[to.shelf]
  if shelf.rule.accepts.has(pill.form.role()) { return suits(layout, to.shelf, pill, from) }
  (if pushed_out(layout, to) is some(index) { shelf.pills[index].field.name != pill.field.name })
    and any variant in pill.variants() { suits(layout, to.shelf, variant, from) }
}

// Whether the field's pills on the shelf that it landed on are all still there, as they were.
pub spec fn spares_own_field(before: Layout, after: Layout, landed: Landing) -> Bool {
  same_shelves(before, after) and every at, shelf in before.shelves {
    every pill in shelf.pills {
      if shelf.rule.name == landed.shelf and pill.field.name == landed.pill.field.name {
        after.shelves[at].pills.has(pill)
      }
    }
  }
}

// Whether the source and the target exist, and the shelf can take what's dragged. Room doesn't come
// into it, since a full shelf gives up a pill.
pub spec fn can_take(catalog: Catalog, layout: Layout, source: Source, target: Target) -> Bool {
  to = aim_named(layout, target) else return false
  match source {
    :field(name) => catalog.get(name) is some(best) and has_role_for(layout.shelves[to.shelf], best)
    :field_as(name, form) => catalog.get(name) is some(best)
      and any pill in best.variants() { pill.form == form and suits(layout, to.shelf, pill, none) }
    :pill(name, index) => spot_named(layout, name, index) is some(from)
      and (from.shelf == to.shelf or can_cross(layout, from, to))
  }
}

// Whether the shelf accepts the pill's field in any of its forms.
pub spec fn has_role_for(shelf: Shelf, pill: Pill) -> Bool {
  any form in pill.field.allowed_forms() { shelf.rule.accepts.has(form.role()) }
}

pub spec fn has_levels(pills: [Pill]) -> Bool {
  any pill in pills { is_ordered_among(pill, pills) }
}

// Whether the drop moves a pill within a shelf on which a hierarchy fixes some of the order.
pub spec fn may_upset_order(
  catalog: Catalog,
  layout: Layout,
  source: Source,
  target: Target,
) -> Bool {
  to = aim_named(layout, target) else return false
  shelf = layout.shelves[to.shelf]
  target is not :shelf(_) and has_levels(shelf.pills) and match source {
    :field(name) => catalog.get(name) is some(best)
      and any pill in shelf.pills { pill.is_variant_of(best) }
    :field_as(_, _) => false
    :pill(name, _) => name == shelf.rule.name
  }
}

// Whether a double-click's action and landing are true of the shelves that result.
pub spec fn clicks_as_said(
  before: Layout,
  defaults: [Pill],
  after: Layout,
  best: Pill,
  action: Action,
  landing: Landing?,
) -> Bool {
  landed = landing else return false
  aim_named(before, :shelf(landed.shelf)) is some(to)
    and arrives(before, defaults, after, none, to, action, landed)
    and comes_of(landed, best)
}

// Whether both are groupings of one field, or both are summaries of it.
pub spec fn are_alike(first: Pill, second: Pill) -> Bool {
  first.field.name == second.field.name
    and (first.form is :summary(_)) == (second.form is :summary(_))
}

pub spec fn shows_any_like(layout: Layout, pill: Pill) -> Bool {
  any shelf in layout.shelves {
    any other in shelf.pills { are_alike(other, pill) }
  }
}

// Whether an edit put the first pill that's like this one on the chart, or took the last one off.
pub spec fn overrules(before: Layout, after: Layout, waiting: Pill) -> Bool {
  shows_any_like(before, waiting) != shows_any_like(after, waiting)
}

pub spec fn takes_off(before: Layout, after: Layout, pill: Pill) -> Bool {
  before.has_pill(pill) and not after.has_pill(pill)
}

// Whether no pill that's like this one came onto the chart or left it.
pub spec fn keeps_all_like(before: Layout, after: Layout, pill: Pill) -> Bool {
  every other: Pill {
    if are_alike(other, pill) { before.has_pill(other) == after.has_pill(other) }
  }
}
