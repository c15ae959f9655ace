// Works out what dragging a field or a pill would do.

part proofs/drops

import ./arrangement { Arrangement }
import ./gestures { Action, Aim, Outcome, Plan, Source, Target, landing }
import ./homes { has_no_opening, seat, seat_unconverted }
import ./layout {
  Layout, Spot, brings_only, differs_only_at, invents_nothing, keeps_pills, leaves_alone,
  same_shelves,
}
import ./needs { misses_no_more }
import ./outcomes {
  aim_named, arrives, can_cross, can_take, comes_of, crosses, drops_as_said, has_levels,
  has_role_for, loses_only_homeless, may_upset_order, only_removes, only_trades, rearranges, slides,
  spares_own_field, suits, swaps_or_goes,
}
import ./pills { Catalog, Pill }
import ./refusals { Refusal }

// What's in the person's hand: a pill that's on a shelf, or a new one and the form that it began
// in.
type Dragged = placed(Spot) | fresh(pill: Pill, original: Pill)

pub fn plan_drop(catalog: Catalog, shown: Arrangement, source: Source, target: Target) -> Plan
    fails Refusal {
  claim if can_take(catalog, shown.layout, source, target) {
    succeeds
      or (fails :out_of_order(_, _) and may_upset_order(catalog, shown.layout, source, target))
  } else {
    fails
  }

  claim if succeeds { drops_as_said(catalog, shown, source, target, result) }
  claim if succeeds { loses_only_homeless(shown, result) }
  claim if succeeds { same_shelves(shown.layout, result.layout) }
  claim if succeeds and shown.layout.comes_from(catalog) { result.layout.comes_from(catalog) }

  to = aim(shown.layout, target)
  match pick_up(catalog, shown.layout, source, to) {
    :fresh(pill, original) => plan_arrival(shown, pill, original, to, vacated: none)
    :placed(from) if from.shelf != to.shelf => plan_move(shown, from, to)
    :placed(from) => plan_rearrangement(shown.layout, from, target)
  }
}

// Drags a pill within its own shelf.
fn plan_rearrangement(layout: Layout, from: Spot, target: Target) -> Plan fails Refusal {
  proved require layout.has_spot(from)
  proved require aim_named(layout, target) is some(to) and to.shelf == from.shelf
  claim if succeeds {
    rearranges(layout, from, target, result)
      and keeps_pills(layout, result.layout)
      and invents_nothing(layout, result.layout)
  } else {
    fails :out_of_order(_, _)
      and target is not :shelf(_)
      and has_levels(layout.shelves[from.shelf].pills)
  }

  pills = layout.shelves[from.shelf].pills
  var next = layout
  match target {
    :shelf(_) => {}
    :gap(_, gap) => next.reorder(from.shelf, slid(pills, from.index, gap))
    :pill(_, index) => {
      var order = copy pills
      order.swap(from.index, index)
      next.reorder(from.shelf, order)
    }
  }

  action: Action = if target is :pill(_, _) { :swap } else { :reorder }
  dragged = pills[from.index]
  Outcome { action, landing: landing(next, from.shelf, dragged, dragged), layout: next }
}

// Drags a pill to another shelf.
fn plan_move(shown: Arrangement, from: Spot, to: Aim) -> Plan fails Refusal {
  proved require shown.layout.has_spot(from) and to.is_in(shown.layout) and from.shelf != to.shelf
  claim succeeds == can_cross(shown.layout, from, to)
  claim if succeeds {
    crosses(shown, from, to, result) and loses_only_homeless(shown, result)
  }

  claim if succeeds {
    same_shelves(shown.layout, result.layout) and invents_nothing(shown.layout, result.layout)
  }

  claim if succeeds and result.landing is some(landed) and landed.converted_from is not none {
    spares_own_field(shown.layout, result.layout, landed)
  }

  layout = shown.layout
  original = layout.shelves[from.shelf].pills[from.index]
  shelf = layout.shelves[to.shelf]
  if shelf.accepts(original) {
    return plan_arrival(shown, original, original, to, vacated: from)
  }

  // Converting it would only change the form of a pill that's there, as from Sum to Average.
  if displaced_index(layout, to) is some(index) {
    displaced = shelf.pills[index]
    if displaced.field.name == original.field.name {
      fail :already_there(displaced, shelf.rule.name)
    }
  }

  pill = layout.fit(to.shelf, original) else first_accepted(layout, to.shelf, original)
  plan_arrival(shown, pill, original, to, vacated: from)
}

// Lands a pill on a shelf, given the form that it was picked up in. If it comes from another shelf,
// `vacated` is the place that it leaves.
internal fn plan_arrival(
  shown: Arrangement,
  pill: Pill,
  original: Pill,
  to: Aim,
  vacated: Spot?,
) -> Plan fails Refusal {
  proved require to.is_in(shown.layout) and pill.is_variant_of(original)
  proved require if vacated is some(spot) {
    shown.layout.has_spot(spot)
      and spot.shelf != to.shelf
      and shown.layout.pill_at(spot) == original
  }

  claim succeeds == suits(shown.layout, to.shelf, pill, vacated)
  claim if succeeds { arrives(shown, vacated, to, result) }
  claim if succeeds { loses_only_homeless(shown, result) }
  claim if succeeds {
    result.landing is some(landed) and landed.pill == pill and comes_of(landed, original)
  }

  claim if succeeds {
    same_shelves(shown.layout, result.layout) and result.layout.has_pill(pill)
  }

  claim if succeeds {
    every other: Pill {
      if result.layout.has_pill(other) { other == pill or shown.layout.has_variant_of(other) }
    }
  }

  shown.layout.check_admits(to.shelf, pill, picked_up: vacated)
  var next = if vacated is some(spot) { shown.layout.without(spot) } else { shown.layout }
  spec rest = next
  proof only_dragged_is_lifted(shown.layout, rest, vacated, to.shelf, pill)
  prove invents_nothing(shown.layout, shown.layout)
  var action: Action = if vacated is none { :insert } else { :move }
  if displaced_index(next, to) is some(index) {
    displaced = next.lift(to.shelf, index)
    prove rest.has_pill(displaced)
    next.put(to.shelf, min(to.index, index), pill)
    spec pushed = Spot { shelf: to.shelf, index }
    proof suits_once_displaced(rest, next, pushed, vacated)
    prove every other: Pill {
      if next.has_pill(other) { other == pill or rest.has_pill(other) }
    }

    action = rehome(edit next, displaced, to.shelf, vacated, shown.brought.has(displaced))
    prove every other: Pill {
      if next.has_pill(other) {
        other == pill or rest.has_pill(other) or other.is_variant_of(displaced)
      }
    }

    prove every other: Pill {
      if rest.has_pill(other) { other == displaced or next.has_pill(other) }
    }

    prove next.has_field(pill.field.name)
    proof only_displaced_is_lost(shown, next, displaced, to.shelf)
    prove if shown.brought.has(displaced) { swaps_or_goes(rest, next, pushed, vacated, action) }
  } else {
    next.put(to.shelf, to.index, pill)
    prove every other: Pill {
      if shown.layout.has_pill(other) { next.has_field(other.field.name) }
    }
  }

  Outcome { action, landing: landing(next, to.shelf, pill, original), layout: next }
}

// Which pill an arrival pushes out, if any. A full shelf gives up its last, unless the drop was on
// another.
fn displaced_index(layout: Layout, to: Aim) -> Int? {
  proved require to.is_in(layout)

  shelf = layout.shelves[to.shelf]
  if to.is_on_pill { to.index } else if shelf.has_room() { none } else { shelf.pills.size - 1 }
}

// Finds a home for a pill that was pushed off the closed shelf. It trades places with the dragged
// pill if it can, and any home where it stays as it is comes before one where it's converted.
// Nobody asked for a default, so one that can't trade places as it is gets no home.
fn rehome(
  edit layout: Layout,
  pill: Pill,
  closed: Int,
  vacated: Spot?,
  is_default: Bool,
) -> Action {
  proved require if vacated is some(spot) {
    layout.has_gap(spot.shelf, spot.index)
      and spot.shelf != closed
      and layout.shelves[spot.shelf].has_room()
  }

  claim result == :replace
    or (result == :swap
      and vacated is some(spot)
      and only_trades(old layout, layout, spot.shelf, closed, pill))
  claim keeps_pills(old layout, layout) and leaves_alone(old layout, layout, closed)
  claim brings_only(old layout, layout, [pill] + pill.variants())
  claim misses_no_more(old layout, layout)
  claim is_default
    or layout.has_field(pill.field.name)
    or has_no_opening(layout, pill.variants(), closed)
  claim if is_default {
    if vacated is some(spot) and (old layout).admits(spot.shelf, pill) {
      result == :swap and layout.shelves[spot.shelf].pills.has(pill)
    } else {
      result == :replace and layout == old layout
    }
  }

  if vacated is some(spot) and layout.admits(spot.shelf, pill) {
    layout.put(spot.shelf, spot.index, pill)
    return :swap
  }

  if is_default { return :replace }

  // A pill that another shelf repeats isn't lost, so it needs no new home.
  if layout.has_pill(pill) or seat_unconverted(edit layout, pill, closed) { return :replace }
  if vacated is some(spot) and layout.fit(spot.shelf, pill) is some(converted) {
    layout.put(spot.shelf, spot.index, converted)
    return :swap
  }

  if not layout.has_field(pill.field.name) { _ = seat(edit layout, pill.variants(), closed) }
  :replace
}

// A shelf's pills once one is moved to a gap. Levels of its hierarchy that it can't pass go along
// with it.
fn slid(pills: [Pill], from: Int, gap: Int) -> List<Pill> fails Refusal {
  proved require 0 <= from < pills.size and 0 <= gap <= pills.size
  claim if succeeds {
    slides(pills, result, pills[from], gap)
  } else {
    fails :out_of_order(_, _) and has_levels(pills)
  }

  dragged = pills[from]
  passed = if gap > from { pills[from + 1..gap] } else { pills[gap..from] }
  carried = passed.filter(other => dragged.is_coarser_than(other) or other.is_coarser_than(dragged))

  // If everything in its way would go along, the drag would do nothing, so it's explained instead.
  if carried.size == passed.size and carried.first() is some(other) {
    if gap > from { fail :out_of_order(dragged, other) }
    fail :out_of_order(other, dragged)
  }

  // The sort is stable, so each of the three runs keeps its order.
  ahead = pills[..gap]
  pills.sorted_by(pill => {
    if pill == dragged or carried.has(pill) { 1 } else if ahead.has(pill) { 0 } else { 2 }
  })
}

fn aim(layout: Layout, target: Target) -> Aim fails Refusal {
  claim if succeeds {
    result.is_in(layout) and aim_named(layout, target) == result
  } else {
    aim_named(layout, target) is none
  }

  match target {
    :shelf(name) => {
      shelf = layout.find_shelf(name)
      Aim { shelf, index: layout.shelves[shelf].pills.size }
    }
    :gap(name, index) => {
      shelf = layout.find_shelf(name)
      if not 0 <= index <= layout.shelves[shelf].pills.size { fail :unknown_position(name, index) }
      Aim { shelf, index }
    }
    :pill(name, index) => {
      spot = layout.find_pill(name, index)
      Aim { shelf: spot.shelf, index, is_on_pill: true }
    }
  }
}

fn pick_up(catalog: Catalog, layout: Layout, source: Source, to: Aim) -> Dragged fails Refusal {
  proved require to.is_in(layout)
  claim if succeeds and result is :fresh(pill, _) { catalog.describes(pill) }

  match source {
    :pill(name, index) => :placed(layout.find_pill(name, index))
    :field_as(name, form) => {
      best = catalog.get(name) else fail :unknown_field(name)
      pill = best.in_form(form)
      :fresh(pill, pill)
    }
    :field(name) => pick_up_field(layout, catalog.get(name) else fail :unknown_field(name), to)
  }
}

// A field comes in the first form that the shelf accepts. If that pill is already on the shelf, the
// field comes in its next form, as a quarter follows a year. If that can't be added, or the pill is
// on another axis, the pill that's there is dragged instead.
fn pick_up_field(layout: Layout, best: Pill, to: Aim) -> Dragged {
  proved require to.is_in(layout)
  claim match result {
    :fresh(pill, original) => original == best
      and pill.is_variant_of(best)
      and layout.rival(to.shelf, pill) is none
      and layout.shelves[to.shelf].accepts(pill) == has_role_for(layout.shelves[to.shelf], best)
      and (pill.role() == best.role() or not layout.shelves[to.shelf].accepts(best))
    :placed(from) => layout.has_spot(from)
      and layout.pill_at(from).is_variant_of(best)
      and layout.rival(to.shelf, layout.pill_at(from)) == from
      and layout.shelves[to.shelf].accepts(layout.pill_at(from))
        == has_role_for(layout.shelves[to.shelf], best)
  }

  shelf = to.shelf
  pill = first_accepted(layout, shelf, best)
  rival = layout.rival(shelf, pill) else return :fresh(pill, best)
  if rival.shelf == shelf and layout.shelves[shelf].has_room() and not to.is_on_pill {
    variants = pill.variants()
    next =
      variants.first_where(other => other.role() == pill.role() and layout.admits(shelf, other))
    if next is some(other) { return :fresh(other, best) }
  }

  :placed(rival)
}

// The pill or its best variant that has a role for this shelf. If none has, the pill itself is
// returned, so that it's the one that the refusal names.
fn first_accepted(layout: Layout, shelf: Int, pill: Pill) -> Pill {
  proved require 0 <= shelf < layout.shelves.size
  claim layout.shelves[shelf].accepts(result) == has_role_for(layout.shelves[shelf], pill)
  claim result == pill or pill.variants().has(result)
  claim result.is_variant_of(pill) and (result == pill or not layout.shelves[shelf].accepts(pill))

  if layout.shelves[shelf].accepts(pill) { return pill }
  variants = pill.variants()
  variants.first_where(variant => layout.shelves[shelf].accepts(variant)) else pill
}
