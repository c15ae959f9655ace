// Works out what dragging a field or a pill would do.

import ./forms { Form }
import ./gestures { Plan, Source, Target, landing }
import ./layout { Layout, Spot }
import ./pills { Catalog, Pill }
import ./refusals { Refusal }

// What's in the person's hand: a pill that's on a shelf, or a new one and the form that it began
// in.
type Dragged = placed(Spot) | fresh(pill: Pill, original: Pill)

pub fn plan_drop(catalog: Catalog, layout: Layout, source: Source, target: Target) -> Plan
    fails Refusal {
  to = aim(layout, target)
  match pick_up(catalog, layout, source, to.shelf) {
    :fresh(pill, original) => plan_arrival(layout, pill, original, to)
    :placed(from) if from.shelf != to.shelf => plan_move(layout, from, to)
    :placed(from) => match target {
      :shelf(_) => plan_reorder(layout, from, from.index)
      :gap(_, gap) => plan_reorder(layout, from, gap)
    }
  }
}

fn plan_arrival(layout: Layout, pill: Pill, original: Pill, to: Spot) -> Plan fails Refusal {
  proved require 0 <= to.shelf < layout.shelves.size

  var next = layout
  land(edit next, to, pill)
  Plan { action: :insert, landing: landing(next, to.shelf, pill, original), layout: next }
}

fn plan_move(layout: Layout, from: Spot, to: Spot) -> Plan fails Refusal {
  proved require 0 <= to.shelf < layout.shelves.size

  var next = layout
  original = next.lift(from.shelf, from.index)
  pill = next.fit(to.shelf, original) else first_accepted(next, to.shelf, original)
  land(edit next, to, pill)
  Plan { action: :move, landing: landing(next, to.shelf, pill, original), layout: next }
}

// Moves a pill to a gap in its own shelf. Levels of its hierarchy that it can't pass go along with
// it.
fn plan_reorder(layout: Layout, from: Spot, gap: Int) -> Plan fails Refusal {
  pills = layout.shelves[from.shelf].pills
  dragged = pills[from.index]
  passed = if gap > from.index { pills[from.index + 1..gap] } else { pills[gap..from.index] }
  carried = passed.filter(other => dragged.is_coarser_than(other) or other.is_coarser_than(dragged))

  // If everything in its way would go along, the drag would do nothing, so it's explained instead.
  if carried.size == passed.size and carried.first() is some(other) {
    if gap > from.index { fail :out_of_order(dragged, other) }
    fail :out_of_order(other, dragged)
  }

  // The sort is stable, so each of the three runs keeps its order.
  order = pills.sorted_by(pill => {
    if pill == dragged or carried.has(pill) { 1 } else if pills[..gap].has(pill) { 0 } else { 2 }
  })

  var next = layout
  next.reorder(from.shelf, order)
  Plan { action: :reorder, landing: landing(next, from.shelf, dragged, dragged), layout: next }
}

fn aim(layout: Layout, target: Target) -> Spot fails Refusal {
  claim if succeeds { 0 <= result.shelf < layout.shelves.size }

  match target {
    :shelf(name) => {
      shelf = layout.find_shelf(name)
      Spot { shelf, index: layout.shelves[shelf].pills.size }
    }
    :gap(name, index) => {
      shelf = layout.find_shelf(name)
      if not 0 <= index <= layout.shelves[shelf].pills.size { fail :unknown_position(name, index) }
      Spot { shelf, index }
    }
  }
}

fn pick_up(catalog: Catalog, layout: Layout, source: Source, shelf: Int) -> Dragged fails Refusal {
  match source {
    :pill(name, index) => :placed(layout.find_pill(name, index))
    :field_as(name, form) => {
      pill = in_form(catalog.get(name) else fail :unknown_field(name), form)
      :fresh(pill, pill)
    }
    :field(name) => pick_up_field(layout, catalog.get(name) else fail :unknown_field(name), shelf)
  }
}

// A field that's already on the shelf comes again in its next form, as a quarter follows a year.
// If it has no more, or it's on another axis, then the pill that's there is the one that's dragged.
fn pick_up_field(layout: Layout, best: Pill, shelf: Int) -> Dragged {
  pill = first_accepted(layout, shelf, best)
  rival = layout.rival(shelf, pill) else return :fresh(pill, best)
  if rival == shelf and layout.shelves[shelf].has_room() {
    variants = pill.variants()
    next =
      variants.first_where(other => other.role() == pill.role() and layout.admits(shelf, other))
    if next is some(other) {
      return :fresh(other, if pill == best { other } else { best })
    }
  }

  index = layout.shelves[rival].pills.find(pill) else panic("a rival has the pill")
  :placed(Spot { shelf: rival, index })
}

// The pill or its best variant that has a role for this shelf. If none has, the pill itself is
// returned, so that it's the one that the refusal names.
fn first_accepted(layout: Layout, shelf: Int, pill: Pill) -> Pill {
  if layout.shelves[shelf].accepts(pill) { return pill }
  variants = pill.variants()
  variants.first_where(variant => layout.shelves[shelf].accepts(variant)) else pill
}

fn in_form(pill: Pill, form: Form) -> Pill fails Refusal {
  variants = pill.variants()
  variants.first_where(variant => variant.form == form) else fail :form_not_allowed(pill, form)
}

fn land(edit layout: Layout, to: Spot, pill: Pill) fails Refusal {
  proved require 0 <= to.shelf < layout.shelves.size

  layout.check_admits(to.shelf, pill)
  if not layout.shelves[to.shelf].has_room() { fail :full(layout.shelves[to.shelf].rule.name) }
  layout.put(to.shelf, to.index, pill)
}

pub fn plan_removal(layout: Layout, shelf: Str, index: Int) -> Plan fails Refusal {
  spot = layout.find_pill(shelf, index)
  var next = layout
  _ = next.lift(spot.shelf, spot.index)
  Plan { action: :remove, layout: next }
}

pub fn plan_form_change(layout: Layout, shelf: Str, index: Int, form: Form) -> Plan fails Refusal {
  spot = layout.find_pill(shelf, index)
  var next = layout
  original = next.lift(spot.shelf, spot.index)
  pill = in_form(original, form)
  next.check_admits(spot.shelf, pill)
  next.put(spot.shelf, spot.index, pill)
  Plan { action: :change_form, landing: landing(next, spot.shelf, pill, original), layout: next }
}
