// When a drop has to be accepted, and what it has to do.

part of outcomes

// Whether the source and the target exist, and the shelf can take what's dragged. Room doesn't come
// into it, since a full shelf gives up a pill.
pub spec fn can_take(catalog: Catalog, layout: Layout, source: Source, target: Target) -> Bool {
  to = aim_named(layout, target) else return false
  match source {
    :field(name) => catalog.get(name) is some(best) and has_role_for(layout.shelves[to.shelf], best)
    :field_as(name, form) => catalog.get(name) is some(best)
      and any pill in best.variants() { pill.form == form and suits(layout, to.shelf, pill, none) }
    :pill(name, index) => spot_named(layout, name, index) is some(from)
      and (from.shelf == to.shelf or can_cross(layout, from, to))
  }
}

// Whether the pill could go from its place to the shelf, as it is or else in a role that suits. It
// can't be converted to replace a pill of its own field.
internal spec fn can_cross(layout: Layout, from: Spot, to: Aim) -> Bool {
  if not (layout.has_spot(from) and to.is_in(layout)) { return false }
  pill = layout.pill_at(from)
  shelf = layout.shelves[to.shelf]
  if shelf.rule.accepts.has(pill.form.role()) { return suits(layout, to.shelf, pill, from) }
  (if pushed_out(layout, to) is some(index) { shelf.pills[index].field.name != pill.field.name })
    and any variant in pill.variants() { suits(layout, to.shelf, variant, from) }
}

// Whether the drop moves a pill within a shelf on which a hierarchy fixes some of the order.
pub spec fn may_upset_order(
  catalog: Catalog,
  layout: Layout,
  source: Source,
  target: Target,
) -> Bool {
  to = aim_named(layout, target) else return false
  shelf = layout.shelves[to.shelf]
  target is not :shelf(_) and has_levels(shelf.pills) and match source {
    :field(name) => catalog.get(name) is some(best)
      and any pill in shelf.pills { pill.is_variant_of(best) }
    :field_as(_, _) => false
    :pill(name, _) => name == shelf.rule.name
  }
}

// Whether a drop took what was dragged to where it was aimed, and its action and its landing are
// true of the shelves that result.
pub spec fn drops_as_said(
  catalog: Catalog,
  before: Arrangement,
  source: Source,
  target: Target,
  outcome: Outcome,
) -> Bool {
  to = aim_named(before.layout, target) else return false
  landed = outcome.landing else return false
  from = origin(before.layout, source, to, landed.pill)
  is_what_was_dragged = match source {
    :pill(_, _) => from is not none
    :field_as(name, form) => catalog.get(name) is some(best)
      and landed.pill.is_variant_of(best)
      and landed.pill.form == form
      and landed.converted_from is none
    :field(name) => catalog.get(name) is some(best)
      and landed.pill.is_variant_of(best)
      and (from is not none or comes_of(landed, best))
      and (landed.converted_from is none
        or not before.layout.shelves[to.shelf].rule.accepts.has(best.form.role()))
  }

  is_what_was_dragged and match from {
    none => arrives(before, none, to, outcome)
    some(spot) if spot.shelf == to.shelf => rearranges(before.layout, spot, target, outcome)
    some(spot) => crosses(before, spot, to, outcome)
  }
}

// The pill on the shelves that a drop picked up, if any. A field from the list picks up the pill
// that it would duplicate.
internal spec fn origin(before: Layout, source: Source, to: Aim, landed: Pill) -> Spot? {
  require to.is_in(before)

  match source {
    :pill(name, index) => spot_named(before, name, index)
    :field(_) => before.rival(to.shelf, landed)
    :field_as(_, _) => none
  }
}

// Whether a pill went to another shelf as the action says, converted only if it had to be.
internal spec fn crosses(before: Arrangement, from: Spot, to: Aim, outcome: Outcome) -> Bool {
  if not (before.layout.has_spot(from) and to.is_in(before.layout)) { return false }
  landed = outcome.landing else return false
  original = before.layout.pill_at(from)
  arrives(before, from, to, outcome)
    and comes_of(landed, original)
    and (landed.pill == original
      or not before.layout.shelves[to.shelf].rule.accepts.has(original.form.role()))
}

// Whether the field's pills on the shelf that it landed on are all still there, as they were.
pub spec fn spares_own_field(before: Layout, after: Layout, landed: Landing) -> Bool {
  same_shelves(before, after) and every at, shelf in before.shelves {
    every pill in shelf.pills {
      if shelf.rule.name == landed.shelf and pill.field.name == landed.pill.field.name {
        after.shelves[at].pills.has(pill)
      }
    }
  }
}

// Whether a drag within one shelf did as the action says, and to that shelf alone.
internal spec fn rearranges(before: Layout, from: Spot, target: Target, outcome: Outcome) -> Bool {
  (action, after) = (outcome.action, outcome.layout)
  landed = outcome.landing else return false
  if not (before.has_spot(from) and differs_only_at(before, after, from.shelf)) { return false }
  old_order = before.shelves[from.shelf].pills
  new_order = after.shelves[from.shelf].pills
  is_at(landed, after, from.shelf)
    and landed.pill == old_order[from.index]
    and landed.converted_from is none
    and (action == if target is :pill(_, _) { :swap } else { :reorder }
      or (action == :nothing and after == before))
    and match target {
      :shelf(_) => after == before
      :gap(_, gap) => slides(old_order, new_order, landed.pill, gap)
      :pill(_, index) => trades(old_order, new_order, from.index, index)
    }
}

// Whether the pill was moved to the gap, as seen from each pill that no hierarchy ties to it.
pub spec fn slides(before: [Pill], after: [Pill], dragged: Pill, gap: Int) -> Bool {
  0 <= gap <= before.size and is_permutation(after, before) and every at, pill in after {
    every other_at, other in after {
      if pill == dragged
          and other != dragged
          and not dragged.is_coarser_than(other)
          and not other.is_coarser_than(dragged) {
        (other_at < at) == before[..gap].has(other)
      }
    }
  }
}

// Whether the pills at these two positions changed places, and the others kept theirs.
pub spec fn trades(before: [Pill], after: [Pill], first: Int, second: Int) -> Bool {
  0 <= first < before.size
    and 0 <= second < before.size
    and after == before.with_item_at(first, before[second]).with_item_at(second, before[first])
}
