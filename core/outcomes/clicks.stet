// When a double-click has to be accepted, and what it has to do.

part of outcomes

// Whether some shelf has room for the field in one of its forms, and that form isn't already there
// or on a rival axis.
pub spec fn has_free_shelf(layout: Layout, best: Pill) -> Bool {
  any shelf in layout.shelves {
    (if shelf.rule.capacity is some(capacity) { shelf.pills.size < capacity })
      and any pill in best.variants() {
        shelf.rule.accepts.has(pill.form.role())
          and not shelf.pills.has(pill)
          and every other in layout.shelves {
            not (shelf.rule.is_axis and other.rule.is_axis and other.pills.has(pill))
          }
      }
  }
}

// With no free shelf, a field can still push a pill out, unless it's already on show.
pub spec fn can_click(layout: Layout, best: Pill) -> Bool {
  has_free_shelf(layout, best)
    or (not layout.has_field(best.field.name)
      and any shelf in layout.shelves { has_role_for(shelf, best) })
}

// Whether a double-click's action and landing are true of the shelves that result.
pub spec fn clicks_as_said(before: Arrangement, best: Pill, outcome: Outcome) -> Bool {
  landed = outcome.landing else return false
  aim_named(before.layout, :shelf(landed.shelf)) is some(to)
    and arrives(before, none, to, outcome)
    and comes_of(landed, best)
}

// Whether one shelf gained one pill of the field, and all else stayed in its place and its order.
pub spec fn only_adds(before: Layout, after: Layout, best: Pill) -> Bool {
  any at in 0..before.shelves.size {
    differs_only_at(before, after, at) and any pill in after.shelves[at].pills {
      pill.field == best.field
        and after.shelves[at].pills.filter(other => other != pill) == before.shelves[at].pills
    }
  }
}

// Whether the field came in its best form that any shelf accepts, and took the shelf that gives
// way first.
pub spec fn displaces_as_said(before: Layout, best: Pill, landed: Landing) -> Bool {
  to = shelf_named(before, landed.shelf) else return false
  gives_way_first(before, to, landed.pill)
    and landed.pill
      == best.variants().first_where(pill => before.shelves.any(shelf => shelf.accepts(pill)))
}

// Of the shelves that accept the pill and would leave the fewest missing, whether this is the first
// whose last pill goes soonest.
pub spec fn gives_way_first(layout: Layout, to: Int, arriving: Pill) -> Bool {
  if not (0 <= to < layout.shelves.size and layout.shelves[to].accepts(arriving)) { return false }
  displaced = layout.shelves[to].pills.last() else return false
  harm = more_missing(layout.shelves[to], arriving)
  every at, shelf in layout.shelves {
    if shelf.accepts(arriving) and shelf.pills.last() is some(spared) {
      if harm != more_missing(shelf, arriving) {
        harm < more_missing(shelf, arriving)
      } else if at < to {
        goes_sooner(displaced, spared, arriving)
      } else {
        not goes_sooner(spared, displaced, arriving)
      }
    }
  }
}

// How many more pills the chart would be missing with this one in place of the shelf's last.
spec fn more_missing(shelf: Shelf, arriving: Pill) -> Int {
  require not shelf.pills.is_empty()

  missing_with(shelf.rule, shelf.pills.with_item_at(shelf.pills.size - 1, arriving))
    - missing_on(shelf)
}

// Whether the first pill should be pushed out rather than the second, whatever their shelves.
spec fn goes_sooner(first: Pill, second: Pill, arriving: Pill) -> Bool {
  if is_out_of_role(first) != is_out_of_role(second) { return is_out_of_role(first) }
  first.form.role() == arriving.form.role() and second.form.role() != arriving.form.role()
}

// Whether the pill is in another role than its field's best form, as Count of product is.
spec fn is_out_of_role(pill: Pill) -> Bool {
  pill.field.allowed_forms().first() is some(best) and best.role() != pill.form.role()
}

// Whether a pill in its field's own role is gone for the sake of one in another role, though the
// newcomer could have replaced its like. That's how a pie chart would lose its slices to a measure.
// It isn't needless if it leaves fewer pills missing.
spec fn loses_role_needlessly(before: Layout, after: Layout, arriving: Pill) -> Bool {
  role = arriving.form.role()
  (any shelf in before.shelves {
    shelf.pills.last() is some(last) and last.form.role() == role
  })
    and any pill: Pill {
      before.has_pill(pill)
        and not after.has_pill(pill)
        and pill.form.role() != role
        and not is_out_of_role(pill)
        and every shelf in before.shelves {
          if shelf.pills.last() == pill { more_missing(shelf, arriving) >= 0 }
        }
    }
}

// The order in which shelves give way never does that harm. This is a check on the order itself.
pub proof fn no_click_loses_a_role(
  before: Arrangement,
  best: Pill,
  outcome: Outcome,
  landed: Landing,
) {
  require outcome.landing == landed
  require clicks_as_said(before, best, outcome) and displaces_as_said(before.layout, best, landed)
  claim not loses_role_needlessly(before.layout, outcome.layout, landed.pill)

  to = shelf_named(before.layout, landed.shelf) else return
  prove every other: Pill {
    if before.layout.has_pill(other) {
      outcome.layout.has_pill(other) or before.layout.shelves[to].pills.last() == other
    }
  }
}
