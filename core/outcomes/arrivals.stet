// What a pill that arrives on a shelf has to do, whether it was dropped or double-clicked.

part of outcomes

// The pill that an arrival has to push out: the one that it's dropped on, or a full shelf's last.
internal spec fn pushed_out(layout: Layout, to: Aim) -> Int? {
  require to.is_in(layout)

  shelf = layout.shelves[to.shelf]
  if to.is_on_pill { return to.index }
  if shelf.rule.capacity == shelf.pills.size { shelf.pills.size - 1 } else { none }
}

// Whether a pill has arrived where it was aimed, as the action says. It came from the field list,
// or else from the vacated place on another shelf.
internal spec fn arrives(before: Arrangement, vacated: Spot?, to: Aim, outcome: Outcome) -> Bool {
  if vacated is some(spot) and not before.layout.has_spot(spot) { return false }
  rest = if vacated is some(spot) { before.layout.without(spot) } else { before.layout }
  (action, after) = (outcome.action, outcome.layout)
  landed = outcome.landing else return false
  if not (to.is_in(rest) and same_shelves(rest, after)) { return false }
  pills = rest.shelves[to.shelf].pills
  if not is_at(landed, after, to.shelf) or pills.has(landed.pill) { return false }
  if pushed_out(rest, to) is some(index) {
    gains(pills.without(index), after.shelves[to.shelf], landed.pill)
      and (landed.index == min(to.index, index) or is_ordered_among(landed.pill, pills))
      and (every other: Pill {
        if rest.has_pill(other) { other == pills[index] or after.has_pill(other) }
      })
      and (every other: Pill {
        if after.has_pill(other) {
          rest.has_pill(other) or other == landed.pill or other.is_variant_of(pills[index])
        }
      })
      // Finding a home for the pill that's pushed out leaves no other shelf missing more.
      and (every at, shelf in rest.shelves {
        at == to.shelf or missing_on(after.shelves[at]) <= missing_on(shelf)
      })
      and (if before.brought.has(pills[index]) {
        swaps_or_goes(rest, after, Spot { shelf: to.shelf, index }, vacated, action)
      })
      and (action == :replace
        or (action == :swap
          and vacated is some(spot)
          and only_trades(rest, after, spot.shelf, to.shelf, pills[index])))
  } else {
    gains(pills, after.shelves[to.shelf], landed.pill)
      and (landed.index == to.index or is_ordered_among(landed.pill, pills))
      and differs_only_at(rest, after, to.shelf)
      and action == if vacated is none { :insert } else { :move }
  }
}

// Whether the pill that was pushed out took the vacated place, if it could as it is, and otherwise
// went to no shelf at all.
internal spec fn swaps_or_goes(
  rest: Layout,
  after: Layout,
  pushed: Spot,
  vacated: Spot?,
  action: Action,
) -> Bool {
  opaque

  require rest.has_spot(pushed) and same_shelves(rest, after)

  pill = rest.pill_at(pushed)
  if vacated is some(spot) and suits(rest, spot.shelf, pill, pushed) {
    action == :swap and after.shelves[spot.shelf].pills.has(pill)
  } else {
    action == :replace and differs_only_at(rest, after, pushed.shelf)
  }
}

// Whether the vacated shelf gained the displaced pill's field, and no third shelf changed.
internal spec fn only_trades(
  rest: Layout,
  after: Layout,
  vacated: Int,
  to: Int,
  displaced: Pill,
) -> Bool {
  same_shelves(rest, after)
    and 0 <= vacated < rest.shelves.size
    and (every at, shelf in rest.shelves {
      at == vacated or at == to or after.shelves[at] == shelf
    })
    and any pill in after.shelves[vacated].pills {
      pill.is_variant_of(displaced)
        and gains(rest.shelves[vacated].pills, after.shelves[vacated], pill)
    }
}

// Whether each field is still on the chart, unless it was only there as a default or no shelf has
// room for it in any form. The shelf that took the drop doesn't count, since the person chose to
// replace what was there.
pub spec fn loses_only_homeless(before: Arrangement, outcome: Outcome) -> Bool {
  after = outcome.layout
  outcome.landing is some(landed) and every pill: Pill {
    if before.layout.has_pill(pill)
        and not before.brought.has(pill)
        and not after.has_field(pill.field.name) {
      every at, shelf in after.shelves {
        shelf.rule.name == landed.shelf
          or every variant in pill.variants() { not is_open(after, at, variant) }
      }
    }
  }
}
