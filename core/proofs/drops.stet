// Facts about the pill that an arrival lifts, and the one that it pushes out.

part of drops

// Lifting the dragged pill, if it's on a shelf, leaves the others and makes its new shelf admit it.
proof fn only_dragged_is_lifted(before: Layout, rest: Layout, vacated: Spot?, to: Int, pill: Pill) {
  require if vacated is some(spot) {
    only_removes(before, rest, spot) and pill.is_variant_of(before.pill_at(spot))
  } else {
    rest == before
  }

  require suits(before, to, pill, vacated)
  claim rest.admits(to, pill)
  claim every other: Pill {
    if rest.has_pill(other) { before.has_pill(other) }
  }

  claim every other: Pill {
    if before.has_pill(other) { rest.has_pill(other) or other.field == pill.field }
  }
}

// Another shelf admits the displaced pill just if it would have suited that shelf, had it been
// picked up.
proof fn suits_once_displaced(before: Layout, after: Layout, pushed: Spot, vacated: Spot?) {
  require before.has_spot(pushed) and differs_only_at(before, after, pushed.shelf)
  require not after.shelves[pushed.shelf].pills.has(before.pill_at(pushed))
  require if vacated is some(spot) { 0 <= spot.shelf < before.shelves.size }
  claim if vacated is some(spot) {
    after.admits(spot.shelf, before.pill_at(pushed))
      == suits(before, spot.shelf, before.pill_at(pushed), pushed)
  }
}

// No other pill's field can be lost.
proof fn only_displaced_is_lost(before: Arrangement, after: Layout, displaced: Pill, closed: Int) {
  require 0 <= closed < after.shelves.size
  require every other: Pill {
    if before.layout.has_pill(other) { other == displaced or after.has_field(other.field.name) }
  }

  require before.brought.has(displaced)
    or after.has_field(displaced.field.name)
    or has_no_opening(after, displaced.variants(), closed)
  claim every outcome: Outcome {
    if outcome.layout == after
        and outcome.landing is some(landed)
        and landed.shelf == after.shelves[closed].rule.name {
      loses_only_homeless(before, outcome)
    }
  }
}
