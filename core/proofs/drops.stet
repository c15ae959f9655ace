// Facts about the one pill that an arrival pushes out.

part of drops

// Another shelf admits it just if it would have suited that shelf, had it been picked up.
proof fn suits_once_displaced(before: Layout, after: Layout, pushed: Spot, vacated: Spot?) {
  require before.has_spot(pushed) and differs_only_at(before, after, pushed.shelf)
  require not after.shelves[pushed.shelf].pills.has(before.pill_at(pushed))
  require if vacated is some(spot) { 0 <= spot.shelf < before.shelves.size }
  claim if vacated is some(spot) {
    after.admits(spot.shelf, before.pill_at(pushed))
      == suits(before, spot.shelf, before.pill_at(pushed), pushed)
  }
}

// No other pill's field can be lost.
proof fn only_displaced_is_lost(
  before: Layout,
  defaults: [Pill],
  after: Layout,
  displaced: Pill,
  closed: Int,
) {
  require 0 <= closed < after.shelves.size
  require every other: Pill {
    if before.has_pill(other) { other == displaced or after.has_pill(other) }
  }

  require defaults.has(displaced)
    or after.has_field(displaced.field.name)
    or has_no_opening(after, displaced.variants(), closed)
  claim every landed: Landing {
    if landed.shelf == after.shelves[closed].rule.name {
      loses_only_homeless(before, defaults, after, landed)
    }
  }
}
