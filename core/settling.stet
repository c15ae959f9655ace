// Finds shelves on a new chart for the pills that its needs didn't take.

import ./homes { seat, seat_unconverted }
import ./layout {
  Layout, Placed, brings_only, has_no_repeats, keeps_pills, only_fills, shows_more, times_listed,
}
import ./needs { misses_no_more }
import ./outcomes { is_settled, is_shown_or_homeless, may_convert_for }
import ./pills { Pill }

// Puts as many of the pills on the shelves as it can, and returns those that have no place as they
// are. That includes any that it converted. A pill that fits as it is never loses its place to one
// that has to be converted. Otherwise those on show have first choice.
pub fn settle(edit layout: Layout, shown: [Placed], waiting: [Placed]) -> List<Placed> {
  spec pills = shown + waiting
  claim shares_out(old layout, layout, pills, result)
  claim every placed in result {
    is_settled(layout, placed.pill) and is_shown_or_homeless(layout, placed.pill)
  }

  claim if has_no_repeats(pills) { has_no_repeats(result) }
  claim every pill: Pill {
    if (old layout).has_pill(pill) or any placed in pills { placed.pill == pill } {
      counts_out(old layout, layout, pills, result, pill)
    }
  }

  from_shown = seat_as_they_are(edit layout, shown)
  spec halfway = layout
  from_waiting = seat_as_they_are(edit layout, waiting)
  proof stays_settled(halfway, layout)
  unseated = from_shown + from_waiting
  prove shares_out(old layout, layout, pills, unseated)

  spec unconverted = layout
  convert_hidden(edit layout, unseated)
  proof stays_settled(unconverted, layout)
  unseated
}

// Puts as many of the pills on the shelves as it can without converting any, and returns the rest.
fn seat_as_they_are(edit layout: Layout, pills: [Placed]) -> List<Placed> {
  claim seats_or_returns(old layout, layout, pills, result)
  claim every placed in result { is_settled(layout, placed.pill) }

  moving = keep_shelves(edit layout, pills)
  find_shelves(edit layout, moving)
}

// Leaves each pill on a shelf of its old shelf's name if it can, and returns the rest.
fn keep_shelves(edit layout: Layout, pills: [Placed]) -> List<Placed> {
  claim seats_or_returns(old layout, layout, pills, result)

  var left_over = List<Placed>()
  for done, placed in pills {
    invariant shares_out(old layout, layout, pills[..done], left_over)
    invariant every pill: Pill {
      counts_out(old layout, layout, pills[..done], left_over, pill)
    }

    if not keep_shelf(edit layout, placed) { left_over.push(placed) }
  }

  left_over
}

// Puts a pill on the shelf with the same name as its old one, if that takes it as it is.
fn keep_shelf(edit layout: Layout, placed: Placed) -> Bool {
  claim only_fills(old layout, layout) and keeps_pills(old layout, layout)
  claim misses_no_more(old layout, layout)
  claim brings_only(old layout, layout, [placed.pill])
    and if result { layout.has_pill(placed.pill) }
  claim shows_more(old layout, layout, placed.pill, Int(result))

  shelf = layout.shelves.find_where(other => other.rule.name == placed.shelf) else return false
  if not layout.shelves[shelf].has_room() or not layout.admits(shelf, placed.pill) { return false }
  layout.put(shelf, layout.shelves[shelf].pills.size, placed.pill)
  true
}

// Finds any shelf for each pill as it is, and returns the rest. One that's already on show gets no
// second place.
fn find_shelves(edit layout: Layout, pills: [Placed]) -> List<Placed> {
  claim seats_or_returns(old layout, layout, pills, result)
  claim every placed in result { is_settled(layout, placed.pill) }

  var left_over = List<Placed>()
  for done, placed in pills {
    invariant shares_out(old layout, layout, pills[..done], left_over)
    invariant every pill: Pill {
      counts_out(old layout, layout, pills[..done], left_over, pill)
    }

    invariant every other in left_over { is_settled(layout, other.pill) }

    spec before = layout
    is_seated = not layout.has_pill(placed.pill) and seat_unconverted(edit layout, placed.pill)
    proof stays_settled(before, layout)
    if not is_seated { left_over.push(placed) }
  }

  left_over
}

// Shows each pill's field in another form, if it isn't on show and a shelf has room for that.
fn convert_hidden(edit layout: Layout, pills: [Placed]) {
  claim only_gains(old layout, layout, pills)
  claim every placed in pills { is_shown_or_homeless(layout, placed.pill) }

  // No pill is converted into one that's settled.
  claim every pill: Pill {
    if is_settled(old layout, pill) { layout.times_shown(pill) == (old layout).times_shown(pill) }
  }

  for placed in pills {
    spec before = layout
    convert(edit layout, placed.pill)
    proof stays_settled(before, layout)
  }
}

// Does that for one pill.
fn convert(edit layout: Layout, pill: Pill) {
  claim only_fills(old layout, layout) and keeps_pills(old layout, layout)
  claim misses_no_more(old layout, layout) and is_shown_or_homeless(layout, pill)
  claim every other: Pill {
    if layout.has_pill(other) { (old layout).has_pill(other) or other.is_variant_of(pill) }
  }

  claim every other: Pill {
    if is_settled(old layout, other) {
      layout.times_shown(other) == (old layout).times_shown(other)
    }
  }

  if not layout.has_field(pill.field.name) { _ = seat(edit layout, conversions(layout, pill)) }
}

// The forms that a switch may convert a pill to. On a chart with needs, those have to count on a
// short shelf with room, and `seat` prefers such a shelf to any other.
fn conversions(layout: Layout, pill: Pill) -> List<Pill> {
  claim every variant in result { variant.is_variant_of(pill) }
  claim every shelf in layout.shelves {
    if shelf.has_room() and may_convert_for(layout, shelf, pill) {
      any variant in result { shelf.accepts(variant) }
    }
  }

  if not layout.has_needs() { return pill.variants() }
  pill.variants()
    .filter(variant => layout.shelves.any(shelf => shelf.has_room() and shelf.wants(variant)))
}

// Whether the shelves lost nothing, and all that they gained is among these pills, in some form.
spec fn only_gains(before: Layout, after: Layout, pills: [Placed]) -> Bool {
  only_fills(before, after)
    and keeps_pills(before, after)
    and misses_no_more(before, after)
    and draws_on(before, after, pills)
}

// Whether every pill that's new to the chart is one of these, in some form.
spec fn draws_on(before: Layout, after: Layout, pills: [Placed]) -> Bool {
  every pill: Pill {
    if after.has_pill(pill) {
      before.has_pill(pill) or any placed in pills { pill.is_variant_of(placed.pill) }
    }
  }
}

// Whether the shelves only gained some of these pills, and the rest are left over.
spec fn shares_out(before: Layout, after: Layout, pills: [Placed], left_over: [Placed]) -> Bool {
  only_gains(before, after, pills)
    and (every placed in pills { after.has_pill(placed.pill) or left_over.has(placed) })
    and every placed in left_over { pills.has(placed) }
}

// Whether each of the pill's places among these either put it on one more shelf or is left over.
spec fn counts_out(
  before: Layout,
  after: Layout,
  pills: [Placed],
  left_over: [Placed],
  pill: Pill,
) -> Bool {
  after.times_shown(pill) + times_listed(left_over, pill)
    == before.times_shown(pill) + times_listed(pills, pill)
}

// Whether each of these places either put its pill on a shelf as it is, or is left over just once.
spec fn seats_or_returns(
  before: Layout,
  after: Layout,
  pills: [Placed],
  left_over: [Placed],
) -> Bool {
  shares_out(before, after, pills, left_over)
    and (if has_no_repeats(pills) { has_no_repeats(left_over) })
    and every pill: Pill { counts_out(before, after, pills, left_over, pill) }
}

// Seating more pills neither hides a field nor makes room for one.
pub proof fn stays_settled(before: Layout, after: Layout) {
  require only_fills(before, after) and keeps_pills(before, after) and misses_no_more(before, after)
  claim every field: Text {
    if before.has_field(field) { after.has_field(field) }
  }

  claim every pill: Pill {
    if is_shown_or_homeless(before, pill) { is_shown_or_homeless(after, pill) }
  }

  claim every pill: Pill {
    if is_settled(before, pill) { is_settled(after, pill) }
  }
}
