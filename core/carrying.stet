// Carries an arrangement over to another chart type.

import ./arrangement { Arrangement }
import ./defaults { add_defaults, has_sound_defaults }
import ./filling { is_among, is_blank, meet_needs }
import ./homes { seat, seat_unconverted }
import ./layout {
  Layout, Placed, brings_only, has_no_repeats, keeps_pills, lists_each_showing, only_fills,
  same_shelves, shows_more, times_listed,
}
import ./needs { misses_no_more, totals_no_more }
import ./outcomes {
  hides_only_homeless, is_settled, is_shown_or_homeless, loses_no_place, may_convert_for,
  misses_fewest, only_adds_default_fields, takes_defaults,
}
import ./pills { Catalog, Pill }
import ./places { adds_up, leaves_out, waiting_places }
import ./setup { ChartType, are_unambiguous, have_sound_needs }

// Whether every pill that's new to the chart is one of these, in some form.
spec fn draws_on(before: Layout, after: Layout, pills: [Placed]) -> Bool {
  every pill: Pill {
    if after.has_pill(pill) {
      before.has_pill(pill) or any placed in pills { pill.is_variant_of(placed.pill) }
    }
  }
}

// How an arrangement looks as the named chart type, if there is one.
pub fn as_chart(edited: Arrangement, charts: [ChartType], name: Str) -> Arrangement? {
  proved require are_unambiguous(charts) and have_sound_needs(charts)
  proved require edited.layout.follows_one_of(charts)
  claim (result is not none) == any chart in charts { chart.name == name }
  claim if result is some(carried) {
    carried.layout.chart == name and carried.layout.follows_one_of(charts)
  }

  claim if result is some(carried) {
    every field: Text { carried.knows(field) == edited.knows(field) }
  }

  claim if result is some(carried) { name == edited.layout.chart or carried.defaults.is_empty() }
  claim if result is some(carried) { loses_no_place(edited, carried) }
  claim if result is some(carried) { name == edited.layout.chart or hides_only_homeless(carried) }
  claim if result is some(carried) {
    name == edited.layout.chart or misses_fewest(edited, carried.layout)
  }

  claim if result is some(carried) {
    every catalog: Catalog {
      if edited.comes_from(catalog) { carried.comes_from(catalog) }
    }
  }

  if name == edited.layout.chart { return edited }
  var layout = Layout.empty(try charts.first_where(chart => chart.name == name))

  left_over = carry_to(edited, edit layout)
  pills = edited.layout.placements() + edited.set_aside
  prove has_no_repeats(pills)
  prove every pill: Pill {
    edited.has_pill(pill) == any placed in pills { placed.pill == pill }
  }

  prove every field: Text {
    edited.knows(field) == any placed in pills { placed.pill.field.name == field }
  }

  prove every field: Text {
    if layout.has_field(field) { edited.knows(field) }
  }

  prove every catalog: Catalog {
    if edited.comes_from(catalog) {
      layout.comes_from(catalog) and every placed in pills { catalog.describes(placed.pill) }
    }
  } by {
    prove every placed in pills { catalog.describes(placed.pill) }
  }

  set_aside = waiting_places(pills, left_over, layout.placements())
  proof lists_each_showing(edited.layout)
  proof lists_each_showing(layout)
  prove every pill: Pill {
    if edited.has_pill(pill) { adds_up(pills, left_over, layout.placements(), pill) }
  }

  prove every pill: Pill { edited.places_of(pill) == times_listed(pills, pill) }
  prove every placed in left_over { set_aside.has(placed) or layout.has_pill(placed.pill) }
  Arrangement(layout, set_aside)
}

// The arrangement once its short shelves have taken their defaults. One with no pills gets none, so
// that a saved report can be reopened on empty shelves.
pub fn with_defaults(carried: Arrangement, catalog: Catalog) -> Arrangement {
  proved require every shelf in carried.layout.shelves {
    shelf.rule.has_sound_need() and has_sound_defaults(shelf.rule, catalog)
  }

  proved require hides_only_homeless(carried)
  claim takes_defaults(carried, result) and only_adds_default_fields(carried, result)
  claim loses_no_place(carried, result) and hides_only_homeless(result)
  claim misses_no_more(carried.layout, result.layout)
  claim if carried.comes_from(catalog) { result.comes_from(catalog) }

  if carried.layout.placements().is_empty() and carried.set_aside.is_empty() { return carried }
  var layout = carried.layout
  add_defaults(edit layout, catalog)
  proof stays_settled(carried.layout, layout)

  // A pill that's waiting and isn't on show has no shelf with room, so it can't be a default.
  prove every placed in carried.set_aside {
    every at, shelf in layout.shelves {
      if shelf.pills.has(placed.pill) { carried.layout.shelves[at].pills.has(placed.pill) }
    }
  }

  prove every pill: Pill {
    if carried.has_pill(pill) { layout.times_shown(pill) == carried.layout.times_shown(pill) }
  } by {
    if carried.has_pill(pill) { on_same_shelves(carried.layout, layout, pill) }
  }

  defaults =
    layout.placements().map(placed => placed.pill).filter(pill => not carried.layout.has_pill(pill))
  Arrangement(layout, carried.set_aside, defaults)
}

proof fn on_same_shelves(before: Layout, after: Layout, pill: Pill) {
  require same_shelves(before, after)
  require every at, shelf in after.shelves {
    shelf.pills.has(pill) == before.shelves[at].pills.has(pill)
  }

  claim after.times_shown(pill) == before.times_shown(pill)
}

// Puts the pills on an empty layout, needs first, and returns the old places that are left over.
fn carry_to(edited: Arrangement, edit layout: Layout) -> List<Placed> {
  proved require is_blank(layout)
  spec pills = edited.layout.placements() + edited.set_aside
  claim shares_out(old layout, layout, pills, result) and has_no_repeats(result)
  claim every placed in result { is_shown_or_homeless(layout, placed.pill) }
  claim every placed in result { is_settled(layout, placed.pill) }
  claim every placed in pills { layout.has_pill(placed.pill) or result.has(placed) }
  claim misses_fewest(edited, layout)
  claim every pill: Pill {
    if edited.has_pill(pill) {
      layout.times_shown(pill) + times_listed(result, pill) == times_listed(pills, pill)
    }
  }

  used = meet_needs(edit layout, groups_of(edited))
  shown = edited.layout.placements().filter(placed => not used.has(placed))
  waiting = edited.set_aside.filter(placed => not used.has(placed))
  prove every pill: Pill {
    edited.has_pill(pill) == any placed in pills { placed.pill == pill }
  }

  prove draws_on(old layout, layout, pills)
  prove misses_no_more(old layout, layout)
  prove has_no_repeats(shown + waiting)
  prove every placed in shown + waiting { pills.has(placed) }
  prove every placed in pills {
    layout.has_pill(placed.pill) or (shown + waiting).has(placed)
  }

  prove every placed in used { pills.has(placed) }
  prove has_no_repeats(pills)
  prove shown + waiting == pills.filter(placed => not used.has(placed))
  prove every pill: Pill {
    layout.times_shown(pill) + times_listed(shown + waiting, pill) == times_listed(pills, pill)
  } by {
    leaves_out(pills, used, pill)
  }

  prove misses_fewest(edited, layout)
  spec filled = layout
  left_over = settle(edit layout, shown, waiting)
  proof totals_no_more(filled.shelves, layout.shelves)
  prove draws_on(old layout, layout, pills)
  prove every placed in pills { layout.has_pill(placed.pill) or left_over.has(placed) }
  prove every placed in pills {
    layout.has_field(placed.pill.field.name) or left_over.has(placed)
  }

  left_over
}

// The pills in the order that they're offered a new chart's needed places: those on shelves that
// have needs, the others on show, and those that are set aside.
fn groups_of(edited: Arrangement) -> List<List<Placed>> {
  claim every pill: Pill { is_among(pill, result) == edited.has_pill(pill) }
  claim every group in result {
    every placed in group {
      edited.layout.placements().has(placed) or edited.set_aside.has(placed)
    }
  }

  with_needs =
    edited.layout.shelves.filter(shelf => shelf.rule.need is not none).map(shelf => shelf.rule.name)
  shown = edited.layout.placements()
  [
    shown.filter(placed => with_needs.has(placed.shelf)),
    shown.filter(placed => not with_needs.has(placed.shelf)),
    edited.set_aside,
  ]
}

// Whether the shelves only gained some of these pills, and the rest are left over.
spec fn shares_out(before: Layout, after: Layout, pills: [Placed], left_over: [Placed]) -> Bool {
  only_fills(before, after)
    and keeps_pills(before, after)
    and misses_no_more(before, after)
    and draws_on(before, after, pills)
    and (every placed in pills {
      after.has_field(placed.pill.field.name) or left_over.has(placed)
    })
    and every placed in left_over { pills.has(placed) }
}

// Whether each of the pill's places among these either put it on one more shelf or is left over.
spec fn counts_out(
  before: Layout,
  after: Layout,
  pills: [Placed],
  left_over: [Placed],
  pill: Pill,
) -> Bool {
  after.times_shown(pill) + times_listed(left_over, pill)
    == before.times_shown(pill) + times_listed(pills, pill)
}

// Puts as many of the pills on the shelves as it can, and returns the rest. One that fits as it is
// never loses its place to one that has to be converted. Otherwise those on show have first choice.
fn settle(edit layout: Layout, shown: [Placed], waiting: [Placed]) -> List<Placed> {
  spec pills = shown + waiting
  claim shares_out(old layout, layout, pills, result)
  claim every placed in result { is_shown_or_homeless(layout, placed.pill) }
  claim every placed in result { is_settled(layout, placed.pill) }
  claim if has_no_repeats(pills) { has_no_repeats(result) }
  claim every placed in pills { layout.has_pill(placed.pill) or result.has(placed) }
  claim every pill: Pill {
    if (old layout).has_pill(pill) or any placed in pills { placed.pill == pill } {
      counts_out(old layout, layout, pills, result, pill)
    }
  }

  from_shown = seat_as_they_are(edit layout, shown)
  spec halfway = layout
  from_waiting = seat_as_they_are(edit layout, waiting)
  proof stays_settled(halfway, layout)
  unseated = from_shown + from_waiting
  prove shares_out(old layout, layout, pills, unseated)
  prove if has_no_repeats(pills) { has_no_repeats(unseated) }

  prove every pill: Pill { counts_out(old layout, layout, pills, unseated, pill) }
  spec unconverted = layout
  left_over = seat_each(edit layout, unseated, :in_any_form)
  proof stays_settled(unconverted, layout)
  left_over
}

// Puts as many of the pills on the shelves as it can without converting any, and returns the rest.
fn seat_as_they_are(edit layout: Layout, pills: [Placed]) -> List<Placed> {
  claim shares_out(old layout, layout, pills, result)
  claim every placed in pills { layout.has_pill(placed.pill) or result.has(placed) }
  claim every placed in result { is_settled(layout, placed.pill) }
  claim if has_no_repeats(pills) { has_no_repeats(result) }
  claim every pill: Pill { counts_out(old layout, layout, pills, result, pill) }

  moving = seat_each(edit layout, pills, :on_same_shelf)
  seat_each(edit layout, moving, :unconverted)
}

type Pass = on_same_shelf | unconverted | in_any_form

// Returns the pills that this pass found no place for as they are. That includes any it converted.
fn seat_each(edit layout: Layout, pills: [Placed], pass: Pass) -> List<Placed> {
  claim shares_out(old layout, layout, pills, result)
  claim if has_no_repeats(pills) { has_no_repeats(result) }
  claim every field: Text {
    if (old layout).has_field(field) { layout.has_field(field) }
  }

  claim every placed in pills { result.has(placed) or layout.has_pill(placed.pill) }
  claim if pass == :unconverted {
    every placed in result { is_settled(layout, placed.pill) }
  }

  claim if pass == :in_any_form {
    every placed in result { is_shown_or_homeless(layout, placed.pill) }
  }

  // No pill is converted into one that's settled.
  claim every pill: Pill {
    if pass != :in_any_form or is_settled(old layout, pill) {
      counts_out(old layout, layout, pills, result, pill)
    }
  }

  var left_over = List<Placed>()
  for done, placed in pills {
    // Each pill so far is on show or left over.
    invariant shares_out(old layout, layout, pills[..done], left_over)
    invariant every pill: Pill {
      if pass != :in_any_form or is_settled(old layout, pill) {
        counts_out(old layout, layout, pills[..done], left_over, pill)
      }
    }

    proof stays_settled(old layout, layout)
    spec before = layout
    is_seated = seat_one(edit layout, placed, pass)
    proof stays_settled(before, layout)
    if not is_seated { left_over.push(placed) }
  }

  left_over
}

// Returns whether the pill was given a place as it is.
fn seat_one(edit layout: Layout, placed: Placed, pass: Pass) -> Bool {
  claim only_fills(old layout, layout) and keeps_pills(old layout, layout)
  claim misses_no_more(old layout, layout)
  claim every other: Pill {
    if layout.has_pill(other) {
      (old layout).has_pill(other) or other.is_variant_of(placed.pill)
    }
  }

  claim if result { layout.has_field(placed.pill.field.name) }
  claim if result { layout.has_pill(placed.pill) }
  claim if pass == :unconverted { is_settled(layout, placed.pill) }
  claim if pass == :in_any_form { is_shown_or_homeless(layout, placed.pill) }
  claim every other: Pill {
    if pass != :in_any_form or is_settled(old layout, other) {
      layout.times_shown(other)
        == (old layout).times_shown(other) + Int(result and other == placed.pill)
    }
  }

  pill = placed.pill
  match pass {
    :on_same_shelf => keep_shelf(edit layout, placed)
    :unconverted => not layout.has_pill(pill) and seat_unconverted(edit layout, pill)
    :in_any_form => {
      if not layout.has_field(pill.field.name) { _ = seat(edit layout, conversions(layout, pill)) }
      false
    }
  }
}

// The forms that a switch may convert a pill to. On a chart with needs, those have to count on a
// short shelf with room, and `seat` prefers such a shelf to any other.
fn conversions(layout: Layout, pill: Pill) -> List<Pill> {
  claim every variant in result { variant.is_variant_of(pill) }
  claim every shelf in layout.shelves {
    if shelf.has_room() and may_convert_for(layout, shelf, pill) {
      any variant in result { shelf.accepts(variant) }
    }
  }

  if not layout.has_needs() { return pill.variants() }
  pill.variants()
    .filter(variant => layout.shelves.any(shelf => shelf.has_room() and shelf.wants(variant)))
}

// Seating more pills neither hides a field nor makes room for one.
proof fn stays_settled(before: Layout, after: Layout) {
  require only_fills(before, after) and keeps_pills(before, after) and misses_no_more(before, after)
  claim every field: Text {
    if before.has_field(field) { after.has_field(field) }
  }

  claim every pill: Pill {
    if is_shown_or_homeless(before, pill) { is_shown_or_homeless(after, pill) }
  }

  claim every pill: Pill {
    if is_settled(before, pill) { is_settled(after, pill) }
  }
}

// Puts a pill on the shelf with the same name as its old one, if that takes it as it is.
fn keep_shelf(edit layout: Layout, placed: Placed) -> Bool {
  claim only_fills(old layout, layout) and keeps_pills(old layout, layout)
  claim misses_no_more(old layout, layout)
  claim brings_only(old layout, layout, [placed.pill])
    and if result { layout.has_pill(placed.pill) }
  claim shows_more(old layout, layout, placed.pill, Int(result))

  shelf = layout.shelves.find_where(other => other.rule.name == placed.shelf) else return false
  if not layout.shelves[shelf].has_room() or not layout.admits(shelf, placed.pill) { return false }
  layout.put(shelf, layout.shelves[shelf].pills.size, placed.pill)
  true
}
