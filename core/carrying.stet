// Carries an arrangement over to another chart type.

import ./defaults {
  add_defaults, has_sound_defaults, is_done_with_defaults, is_needed_default, only_gains_defaults,
}
import ./filling { is_among, is_blank, meet_needs }
import ./homes { seat, seat_unconverted }
import ./layout {
  Layout, Placed, Shelf, brings_only, has_no_repeats, keeps_pills, only_fills, same_shelves,
  times_listed, lists_each_showing, shows_more,
}
import ./needs { misses_no_more, missing_on, share_no_pill, total_missing, totals_no_more }
import ./outcomes { has_role_for, keeps_all_like, overrules, takes_off }
import ./pills { Catalog, Pill }
import ./places { adds_up, leaves_out, waiting_places }
import ./setup { ChartType, are_unambiguous, have_sound_needs }

// A layout, and the pills that are waiting for a chart type with room for them. Each of those
// remembers the shelf that it was last on.
pub type Arrangement {
  pub readonly layout: Layout,
  pub readonly set_aside: List<Placed>,
  // The pills that a switch brought as defaults. After an edit they're the person's own.
  pub readonly defaults: List<Pill> = [],
}
  // No pill waits for a shelf that it's already on, or waits twice for one shelf.
  claim every placed in @set_aside { not @layout.placements().has(placed) }
  claim has_no_repeats(@set_aside)

Arrangement is Equal

pub fn Arrangement.new(layout: Layout) -> Arrangement { Arrangement { layout, set_aside: [] } }

// Whether the field is on show or set aside.
pub spec fn Arrangement.knows(self, field: Str) -> Bool {
  @layout.has_field(field) or any placed in @set_aside { placed.pill.field.name == field }
}

// Whether the pill, in just this form, is on show or set aside.
spec fn Arrangement.has_pill(self, pill: Pill) -> Bool {
  @layout.has_pill(pill) or any placed in @set_aside { placed.pill == pill }
}

// How many shelves the pill is on or is waiting for.
spec fn Arrangement.places_of(self, pill: Pill) -> Int {
  @layout.times_shown(pill) + times_listed(@set_aside, pill)
}

// Whether each pill is still on show or set aside, in the form that it had and in as many places.
pub spec fn loses_no_place(before: Arrangement, after: Arrangement) -> Bool {
  every pill: Pill {
    if before.has_pill(pill) {
      after.has_pill(pill) and after.places_of(pill) == before.places_of(pill)
    }
  }
}

// Whether the fields are the same, apart from needed defaults that are on show.
pub spec fn only_adds_default_fields(before: Arrangement, after: Arrangement) -> Bool {
  (every field: Text {
    if before.knows(field) { after.knows(field) }
  })
    and (every placed in after.set_aside { before.knows(placed.pill.field.name) })
    and every shelf in after.layout.shelves {
      every pill in shelf.pills {
        before.knows(pill.field.name) or is_needed_default(shelf, pill)
      }
    }
}

// Whether the short shelves took all the defaults that they could, just those pills are known as
// defaults, and nothing else changed. An arrangement with no pills takes none.
pub spec fn takes_defaults(before: Arrangement, after: Arrangement) -> Bool {
  if before.set_aside.is_empty() and before.layout.placements().is_empty() {
    return after == before
  }

  only_gains_defaults(before.layout, after.layout)
    and after.set_aside == before.set_aside
    and (every pill: Pill {
      after.defaults.has(pill) == (after.layout.has_pill(pill) and not before.layout.has_pill(pill))
    })
    and every shelf in after.layout.shelves { is_done_with_defaults(after.layout, shelf) }
}

// Whether no way of putting the arrangement's pills on these shelves, as they are and once each,
// would leave fewer missing.
pub spec fn misses_fewest(before: Arrangement, after: Layout) -> Bool {
  every way: Layout {
    if same_shelves(after, way)
        and share_no_pill(way.shelves)
        and (every pill: Pill {
          if way.has_pill(pill) { before.has_pill(pill) }
        }) {
      total_missing(after.shelves) <= total_missing(way.shelves)
    }
  }
}

// Whether every pill, on show or set aside, is one of the developer's fields.
pub spec fn Arrangement.comes_from(self, catalog: Catalog) -> Bool {
  @layout.comes_from(catalog) and every placed in @set_aside { catalog.describes(placed.pill) }
}

// Whether each pill that's set aside is on show as well, or has no shelf with room for it. If its
// whole field is hidden, nor has any shelf that it may be converted for.
pub spec fn Arrangement.hides_only_homeless(self) -> Bool {
  every placed in @set_aside {
    is_settled(@layout, placed.pill) and is_shown_or_homeless(@layout, placed.pill)
  }
}

spec fn is_shown_or_homeless(layout: Layout, pill: Pill) -> Bool {
  layout.has_field(pill.field.name) or every shelf in layout.shelves {
    not (shelf.has_room() and may_convert_for(layout, shelf, pill))
  }
}

spec fn may_convert_for(layout: Layout, shelf: Shelf, pill: Pill) -> Bool {
  if every other in layout.shelves { other.rule.need is none } { return has_role_for(shelf, pill) }
  need = shelf.rule.need else return false
  missing_on(shelf) > 0 and any form in pill.field.allowed_forms() {
    shelf.rule.accepts.has(form.role()) and need.roles.has(form.role())
  }
}

// Whether the pill is on show as it is, or no shelf has room for it as it is.
spec fn is_settled(layout: Layout, pill: Pill) -> Bool {
  layout.has_pill(pill)
    or every shelf in layout.shelves { not (shelf.has_room() and shelf.accepts(pill)) }
}

// Whether every pill that's new to the chart is one of these, in some form.
spec fn draws_on(before: Layout, after: Layout, pills: [Placed]) -> Bool {
  every pill: Pill {
    if after.has_pill(pill) {
      before.has_pill(pill) or any placed in pills { pill.is_variant_of(placed.pill) }
    }
  }
}

// How an arrangement looks as the named chart type, if there is one.
pub fn Arrangement.as_chart(self, charts: [ChartType], name: Str) -> Arrangement? {
  proved require are_unambiguous(charts) and have_sound_needs(charts)
  proved require @layout.follows_one_of(charts)
  claim (result is not none) == any chart in charts { chart.name == name }
  claim if result is some(carried) {
    carried.layout.chart == name and carried.layout.follows_one_of(charts)
  }

  claim if result is some(carried) {
    every field: Text { carried.knows(field) == @knows(field) }
  }

  claim if result is some(carried) { name == @layout.chart or carried.defaults.is_empty() }
  claim if result is some(carried) { loses_no_place(self, carried) }
  claim if result is some(carried) { name == @layout.chart or carried.hides_only_homeless() }
  claim if result is some(carried) { name == @layout.chart or misses_fewest(self, carried.layout) }
  claim if result is some(carried) {
    every catalog: Catalog {
      if @comes_from(catalog) { carried.comes_from(catalog) }
    }
  }

  if name == @layout.chart { return self }
  var layout = Layout.empty(try charts.first_where(chart => chart.name == name))

  left_over = @carry_to(edit layout)
  pills = @layout.placements() + @set_aside
  prove has_no_repeats(pills)
  prove every pill: Pill {
    @has_pill(pill) == any placed in pills { placed.pill == pill }
  }

  prove every field: Text {
    @knows(field) == any placed in pills { placed.pill.field.name == field }
  }

  prove every field: Text {
    if layout.has_field(field) { @knows(field) }
  }

  prove every catalog: Catalog {
    if @comes_from(catalog) {
      layout.comes_from(catalog) and every placed in pills { catalog.describes(placed.pill) }
    }
  } by {
    prove every placed in pills { catalog.describes(placed.pill) }
  }

  set_aside = waiting_places(pills, left_over, layout.placements())
  proof lists_each_showing(@layout)
  proof lists_each_showing(layout)
  prove every pill: Pill {
    if @has_pill(pill) { adds_up(pills, left_over, layout.placements(), pill) }
  }

  prove every pill: Pill { @places_of(pill) == times_listed(pills, pill) }
  prove every placed in left_over { set_aside.has(placed) or layout.has_pill(placed.pill) }
  Arrangement { layout, set_aside }
}

// The arrangement once its short shelves have taken their defaults. One with no pills gets none, so
// that a saved report can be reopened on empty shelves.
pub fn Arrangement.with_defaults(self, catalog: Catalog) -> Arrangement {
  proved require every shelf in @layout.shelves {
    shelf.rule.has_sound_need() and has_sound_defaults(shelf.rule, catalog)
  }

  proved require @hides_only_homeless()
  claim takes_defaults(self, result) and only_adds_default_fields(self, result)
  claim loses_no_place(self, result) and result.hides_only_homeless()
  claim misses_no_more(@layout, result.layout)
  claim if @comes_from(catalog) { result.comes_from(catalog) }

  if @layout.placements().is_empty() and @set_aside.is_empty() { return self }
  var layout = @layout
  add_defaults(edit layout, catalog)
  proof stays_settled(@layout, layout)

  // A pill that's waiting and isn't on show has no shelf with room, so it can't be a default.
  prove every placed in @set_aside {
    every at, shelf in layout.shelves {
      if shelf.pills.has(placed.pill) { @layout.shelves[at].pills.has(placed.pill) }
    }
  }

  prove every pill: Pill {
    if @has_pill(pill) { layout.times_shown(pill) == @layout.times_shown(pill) }
  } by {
    if @has_pill(pill) { on_same_shelves(@layout, layout, pill) }
  }

  defaults =
    layout.placements().map(placed => placed.pill).filter(pill => not @layout.has_pill(pill))
  Arrangement { layout, set_aside: @set_aside, defaults }
}

proof fn on_same_shelves(before: Layout, after: Layout, pill: Pill) {
  require same_shelves(before, after)
  require every at, shelf in after.shelves {
    shelf.pills.has(pill) == before.shelves[at].pills.has(pill)
  }

  claim after.times_shown(pill) == before.times_shown(pill)
}

// Puts the pills on an empty layout, needs first, and returns the old places that are left over.
fn Arrangement.carry_to(self, edit layout: Layout) -> List<Placed> {
  proved require is_blank(layout)
  spec pills = @layout.placements() + @set_aside
  claim shares_out(old layout, layout, pills, result) and has_no_repeats(result)
  claim every placed in result { is_shown_or_homeless(layout, placed.pill) }
  claim every placed in result { is_settled(layout, placed.pill) }
  claim every placed in pills { layout.has_pill(placed.pill) or result.has(placed) }
  claim misses_fewest(self, layout)
  claim every pill: Pill {
    if @has_pill(pill) {
      layout.times_shown(pill) + times_listed(result, pill) == times_listed(pills, pill)
    }
  }

  used = meet_needs(edit layout, @groups())
  shown = @layout.placements().filter(placed => not used.has(placed))
  waiting = @set_aside.filter(placed => not used.has(placed))
  prove every pill: Pill {
    @has_pill(pill) == any placed in pills { placed.pill == pill }
  }

  prove draws_on(old layout, layout, pills)
  prove misses_no_more(old layout, layout)
  prove has_no_repeats(shown + waiting)
  prove every placed in shown + waiting { pills.has(placed) }
  prove every placed in pills {
    layout.has_pill(placed.pill) or (shown + waiting).has(placed)
  }

  prove every placed in used { pills.has(placed) }
  prove has_no_repeats(pills)
  prove shown + waiting == pills.filter(placed => not used.has(placed))
  prove every pill: Pill {
    layout.times_shown(pill) + times_listed(shown + waiting, pill) == times_listed(pills, pill)
  } by {
    leaves_out(pills, used, pill)
  }

  prove misses_fewest(self, layout)
  spec filled = layout
  left_over = settle(edit layout, shown, waiting)
  proof totals_no_more(filled.shelves, layout.shelves)
  prove draws_on(old layout, layout, pills)
  prove every placed in pills { layout.has_pill(placed.pill) or left_over.has(placed) }
  prove every placed in pills {
    layout.has_field(placed.pill.field.name) or left_over.has(placed)
  }

  left_over
}

// The pills in the order that they're offered a new chart's needed places: those on shelves that
// have needs, the others on show, and those that are set aside.
fn Arrangement.groups(self) -> List<List<Placed>> {
  claim every pill: Pill { is_among(pill, result) == @has_pill(pill) }
  claim every group in result {
    every placed in group { @layout.placements().has(placed) or @set_aside.has(placed) }
  }

  with_needs =
    @layout.shelves.filter(shelf => shelf.rule.need is not none).map(shelf => shelf.rule.name)
  shown = @layout.placements()
  [
    shown.filter(placed => with_needs.has(placed.shelf)),
    shown.filter(placed => not with_needs.has(placed.shelf)),
    @set_aside,
  ]
}

// Whether the shelves only gained some of these pills, and the rest are left over.
spec fn shares_out(before: Layout, after: Layout, pills: [Placed], left_over: [Placed]) -> Bool {
  only_fills(before, after)
    and keeps_pills(before, after)
    and misses_no_more(before, after)
    and draws_on(before, after, pills)
    and (every placed in pills {
      after.has_field(placed.pill.field.name) or left_over.has(placed)
    })
    and every placed in left_over { pills.has(placed) }
}

// Whether each of the pill's places among these either put it on one more shelf or is left over.
spec fn counts_out(
  before: Layout,
  after: Layout,
  pills: [Placed],
  left_over: [Placed],
  pill: Pill,
) -> Bool {
  after.times_shown(pill) + times_listed(left_over, pill)
    == before.times_shown(pill) + times_listed(pills, pill)
}

// Puts as many of the pills on the shelves as it can, and returns the rest. One that fits as it is
// never loses its place to one that has to be converted. Otherwise those on show have first choice.
fn settle(edit layout: Layout, shown: [Placed], waiting: [Placed]) -> List<Placed> {
  spec pills = shown + waiting
  claim shares_out(old layout, layout, pills, result)
  claim every placed in result { is_shown_or_homeless(layout, placed.pill) }
  claim every placed in result { is_settled(layout, placed.pill) }
  claim if has_no_repeats(pills) { has_no_repeats(result) }
  claim every placed in pills { layout.has_pill(placed.pill) or result.has(placed) }
  claim every pill: Pill {
    if (old layout).has_pill(pill) or any placed in pills { placed.pill == pill } {
      counts_out(old layout, layout, pills, result, pill)
    }
  }

  from_shown = seat_as_they_are(edit layout, shown)
  spec halfway = layout
  from_waiting = seat_as_they_are(edit layout, waiting)
  proof stays_settled(halfway, layout)
  unseated = from_shown + from_waiting
  prove shares_out(old layout, layout, pills, unseated)
  prove if has_no_repeats(pills) { has_no_repeats(unseated) }

  prove every pill: Pill { counts_out(old layout, layout, pills, unseated, pill) }
  spec unconverted = layout
  left_over = seat_each(edit layout, unseated, :in_any_form)
  proof stays_settled(unconverted, layout)
  left_over
}

// Puts as many of the pills on the shelves as it can without converting any, and returns the rest.
fn seat_as_they_are(edit layout: Layout, pills: [Placed]) -> List<Placed> {
  claim shares_out(old layout, layout, pills, result)
  claim every placed in pills { layout.has_pill(placed.pill) or result.has(placed) }
  claim every placed in result { is_settled(layout, placed.pill) }
  claim if has_no_repeats(pills) { has_no_repeats(result) }
  claim every pill: Pill { counts_out(old layout, layout, pills, result, pill) }

  moving = seat_each(edit layout, pills, :on_same_shelf)
  seat_each(edit layout, moving, :unconverted)
}

type Pass = on_same_shelf | unconverted | in_any_form

// Returns the pills that this pass found no place for as they are. That includes any it converted.
fn seat_each(edit layout: Layout, pills: [Placed], pass: Pass) -> List<Placed> {
  claim shares_out(old layout, layout, pills, result)
  claim if has_no_repeats(pills) { has_no_repeats(result) }
  claim every field: Text {
    if (old layout).has_field(field) { layout.has_field(field) }
  }

  claim every placed in pills { result.has(placed) or layout.has_pill(placed.pill) }
  claim if pass == :unconverted {
    every placed in result { is_settled(layout, placed.pill) }
  }

  claim if pass == :in_any_form {
    every placed in result { is_shown_or_homeless(layout, placed.pill) }
  }

  // No pill is converted into one that's settled.
  claim every pill: Pill {
    if pass != :in_any_form or is_settled(old layout, pill) {
      counts_out(old layout, layout, pills, result, pill)
    }
  }

  var left_over = List<Placed>()
  for done, placed in pills {
    // Each pill so far is on show or left over.
    invariant shares_out(old layout, layout, pills[..done], left_over)
    invariant every pill: Pill {
      if pass != :in_any_form or is_settled(old layout, pill) {
        counts_out(old layout, layout, pills[..done], left_over, pill)
      }
    }

    proof stays_settled(old layout, layout)
    spec before = layout
    is_seated = seat_one(edit layout, placed, pass)
    proof stays_settled(before, layout)
    if not is_seated { left_over.push(placed) }
  }

  left_over
}

// Returns whether the pill was given a place as it is.
fn seat_one(edit layout: Layout, placed: Placed, pass: Pass) -> Bool {
  claim only_fills(old layout, layout) and keeps_pills(old layout, layout)
  claim misses_no_more(old layout, layout)
  claim every other: Pill {
    if layout.has_pill(other) {
      (old layout).has_pill(other) or other.is_variant_of(placed.pill)
    }
  }

  claim if result { layout.has_field(placed.pill.field.name) }
  claim if result { layout.has_pill(placed.pill) }
  claim if pass == :unconverted { is_settled(layout, placed.pill) }
  claim if pass == :in_any_form { is_shown_or_homeless(layout, placed.pill) }
  claim every other: Pill {
    if pass != :in_any_form or is_settled(old layout, other) {
      layout.times_shown(other)
        == (old layout).times_shown(other) + Int(result and other == placed.pill)
    }
  }

  pill = placed.pill
  match pass {
    :on_same_shelf => keep_shelf(edit layout, placed)
    :unconverted => not layout.has_pill(pill) and seat_unconverted(edit layout, pill)
    :in_any_form => {
      if not layout.has_field(pill.field.name) { _ = seat(edit layout, conversions(layout, pill)) }
      false
    }
  }
}

// The forms that a switch may convert a pill to. On a chart with needs, those have to count on a
// short shelf with room, and `seat` prefers such a shelf to any other.
fn conversions(layout: Layout, pill: Pill) -> List<Pill> {
  claim every variant in result { variant.is_variant_of(pill) }
  claim every shelf in layout.shelves {
    if shelf.has_room() and may_convert_for(layout, shelf, pill) {
      any variant in result { shelf.accepts(variant) }
    }
  }

  if not layout.has_needs() { return pill.variants() }
  pill.variants()
    .filter(variant => layout.shelves.any(shelf => shelf.has_room() and shelf.wants(variant)))
}

// Seating more pills neither hides a field nor makes room for one.
proof fn stays_settled(before: Layout, after: Layout) {
  require only_fills(before, after) and keeps_pills(before, after) and misses_no_more(before, after)
  claim every field: Text {
    if before.has_field(field) { after.has_field(field) }
  }

  claim every pill: Pill {
    if is_shown_or_homeless(before, pill) { is_shown_or_homeless(after, pill) }
  }

  claim every pill: Pill {
    if is_settled(before, pill) { is_settled(after, pill) }
  }
}

// Puts a pill on the shelf with the same name as its old one, if that takes it as it is.
fn keep_shelf(edit layout: Layout, placed: Placed) -> Bool {
  claim only_fills(old layout, layout) and keeps_pills(old layout, layout)
  claim misses_no_more(old layout, layout)
  claim brings_only(old layout, layout, [placed.pill])
    and if result { layout.has_pill(placed.pill) }
  claim shows_more(old layout, layout, placed.pill, Int(result))

  shelf = layout.shelves.find_where(other => other.rule.name == placed.shelf) else return false
  if not layout.shelves[shelf].has_room() or not layout.admits(shelf, placed.pill) { return false }
  layout.put(shelf, layout.shelves[shelf].pills.size, placed.pill)
  true
}

// The arrangement after an edit. Once a person starts or stops grouping by a field, they've said
// how they want it grouped, so its groupings that were set aside won't come back. The same goes for
// its summaries. A pill that they put back on its own shelf has nothing left to wait for, and nor
// has one that they remove from its last shelf.
pub fn Arrangement.with_layout(self, layout: Layout, is_removal: Bool) -> Arrangement {
  claim result.layout == layout and result.defaults.is_empty()
  claim every placed: Placed {
    result.set_aside.has(placed)
      == (@set_aside.has(placed)
        and not layout.placements().has(placed)
        and not overrules(@layout, layout, placed.pill)
        and not (is_removal and takes_off(@layout, layout, placed.pill)))
  }

  claim every placed in @set_aside {
    if keeps_all_like(@layout, layout, placed.pill) {
      result.set_aside.has(placed) or layout.placements().has(placed)
    }
  }

  shown = layout.placements()
  set_aside = @set_aside.filter(placed => {
    layout.has_pill_like(placed.pill) == @layout.has_pill_like(placed.pill)
      and not shown.has(placed)
      and not (is_removal and @layout.has_pill(placed.pill) and not layout.has_pill(placed.pill))
  })

  Arrangement { layout, set_aside }
}
