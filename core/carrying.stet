// Carries an arrangement over to another chart type.

import ./arrangement { Arrangement }
import ./defaults { add_defaults, has_sound_defaults }
import ./filling { is_among, is_blank, meet_needs }
import ./layout { Layout, Placed, has_no_repeats, lists_each_showing, same_shelves, times_listed }
import ./needs { misses_no_more, totals_no_more }
import ./outcomes {
  hides_only_homeless, is_settled, is_shown_or_homeless, loses_no_place, misses_fewest,
  only_adds_default_fields, takes_defaults,
}
import ./pills { Catalog, Pill }
import ./places { adds_up, leaves_out, waiting_places }
import ./settling { draws_on, settle, shares_out, stays_settled }
import ./setup { ChartType, are_unambiguous, have_sound_needs }

// How an arrangement looks as the named chart type, if there is one.
pub fn as_chart(edited: Arrangement, charts: [ChartType], name: Str) -> Arrangement? {
  proved require are_unambiguous(charts) and have_sound_needs(charts)
  proved require edited.layout.follows_one_of(charts)
  claim (result is not none) == any chart in charts { chart.name == name }
  claim if result is some(carried) {
    carried.layout.chart == name and carried.layout.follows_one_of(charts)
  }

  claim if result is some(carried) {
    every field: Text { carried.knows(field) == edited.knows(field) }
  }

  claim if result is some(carried) { name == edited.layout.chart or carried.defaults.is_empty() }
  claim if result is some(carried) { loses_no_place(edited, carried) }
  claim if result is some(carried) { name == edited.layout.chart or hides_only_homeless(carried) }
  claim if result is some(carried) {
    name == edited.layout.chart or misses_fewest(edited, carried.layout)
  }

  claim if result is some(carried) {
    every catalog: Catalog {
      if edited.comes_from(catalog) { carried.comes_from(catalog) }
    }
  }

  if name == edited.layout.chart { return edited }
  var layout = Layout.empty(try charts.first_where(chart => chart.name == name))

  left_over = carry_to(edited, edit layout)
  pills = edited.layout.placements() + edited.set_aside
  prove has_no_repeats(pills)
  prove every pill: Pill {
    edited.has_pill(pill) == any placed in pills { placed.pill == pill }
  }

  prove every field: Text {
    edited.knows(field) == any placed in pills { placed.pill.field.name == field }
  }

  prove every field: Text {
    if layout.has_field(field) { edited.knows(field) }
  }

  prove every catalog: Catalog {
    if edited.comes_from(catalog) {
      layout.comes_from(catalog) and every placed in pills { catalog.describes(placed.pill) }
    }
  } by {
    prove every placed in pills { catalog.describes(placed.pill) }
  }

  set_aside = waiting_places(pills, left_over, layout.placements())
  proof lists_each_showing(edited.layout)
  proof lists_each_showing(layout)
  prove every pill: Pill {
    if edited.has_pill(pill) { adds_up(pills, left_over, layout.placements(), pill) }
  }

  prove every pill: Pill { edited.places_of(pill) == times_listed(pills, pill) }
  prove every placed in left_over { set_aside.has(placed) or layout.has_pill(placed.pill) }
  Arrangement(layout, set_aside)
}

// The arrangement once its short shelves have taken their defaults. One with no pills gets none, so
// that a saved report can be reopened on empty shelves.
pub fn with_defaults(carried: Arrangement, catalog: Catalog) -> Arrangement {
  proved require every shelf in carried.layout.shelves {
    shelf.rule.has_sound_need() and has_sound_defaults(shelf.rule, catalog)
  }

  proved require hides_only_homeless(carried)
  claim takes_defaults(carried, result) and only_adds_default_fields(carried, result)
  claim loses_no_place(carried, result) and hides_only_homeless(result)
  claim misses_no_more(carried.layout, result.layout)
  claim if carried.comes_from(catalog) { result.comes_from(catalog) }

  if carried.layout.placements().is_empty() and carried.set_aside.is_empty() { return carried }
  var layout = carried.layout
  add_defaults(edit layout, catalog)
  proof stays_settled(carried.layout, layout)

  // A pill that's waiting and isn't on show has no shelf with room, so it can't be a default.
  prove every placed in carried.set_aside {
    every at, shelf in layout.shelves {
      if shelf.pills.has(placed.pill) { carried.layout.shelves[at].pills.has(placed.pill) }
    }
  }

  prove every pill: Pill {
    if carried.has_pill(pill) { layout.times_shown(pill) == carried.layout.times_shown(pill) }
  } by {
    if carried.has_pill(pill) { on_same_shelves(carried.layout, layout, pill) }
  }

  defaults =
    layout.placements().map(placed => placed.pill).filter(pill => not carried.layout.has_pill(pill))
  Arrangement(layout, carried.set_aside, defaults)
}

proof fn on_same_shelves(before: Layout, after: Layout, pill: Pill) {
  require same_shelves(before, after)
  require every at, shelf in after.shelves {
    shelf.pills.has(pill) == before.shelves[at].pills.has(pill)
  }

  claim after.times_shown(pill) == before.times_shown(pill)
}

// Puts the pills on an empty layout, needs first, and returns the old places that are left over.
fn carry_to(edited: Arrangement, edit layout: Layout) -> List<Placed> {
  proved require is_blank(layout)
  spec pills = edited.layout.placements() + edited.set_aside
  claim shares_out(old layout, layout, pills, result) and has_no_repeats(result)
  claim every placed in result { is_shown_or_homeless(layout, placed.pill) }
  claim every placed in result { is_settled(layout, placed.pill) }
  claim misses_fewest(edited, layout)
  claim every pill: Pill {
    if edited.has_pill(pill) {
      layout.times_shown(pill) + times_listed(result, pill) == times_listed(pills, pill)
    }
  }

  used = meet_needs(edit layout, groups_of(edited))
  shown = edited.layout.placements().filter(placed => not used.has(placed))
  waiting = edited.set_aside.filter(placed => not used.has(placed))
  prove every pill: Pill {
    edited.has_pill(pill) == any placed in pills { placed.pill == pill }
  }

  prove draws_on(old layout, layout, pills)
  prove misses_no_more(old layout, layout)
  prove has_no_repeats(shown + waiting)
  prove every placed in shown + waiting { pills.has(placed) }
  prove every placed in pills {
    layout.has_pill(placed.pill) or (shown + waiting).has(placed)
  }

  prove every placed in used { pills.has(placed) }
  prove has_no_repeats(pills)
  prove shown + waiting == pills.filter(placed => not used.has(placed))
  prove every pill: Pill {
    layout.times_shown(pill) + times_listed(shown + waiting, pill) == times_listed(pills, pill)
  } by {
    leaves_out(pills, used, pill)
  }

  prove misses_fewest(edited, layout)
  spec filled = layout
  left_over = settle(edit layout, shown, waiting)
  proof totals_no_more(filled.shelves, layout.shelves)
  prove draws_on(old layout, layout, pills)
  prove every placed in pills { layout.has_pill(placed.pill) or left_over.has(placed) }
  prove every placed in pills {
    layout.has_field(placed.pill.field.name) or left_over.has(placed)
  }

  left_over
}

// The pills in the order that they're offered a new chart's needed places: those on shelves that
// have needs, the others on show, and those that are set aside.
fn groups_of(edited: Arrangement) -> List<List<Placed>> {
  claim every pill: Pill { is_among(pill, result) == edited.has_pill(pill) }
  claim every group in result {
    every placed in group {
      edited.layout.placements().has(placed) or edited.set_aside.has(placed)
    }
  }

  with_needs =
    edited.layout.shelves.filter(shelf => shelf.rule.need is not none).map(shelf => shelf.rule.name)
  shown = edited.layout.placements()
  [
    shown.filter(placed => with_needs.has(placed.shelf)),
    shown.filter(placed => not with_needs.has(placed.shelf)),
    edited.set_aside,
  ]
}
