// Carries an arrangement over to another chart type. The new chart's needs are met first, then the
// other pills are settled, and last the shelves that are still short take their defaults.

part proofs/carrying

import ./arrangement { Arrangement }
import ./defaults { add_defaults, has_sound_defaults, only_gains_defaults }
import ./filling { is_among, is_blank, meet_needs }
import ./layout { Layout, Placed, has_no_repeats, lists_each_showing, same_shelves, times_listed }
import ./needs { misses_no_more, totals_no_more }
import ./outcomes {
  hides_only_homeless, is_settled, is_shown_or_homeless, keeps_everything, loses_no_place,
  misses_fewest, only_adds_default_fields, takes_defaults,
}
import ./pills { Catalog, Pill }
import ./places { leaves_out, waiting_places }
import ./settling { settle, stays_settled }
import ./setup { ChartType, are_unambiguous, have_sound_needs }

// How an arrangement looks as the named chart type, if there is one, before it has any defaults.
pub fn as_chart(edited: Arrangement, charts: [ChartType], name: Str) -> Arrangement? {
  proved require are_unambiguous(charts) and have_sound_needs(charts)
  proved require edited.layout.follows_one_of(charts)
  claim (result is not none) == any chart in charts { chart.name == name }
  claim if result is some(carried) {
    carried.layout.chart == name
      and carried.layout.follows_one_of(charts)
      and keeps_everything(edited, carried)
  }

  claim if result is some(carried) and name != edited.layout.chart {
    carried.brought.is_empty()
      and hides_only_homeless(carried)
      and misses_fewest(edited, carried.layout)
  }

  if name == edited.layout.chart { return edited }
  var layout = Layout.empty(try charts.first_where(chart => chart.name == name))
  left_over = carry_to(edited, edit layout)
  places = edited.places()
  set_aside = waiting_places(places, left_over, layout.placements())
  proof lists_each_showing(layout)
  carried = Arrangement(layout, set_aside)
  proof nothing_is_lost(edited, carried, places, left_over)
  carried
}

// Puts the pills on an empty layout, needs first, and returns the old places that are left over.
fn carry_to(edited: Arrangement, edit layout: Layout) -> List<Placed> {
  proved require is_blank(layout)
  spec places = edited.layout.placements() + edited.set_aside
  claim same_shelves(old layout, layout) and is_shared_out(places, layout, result)
  claim every placed in result {
    is_settled(layout, placed.pill) and is_shown_or_homeless(layout, placed.pill)
  }

  claim misses_fewest(edited, layout)

  used = meet_needs(edit layout, groups_of(edited))
  spec filled = layout
  shown = edited.layout.placements().filter(placed => not used.has(placed))
  waiting = edited.set_aside.filter(placed => not used.has(placed))
  proof unused_are_left(places, filled, used, shown + waiting)
  left_over = settle(edit layout, shown, waiting)
  proof totals_no_more(filled.shelves, layout.shelves)
  left_over
}

// The pills in the order that they're offered a new chart's needed places: those on shelves that
// have needs, the others on show, and those that are set aside.
fn groups_of(edited: Arrangement) -> List<List<Placed>> {
  claim every pill: Pill { is_among(pill, result) == edited.has_pill(pill) }
  claim every group in result {
    every placed in group {
      edited.layout.placements().has(placed) or edited.set_aside.has(placed)
    }
  }

  with_needs =
    edited.layout.shelves.filter(shelf => shelf.rule.need is not none).map(shelf => shelf.rule.name)
  shown = edited.layout.placements()
  [
    shown.filter(placed => with_needs.has(placed.shelf)),
    shown.filter(placed => not with_needs.has(placed.shelf)),
    edited.set_aside,
  ]
}

// The arrangement once its short shelves have taken their defaults. One with no pills gets none, so
// that a saved report can be reopened on empty shelves.
pub fn with_defaults(carried: Arrangement, catalog: Catalog) -> Arrangement {
  proved require every shelf in carried.layout.shelves {
    shelf.rule.has_sound_need() and has_sound_defaults(shelf.rule, catalog)
  }

  proved require hides_only_homeless(carried)
  claim takes_defaults(carried, result) and only_adds_default_fields(carried, result)
  claim loses_no_place(carried, result) and hides_only_homeless(result)
  claim misses_no_more(carried.layout, result.layout)
  claim if carried.comes_from(catalog) { result.comes_from(catalog) }

  if carried.layout.placements().is_empty() and carried.set_aside.is_empty() { return carried }
  var layout = carried.layout
  add_defaults(edit layout, catalog)
  proof stays_settled(carried.layout, layout)
  proof defaults_take_no_place(carried, layout)
  brought =
    layout.placements().map(placed => placed.pill).filter(pill => not carried.layout.has_pill(pill))
  Arrangement(layout, carried.set_aside, brought)
}
