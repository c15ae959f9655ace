// Fills the shelves that a switch leaves short with their usual fields.

import ./layout { Layout, Shelf, differs_only_at, keeps_pills, only_fills, same_shelves }
import ./needs { misses_no_more, missing_on }
import ./outcomes { gains }
import ./pills { Catalog, Pill }
import ./setup { ChartType, Need, SetupError, ShelfRule }

// Whether each of the shelf's defaults is a field, and has a form that counts there.
pub spec fn has_sound_defaults(rule: ShelfRule, catalog: Catalog) -> Bool {
  need = rule.need else return true
  every name in need.defaults {
    catalog.get(name) is some(best)
      and any form in best.field.allowed_forms() { need.roles.has(form.role()) }
  }
}

pub spec fn have_sound_defaults(charts: [ChartType], catalog: Catalog) -> Bool {
  every chart in charts {
    every rule in chart.shelves { has_sound_defaults(rule, catalog) }
  }
}

// Whether the pill is in the first of its field's forms that counts toward the need.
spec fn is_first_to_count(need: Need, pill: Pill) -> Bool {
  pill.field.allowed_forms().first_where(form => need.roles.has(form.role())) == pill.form
}

// Whether a pill on the shelf is one of its defaults, and the shelf would be short without it.
pub spec fn is_needed_default(shelf: Shelf, pill: Pill) -> Bool {
  need = shelf.rule.need else return false
  need.defaults.has(pill.field.name)
    and is_first_to_count(need, pill)
    and shelf.pills.count(other => need.roles.has(other.form.role())) <= need.count
}

// Whether the pills that were on the chart are on just the same shelves and in the same order, and
// any others are needed defaults.
pub spec fn only_gains_defaults(before: Layout, after: Layout) -> Bool {
  same_shelves(before, after) and every at, shelf in after.shelves {
    shelf.pills.filter(pill => before.has_pill(pill)) == before.shelves[at].pills
      and every pill in shelf.pills { before.has_pill(pill) or is_needed_default(shelf, pill) }
  }
}

spec fn shows_default(layout: Layout, need: Need, name: Str) -> Bool {
  any pill: Pill {
    layout.has_pill(pill) and pill.field.name == name and is_first_to_count(need, pill)
  }
}

// Whether the shelf isn't short, is full, or has no default that isn't on the chart already.
pub spec fn is_done_with_defaults(layout: Layout, shelf: Shelf) -> Bool {
  need = shelf.rule.need else return true
  missing_on(shelf) == 0
    or not shelf.has_room()
    or every name in need.defaults { shows_default(layout, need, name) }
}

pub fn check_defaults(catalog: Catalog, charts: [ChartType]) fails SetupError {
  claim succeeds == have_sound_defaults(charts, catalog)

  for chart in charts {
    for rule in chart.shelves { check_shelf(catalog, chart.name, rule) }
  }
}

fn check_shelf(catalog: Catalog, chart: Str, rule: ShelfRule) fails SetupError {
  claim succeeds == has_sound_defaults(rule, catalog)

  for name in rule.defaults() {
    best = catalog.get(name) else fail :unknown_default(chart, rule.name, name)
    if first_that_counts(rule, best) is none { fail :default_never_counts(chart, rule.name, name) }
  }
}

// Gives each short shelf its defaults, in order, for as long as it's short and has room.
pub fn add_defaults(edit layout: Layout, catalog: Catalog) {
  proved require every shelf in layout.shelves {
    shelf.rule.has_sound_need() and has_sound_defaults(shelf.rule, catalog)
  }

  claim only_gains_defaults(old layout, layout) and grows_from(old layout, layout, catalog)
  claim every shelf in layout.shelves { is_done_with_defaults(layout, shelf) }

  for at in 0..layout.shelves.size {
    rule = layout.shelves[at].rule
    for tried, name in rule.defaults() {
      invariant only_gains_defaults(old layout, layout) and grows_from(old layout, layout, catalog)
      invariant every done in 0..at { is_done_with_defaults(layout, layout.shelves[done]) }
      invariant if rule.need is some(need) {
        every earlier in need.defaults[..tried] { shows_default(layout, need, earlier) }
      }

      if layout.shelves[at].lack() == 0 or not layout.shelves[at].has_room() { break }
      pill = first_that_counts(rule, catalog.get(name) else never) else never
      if layout.has_pill(pill) { continue }
      spec before = layout
      layout.put(at, layout.shelves[at].pills.size, pill)
      proof gains_one_more(old layout, before, layout, at, pill)
    }
  }
}

// Whether the shelves only gained pills, and those are the developer's fields.
spec fn grows_from(before: Layout, after: Layout, catalog: Catalog) -> Bool {
  only_fills(before, after)
    and keeps_pills(before, after)
    and misses_no_more(before, after)
    and every pill: Pill {
      if after.has_pill(pill) { before.has_pill(pill) or catalog.describes(pill) }
    }
}

proof fn gains_one_more(first: Layout, before: Layout, after: Layout, at: Int, pill: Pill) {
  require only_gains_defaults(first, before) and not first.has_pill(pill)
  require differs_only_at(before, after, at) and 0 <= at < before.shelves.size
  require gains(before.shelves[at].pills, after.shelves[at], pill)
  require is_needed_default(after.shelves[at], pill)
  claim only_gains_defaults(first, after)

  own_pills_leave_out(first, after.shelves[at].pills, pill)
}

proof fn own_pills_leave_out(first: Layout, pills: [Pill], new: Pill) {
  require not first.has_pill(new)
  claim pills.filter(pill => pill != new).filter(pill => first.has_pill(pill))
    == pills.filter(pill => first.has_pill(pill))

  if pills.size > 0 { own_pills_leave_out(first, pills[..pills.size - 1], new) }
}

// The pill's field, in the first of its forms that counts on the shelf.
fn first_that_counts(rule: ShelfRule, pill: Pill) -> Pill? {
  claim (result is not none)
    == any form in pill.field.allowed_forms() { rule.needed_roles().has(form.role()) }
  claim if result is some(first) {
    first.is_variant_of(pill) and rule.need is some(need) and is_first_to_count(need, first)
  }

  variants = pill.variants()
  variants.first_where(variant => rule.needed_roles().has(variant.role()))
}
