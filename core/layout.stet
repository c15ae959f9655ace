// The shelves of one chart, and the pills on them. Only this module can change a shelf, so the
// claims on these two types hold whatever the rest of the package decides to do.

import ./needs { misses_no_more, missing_on, missing_with }
import ./outcomes { has_levels, is_ordered_among, only_removes, shows_any_like, suits }
import ./pills { Catalog, Pill }
import ./refusals { Refusal }
import ./setup { ChartType, ShelfRule }

pub type Shelf { pub readonly rule: ShelfRule, pub readonly pills: List<Pill> }
  claim if @rule.capacity is some(capacity) { @pills.size <= capacity }
  claim every pill in @pills { @rule.accepts.has(pill.form.role()) }
  // No pill is there twice, and no level comes after a finer one.
  claim every later in 0..@pills.size {
    every earlier in 0..later {
      @pills[later] != @pills[earlier] and not @pills[later].is_coarser_than(@pills[earlier])
    }
  }

Shelf is Equal

pub fn Shelf.has_room(self) -> Bool {
  if @rule.capacity is some(capacity) { @pills.size < capacity } else { true }
}

pub fn Shelf.accepts(self, pill: Pill) -> Bool { @rule.accepts.has(pill.role()) }

// Whether the pill counts toward the shelf's need.
internal fn Shelf.counts(self, pill: Pill) -> Bool { @rule.needed_roles().has(pill.role()) }

fn Shelf.counted(self) -> Int { @pills.count(pill => @counts(pill)) }

// How many pills the shelf is missing. It's short if that's any at all.
internal fn Shelf.lack(self) -> Int {
  claim result == missing_on(self)

  @rule.lack_with(@counted())
}

// How many more it would be missing if this pill took the place of one of its own: 1, 0 or -1.
internal fn Shelf.added_lack(self, index: Int, pill: Pill) -> Int {
  proved require 0 <= index < @pills.size
  claim result == missing_with(@rule, @pills.with_item_at(index, pill)) - missing_on(self)

  gained = Int(@counts(pill)) - Int(@counts(@pills[index]))
  if gained == 0 { 0 } else { @rule.lack_with(@counted() + gained) - @lack() }
}

// Whether the shelf is short, and the pill would count on it.
internal fn Shelf.wants(self, pill: Pill) -> Bool { @counts(pill) and @lack() > 0 }

// The gap nearest to the wanted one that has all coarser pills before it, and all finer ones after.
fn Shelf.nearest_gap(self, pill: Pill, wanted: Int) -> Int {
  require 0 <= wanted <= @pills.size

  if @pills[..wanted].find_where(other => pill.is_coarser_than(other)) is some(finer) {
    return finer
  }

  if @pills[wanted..].find_last_where(other => other.is_coarser_than(pill)) is some(coarser) {
    return wanted + coarser + 1
  }

  wanted
}

pub type Layout { pub readonly chart: Text, pub readonly shelves: List<Shelf> }
  // A name means just one shelf.
  claim every later in 0..@shelves.size {
    every earlier in 0..later { @shelves[earlier].rule.name != @shelves[later].rule.name }
  }
  // No pill is on two axes.
  claim every a, first in @shelves {
    every b, second in @shelves {
      if a != b and first.rule.is_axis and second.rule.is_axis {
        every pill in first.pills { not second.pills.has(pill) }
      }
    }
  }

Layout is Equal

internal fn Layout.empty(chart: ChartType) -> Layout {
  proved require chart.has_distinct_shelves()
  claim result.follows(chart) and every shelf in result.shelves { shelf.pills.is_empty() }

  Layout { chart: chart.name, shelves: chart.shelves.map(rule => Shelf { rule, pills: [] }) }
}

// A pill, and the name of its shelf.
pub data Placed { shelf: Text, pill: Pill }

pub spec fn has_no_repeats(placements: [Placed]) -> Bool {
  every later in 0..placements.size {
    every earlier in 0..later { placements[earlier] != placements[later] }
  }
}

pub spec fn times_listed(placements: [Placed], pill: Pill) -> Int {
  placements.count(placed => placed.pill == pill)
}

internal spec fn Layout.times_shown(self, pill: Pill) -> Int {
  @shelves.count(shelf => shelf.pills.has(pill))
}

// Every pill on the shelves, in order.
pub fn Layout.placements(self) -> List<Placed> {
  claim has_no_repeats(result)
  claim every shelf in @shelves {
    every pill in shelf.pills { result.has(Placed { shelf: shelf.rule.name, pill }) }
  }

  claim every placed in result {
    any shelf in @shelves {
      shelf.rule.name == placed.shelf and shelf.pills.has(placed.pill)
    }
  }

  @shelves.flat_map(shelf => shelf.pills.map(pill => Placed { shelf: shelf.rule.name, pill }))
}

pub proof fn lists_each_showing(layout: Layout) {
  claim every pill: Pill {
    times_listed(layout.placements(), pill) == layout.times_shown(pill)
  }

  prove every pill: Pill {
    times_listed(layout.placements(), pill) == layout.times_shown(pill)
  } by {
    counts_shelves(layout.shelves, pill)
  }
}

proof fn counts_shelves(shelves: [Shelf], pill: Pill) {
  claim times_listed(
    shelves.flat_map(shelf => shelf.pills.map(other => Placed {
      shelf: shelf.rule.name,
      pill: other,
    })),
    pill,
  ) == shelves.count(shelf => shelf.pills.has(pill))

  if shelves.last() is some(last) { counts_shelves(shelves[..shelves.size - 1], pill) }
}

pub fn Layout.has_pill(self, pill: Pill) -> Bool { @shelves.any(shelf => shelf.pills.has(pill)) }

internal fn Layout.has_needs(self) -> Bool { @shelves.any(shelf => shelf.rule.need is not none) }

// Whether the field is on any shelf, in any form.
pub fn Layout.has_field(self, name: Str) -> Bool {
  @shelves.any(shelf => shelf.pills.any(pill => pill.field.name == name))
}

// Whether some shelf has a grouping of this grouping's field, or a summary of this summary's.
internal fn Layout.has_pill_like(self, pill: Pill) -> Bool {
  claim result == shows_any_like(self, pill)

  @shelves.any(shelf => shelf.pills.any(other => other.is_like(pill)))
}

// A pill or a gap, by its shelf's position and its own.
internal data Spot { shelf: Int, index: Int }

internal spec fn Layout.has_spot(self, spot: Spot) -> Bool {
  0 <= spot.shelf < @shelves.size and 0 <= spot.index < @shelves[spot.shelf].pills.size
}

internal spec fn Layout.pill_at(self, spot: Spot) -> Pill {
  require @has_spot(spot)

  @shelves[spot.shelf].pills[spot.index]
}

internal spec fn Layout.has_gap(self, shelf: Int, gap: Int) -> Bool {
  0 <= shelf < @shelves.size and 0 <= gap <= @shelves[shelf].pills.size
}

internal fn Layout.find_shelf(self, name: Str) -> Int fails Refusal {
  claim if succeeds { 0 <= result < @shelves.size }

  @shelves.find_where(shelf => shelf.rule.name == name) else fail :unknown_shelf(name)
}

internal fn Layout.find_pill(self, name: Str, index: Int) -> Spot fails Refusal {
  claim if succeeds { @has_spot(result) }

  shelf = @find_shelf(name)
  if not 0 <= index < @shelves[shelf].pills.size { fail :unknown_position(name, index) }
  Spot { shelf, index }
}

// Where this pill already is, if that keeps it off the given shelf. That's on the given shelf
// itself, or on another axis.
internal fn Layout.rival(self, shelf: Int, pill: Pill) -> Spot? {
  proved require 0 <= shelf < @shelves.size
  claim if result is some(spot) { @has_spot(spot) }
  claim if result is some(spot) {
    @pill_at(spot) == pill
      and (spot.shelf == shelf
        or (@shelves[shelf].rule.is_axis and @shelves[spot.shelf].rule.is_axis))
  }

  if @shelves[shelf].pills.find(pill) is some(index) { return Spot { shelf, index } }
  if not @shelves[shelf].rule.is_axis { return none }
  axis = try @shelves.find_where(other => other.rule.is_axis and other.pills.has(pill))
  Spot { shelf: axis, index: try @shelves[axis].pills.find(pill) }
}

// Whether the pill could go on the shelf, if there were room.
internal fn Layout.admits(self, shelf: Int, pill: Pill) -> Bool {
  proved require 0 <= shelf < @shelves.size

  @shelves[shelf].accepts(pill) and @rival(shelf, pill) is none
}

// Fails with the reason, unless the shelf admits the pill. One that's being picked up is no rival.
internal fn Layout.check_admits(self, shelf: Int, pill: Pill, picked_up: Spot? = none)
    fails Refusal {
  proved require 0 <= shelf < @shelves.size
  claim succeeds == suits(self, shelf, pill, picked_up)

  rule = @shelves[shelf].rule
  if not @shelves[shelf].accepts(pill) { fail :unsuitable(pill, rule.name, rule.accepts) }
  if @rival(shelf, pill) is some(rival) and rival != picked_up {
    fail :already_there(pill, @shelves[rival.shelf].rule.name)
  }
}

// The form in which the shelf admits this pill. It's only converted if its role is wrong there.
internal fn Layout.fit(self, shelf: Int, pill: Pill) -> Pill? {
  proved require 0 <= shelf < @shelves.size
  claim if result is some(fitted) { @admits(shelf, fitted) and fitted.is_variant_of(pill) }
  claim if result is some(fitted) { fitted == pill or not @shelves[shelf].accepts(pill) }

  if @shelves[shelf].accepts(pill) {
    return if @admits(shelf, pill) { pill } else { none }
  }

  variants = pill.variants()
  variants.first_where(variant => @admits(shelf, variant))
}

// Puts a pill in a gap, or as near to it as its hierarchy allows.
internal fn Layout.put(edit self, shelf: Int, gap: Int, pill: Pill) {
  proved require @has_gap(shelf, gap)
  proved require @shelves[shelf].has_room() and @admits(shelf, pill)
  claim differs_only_at(old self, self, shelf)
  claim @shelves[shelf].pills.has(pill) and keeps_pills(old self, self)
  claim shows_more(old self, self, pill, 1)
  claim brings_only(old self, self, [pill]) and misses_no_more(old self, self)
  claim missing_on(@shelves[shelf])
    == missing_on((old self).shelves[shelf]) - Int((old self).shelves[shelf].wants(pill))
  claim @shelves[shelf].pills.filter(other => other != pill) == (old self).shelves[shelf].pills
  claim @shelves[shelf].pills.size == (old self).shelves[shelf].pills.size + 1
  claim @shelves[shelf].pills[gap] == pill
    or is_ordered_among(pill, (old self).shelves[shelf].pills)

  at = @shelves[shelf].nearest_gap(pill, gap)
  @shelves[shelf].pills.insert(at, pill)
}

// Takes a pill off a shelf, which then has room.
internal fn Layout.lift(edit self, shelf: Int, index: Int) -> Pill {
  proved require @has_spot(Spot { shelf, index })
  spec before = (old self).shelves[shelf].pills
  claim differs_only_at(old self, self, shelf) and @shelves[shelf].has_room()
  claim result == before[index] and @shelves[shelf].pills == before.without(index)
  claim shows_more(old self, self, result, -1)

  @shelves[shelf].pills.remove(index)
}

// The layout once a pill has been lifted.
internal fn Layout.without(self, spot: Spot) -> Layout {
  proved require @has_spot(spot)
  claim only_removes(self, result, spot) and result.shelves[spot.shelf].has_room()

  var rest = self
  _ = rest.lift(spot.shelf, spot.index)
  rest
}

// Puts a pill in the place of another, which is returned.
internal fn Layout.exchange(edit self, shelf: Int, index: Int, pill: Pill) -> Pill {
  proved require @has_spot(Spot { shelf, index }) and @admits(shelf, pill)
  claim differs_only_at(old self, self, shelf) and @has_pill(pill)
  claim only_fills(old self, self)
    and brings_only(old self, self, [pill])
    and (old self).has_pill(result)
  claim every other: Pill {
    if (old self).has_pill(other) { other == result or @has_pill(other) }
  }

  claim every other: Pill {
    @times_shown(other) + Int(other == result) == (old self).times_shown(other) + Int(other == pill)
  }

  claim if (old self).shelves[shelf].added_lack(index, pill) <= 0 { misses_no_more(old self, self) }

  pushed_out = @lift(shelf, index)
  @put(shelf, index, pill)
  pushed_out
}

// Puts a shelf's pills in another order, unless that would put a level after a finer one.
internal fn Layout.reorder(edit self, shelf: Int, pills: [Pill]) fails Refusal {
  proved require 0 <= shelf < @shelves.size and is_permutation(pills, @shelves[shelf].pills)
  claim differs_only_at(old self, self, shelf) and keeps_pills(old self, self)
  claim if succeeds {
    @shelves[shelf].pills == pills
  } else {
    fails :out_of_order(_, _) and has_levels(pills)
  }

  for later, pill in pills {
    if pills[..later].first_where(earlier => pill.is_coarser_than(earlier)) is some(finer) {
      fail :out_of_order(pill, finer)
    }
  }

  @shelves[shelf].pills = copy pills
}

// Whether these are the chart type's shelves, in its order and with its rules.
internal spec fn Layout.follows(self, chart: ChartType) -> Bool {
  @chart == chart.name
    and @shelves.size == chart.shelves.size
    and every at, shelf in @shelves { shelf.rule == chart.shelves[at] }
}

internal spec fn Layout.follows_one_of(self, charts: [ChartType]) -> Bool {
  any chart in charts { @follows(chart) }
}

// Whether both are the same chart type with the same shelves, whatever is on them.
pub spec fn same_shelves(before: Layout, after: Layout) -> Bool {
  after.chart == before.chart
    and after.shelves.size == before.shelves.size
    and every at, shelf in before.shelves { after.shelves[at].rule == shelf.rule }
}

// Whether all is the same, apart from the pills on one shelf.
pub spec fn differs_only_at(before: Layout, after: Layout, changed: Int) -> Bool {
  same_shelves(before, after)
    and every at, shelf in before.shelves { at == changed or after.shelves[at] == shelf }
}

// Whether both have the same shelves, and the closed one is as it was.
pub spec fn leaves_alone(before: Layout, after: Layout, closed: Int?) -> Bool {
  same_shelves(before, after)
    and every at, shelf in before.shelves { at != closed or after.shelves[at] == shelf }
}

// Whether every pill is still on some shelf, in the same form.
pub spec fn keeps_pills(before: Layout, after: Layout) -> Bool {
  every pill: Pill {
    if before.has_pill(pill) { after.has_pill(pill) }
  }
}

// Whether no shelf has fewer pills than it had, so that one that was full still is.
pub spec fn only_fills(before: Layout, after: Layout) -> Bool {
  same_shelves(before, after)
    and every at, shelf in before.shelves { after.shelves[at].pills.size >= shelf.pills.size }
}

// Whether every pill on the shelves is one of the developer's fields.
internal spec fn Layout.comes_from(self, catalog: Catalog) -> Bool {
  every pill: Pill {
    if @has_pill(pill) { catalog.describes(pill) }
  }
}

// Whether every pill was already on the shelves, in some form.
pub spec fn invents_nothing(before: Layout, after: Layout) -> Bool {
  every pill: Pill {
    if after.has_pill(pill) { before.has_variant_of(pill) }
  }
}

internal spec fn Layout.has_variant_of(self, pill: Pill) -> Bool {
  any other: Pill { @has_pill(other) and pill.is_variant_of(other) }
}

// Whether one pill is on this many more shelves, and each other is on as many as it was.
pub spec fn shows_more(before: Layout, after: Layout, pill: Pill, more: Int) -> Bool {
  opaque

  every other: Pill {
    after.times_shown(other) == before.times_shown(other) + if other == pill { more } else { 0 }
  }
}

// Whether every pill that's new to the chart is one of these.
pub spec fn brings_only(before: Layout, after: Layout, pills: [Pill]) -> Bool {
  every pill: Pill {
    if after.has_pill(pill) { before.has_pill(pill) or pills.has(pill) }
  }
}
