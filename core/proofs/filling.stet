// Why meeting needs leaves the fewest pills missing. No way of placing them beats the largest
// shortfall, and a pill that's wanted anywhere has a shelf where it doesn't add to that.

part of filling

// How many pills are missing from the shelves that only these roles can fill.
spec fn demand(shelves: [Shelf], roles: RoleSet) -> Int {
  shelves.sum(shelf => demand_of(shelf, roles))
}

spec fn demand_of(shelf: Shelf, roles: RoleSet) -> Int {
  if relies_on(shelf, roles) { missing_on(shelf) } else { 0 }
}

spec fn supply(pills: [Pill], roles: RoleSet) -> Int { pills.count(pill => roles.has(pill.role())) }

// This is `shortfall`, in exact arithmetic.
spec fn deficit(layout: Layout, spare: [Pill], roles: RoleSet) -> Int {
  demand(layout.shelves, roles) - supply(spare, roles)
}

spec fn is_scarcest(layout: Layout, spare: [Pill], roles: RoleSet) -> Bool {
  every other: RoleSet {
    deficit(layout, spare, other) <= deficit(layout, spare, roles)
  }
}

// Whether the pill can fill a place on the shelf without adding to the largest shortfall.
spec fn is_safe(layout: Layout, spare: [Pill], shelf: Shelf, pill: Pill) -> Bool {
  shelf.wants(pill) and every roles: RoleSet {
    if roles.has(pill.role()) and is_scarcest(layout, spare, roles) { relies_on(shelf, roles) }
  }
}

spec fn is_unwanted(layout: Layout, pill: Pill) -> Bool {
  every shelf in layout.shelves { not shelf.wants(pill) }
}

spec fn both(a: RoleSet, b: RoleSet) -> RoleSet {
  RoleSet {
    category: a.category and b.category,
    time: a.time and b.time,
    measure: a.measure and b.measure,
  }
}

spec fn either(a: RoleSet, b: RoleSet) -> RoleSet {
  RoleSet {
    category: a.category or b.category,
    time: a.time or b.time,
    measure: a.measure or b.measure,
  }
}

spec fn RoleSet.without(self, role: Role) -> RoleSet {
  both(self, RoleSet {
    category: role != :category,
    time: role != :time,
    measure: role != :measure,
  })
}

spec fn RoleSet.count(self) -> Int { Int(@category) + Int(@time) + Int(@measure) }

// A shelf that relies on each of two sets relies on their overlap, and on their union.
proof fn demands_overlap(shelves: [Shelf], a: RoleSet, b: RoleSet) {
  claim demand(shelves, a) + demand(shelves, b)
    <= demand(shelves, both(a, b)) + demand(shelves, either(a, b))

  if shelves.last() is some(last) { demands_overlap(shelves[..shelves.size - 1], a, b) }
}

proof fn supplies_overlap(pills: [Pill], a: RoleSet, b: RoleSet) {
  claim supply(pills, a) + supply(pills, b)
    == supply(pills, both(a, b)) + supply(pills, either(a, b))
}

proof fn overlap_is_scarcest(layout: Layout, spare: [Pill], a: RoleSet, b: RoleSet) {
  require is_scarcest(layout, spare, a) and is_scarcest(layout, spare, b)
  claim is_scarcest(layout, spare, both(a, b))

  demands_overlap(layout.shelves, a, b)
  supplies_overlap(spare, a, b)
}

proof fn supply_falls_without(pills: [Pill], roles: RoleSet, pill: Pill) {
  require roles.has(pill.role())
  claim supply(pills, roles.without(pill.role())) + Int(pills.has(pill)) <= supply(pills, roles)
}

// Some shelf that relies on a scarcest set wants the pill, or the set would be scarcer without it.
proof fn scarce_pill_is_wanted(layout: Layout, spare: [Pill], roles: RoleSet, pill: Pill) {
  require spare.has(pill) and roles.has(pill.role()) and is_scarcest(layout, spare, roles)
  claim any shelf in layout.shelves { shelf.wants(pill) and relies_on(shelf, roles) }

  supply_falls_without(spare, roles, pill)
}

// A shelf that relies on the smallest scarcest set with the pill's role relies on them all.
proof fn scarce_pill_has_safe_shelf(layout: Layout, spare: [Pill], roles: RoleSet, pill: Pill) {
  require spare.has(pill) and roles.has(pill.role()) and is_scarcest(layout, spare, roles)
  claim any shelf in layout.shelves { is_safe(layout, spare, shelf, pill) }
  decreases roles.count()

  if role_sets.first_where(other => {
    other.has(pill.role()) and is_scarcest(layout, spare, other) and both(roles, other) != roles
  }) is some(other) {
    overlap_is_scarcest(layout, spare, roles, other)
    scarce_pill_has_safe_shelf(layout, spare, both(roles, other), pill)
  } else {
    scarce_pill_is_wanted(layout, spare, roles, pill)
  }
}

proof fn lists_every_set() {
  claim every roles: RoleSet { role_sets.has(roles) }
}

// Filling a place only adds to the shortfall of a set that has the pill's role, and that the shelf
// doesn't rely on. So a safe choice only adds to those that are smaller than the largest.
proof fn safe_choice_keeps_limit(
  before: Layout,
  after: Layout,
  shelf: Int,
  spare: [Pill],
  at: Int,
  limit: Int,
) {
  require 0 <= shelf < before.shelves.size and 0 <= at < spare.size
  require differs_only_at(before, after, shelf)
  require missing_on(after.shelves[shelf]) == missing_on(before.shelves[shelf]) - 1
  require is_safe(before, spare, before.shelves[shelf], spare[at])
  require every roles: RoleSet { deficit(before, spare, roles) <= limit }
  claim every roles: RoleSet { deficit(after, spare.without(at), roles) <= limit }
}

// Once no spare pill is wanted, all that's missing is the shortfall of the roles that have run out.
proof fn only_shortfall_is_left(layout: Layout, spare: [Pill], limit: Int) {
  require every pill in spare { is_unwanted(layout, pill) }
  require every roles: RoleSet { deficit(layout, spare, roles) <= limit }
  claim total_missing(layout.shelves) <= limit

  run_out = RoleSet {
    category: every pill in spare { pill.role() != :category },
    time: every pill in spare { pill.role() != :time },
    measure: every pill in spare { pill.role() != :measure },
  }

  count_range(spare, pill => run_out.has(pill.role()))
  prove supply(spare, run_out) == 0
  sum_le(layout.shelves, shelf => missing_on(shelf), shelf => demand_of(shelf, run_out))
  prove deficit(layout, spare, run_out) <= limit
}

// However the pills are placed, once each, at least any set's shortfall is missing.
proof fn shortfall_is_missing(blank: [Shelf], filled: [Shelf], pills: [Pill], roles: RoleSet) {
  require blank.size == filled.size and share_no_pill(filled)
  require every at, shelf in blank { shelf.pills.is_empty() and filled[at].rule == shelf.rule }
  require every shelf in filled {
    every pill in shelf.pills { pills.has(pill) }
  }

  claim demand(blank, roles) - supply(pills, roles) <= total_missing(filled)
  decreases blank.size

  if blank.size > 0 {
    last = blank.size - 1
    rest = pills.filter(pill => not filled[last].pills.has(pill))
    shortfall_is_missing(blank[..last], filled[..last], rest, roles)
    supply_is_shared(pills, filled[last].pills, roles)
    shelf_shortfall_is_missing(blank[last], filled[last], roles)
  }
}

proof fn shelf_shortfall_is_missing(blank: Shelf, filled: Shelf, roles: RoleSet) {
  require blank.pills.is_empty() and filled.rule == blank.rule
  claim demand_of(blank, roles) - supply(filled.pills, roles) <= missing_on(filled)
}

proof fn supply_is_shared(pills: [Pill], taken: [Pill], roles: RoleSet) {
  require taken.all_distinct(pill => pill) and every pill in taken { pills.has(pill) }
  claim supply(pills.filter(pill => not taken.has(pill)), roles) + supply(taken, roles)
    <= supply(pills, roles)

  shared = pills.filter(pill => taken.has(pill) and roles.has(pill.role()))
  pigeonhole(taken.filter(pill => roles.has(pill.role())), pill => pill, shared)
  supply_splits(pills, taken, roles)
}

proof fn supply_splits(pills: [Pill], taken: [Pill], roles: RoleSet) {
  claim supply(pills, roles)
    == supply(pills.filter(pill => not taken.has(pill)), roles)
      + pills.filter(pill => taken.has(pill) and roles.has(pill.role())).size
}
