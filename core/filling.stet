// Fills as many of a new chart's needed places as can be, with the pills as they are.
//
// It needs no search. If the shelves that only some roles can fill are missing more pills than are
// left in those roles, the difference can't be filled. The largest such shortfall is just how many
// will be missing at best (Hall's theorem), and there are only eight sets of roles to try.

part proofs/filling

import ./forms { Role }
import ./layout {
  Layout, Placed, Shelf, differs_only_at, has_no_repeats, same_shelves, times_listed,
}
import ./needs { missing_on, share_no_pill, total_missing }
import ./pills { Pill }

// A pill's chance to take a needed place, on a shelf of its old shelf's name or else on any.
data Turn { placed: Placed, may_move: Bool }

pub spec fn is_among(pill: Pill, groups: [List<Placed>]) -> Bool {
  any group in groups {
    any placed in group { placed.pill == pill }
  }
}

// Whether the shelves are empty, and each could hold what it needs.
pub spec fn is_blank(layout: Layout) -> Bool {
  every shelf in layout.shelves { shelf.pills.is_empty() and shelf.rule.has_sound_need() }
}

// Whether it's a way to put some of these pills on the blank layout, as they are and once each.
pub spec fn is_a_way(way: Layout, blank: Layout, groups: [List<Placed>]) -> Bool {
  same_shelves(blank, way) and share_no_pill(way.shelves) and every pill: Pill {
    if way.has_pill(pill) { is_among(pill, groups) }
  }
}

// Puts pills on an empty layout's short shelves, a group at a time and each distinct pill once.
// Returns the old place that each of them used up.
pub fn meet_needs(edit layout: Layout, groups: [List<Placed>]) -> List<Placed> {
  proved require is_blank(layout)
  claim same_shelves(old layout, layout)
  claim every placed in result { layout.has_pill(placed.pill) }
  claim has_no_repeats(result) and every placed in result {
    any group in groups { group.has(placed) }
  }

  claim every pill: Pill { layout.times_shown(pill) == times_listed(result, pill) }
  claim every pill: Pill {
    if layout.has_pill(pill) { is_among(pill, groups) }
  }

  claim every way: Layout {
    if is_a_way(way, old layout, groups) {
      total_missing(layout.shelves) <= total_missing(way.shelves)
    }
  }

  if not layout.has_needs() { return [] }
  places = groups.flat_map(group => copy group)
  prove every group in groups {
    every placed in group { places.has(placed) }
  }

  prove every placed in places {
    any group in groups { group.has(placed) }
  }

  var spare = distinct_pills(places), used = List<Placed>()
  spec all = spare
  spec hardest = scarcest(layout, spare)[0]
  spec limit = deficit(layout, spare, hardest)
  turns = turns_of(groups)
  prove every turn in turns { places.has(turn.placed) }
  for done, turn in turns {
    invariant every roles: RoleSet { deficit(layout, spare, roles) <= limit }
    invariant every earlier in turns[..done] {
      if earlier.may_move and spare.has(earlier.placed.pill) {
        is_unwanted(layout, earlier.placed.pill)
      }
    }

    invariant same_shelves(old layout, layout)
    invariant every placed in used { layout.has_pill(placed.pill) }
    invariant has_no_repeats(used) and every placed in used { places.has(placed) }
    invariant every other: Pill { layout.times_shown(other) == times_listed(used, other) }
    invariant spare.all_distinct(other => other)
    invariant every other in spare { not layout.has_pill(other) }
    invariant every other: Pill {
      is_among(other, groups) == (spare.has(other) or layout.has_pill(other))
    }

    // Only needed places are taken, so a short shelf has room.
    invariant every shelf in layout.shelves {
      if shelf.rule.need is some(need) { shelf.pills.size + missing_on(shelf) == need.count }
    }

    pill = turn.placed.pill
    at = spare.find(pill) else continue
    shelf = choose_shelf(layout, spare, turn) else continue
    spec before = layout
    spec unplaced = spare
    layout.put(shelf, layout.shelves[shelf].pills.size, spare.remove(at))
    proof safe_choice_keeps_limit(before, layout, shelf, unplaced, at, limit)
    prove spare == unplaced.without(at)

    // A pill that lands on either of its old shelves has stayed there.
    landed = Placed { shelf: layout.shelves[shelf].rule.name, pill }
    used.push(if places.has(landed) { landed } else { turn.placed })
  }

  prove every pill in spare { is_unwanted(layout, pill) }
  proof only_shortfall_is_left(layout, spare, limit)
  prove every way: Layout {
    if is_a_way(way, old layout, groups) { limit <= total_missing(way.shelves) }
  } by {
    shortfall_is_missing((old layout).shelves, way.shelves, all, hardest)
  }

  used
}

fn distinct_pills(places: [Placed]) -> List<Pill> {
  claim result.all_distinct(pill => pill)
  claim every placed in places { result.has(placed.pill) }
  claim every pill in result {
    any placed in places { placed.pill == pill }
  }

  var pills = List<Pill>()
  for placed in places { pills.push_unique(placed.pill) }
  pills
}

// In each group, every pill has its turn to stay before any has its turn to move.
fn turns_of(groups: [List<Placed>]) -> List<Turn> {
  claim every group in groups {
    every placed in group { result.has(Turn { placed, may_move: true }) }
  }

  claim every turn in result {
    any group in groups { group.has(turn.placed) }
  }

  groups.flat_map(group => {
    group.map(placed => Turn { placed, may_move: false })
      + group.map(placed => Turn { placed, may_move: true })
  })
}

// The first short shelf on which the pill counts, and that leaves as many places fillable.
fn choose_shelf(layout: Layout, spare: [Pill], turn: Turn) -> Int? {
  proved require spare.has(turn.placed.pill)
  claim if result is some(at) {
    0 <= at < layout.shelves.size and is_safe(layout, spare, layout.shelves[at], turn.placed.pill)
  } else {
    not turn.may_move or is_unwanted(layout, turn.placed.pill)
  }

  pill = turn.placed.pill
  if not layout.shelves.any(shelf => shelf.wants(pill)) { return none }

  // A pill in a scarce role has to go where no other role would do, or the shortfall would grow.
  scarce = scarcest(layout, spare).filter(roles => roles.has(pill.role()))
  prove if scarce.size > 0 {
    any shelf in layout.shelves { is_safe(layout, spare, shelf, pill) }
  } by {
    scarce_pill_has_safe_shelf(layout, spare, scarce[0], pill)
  }

  layout.shelves.find_where(shelf => {
    (turn.may_move or shelf.rule.name == turn.placed.shelf)
      and shelf.wants(pill)
      and scarce.all(roles => relies_on(shelf, roles))
  })
}

data RoleSet { category: Bool, time: Bool, measure: Bool }

const role_sets =
  List.filled_by(8, n => RoleSet { category: n % 2 == 1, time: n % 4 >= 2, measure: n >= 4 })

fn RoleSet.has(self, role: Role) -> Bool {
  match role {
    :category => @category
    :time => @time
    :measure => @measure
  }
}

// Whether no other roles count on the shelf.
fn relies_on(shelf: Shelf, roles: RoleSet) -> Bool {
  shelf.rule.needed_roles().all(role => roles.has(role))
}

// The sets of roles with the largest shortfall.
fn scarcest(layout: Layout, spare: [Pill]) -> List<RoleSet> {
  claim every roles: RoleSet { result.has(roles) == is_scarcest(layout, spare, roles) }
  claim result.size > 0

  proof lists_every_set()
  largest = role_sets.map(roles => shortfall(layout, spare, roles)).max()
  role_sets.filter(roles => shortfall(layout, spare, roles) == largest)
}

// A need can be any Int, so their total may not fit in one.
fn shortfall(layout: Layout, spare: [Pill], roles: RoleSet) -> i128 {
  claim result == deficit(layout, spare, roles)

  layout.shelves.sum(shelf => i128(if relies_on(shelf, roles) { shelf.lack() } else { 0 }))
    - spare.count(pill => roles.has(pill.role()))
}
