// Fills as many of a new chart's needed places as can be, with the pills as they are.
//
// It needs no search. If the shelves that only some roles can fill are missing more pills than are
// left in those roles, the difference can't be filled. The largest such shortfall is just how many
// will be missing at best (Hall's theorem), and there are only eight sets of roles to try.

import ./forms { Role }
import ./layout { Layout, Placed, Shelf }
import ./pills { Pill }

// A pill's chance to take a needed place, on a shelf of its old shelf's name or else on any.
data Turn { placed: Placed, may_move: Bool }

// Puts pills on an empty layout's short shelves, a group at a time and each distinct pill once.
// Returns the old place that each of them used up.
pub fn meet_needs(edit layout: Layout, groups: [List<Placed>]) -> List<Placed> {
  if not layout.has_needs() { return [] }
  places = groups.flat_map(group => copy group)
  var spare = List<Pill>(), used = List<Placed>()
  for placed in places { spare.push_unique(placed.pill) }

  for turn in groups.flat_map(group => turns_of(group)) {
    pill = turn.placed.pill
    at = spare.find(pill) else continue
    shelf = choose_shelf(layout, spare, turn) else continue
    layout.put(shelf, layout.shelves[shelf].pills.size, spare.remove(at))

    // A pill that lands on either of its old shelves has stayed there.
    landed = Placed { shelf: layout.shelves[shelf].rule.name, pill }
    used.push(if places.has(landed) { landed } else { turn.placed })
  }

  used
}

fn turns_of(group: [Placed]) -> List<Turn> {
  group.map(placed => Turn { placed, may_move: false })
    + group.map(placed => Turn { placed, may_move: true })
}

// The first short shelf on which the pill counts, and that leaves as many places fillable.
fn choose_shelf(layout: Layout, spare: [Pill], turn: Turn) -> Int? {
  pill = turn.placed.pill
  if not layout.shelves.any(shelf => shelf.wants(pill)) { return none }

  // A pill in a scarce role has to go where no other role would do, or the shortfall would grow.
  scarce = scarcest(layout, spare).filter(roles => roles.has(pill.role()))
  layout.shelves.find_where(shelf => {
    (turn.may_move or shelf.rule.name == turn.placed.shelf)
      and shelf.wants(pill)
      and scarce.all(roles => relies_on(shelf, roles))
  })
}

data RoleSet { category: Bool, time: Bool, measure: Bool }

const role_sets =
  List.filled_by(8, n => RoleSet { category: n % 2 == 1, time: n % 4 >= 2, measure: n >= 4 })

fn RoleSet.has(self, role: Role) -> Bool {
  match role {
    :category => @category
    :time => @time
    :measure => @measure
  }
}

// Whether no other roles count on the shelf.
fn relies_on(shelf: Shelf, roles: RoleSet) -> Bool {
  shelf.rule.needed_roles().all(role => roles.has(role))
}

// The sets of roles with the largest shortfall.
fn scarcest(layout: Layout, spare: [Pill]) -> List<RoleSet> {
  largest = role_sets.map(roles => shortfall(layout, spare, roles)).max()
  role_sets.filter(roles => shortfall(layout, spare, roles) == largest)
}

// A need can be any Int, so their total may not fit in one.
fn shortfall(layout: Layout, spare: [Pill], roles: RoleSet) -> i128 {
  layout.shelves.sum(shelf => i128(if relies_on(shelf, roles) { shelf.lack() } else { 0 }))
    - spare.count(pill => roles.has(pill.role()))
}
