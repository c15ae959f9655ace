// What a chart still needs before it can be drawn.

import ./forms { Role, name_roles }
import ./layout { Layout, Shelf, same_shelves }
import ./pills { Pill }
import ./setup { ShelfRule }

// A short shelf, the roles that count on it, and how many more such pills it needs.
pub data Missing { shelf: Text, roles: List<Role>, count: Int }

Missing is Shown {
  fn text(self) -> Text {
    "{@shelf} needs {@count} more {name_roles(@roles, is_plural: @count != 1)}"
  }
}

// How many more pills a shelf with these on it would need. This is written from the rules alone, as
// a check on the code.
pub spec fn missing_with(rule: ShelfRule, pills: [Pill]) -> Int {
  need = rule.need else return 0
  max(0, need.count - pills.count(pill => need.roles.has(pill.form.role())))
}

pub spec fn missing_on(shelf: Shelf) -> Int { missing_with(shelf.rule, shelf.pills) }

// Whether no shelf is missing more pills than it was.
pub spec fn misses_no_more(before: Layout, after: Layout) -> Bool {
  same_shelves(before, after)
    and every at, shelf in before.shelves { missing_on(after.shelves[at]) <= missing_on(shelf) }
}

pub spec fn total_missing(shelves: [Shelf]) -> Int { shelves.sum(shelf => missing_on(shelf)) }

pub proof fn totals_no_more(before: [Shelf], after: [Shelf]) {
  require after.size == before.size
  require every at, shelf in before { missing_on(after[at]) <= missing_on(shelf) }
  claim total_missing(after) <= total_missing(before)

  if before.size > 0 {
    totals_no_more(before[..before.size - 1], after[..before.size - 1])
  }
}

pub spec fn share_no_pill(shelves: [Shelf]) -> Bool {
  every later in 0..shelves.size {
    every earlier in 0..later {
      every pill in shelves[earlier].pills { not shelves[later].pills.has(pill) }
    }
  }
}

// Whether these are just the short shelves, in order, each with its roles and the right number.
pub spec fn lists_short_shelves(listed: [Missing], layout: Layout) -> Bool {
  short = layout.shelves.filter(shelf => missing_on(shelf) > 0)
  listed.size == short.size and every at, shelf in short {
    listed[at].shelf == shelf.rule.name
      and listed[at].count == missing_on(shelf)
      and shelf.rule.need is some(need)
      and listed[at].roles == need.roles
  }
}

pub fn missing_from(layout: Layout) -> List<Missing> {
  claim lists_short_shelves(result, layout)

  layout.shelves.filter(shelf => shelf.lack() > 0).map(shelf => Missing {
    shelf: shelf.rule.name,
    roles: shelf.rule.needed_roles(),
    count: shelf.lack(),
  })
}
