// Works out which of the pills that are set aside still wait after an edit.

import ./arrangement { Arrangement }
import ./layout { Layout, Placed, has_no_repeats }
import ./outcomes { keeps_waiting, takes_off }

// The arrangement once an edit has given it this layout.
pub fn after_edit(before: Arrangement, layout: Layout) -> Arrangement {
  claim result.layout == layout and result.brought.is_empty()
  claim every placed: Placed {
    result.set_aside.has(placed) == keeps_waiting(before, layout, placed)
  }

  Arrangement(layout, still_waiting(before, layout))
}

// The same for a removal. A person who takes a pill off its last shelf doesn't want it back on any.
pub fn after_removal(before: Arrangement, layout: Layout) -> Arrangement {
  claim result.layout == layout and result.brought.is_empty()
  claim every placed: Placed {
    result.set_aside.has(placed)
      == (keeps_waiting(before, layout, placed)
        and not takes_off(before.layout, layout, placed.pill))
  }

  var set_aside = still_waiting(before, layout)
  set_aside.retain(
    placed => not before.layout.has_pill(placed.pill) or layout.has_pill(placed.pill)
  )
  Arrangement(layout, set_aside)
}

// Once a person starts or stops grouping by a field, they've said how they want it grouped, so its
// groupings that were set aside won't come back. The same goes for its summaries. A pill that they
// put back on its own shelf has nothing left to wait for.
fn still_waiting(before: Arrangement, after: Layout) -> List<Placed> {
  claim has_no_repeats(result)
  claim every placed: Placed { result.has(placed) == keeps_waiting(before, after, placed) }

  shown = after.placements()
  before.set_aside.filter(placed => {
    after.has_pill_like(placed.pill) == before.layout.has_pill_like(placed.pill)
      and not shown.has(placed)
  })
}
