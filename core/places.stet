// Works out which of their old places the pills wait for after a switch.

part proofs/places

import ./layout { Placed, has_no_repeats, times_listed }
import ./pills { Pill }

// Whether each of the pill's old places was either given a shelf or left over.
pub spec fn adds_up(places: [Placed], left_over: [Placed], shown: [Placed], pill: Pill) -> Bool {
  times_listed(shown, pill) + times_listed(left_over, pill) == times_listed(places, pill)
}

// The old places that wait, in their order, given those that were left over. A pill that ends up on
// the shelf of one of those has stayed there, so the place that it left waits instead. If it left
// several, they go with its new shelves in order, as they do in a preview's changes.
pub fn waiting_places(places: [Placed], left_over: [Placed], shown: [Placed]) -> List<Placed> {
  proved require has_no_repeats(places) and has_no_repeats(left_over) and has_no_repeats(shown)
  proved require every placed in left_over { places.has(placed) }
  claim has_no_repeats(result)
  claim every placed in result { places.has(placed) and not shown.has(placed) }
  claim every placed in left_over { shown.has(placed) or result.has(placed) }
  claim every pill: Pill {
    if adds_up(places, left_over, shown, pill) {
      times_listed(result, pill) == times_listed(left_over, pill)
    }
  }

  // This is the usual case, and only takes one pass.
  if not left_over.any(placed => shown.has(placed)) { return left_over }
  var waiting = places.filter(placed => not shown.has(placed))
  var leaving = waiting.filter(placed => not left_over.has(placed))
  arriving = shown.filter(placed => left_over.has(placed) or not places.has(placed))
  proof arrivals_match_departures(places, left_over, shown)
  for done, to in arriving {
    invariant has_no_repeats(waiting) and has_no_repeats(leaving)
    invariant every placed in waiting { places.has(placed) and not shown.has(placed) }
    invariant every placed in leaving { waiting.has(placed) and not left_over.has(placed) }
    invariant every placed in left_over { shown.has(placed) or waiting.has(placed) }
    invariant every pill: Pill {
      if adds_up(places, left_over, shown, pill) {
        times_listed(leaving, pill) == times_listed(arriving[done..], pill)
          and times_listed(waiting, pill)
            == times_listed(left_over, pill)
              + arriving[done..].count(placed => placed.pill == pill and not left_over.has(placed))
      }
    }

    // A converted pill has no place to leave.
    from = leaving.remove(leaving.find_where(placed => placed.pill == to.pill) else continue)
    proof takes_one_out(waiting, from)
    if not left_over.has(to) { waiting.retain(placed => placed != from) }
  }

  waiting
}
