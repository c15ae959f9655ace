// Why each pill waits for as many places as were left over.

part of places

// How many of the pill's places in the first list are in the second too.
spec fn times_shared(first: [Placed], second: [Placed], pill: Pill) -> Int {
  first.count(placed => placed.pill == pill and second.has(placed))
}

pub proof fn sharing_is_mutual(first: [Placed], second: [Placed], pill: Pill) {
  require has_no_repeats(first) and has_no_repeats(second)
  claim times_shared(first, second, pill) == times_shared(second, first, pill)

  ours = first.filter(placed => placed.pill == pill and second.has(placed))
  theirs = second.filter(placed => placed.pill == pill and first.has(placed))
  pigeonhole(ours, placed => placed, theirs)
  pigeonhole(theirs, placed => placed, ours)
}

// Leaving some places out of a list lowers each pill's count by just as many as it has among them.
pub proof fn leaves_out(places: [Placed], some_of: [Placed], pill: Pill) {
  require has_no_repeats(places) and has_no_repeats(some_of)
  require every placed in some_of { places.has(placed) }
  claim times_listed(places.filter(placed => not some_of.has(placed)), pill)
      + times_listed(some_of, pill)
    == times_listed(places, pill)

  sharing_is_mutual(places, some_of, pill)
}

proof fn splits(first: [Placed], second: [Placed], pill: Pill) {
  claim times_listed(first.filter(placed => not second.has(placed)), pill)
      + times_shared(first, second, pill)
    == times_listed(first, pill)
}

proof fn arrivals_match_departures(places: [Placed], left_over: [Placed], shown: [Placed]) {
  require has_no_repeats(places) and has_no_repeats(left_over) and has_no_repeats(shown)
  require every placed in left_over { places.has(placed) }

  spec waiting = places.filter(placed => not shown.has(placed))
  spec leaving = waiting.filter(placed => not left_over.has(placed))
  spec arriving = shown.filter(placed => left_over.has(placed) or not places.has(placed))
  claim every pill: Pill {
    if adds_up(places, left_over, shown, pill) {
      times_listed(leaving, pill) == times_listed(arriving, pill)
        and times_listed(waiting, pill)
          == times_listed(left_over, pill)
            + arriving.count(placed => placed.pill == pill and not left_over.has(placed))
    }
  } by {
    sharing_is_mutual(places, shown, pill)
    sharing_is_mutual(left_over, shown, pill)
    sharing_is_mutual(waiting, left_over, pill)
    splits(places, shown, pill)
    splits_arrivals(places, left_over, shown, pill)
    splits_left_over(left_over, shown, waiting, pill)
  }
}

proof fn splits_left_over(left_over: [Placed], shown: [Placed], waiting: [Placed], pill: Pill) {
  require every placed in left_over { shown.has(placed) != waiting.has(placed) }
  claim times_shared(left_over, shown, pill) + times_shared(left_over, waiting, pill)
    == times_listed(left_over, pill)
}

proof fn splits_arrivals(places: [Placed], left_over: [Placed], shown: [Placed], pill: Pill) {
  require every placed in left_over { places.has(placed) }

  spec arriving = shown.filter(placed => left_over.has(placed) or not places.has(placed))
  spec strangers = times_listed(shown, pill) - times_shared(shown, places, pill)
  claim times_listed(arriving, pill) == strangers + times_shared(shown, left_over, pill)
  claim arriving.count(placed => placed.pill == pill and not left_over.has(placed)) == strangers
}

proof fn takes_one_out(places: [Placed], gone: Placed) {
  require has_no_repeats(places) and places.has(gone)
  claim every pill: Pill {
    times_listed(places.filter(placed => placed != gone), pill) + Int(pill == gone.pill)
      == times_listed(places, pill)
  }
}
