// Finds a shelf for a pill that nobody has chosen one for.

import ./layout { Layout, brings_only, keeps_pills, leaves_alone, only_fills, shows_more }
import ./needs { misses_no_more }
import ./pills { Pill }

// A shelf that has room, and the form in which it would take a field.
pub data Opening { shelf: Int, pill: Pill }

pub spec fn is_open(layout: Layout, shelf: Int, pill: Pill) -> Bool {
  0 <= shelf < layout.shelves.size
    and layout.shelves[shelf].has_room()
    and layout.admits(shelf, pill)
}

pub spec fn has_no_opening(layout: Layout, options: [Pill], closed: Int?) -> Bool {
  every shelf in 0..layout.shelves.size {
    every pill in options { shelf == closed or not is_open(layout, shelf, pill) }
  }
}

// The best free place for any of these forms of one field, on any shelf but the closed one.
pub fn best_opening(layout: Layout, options: [Pill], closed: Int? = none) -> Opening? {
  claim if result is some(opening) { 0 <= opening.shelf < layout.shelves.size }
  claim if result is some(opening) {
    is_open(layout, opening.shelf, opening.pill)
      and options.has(opening.pill)
      and opening.shelf != closed
  } else {
    has_no_opening(layout, options, closed)
  }

  var openings = List<Opening>()
  for shelf in 0..layout.shelves.size {
    if shelf == closed or not layout.shelves[shelf].has_room() { continue }
    for pill in options {
      if layout.admits(shelf, pill) { openings.push(Opening { shelf, pill }) }
    }
  }

  openings.min_by(opening => rank(layout, options, opening))
}

// Lower is better. Keeping the field's role matters most, then counting on a short shelf, then
// joining its hierarchy, and then having a shelf to itself.
fn rank(layout: Layout, options: [Pill], opening: Opening) -> (Int, Bool, Bool, Bool) {
  proved require 0 <= opening.shelf < layout.shelves.size and options.has(opening.pill)

  shelf = layout.shelves[opening.shelf]
  role = options.find_where(pill => pill.role() == opening.pill.role()) else never
  has_relative = shelf.pills.any(other => other.is_related_to(opening.pill))
  (role, not shelf.wants(opening.pill), not has_relative, not shelf.pills.is_empty())
}

// Puts one of these forms in the best free place, and returns false if there's none.
pub fn seat(edit layout: Layout, options: [Pill], closed: Int? = none) -> Bool {
  claim keeps_pills(old layout, layout) and leaves_alone(old layout, layout, closed)
  claim only_fills(old layout, layout) and brings_only(old layout, layout, options)
  claim misses_no_more(old layout, layout)
  claim if result {
    any pill in options {
      layout.has_pill(pill)
        and shows_more(old layout, layout, pill, 1)
        and any shelf in 0..layout.shelves.size { is_open(old layout, shelf, pill) }
    }
  } else {
    layout == old layout and has_no_opening(layout, options, closed)
  }

  opening = best_opening(layout, options, closed) else return false
  layout.put(opening.shelf, layout.shelves[opening.shelf].pills.size, opening.pill)
  true
}

// Finds a place for the pill as it is. If every shelf that would take it is full, other pills move
// over to make room, as few as possible, none of them converted and with no shelf left missing
// more. Returns false, and changes nothing, if that can't be done.
pub fn seat_unconverted(edit layout: Layout, pill: Pill, closed: Int? = none) -> Bool {
  claim leaves_alone(old layout, layout, closed) and misses_no_more(old layout, layout)
  claim only_fills(old layout, layout) and brings_only(old layout, layout, [pill])
  claim if result {
    layout.has_pill(pill)
      and keeps_pills(old layout, layout)
      and shows_more(old layout, layout, pill, 1)
  } else {
    layout == old layout and has_no_opening(layout, [pill], closed)
  }

  // This is a breadth-first search, with one more move in each round. Each trial is a layout with
  // one pill still in hand. Which pills it may push off a shelf only depends on whether it counts
  // there, so each shelf is entered once each way, and there can't be more moves than that.
  var trials: List<(Layout, Pill)> = [(layout, pill)], entered = Set<(Int, Bool)>()
  for moves in 0..=2 * layout.shelves.size {
    invariant if moves == 0 {
      trials == [(layout, pill)]
    } else {
      has_no_opening(layout, [pill], closed)
    }

    invariant every waiting in trials {
      leaves_alone(layout, waiting.0, closed) and only_fills(layout, waiting.0)
    }

    invariant every waiting in trials { misses_no_more(layout, waiting.0) }
    invariant every waiting in trials { holds_all(waiting.0, waiting.1, layout, pill) }

    var deeper = List<(Layout, Pill)>()
    for (trial, loose) in trials {
      invariant every waiting in deeper {
        leaves_alone(layout, waiting.0, closed) and only_fills(layout, waiting.0)
      }

      invariant every waiting in deeper { misses_no_more(layout, waiting.0) }

      var finished = trial
      if seat(edit finished, [loose], closed) {
        layout = finished
        return true
      }

      for shelf in 0..trial.shelves.size {
        full = trial.shelves[shelf]
        entry = (shelf, full.counts(loose))
        if shelf == closed or entered.has(entry) or not trial.admits(shelf, loose) { continue }
        entered.add(entry)
        for index in reverse 0..full.pills.size {
          if full.added_lack(index, loose) > 0 { continue }
          var next = trial
          pushed_out = next.exchange(shelf, index, loose)
          prove holds_all(next, pushed_out, layout, pill)
          deeper.push((next, pushed_out))
        }
      }
    }

    trials = deeper
  }

  false
}

// Whether a trial and the pill in hand make up just the first layout and the new pill.
spec fn holds_all(trial: Layout, loose: Pill, first: Layout, new: Pill) -> Bool {
  every pill: Pill {
    (pill == new or first.has_pill(pill)) == (pill == loose or trial.has_pill(pill))
      and first.times_shown(pill) + Int(pill == new) == trial.times_shown(pill) + Int(pill == loose)
  }
}
