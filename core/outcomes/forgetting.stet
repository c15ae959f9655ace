// Which of the pills that are set aside an edit has to forget.

part of outcomes

// Whether the pill was set aside, and the edit neither put it back on its shelf nor overruled it.
pub spec fn keeps_waiting(before: Arrangement, after: Layout, placed: Placed) -> Bool {
  before.set_aside.has(placed)
    and not after.placements().has(placed)
    and not overrules(before.layout, after, placed.pill)
}

// Whether an edit put the first pill that's like this one on the chart, or took the last one off.
pub spec fn overrules(before: Layout, after: Layout, waiting: Pill) -> Bool {
  shows_any_like(before, waiting) != shows_any_like(after, waiting)
}

// Whether the pill, or one that's like it, is on the chart.
pub spec fn shows_any_like(layout: Layout, pill: Pill) -> Bool {
  any shelf in layout.shelves {
    any other in shelf.pills { are_alike(other, pill) }
  }
}

// Whether both are groupings of one field, or both are summaries of it.
pub spec fn are_alike(first: Pill, second: Pill) -> Bool {
  first.field.name == second.field.name
    and (first.form is :summary(_)) == (second.form is :summary(_))
}

// Whether an edit took the pill off its last shelf.
pub spec fn takes_off(before: Layout, after: Layout, pill: Pill) -> Bool {
  before.has_pill(pill) and not after.has_pill(pill)
}
