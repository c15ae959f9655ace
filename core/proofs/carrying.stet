// Why a switch loses no place. Each of a pill's old places either puts it on a shelf or is left
// over, at each stage.

part of carrying

// Whether the layout only has these pills, in some form, and each of their places either put its
// pill on a shelf or is left over.
spec fn is_shared_out(places: [Placed], layout: Layout, left_over: [Placed]) -> Bool {
  has_no_repeats(left_over)
    and (every placed in left_over { places.has(placed) })
    and (every placed in places { layout.has_pill(placed.pill) or left_over.has(placed) })
    and (every pill: Pill {
      if layout.has_pill(pill) {
        any placed in places { pill.is_variant_of(placed.pill) }
      }
    })
    and every pill: Pill {
      if any placed in places { placed.pill == pill } {
        layout.times_shown(pill) + times_listed(left_over, pill) == times_listed(places, pill)
      }
    }
}

// Once the needs have used some of the places, the others are left over.
proof fn unused_are_left(places: [Placed], filled: Layout, used: [Placed], unused: [Placed]) {
  require has_no_repeats(places) and unused == places.filter(placed => not used.has(placed))
  require has_no_repeats(used)
  require every placed in used { places.has(placed) and filled.has_pill(placed.pill) }
  require every pill: Pill { filled.times_shown(pill) == times_listed(used, pill) }
  claim is_shared_out(places, filled, unused)

  prove every pill: Pill {
    filled.times_shown(pill) + times_listed(unused, pill) == times_listed(places, pill)
  } by {
    leaves_out(places, used, pill)
  }
}

// It's enough that each pill waits for as many of its old places as were left over.
proof fn nothing_is_lost(
  edited: Arrangement,
  carried: Arrangement,
  places: [Placed],
  left_over: [Placed],
) {
  require edited.has_just(places) and is_shared_out(places, carried.layout, left_over)
  require every placed in carried.set_aside { places.has(placed) }
  require every placed in left_over {
    carried.set_aside.has(placed) or carried.layout.has_pill(placed.pill)
  }

  require every pill: Pill {
    if edited.has_pill(pill) {
      times_listed(carried.set_aside, pill) == times_listed(left_over, pill)
    }
  }

  claim keeps_everything(edited, carried)

  prove every field: Text {
    if carried.layout.has_field(field) { edited.knows(field) }
  }

  prove every catalog: Catalog {
    if edited.comes_from(catalog) { carried.comes_from(catalog) }
  } by {
    prove every placed in places { catalog.describes(placed.pill) }
  }
}

// A pill that's waiting and isn't on show has no shelf with room, so it can't be a default.
proof fn defaults_take_no_place(carried: Arrangement, layout: Layout) {
  require hides_only_homeless(carried) and only_gains_defaults(carried.layout, layout)
  claim every placed in carried.set_aside {
    every at, shelf in layout.shelves {
      if shelf.pills.has(placed.pill) { carried.layout.shelves[at].pills.has(placed.pill) }
    }
  }

  claim every pill: Pill {
    if carried.has_pill(pill) { layout.times_shown(pill) == carried.layout.times_shown(pill) }
  } by {
    if carried.has_pill(pill) { on_same_shelves(carried.layout, layout, pill) }
  }
}

proof fn on_same_shelves(before: Layout, after: Layout, pill: Pill) {
  require same_shelves(before, after)
  require every at, shelf in after.shelves {
    shelf.pills.has(pill) == before.shelves[at].pills.has(pill)
  }

  claim after.times_shown(pill) == before.times_shown(pill)
}
