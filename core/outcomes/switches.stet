// What a switch to another chart type has to do.

part of outcomes

// Whether the last edit reached the chart type with no new field but a needed default, lost no
// place, shows all that it has room for, and is missing as few as it can. Its own chart type comes
// back as it was left.
pub spec fn is_carried_to(name: Str, edited: Arrangement, shown: Arrangement) -> Bool {
  shown.layout.chart == name
    and only_adds_default_fields(edited, shown)
    and loses_no_place(edited, shown)
    and if name == edited.layout.chart {
      shown == edited
    } else {
      hides_only_homeless(shown) and misses_fewest(edited, shown.layout)
    }
}

// Whether each pill has the places that it had, shown or waiting, and the fields are the same.
pub spec fn keeps_everything(before: Arrangement, after: Arrangement) -> Bool {
  loses_no_place(before, after)
    and (every field: Text { after.knows(field) == before.knows(field) })
    and every catalog: Catalog {
      if before.comes_from(catalog) { after.comes_from(catalog) }
    }
}

// Whether each pill is still on show or set aside, in the form that it had and in as many places.
pub spec fn loses_no_place(before: Arrangement, after: Arrangement) -> Bool {
  every pill: Pill {
    if before.has_pill(pill) {
      after.has_pill(pill) and after.places_of(pill) == before.places_of(pill)
    }
  }
}

// Whether the fields are the same, apart from needed defaults that are on show.
pub spec fn only_adds_default_fields(before: Arrangement, after: Arrangement) -> Bool {
  (every field: Text {
    if before.knows(field) { after.knows(field) }
  })
    and (every placed in after.set_aside { before.knows(placed.pill.field.name) })
    and every shelf in after.layout.shelves {
      every pill in shelf.pills {
        before.knows(pill.field.name) or is_needed_default(shelf, pill)
      }
    }
}

// Whether the short shelves took all the defaults that they could, just those pills count as
// brought, and nothing else changed. An arrangement with no pills takes none.
pub spec fn takes_defaults(before: Arrangement, after: Arrangement) -> Bool {
  if before.set_aside.is_empty() and before.layout.placements().is_empty() {
    return after == before
  }

  only_gains_defaults(before.layout, after.layout)
    and after.set_aside == before.set_aside
    and (every pill: Pill {
      after.brought.has(pill) == (after.layout.has_pill(pill) and not before.layout.has_pill(pill))
    })
    and every shelf in after.layout.shelves { is_done_with_defaults(after.layout, shelf) }
}

// Whether no way of putting the arrangement's pills on these shelves, as they are and once each,
// would leave fewer missing.
pub spec fn misses_fewest(before: Arrangement, after: Layout) -> Bool {
  every way: Layout {
    if same_shelves(after, way)
        and share_no_pill(way.shelves)
        and (every pill: Pill {
          if way.has_pill(pill) { before.has_pill(pill) }
        }) {
      total_missing(after.shelves) <= total_missing(way.shelves)
    }
  }
}

// Whether each pill that's set aside is on show as well, or has no shelf with room for it. If its
// whole field is hidden, nor has any shelf that it may be converted for.
pub spec fn hides_only_homeless(after: Arrangement) -> Bool {
  every placed in after.set_aside {
    is_settled(after.layout, placed.pill) and is_shown_or_homeless(after.layout, placed.pill)
  }
}

// Whether the pill is on show as it is, or no shelf has room for it as it is.
pub spec fn is_settled(layout: Layout, pill: Pill) -> Bool {
  layout.has_pill(pill)
    or every shelf in layout.shelves { not (shelf.has_room() and shelf.accepts(pill)) }
}

// Whether the pill's field is on show, or no shelf that it may be converted for has room.
pub spec fn is_shown_or_homeless(layout: Layout, pill: Pill) -> Bool {
  layout.has_field(pill.field.name) or every shelf in layout.shelves {
    not (shelf.has_room() and may_convert_for(layout, shelf, pill))
  }
}

// Whether the shelf accepts a form of the pill. On a chart with any need, the shelf has to be short
// too, and that form has to count there.
pub spec fn may_convert_for(layout: Layout, shelf: Shelf, pill: Pill) -> Bool {
  if every other in layout.shelves { other.rule.need is none } { return has_role_for(shelf, pill) }
  need = shelf.rule.need else return false
  missing_on(shelf) > 0 and any form in pill.field.allowed_forms() {
    shelf.rule.accepts.has(form.role()) and need.roles.has(form.role())
  }
}
