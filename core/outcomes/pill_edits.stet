// What removing a pill, or changing its form, has to do.

part of outcomes

// Whether the pill is gone from its place, and all the others are as they were.
pub spec fn only_removes(before: Layout, after: Layout, spot: Spot) -> Bool {
  before.has_spot(spot)
    and differs_only_at(before, after, spot.shelf)
    and after.shelves[spot.shelf].pills == before.shelves[spot.shelf].pills.without(spot.index)
}

// Whether the field allows the form, and the shelf can take the pill in it.
pub spec fn can_change_form(layout: Layout, spot: Spot, form: Form) -> Bool {
  layout.has_spot(spot) and any pill in layout.pill_at(spot).variants() {
    pill.form == form and suits(layout, spot.shelf, pill, spot)
  }
}

// Whether the pill took the form where it stood, or as its hierarchy allows, and no other changed.
pub spec fn only_changes_form(
  before: Layout,
  after: Layout,
  spot: Spot,
  form: Form,
  landing: Landing?,
) -> Bool {
  landed = landing else return false
  if not before.has_spot(spot) { return false }
  original = before.pill_at(spot)
  others = before.shelves[spot.shelf].pills.without(spot.index)
  differs_only_at(before, after, spot.shelf)
    and gains(others, after.shelves[spot.shelf], landed.pill)
    and is_at(landed, after, spot.shelf)
    and (landed.index == spot.index or is_ordered_among(landed.pill, others))
    and landed.pill.is_variant_of(original)
    and landed.pill.form == form
    and landed.converted_from == if form == original.form { none } else { some(original) }
}
