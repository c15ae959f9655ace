// Works out what removing a pill, or changing its form, would do.

import ./forms { Form }
import ./gestures { Outcome, Plan, landing }
import ./layout { Layout, Spot, invents_nothing }
import ./outcomes { can_change_form, only_changes_form, only_removes, spot_named, suits }
import ./pills { Pill }
import ./refusals { Refusal }

pub fn plan_removal(layout: Layout, shelf: Str, index: Int) -> Plan fails Refusal {
  claim if succeeds { invents_nothing(layout, result.layout) }
  claim if spot_named(layout, shelf, index) is some(spot) {
    succeeds
      and only_removes(layout, result.layout, spot)
      and result.action == :remove
      and result.layout != layout
  } else {
    fails
  }

  spot = layout.find_pill(shelf, index)
  Outcome { action: :remove, layout: layout.without(spot) }
}

pub fn plan_form_change(layout: Layout, shelf: Str, index: Int, form: Form) -> Plan fails Refusal {
  claim if succeeds { invents_nothing(layout, result.layout) }
  claim if spot_named(layout, shelf, index) is some(spot) and can_change_form(layout, spot, form) {
    succeeds
      and only_changes_form(layout, result.layout, spot, form, result.landing)
      and result.action == :change_form
  } else {
    fails
  }

  spot = layout.find_pill(shelf, index)
  original = layout.shelves[spot.shelf].pills[spot.index]
  pill = original.in_form(form)
  layout.check_admits(spot.shelf, pill, picked_up: spot)
  var next = layout.without(spot)
  proof suits_once_lifted(layout, next, spot, spot.shelf, pill)
  next.put(spot.shelf, spot.index, pill)
  var landed = landing(next, spot.shelf, pill, original)
  if pill != original { landed.converted_from = original }
  prove only_changes_form(layout, next, spot, form, landed)
  Outcome { action: :change_form, landing: landed, layout: next }
}

// What's left once a pill is lifted admits just those that suited the shelf with it picked up.
proof fn suits_once_lifted(before: Layout, rest: Layout, from: Spot, to: Int, pill: Pill) {
  require only_removes(before, rest, from) and 0 <= to < before.shelves.size
  claim rest.admits(to, pill) == suits(before, to, pill, from)
}
