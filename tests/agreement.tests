// Plays random gestures on a panel and on the plain model, which have to agree on all of each one.

import random { Rng }
import shelves { Gesture, Panel }
import ./model { Tag, View, board_of }
import ./worlds { Extras, Scale, World, random_world, token }

fn view_of(panel: Panel) -> View {
  View {
    chart: panel.layout().chart,
    board: board_of(panel.layout()),
    aside: panel.set_aside().map(placed => Tag { shelf: placed.shelf, token: token(placed.pill) }),
  }
}

// Checks the preview of an edit, and returns what the model makes of it.
fn check_edit(world: World, panel: Panel, shown: View, gesture: Gesture) -> View {
  before = shown.board
  expected = before.edited(world, gesture)
  preview = panel.preview(gesture) catch _ {
    expect expected is none
    return shown
  }

  outcome = expected else panic("{gesture} should be refused on {before}")
  expect board_of(preview.layout()).rows == outcome.board.rows
  expect preview.action == if outcome.board == before { :nothing } else { outcome.action }
  expect (preview.landing is none) == (outcome.landed is none)
  if preview.landing is some(landing) and outcome.landed is some(landed) {
    row = outcome.board.rows[landed.row]
    expect landing.shelf == row.rule.name and landing.index == row.tokens.find(landed.token)
    expect token(landing.pill) == landed.token
    expect landing.converted_from.map(pill => token(pill)) == landed.converted_from
  }

  next = shown.with_board(outcome.board)
  :remove(shelf, index) = gesture else return next
  row = before.rows.first_where(row => row.rule.name == shelf) else panic("no such shelf")
  next.after_removing(row.tokens[index])
}

fn play(edit rng: Rng, scale: Scale, extras: Extras) {
  world = random_world(edit rng, scale, extras)
  var panel = world.empty_panel()
  var edited = view_of(panel), shown = edited
  for _ in 0..150 {
    gesture = world.random_gesture(edit rng, panel.layout())
    next = match gesture {
      :switch_chart(name) => edited.switched(world, name)
      :clear_set_aside => View { ..shown, aside: [] }
      else => check_edit(world, panel, shown, gesture)
    }

    is_edit = gesture is not :switch_chart(_) and next != shown
    shown = if is_edit { next.adopted() } else { next }
    if is_edit { edited = shown }
    panel.perform(gesture) catch _ {}
    expect view_of(panel) == shown.adopted() and panel.missing() == shown.board.missing()
  }
}

// A test this slow gets only 200 seeds, even with --thorough, so each seed plays several sessions.
test "any panel agrees with the plain model" (seed: u32) {
  set_time_limit(120s)
  (scale, extras) = (each(Scale.all), each(Extras.all))
  var rng = random.new(seed)
  for _ in 0..20 { play(edit rng, scale, extras) }
}
