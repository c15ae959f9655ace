// Plays random gestures on a panel and on the plain model, which have to agree on all of each one.

import random { Rng }
import shelves { Gesture, Panel }
import ./model { Tag, View, board_of }
import ./worlds {
  World, crowded_world, crowded_world_with_defaults, crowded_world_with_needs, token, varied_world,
  varied_world_with_defaults, varied_world_with_needs,
}

fn view_of(panel: Panel) -> View {
  View {
    chart: panel.layout().chart,
    board: board_of(panel.layout()),
    aside: panel.set_aside().map(placed => Tag { shelf: placed.shelf, token: token(placed.pill) }),
  }
}

// Checks the preview of an edit, and returns what the model makes of it.
fn check_edit(world: World, panel: Panel, shown: View, gesture: Gesture) -> View {
  before = shown.board
  expected = before.edited(world, gesture)
  preview = panel.preview(gesture) catch _ {
    expect expected is none
    return shown
  }

  outcome = expected else panic("{gesture} should be refused on {before}")
  expect board_of(preview.layout()).rows == outcome.board.rows
  expect preview.action == if outcome.board == before { :nothing } else { outcome.action }
  expect (preview.landing is none) == (outcome.landed is none)
  if preview.landing is some(landing) and outcome.landed is some(landed) {
    row = outcome.board.rows[landed.row]
    expect landing.shelf == row.rule.name and landing.index == row.tokens.find(landed.token)
    expect token(landing.pill) == landed.token
    expect landing.converted_from.map(pill => token(pill)) == landed.converted_from
  }

  next = shown.with_board(outcome.board)
  :remove(shelf, index) = gesture else return next
  row = before.rows.first_where(row => row.rule.name == shelf) else panic("no such shelf")
  next.after_removing(row.tokens[index])
}

fn play(seed: u32, make_world: fn(edit Rng) -> World) {
  var rng = random.new(seed)
  world = make_world(edit rng)
  var panel = world.empty_panel()
  var edited = view_of(panel), shown = edited
  for _ in 0..150 {
    gesture = world.random_gesture(edit rng, panel.layout())
    next = match gesture {
      :switch_chart(name) => edited.switched(world, name)
      :clear_set_aside => View { ..shown, aside: [] }
      else => check_edit(world, panel, shown, gesture)
    }

    is_edit = gesture is not :switch_chart(_) and next != shown
    shown = if is_edit { next.adopted() } else { next }
    if is_edit { edited = shown }
    panel.perform(gesture) catch _ {}
    expect view_of(panel) == shown.adopted() and panel.missing() == shown.board.missing()
  }
}

test "a crowded panel agrees with the plain model" (seed: u32) { play(seed, crowded_world) }

test "any panel agrees with the plain model" (seed: u32) {
  set_time_limit(120s)
  play(seed, varied_world)
}

test "a crowded panel with needs agrees with the plain model" (seed: u32) {
  set_time_limit(120s)
  play(seed, crowded_world_with_needs)
}

test "any panel with needs agrees with the plain model" (seed: u32) {
  set_time_limit(120s)
  play(seed, varied_world_with_needs)
}

test "a crowded panel with defaults agrees with the plain model" (seed: u32) {
  set_time_limit(120s)
  play(seed, crowded_world_with_defaults)
}

test "any panel with defaults agrees with the plain model" (seed: u32) {
  set_time_limit(120s)
  play(seed, varied_world_with_defaults)
}
