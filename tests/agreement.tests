// Plays random gestures on a panel and on the plain model, which have to agree on all of each one.

import random { Rng }
import shelves { Panel, Preview }
import ./model { Model, Outcome, View, board_of, token, view_of }
import ./worlds { Extras, Scale, random_world }

fn check_preview(preview: Preview, outcome: Outcome) {
  expect board_of(preview.layout()).rows == outcome.board.rows and preview.action == outcome.action
  expect (preview.landing is none) == (outcome.landed is none)
  if preview.landing is some(landing) and outcome.landed is some(landed) {
    row = outcome.board.rows[landed.row]
    expect landing.shelf == row.rule.name and landing.index == row.tokens.find(landed.token)
    expect token(landing.pill) == landed.token
    expect landing.converted_from.map(pill => token(pill)) == landed.converted_from
  }
}

fn check_panel(panel: Panel, expected: View) {
  shown = view_of(panel)
  expect shown.chart == expected.chart and shown.board.rows == expected.board.rows
  expect shown.aside == expected.aside and panel.missing() == expected.board.missing()
}

fn play(edit rng: Rng, scale: Scale, extras: Extras) {
  world = random_world(edit rng, scale, extras)
  var panel = world.empty_panel()
  var model = Model { edited: view_of(panel), shown: view_of(panel) }
  for _ in 0..150 {
    gesture = world.random_gesture(edit rng, panel.layout())
    if model.perform(world, gesture) is some(outcome) {
      check_preview(panel.preview(gesture), outcome)
      panel.perform(gesture)
    } else {
      expect panel.perform(gesture) fails _
    }

    check_panel(panel, model.shown)
  }
}

// A test this slow gets only 200 seeds, even with --thorough, so each seed plays several sessions.
test "any panel agrees with the plain model" (seed: u32) {
  set_time_limit(120s)
  (scale, extras) = (each(Scale.all), each(Extras.all))
  var rng = random.new(seed)
  for _ in 0..20 { play(edit rng, scale, extras) }
}
