// Plays random gestures on random panels, as a user of the package would, and checks the rules
// after each one. The checks are written from the rules, and share no logic with the package.

import random { Rng }
import shelves { ChartType, Gesture, Layout, Panel, Placed, Preview, Shelf, Target }
import ./model { Board, Row, Token, token }
import ./worlds { Extras, Scale, World, random_world, role_of }

// The names of the shelves that could take the field without anything moving.
fn free_shelves(world: World, layout: Layout, field: Str) -> List<Text> {
  layout.shelves
    .filter(shelf => {
      rivals = layout.shelves.filter(
        other => other == shelf or (other.rule.is_axis and shelf.rule.is_axis)
      )
      shelf.pills.size != shelf.rule.capacity and world.forms_of(field).any(form => {
        shelf.rule.accepts.has(role_of(form))
          and not rivals.any(
            other => other.pills.any(pill => pill.field.name == field and pill.form == form)
          )
      })
    })
    .map(shelf => shelf.rule.name)
}

fn field_names(placements: [Placed]) -> Set<Text> {
  Set.of(placements.map(placed => placed.pill.field.name))
}

// Each pill just once, however many shelves it's on.
fn pills_of(placements: [Placed]) -> List<Token> {
  Set.of(placements.map(placed => token(placed.pill))).keys()
}

// Labels can repeat, so this goes by the names of the fields.
fn described(placements: [Placed]) -> List<Text> {
  placements.map(placed => "{placed.shelf} {token(placed.pill)} {placed.pill}").sorted()
}

fn check_shelves(world: World, layout: Layout) {
  expect world.charts.has(ChartType {
    name: layout.chart,
    shelves: layout.shelves.map(shelf => shelf.rule),
  })

  for shelf in layout.shelves {
    if shelf.rule.capacity is some(capacity) { expect shelf.pills.size <= capacity }
    for at, pill in shelf.pills {
      expect world.fields.has(pill.field)
      expect not shelf.pills[..at].any(earlier => world.comes_before(token(pill), token(earlier)))
      expect shelf.rule.accepts.has(role_of(pill.form))
        and world.forms_of(pill.field.name).has(pill.form)
      expect shelf.pills.count(other => other == pill) == 1
      expect layout.shelves.count(other => other.rule.is_axis and other.pills.has(pill)) <= 1
    }
  }
}

// A pill's place on a shelf is either taken or waited for, and never counted twice.
fn check_set_aside(panel: Panel) {
  known = panel.layout().placements() + panel.set_aside()
  expect known.all(placed => known.count(other => other == placed) == 1)
}

// Everything that the preview said has to be true of the panel that came of it.
fn check_preview(before: Panel, preview: Preview, after: Panel) {
  expect after.layout() == preview.layout() and after.query() == preview.query()
  expect after.missing() == preview.missing()
  expect (preview.action == :nothing) == (after == before)

  var replayed = before.layout().placements()
  for change in preview.changes() {
    if change is :moved(from, to) { expect from.pill.field == to.pill.field }
    if change.origin() is some(from) {
      _ = replayed.remove(replayed.find(from) else panic("not there"))
    }

    if change.destination() is some(to) { replayed.push(to) }
  }

  expect described(replayed) == described(after.layout().placements())
  if preview.landing is some(landing) {
    expect after.layout().shelves
      .any(shelf => shelf.rule.name == landing.shelf and shelf.pills[landing.index] == landing.pill)
  }

  changes = preview.changes()
  match preview.action {
    :insert => expect changes is [:added(_)]
    :move | :change_form => expect changes is [:moved(_, _)]
    :nothing | :reorder => expect changes.is_empty()
    :swap | :replace | :remove | :switch_chart => {}
  }
}

// Whatever stops waiting in an edit is back on its shelf or else was listed, and never both.
fn check_forgotten(before: Panel, gesture: Gesture, preview: Preview, after: Panel) {
  listed = preview.forgotten().map(forgotten => forgotten.placed)
  if gesture is :switch_chart(_) {
    expect listed.is_empty()
    return
  }

  kept = after.layout().placements() + after.set_aside()
  expect listed == before.set_aside().filter(placed => not kept.has(placed))
}

// A drop lands where it was aimed, and loses a field only if no other shelf has room for it, or it
// was a default that the last edit didn't have.
fn check_drop(world: World, own: [Token], before: Layout, preview: Preview, target: Target?) {
  landing = preview.landing else panic("a drop has a landing")
  if target is some(:shelf(name) | :gap(name, _) | :pill(name, _)) { expect landing.shelf == name }
  lost = field_names(before.placements()).difference(field_names(preview.layout().placements()))
  expect lost.size <= 1
  for field in lost {
    expect preview.action == :replace
    was_default = before.shelves.any(shelf => shelf.pills.map(pill => token(pill)).any(it => {
      it.field == field and not own.has(it) and is_needed_default(shelf, it)
    }))

    expect was_default
      or free_shelves(world, preview.layout(), field).all(shelf => shelf == landing.shelf)
  }
}

// Whether the shelf lists the pill's field as a default, and would be short without the pill.
fn is_needed_default(shelf: Shelf, it: Token) -> Bool {
  need = shelf.rule.need else return false
  need.defaults.has(it.field)
    and need.roles.has(role_of(it.form))
    and shelf.pills.count(pill => need.roles.has(role_of(pill.form))) <= need.count
}

// Switching forgets no field of the last edit, and adds none but a default that's needed. Switching
// back restores everything.
fn check_switches(world: World, edited: Panel, panel: Panel) {
  known = field_names(edited.layout().placements() + edited.set_aside())
  for chart in world.charts {
    var other = panel
    other.perform(:switch_chart(chart.name))
    check_shelves(world, other.layout())
    check_set_aside(other)
    shown = Set.of(other.layout().shelves.flat_map(shelf => {
      shelf.pills
        .filter(pill => known.has(pill.field.name) or not is_needed_default(shelf, token(pill)))
        .map(pill => pill.field.name)
    }))

    expect other.layout().chart == chart.name
      and shown.union(field_names(other.set_aside())) == known
    other.perform(:switch_chart(panel.layout().chart))
    expect other == panel
  }
}

// Checks what each chart type makes of an edit.
fn check_carrying(world: World, edited: Panel) {
  places = edited.layout().placements() + edited.set_aside()
  own = pills_of(places)
  for chart in world.charts {
    switch = edited.preview(:switch_chart(chart.name))
    check_places(places, switch)
    check_conversions(own, chart, switch)

    // The chart type that was edited comes back as it was left, whatever it has room for.
    if chart.name == edited.layout().chart { continue }
    check_hidden(world, chart, switch)
    check_needs_met(own, chart, switch)
  }
}

// A switch leaves each pill with as many places, shown or waiting, as it had.
fn check_places(before: [Placed], switch: Preview) {
  after = switch.layout().placements() + switch.set_aside()
  for pill in before.map(placed => placed.pill) {
    expect after.count(placed => placed.pill == pill) == before.count(placed => placed.pill == pill)
  }
}

// A switch keeps each pill in the form that it had. It never makes a new one on a shelf that one of
// the person's own, which it leaves off the chart, could have had.
fn check_conversions(own: [Token], chart: ChartType, switch: Preview) {
  shown = pills_of(switch.layout().placements())
  hidden = pills_of(switch.set_aside()).filter(pill => not shown.has(pill))
  expect own.all(pill => shown.has(pill) or hidden.has(pill))
  made = shown.filter(pill => not own.has(pill))
  for shelf in switch.layout().shelves {
    if shelf.pills.any(pill => made.has(token(pill))) {
      expect not hidden.any(pill => shelf.rule.accepts.has(role_of(pill.form)))
      if chart.shelves.any(rule => rule.need is not none) { check_all_needed(shelf, made) }
    }
  }
}

// The shelf would be missing more without any one of these pills that it holds.
fn check_all_needed(shelf: Shelf, made: [Token]) {
  need = shelf.rule.need else panic("{shelf.rule.name} has no need")
  expect shelf.pills.all(pill => need.roles.has(role_of(pill.form)) or not made.has(token(pill)))
  expect shelf.pills.count(pill => need.roles.has(role_of(pill.form))) <= need.count
}

// A switch only hides a field that none of the shelves has room for. If the chart type has needs,
// that's room for the pill as it is, or for a form that the shelf is short of.
fn check_hidden(world: World, chart: ChartType, switch: Preview) {
  hidden = field_names(switch.set_aside()).difference(field_names(switch.layout().placements()))
  if chart.shelves.all(rule => rule.need is none) {
    expect hidden.all(field => free_shelves(world, switch.layout(), field).is_empty())
  }

  for placed in switch.set_aside().filter(placed => hidden.has(placed.pill.field.name)) {
    roles = world.forms_of(placed.pill.field.name).map(form => role_of(form))
    for shelf in switch.layout().shelves.filter(shelf => shelf.pills.size != shelf.rule.capacity) {
      expect not shelf.rule.accepts.has(role_of(placed.pill.form))
      expect not switch.missing().any(missing => {
        missing.shelf == shelf.rule.name and missing.roles.any(role => roles.has(role))
      })
    }
  }
}

// No way of placing the pills as they are, once each, would leave the chart type missing fewer.
fn check_needs_met(own: [Token], chart: ChartType, switch: Preview) {
  empty = Board { rows: chart.shelves.map(rule => Row { rule }) }
  expect switch.missing().sum(missing => missing.count) <= empty.fewest_missing(own)
}

// The person's own pills go just where they would if the description had no defaults.
fn check_defaults(world: World, edited: Panel) {
  var plain = reopened(world.without_defaults(), edited.layout())
  var panel = reopened(world, edited.layout())
  for chart in world.charts {
    plain.perform(:switch_chart(chart.name))
    panel.perform(:switch_chart(chart.name))
    own = plain.layout().placements()
    expect panel.layout().placements().filter(placed => own.has(placed)) == own
    expect panel.set_aside() == plain.set_aside()
    for shelf in panel.layout().shelves {
      for pill in shelf.pills.filter(pill => not own.has(Placed { shelf: shelf.rule.name, pill })) {
        expect is_needed_default(shelf, token(pill)) and not plain.layout().has_pill(pill)
      }
    }
  }
}

fn check_query(panel: Panel) {
  query = panel.query()
  asked = (query.groups + query.measures).flat_map(column => column.shelves.map(shelf => {
    "{shelf} {Token { field: column.field, form: column.form }} {column.title}"
  }))

  expect asked.sorted() == described(panel.layout().placements())
}

// Drops each pill on an empty panel, which the README says gives the same shelves.
fn reopened(world: World, layout: Layout) -> Panel {
  var panel = world.empty_panel()
  panel.perform(:switch_chart(layout.chart))
  for placed in layout.placements() {
    panel.perform(:drop(:field_as(placed.pill.field.name, placed.pill.form), :shelf(placed.shelf)))
  }

  panel
}

// Returns what each gesture turned out to do.
fn play(edit rng: Rng, scale: Scale, extras: Extras, gestures: Int) -> List<Text> {
  var actions = List<Text>()
  world = random_world(edit rng, scale, extras)
  var panel = world.empty_panel(), edited = panel
  for _ in 0..gestures {
    gesture = world.random_gesture(edit rng, panel.layout())
    has_free_shelf =
      gesture is :double_click(field) and not free_shelves(world, panel.layout(), field).is_empty()
    preview = panel.preview(gesture) catch _ {
      expect not has_free_shelf
      continue
    }

    before = panel
    own = pills_of(edited.layout().placements() + edited.set_aside())
    panel.apply(preview)
    actions.push(preview.action.name)
    is_edit = preview.action != :switch_chart and preview.action != :nothing
    if is_edit { edited = panel }
    check_shelves(world, panel.layout())
    check_preview(before, preview, panel)
    check_forgotten(before, gesture, preview, panel)
    check_switches(world, edited, panel)
    check_query(panel)
    expect reopened(world, panel.layout()).layout() == panel.layout()
    if is_edit {
      check_carrying(world, panel)
      check_defaults(world, panel)
    }

    if has_free_shelf { expect preview.action == :insert }
    if gesture is :drop(_, target) { check_drop(world, own, before.layout(), preview, target) }
    if gesture is :double_click(_) { check_drop(world, own, before.layout(), preview, none) }
  }

  actions
}

// A test this slow gets only 200 seeds, even with --thorough, so each seed plays several sessions.
test "the rules hold through any session" (seed: u32) {
  set_time_limit(120s)
  (scale, sessions, gestures) = each((Scale.crowded, 13, 40), (Scale.varied, 5, 80))
  extras = each(Extras.all)
  var rng = random.new(seed)
  for _ in 0..sessions { _ = play(edit rng, scale, extras, gestures) }
}

test "the sessions reach every kind of action" {
  set_time_limit(120s)
  scale = each(Scale.all)
  var seen = Set<Text>()
  for seed in 0..100 {
    var rng = random.new(seed)
    seen.extend(play(edit rng, scale, :nothing, gestures: 40))
  }

  expect seen == Set.of(shelves.Action.all.map(action => Text(action.name)))
}
