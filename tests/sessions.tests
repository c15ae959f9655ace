// Plays random gestures on random chart types, as a user of the package would, and checks the rules
// after each one. The checks are written from the rules, and share no logic with the package.

import random { Rng }
import shelves {
  ChartType, Field, Form, Gesture, Layout, Panel, Pill, Placed, Preview, Role, ShelfRule, Source,
  Target,
}

const forms: List<Form> = [
  :each_value,
  :period(:year),
  :period(:day),
  :bins(5),
  :summary(:sum),
  :summary(:count),
]

// A hierarchy, with a date in it, and then two fields that are in none.
const fields: List<Field> = [
  Field { name: "a", kind: :category, forms: [:each_value, :summary(:count)] },
  Field { name: "b", kind: :date, forms: [:period(:year), :period(:day), :summary(:count)] },
  Field { name: "c", kind: :category, forms: [:each_value] },
  Field { name: "m", kind: :number, forms: [:summary(:sum), :summary(:count), :bins(5)] },
  Field { name: "n", kind: :number, forms: [:summary(:sum)] },
]

fn one_of<T: Copy + Owned>(edit rng: Rng, items: [T]) -> T { items[rng.below(items.size)] }

fn random_chart(edit rng: Rng, name: Str) -> ChartType {
  var rules = List<ShelfRule>()
  for shelf in ["rows", "columns", "color", "size"] {
    if rng.below(5) == 0 { continue }
    var accepts = List<Role>()
    for _ in 0..=rng.below(3) { accepts.push_unique(one_of(edit rng, Role.all)) }
    capacity = if rng.below(5) == 0 { none } else { some(1 + rng.below(2)) }
    rules.push(ShelfRule { name: shelf, accepts, capacity, is_axis: rng.below(2) == 0 })
  }

  ChartType { name, shelves: rules }
}

// A shelf and a position on it, which is now and then past its end.
fn random_spot(edit rng: Rng, layout: Layout) -> (Text, Int) {
  if layout.shelves.is_empty() { return ("rows", 0) }
  shelf = layout.shelves[rng.below(layout.shelves.size)]
  (shelf.rule.name, rng.below(max(1, shelf.pills.size + rng.below(2))))
}

fn random_gesture(edit rng: Rng, layout: Layout, charts: [ChartType]) -> Gesture {
  field = one_of(edit rng, fields).name
  form = one_of(edit rng, forms)
  (from, from_index) = random_spot(edit rng, layout)
  (to, to_index) = random_spot(edit rng, layout)
  sources: List<Source> = [
    :field(field),
    :field_as(field, form),
    :pill(from, from_index),
    :pill(from, from_index),
  ]
  targets: List<Target> = [:shelf(to), :gap(to, to_index), :pill(to, to_index)]
  match rng.below(20) {
    0..=2 => :double_click(field)
    3..=5 => :switch_chart(one_of(edit rng, charts).name)
    6 => :remove(from, from_index)
    7 => :change_form(from, from_index, form)
    8 => :clear_set_aside
    else => :drop(one_of(edit rng, sources), one_of(edit rng, targets))
  }
}

fn role_of(form: Form) -> Role {
  if form is :summary(_) { :measure } else if form is :period(_) { :time } else { :category }
}

fn allowed_forms(name: Str) -> List<Form> {
  fields.filter(field => field.name == name).flat_map(field => field.forms else [])
}

// A pill's place in the one hierarchy, if it has one.
fn depth(pill: Pill) -> Int? { ["a", "Year of b", "Day of b", "c"].find("{pill}") }

// The names of the shelves that could take the field without anything moving.
fn free_shelves(layout: Layout, field: Str) -> List<Text> {
  layout.shelves
    .filter(shelf => {
      rivals = layout.shelves.filter(
        other => other == shelf or (other.rule.is_axis and shelf.rule.is_axis)
      )
      shelf.pills.size != shelf.rule.capacity and allowed_forms(field).any(form => {
        shelf.rule.accepts.has(role_of(form))
          and not rivals.any(
            other => other.pills.any(pill => pill.field.name == field and pill.form == form)
          )
      })
    })
    .map(shelf => shelf.rule.name)
}

fn field_names(placements: [Placed]) -> Set<Text> {
  Set.of(placements.map(placed => placed.pill.field.name))
}

fn check_shelves(layout: Layout, charts: [ChartType]) {
  expect charts.has(ChartType {
    name: layout.chart,
    shelves: layout.shelves.map(shelf => shelf.rule),
  })

  for shelf in layout.shelves {
    if shelf.rule.capacity is some(capacity) { expect shelf.pills.size <= capacity }
    expect shelf.pills.filter_map(pill => depth(pill)).is_sorted()
    for pill in shelf.pills {
      expect shelf.rule.accepts.has(role_of(pill.form))
        and allowed_forms(pill.field.name).has(pill.form)
      expect shelf.pills.count(other => other == pill) == 1
      expect layout.shelves.count(other => other.rule.is_axis and other.pills.has(pill)) <= 1
    }
  }
}

// Everything that the preview said has to be true of the panel that came of it.
fn check_preview(before: Panel, preview: Preview, after: Panel) {
  expect after.layout() == preview.layout() and after.query() == preview.query()
  expect (preview.action == :nothing) == (after == before)

  var replayed = before.layout().placements()
  for change in preview.changes() {
    if change is :moved(from, to) { expect from.pill.field == to.pill.field }
    if change.origin() is some(from) {
      _ = replayed.remove(replayed.find(from) else panic("not there"))
    }

    if change.destination() is some(to) { replayed.push(to) }
  }

  expect replayed.map(placed => "{placed}").sorted()
    == after.layout().placements().map(placed => "{placed}").sorted()
  if preview.landing is some(landing) {
    expect after.layout().shelves
      .any(shelf => shelf.rule.name == landing.shelf and shelf.pills[landing.index] == landing.pill)
  }

  changes = preview.changes()
  match preview.action {
    :insert => expect changes is [:added(_)]
    :move | :change_form => expect changes is [:moved(_, _)]
    :nothing | :reorder => expect changes.is_empty()
    :swap | :replace | :remove | :switch_chart => {}
  }
}

// A drop lands where it was aimed, and loses a field only if no other shelf has room for it.
fn check_drop(before: Layout, preview: Preview, target: Target?) {
  landing = preview.landing else panic("a drop has a landing")
  if target is some(:shelf(name) | :gap(name, _) | :pill(name, _)) { expect landing.shelf == name }
  lost = field_names(before.placements()).difference(field_names(preview.layout().placements()))
  expect lost.size <= 1
  for field in lost {
    expect preview.action == :replace
    expect free_shelves(preview.layout(), field).all(shelf => shelf == landing.shelf)
  }
}

// Switching forgets no field, and switching back restores everything.
fn check_switches(panel: Panel, charts: [ChartType]) {
  known = field_names(panel.layout().placements() + panel.set_aside())
  for chart in charts {
    var other = panel
    other.perform(:switch_chart(chart.name))
    check_shelves(other.layout(), charts)
    shown = field_names(other.layout().placements())
    expect other.layout().chart == chart.name
      and shown.union(field_names(other.set_aside())) == known
    other.perform(:switch_chart(panel.layout().chart))
    expect other == panel
  }
}

// Another chart type only hides a field that none of its shelves has room for.
fn check_hidden(edited: Panel, charts: [ChartType]) {
  for chart in charts.filter(chart => chart.name != edited.layout().chart) {
    preview = edited.preview(:switch_chart(chart.name))
    hidden = field_names(preview.set_aside()).difference(field_names(preview.layout().placements()))
    expect hidden.all(field => free_shelves(preview.layout(), field).is_empty())
  }
}

fn check_query(panel: Panel) {
  query = panel.query()
  asked = (query.groups + query.measures).flat_map(
    column => column.shelves.map(shelf => "{shelf} {column.title}")
  )
  expect asked.sorted()
    == panel.layout().placements().map(placed => "{placed.shelf} {placed.pill}").sorted()
}

// Dropping each pill on an empty panel gives the same shelves, as the README says it does.
fn check_reopening(layout: Layout, charts: [ChartType]) {
  var panel = Panel.new(fields, [["a", "b", "c"]], charts)
  panel.perform(:switch_chart(layout.chart))
  for placed in layout.placements() {
    panel.perform(:drop(:field_as(placed.pill.field.name, placed.pill.form), :shelf(placed.shelf)))
  }

  expect panel.layout() == layout
}

// Returns what each gesture turned out to do.
fn play(seed: u32) -> List<Text> {
  var rng = random.new(seed), actions = List<Text>()
  charts = [random_chart(edit rng, "x"), random_chart(edit rng, "y"), random_chart(edit rng, "z")]
  var panel = Panel.new(fields, [["a", "b", "c"]], charts)
  for _ in 0..40 {
    gesture = random_gesture(edit rng, panel.layout(), charts)
    has_free_shelf =
      gesture is :double_click(field) and not free_shelves(panel.layout(), field).is_empty()
    preview = panel.preview(gesture) catch _ {
      expect not has_free_shelf
      continue
    }

    before = panel
    panel.apply(preview)
    actions.push(preview.action.name)
    check_shelves(panel.layout(), charts)
    check_preview(before, preview, panel)
    check_switches(panel, charts)
    check_query(panel)
    check_reopening(panel.layout(), charts)
    if preview.action != :switch_chart and preview.action != :nothing {
      check_hidden(panel, charts)
    }

    if has_free_shelf { expect preview.action == :insert }
    if gesture is :drop(_, target) { check_drop(before.layout(), preview, target) }
    if gesture is :double_click(_) { check_drop(before.layout(), preview, none) }
  }

  actions
}

test "the rules hold through any session" (seed: u32) { _ = play(seed) }

test "the sessions reach every kind of action" {
  var seen = Set<Text>()
  for seed in 0..100 { seen.extend(play(u32(seed))) }
  expect seen == Set.of(shelves.Action.all.map(action => Text(action.name)))
}
