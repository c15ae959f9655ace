// Makes up panels and gestures for the random sessions, and says what the rules ask of their
// fields.

import random { Rng }
import shelves {
  ChartType, Field, Form, Gesture, Kind, Layout, Need, Panel, Period, Role, ShelfRule, Source,
  Target,
}
import ./model { Token }

// All that a developer describes.
pub data World { fields: List<Field>, hierarchies: List<List<Text>>, charts: List<ChartType> }

pub fn World.empty_panel(self) -> Panel { Panel.new(@fields, @hierarchies, @charts) }

// A world is made to one of two scales, and its shelves may be given needs, or defaults as well.
pub type Scale = crowded | varied
pub type Extras = nothing | needs | defaults

pub fn random_world(edit rng: Rng, scale: Scale, extras: Extras) -> World {
  world = match scale {
    :crowded => crowded_world(edit rng)
    :varied => varied_world(edit rng)
  }

  match extras {
    :nothing => world
    :needs => world.with_needs(edit rng)
    :defaults => world.with_needs(edit rng).with_defaults(edit rng)
  }
}

fn one_of<T: Copy + Owned>(edit rng: Rng, items: [T]) -> T { items[rng.below(items.size)] }

// Five fields and small shelves, so that pills are always in each other's way.
fn crowded_world(edit rng: Rng) -> World {
  World {
    fields: [
      Field { name: "a", kind: :category, forms: [:each_value, :summary(:count)] },
      Field { name: "b", kind: :date, forms: [:period(:year), :period(:day), :summary(:count)] },
      Field { name: "c", kind: :category, forms: [:each_value] },
      Field { name: "m", kind: :number, forms: [:summary(:sum), :summary(:count), :bins(5)] },
      Field { name: "n", kind: :number, forms: [:summary(:sum)] },
    ],
    hierarchies: [["a", "b", "c"]],
    charts: ["x", "y", "z"].map(name => random_chart(edit rng, name, shelves: 4, most_pills: 2)),
  }
}

// Up to 12 fields of any kind, in up to three hierarchies, with up to four chart types.
fn varied_world(edit rng: Rng) -> World {
  fields = List.filled_by(1 + rng.below(12), at => random_field(edit rng, "f{at}"))
  var hierarchies = List.filled(rng.below(4), List<Text>())
  for field in fields {
    at = rng.below(hierarchies.size + 1)
    if edit hierarchies.get(at) is some(levels) {
      levels.insert(rng.below(levels.size + 1), field.name)
    }
  }

  charts = List.filled_by(1 + rng.below(4), at => {
    random_chart(edit rng, "chart {at}", shelves: 2 + rng.below(5), most_pills: 1 + rng.below(6))
  })

  World { fields, hierarchies, charts }
}

// Gives needs to about half of the shelves.
fn World.with_needs(take self, edit rng: Rng) -> World {
  for edit chart in @charts {
    for edit rule in chart.shelves {
      if rng.below(2) == 0 { continue }
      var roles = List<Role>()
      for _ in 0..=rng.below(3) { roles.push_unique(one_of(edit rng, rule.accepts)) }
      rule.need = Need { count: 1 + rng.below(rule.capacity else 3), roles }
    }
  }

  self
}

// Gives each need up to three defaults, which may repeat.
fn World.with_defaults(self, edit rng: Rng) -> World {
  var world = copy self
  for edit chart in world.charts {
    for edit rule in chart.shelves {
      edit need = rule.need else continue
      fields = @fields.filter(field => @default_for(need, field.name) is not none)
      if fields.is_empty() { continue }
      need.defaults = List.filled_by(rng.below(4), _ => one_of(edit rng, fields).name)
    }
  }

  world
}

pub fn World.without_defaults(take self) -> World {
  for edit chart in @charts {
    for edit rule in chart.shelves {
      if edit rule.need is some(need) { need.defaults = [] }
    }
  }

  self
}

fn suitable_forms(kind: Kind) -> List<Form> {
  for_any: List<Form> = [:each_value, :summary(:count), :summary(:distinct_count)]
  for_numbers: List<Form> = [:summary(:sum), :summary(:median), :bins(5), :bins(10), :bands(5)]
  match kind {
    :category => for_any
    :date => for_any + Period.all.map(period => Form.period(period))
    :number => for_any + for_numbers
  }
}

// A field may list a form twice, and may share its label with another.
fn random_field(edit rng: Rng, name: Str) -> Field {
  var field = Field { name, kind: one_of(edit rng, Kind.all) }
  if rng.below(3) == 0 { field.label = "Amount" }
  if rng.below(4) > 0 {
    suitable = suitable_forms(field.kind)
    field.forms = List.filled_by(1 + rng.below(5), _ => one_of(edit rng, suitable))
  }

  field
}

fn random_chart(edit rng: Rng, name: Str, shelves: Int, most_pills: Int) -> ChartType {
  var rules = List<ShelfRule>()
  for shelf in ["rows", "columns", "color", "size", "shape", "detail"].first_items(shelves) {
    if rng.below(5) == 0 { continue }
    var accepts = List<Role>()
    for _ in 0..=rng.below(3) { accepts.push_unique(one_of(edit rng, Role.all)) }
    capacity = if rng.below(5) == 0 { none } else { some(1 + rng.below(most_pills)) }
    rules.push(ShelfRule { name: shelf, accepts, capacity, is_axis: rng.below(2) == 0 })
  }

  rng.shuffle(edit rules)
  ChartType { name, shelves: rules }
}

// A shelf and a position on it, which is now and then past its end.
fn random_spot(edit rng: Rng, layout: Layout) -> (Text, Int) {
  if layout.shelves.is_empty() { return ("rows", 0) }
  shelf = layout.shelves[rng.below(layout.shelves.size)]
  (shelf.rule.name, rng.below(max(1, shelf.pills.size + rng.below(2))))
}

// Usually a form that the field allows.
fn World.random_form(self, edit rng: Rng, field: Str) -> Form {
  if rng.below(4) > 0 { return one_of(edit rng, @forms_of(field)) }
  one_of(edit rng, suitable_forms(one_of(edit rng, Kind.all)))
}

pub fn World.random_gesture(self, edit rng: Rng, layout: Layout) -> Gesture {
  field = one_of(edit rng, @fields).name
  (from, from_index) = random_spot(edit rng, layout)
  (to, to_index) = random_spot(edit rng, layout)
  shelf = layout.shelves.first_where(other => other.rule.name == from)
  placed_field = shelf?.pills.get(from_index)?.field.name else field
  sources: List<Source> = [
    :field(field),
    :field_as(field, @random_form(edit rng, field)),
    :pill(from, from_index),
    :pill(from, from_index),
  ]
  targets: List<Target> = [:shelf(to), :gap(to, to_index), :pill(to, to_index)]
  match rng.below(20) {
    0..=2 => :double_click(field)
    3..=5 => :switch_chart(one_of(edit rng, @charts).name)
    6 => :remove(from, from_index)
    7 => :change_form(from, from_index, @random_form(edit rng, placed_field))
    8 => :clear_set_aside
    else => :drop(one_of(edit rng, sources), one_of(edit rng, targets))
  }
}

pub fn role_of(form: Form) -> Role {
  if form is :summary(_) { :measure } else if form is :period(_) { :time } else { :category }
}

// The forms that a field may take, best first.
pub fn World.forms_of(self, name: Str) -> List<Form> {
  field = @fields.first_where(other => other.name == name) else panic("no such field")
  field.forms else match field.kind {
    :category => [:each_value, :summary(:count), :summary(:distinct_count)]
    :date => [:period(:year), :period(:quarter), :period(:month), :period(:day), :summary(:count)]
    :number => [
      :summary(:sum),
      :summary(:average),
      :summary(:median),
      :summary(:minimum),
      :summary(:maximum),
      :summary(:count),
      :bins(10),
    ]
  }
}

// The field in the first of its forms that counts toward the need.
pub fn World.default_for(self, need: Need, field: Str) -> Token? {
  forms = @forms_of(field)
  Token { field, form: try forms.first_where(form => need.roles.has(role_of(form))) }
}

// Whether both group the data, by one field or by two levels of one hierarchy.
pub fn World.are_related(self, a: Token, b: Token) -> Bool {
  if a.form is :summary(_) or b.form is :summary(_) { return false }
  a.field == b.field or @hierarchies.any(levels => levels.has(a.field) and levels.has(b.field))
}

// Whether a has to come before b, if they share a shelf.
pub fn World.comes_before(self, a: Token, b: Token) -> Bool {
  if not @are_related(a, b) { return false }
  if a.field != b.field {
    return @hierarchies.any(
      levels => levels.find(a.field) is some(at) and levels[at..].has(b.field)
    )
  }

  periods: List<Period> = [:year, :quarter, :month, :week, :day, :hour]
  if a.form is :period(first) and b.form is :period(second) {
    return first != second and periods.first_where(p => p == first or p == second) == first
  }

  a.form != :each_value and b.form == :each_value
}
