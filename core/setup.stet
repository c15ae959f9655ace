// What the developer describes: the fields, and the shelves of each chart type.

import ./forms { Form, Kind, Positive, Role }

pub data Field {
  // Gestures and queries refer to the field by this.
  name: Text,
  kind: Kind,
  // What people see, if that isn't the name.
  label: Text? = none,
  // The forms that it may take, best first, if those aren't the usual ones for its kind.
  forms: List<Form>? = none,
}

pub fn Field.title(self) -> Str { @label else @name }

pub fn Field.allowed_forms(self) -> List<Form> { @forms else @kind.usual_forms() }

// How many pills a shelf has to hold before its chart can be drawn, and which of its roles count.
pub data Need {
  count: Int,
  roles: List<Role>,
  // The names of the fields that a switch brings if it would leave the shelf short, best first.
  defaults: List<Text> = [],
}

pub data ShelfRule {
  // When the chart type changes, pills stay on a shelf of the same name if they can.
  name: Text,
  accepts: List<Role>,
  // How many pills fit. With none, there's no limit.
  capacity: Positive? = none,
  // A pill can be on only one axis, such as rows or columns. Other shelves may repeat it.
  is_axis: Bool = false,
  // The shelf is short while it holds fewer pills that count than this asks for.
  need: Need? = none,
}

internal fn ShelfRule.needed_roles(self) -> [Role] {
  if @need is some(need) { need.roles } else { [] }
}

internal fn ShelfRule.defaults(self) -> [Text] {
  if @need is some(need) { need.defaults } else { [] }
}

// How many pills the shelf is missing while it holds this many that count.
internal fn ShelfRule.lack_with(self, counted: Int) -> Int {
  proved require counted >= 0

  if @need is some(need) and counted < need.count { need.count - counted } else { 0 }
}

// Whether its need, if it has one, asks for something that the shelf can hold.
internal spec fn ShelfRule.has_sound_need(self) -> Bool {
  need = @need else return true
  need.count >= 1
    and (if @capacity is some(capacity) { need.count <= capacity })
    and not need.roles.is_empty()
    and every role in need.roles { @accepts.has(role) }
}

// When several shelves would do equally well for a field, it goes to the first.
pub data ChartType { name: Text, shelves: List<ShelfRule> }

internal spec fn ChartType.has_distinct_shelves(self) -> Bool {
  every later in 0..@shelves.size {
    every earlier in 0..later { @shelves[earlier].name != @shelves[later].name }
  }
}

// Whether a name means just one chart type, and just one shelf of it.
pub spec fn are_unambiguous(charts: [ChartType]) -> Bool {
  every later in 0..charts.size {
    charts[later].has_distinct_shelves()
      and every earlier in 0..later { charts[earlier].name != charts[later].name }
  }
}

pub spec fn have_sound_needs(charts: [ChartType]) -> Bool {
  every chart in charts {
    every rule in chart.shelves { rule.has_sound_need() }
  }
}

pub fn check_chart_types(charts: [ChartType]) fails SetupError {
  claim if succeeds { are_unambiguous(charts) and have_sound_needs(charts) }

  for at, chart in charts {
    if charts[..at].any(other => other.name == chart.name) { fail :repeated_chart_type(chart.name) }
    for index, rule in chart.shelves {
      if rule.accepts.is_empty() { fail :shelf_accepts_nothing(chart.name, rule.name) }
      if chart.shelves[..index].any(other => other.name == rule.name) {
        fail :repeated_shelf(chart.name, rule.name)
      }

      check_need(chart.name, rule)
    }
  }
}

fn check_need(chart: Str, rule: ShelfRule) fails SetupError {
  claim succeeds == rule.has_sound_need()

  need = rule.need else return
  if need.count < 1 { fail :need_below_one(chart, rule.name) }
  if rule.capacity is some(capacity) and need.count > capacity {
    fail :need_above_capacity(chart, rule.name)
  }

  if need.roles.is_empty() { fail :need_has_no_roles(chart, rule.name) }
  if need.roles.first_where(role => not rule.accepts.has(role)) is some(role) {
    fail :need_not_accepted(chart, rule.name, role)
  }
}

// A mistake in the developer's description.
pub type SetupError =
  | repeated_field(Text)
  | field_has_no_forms(Text)
  | unsuitable_form(Text, Form)
  | unknown_level(Text)
  | repeated_level(Text)
  | no_chart_types
  | repeated_chart_type(Text)
  | repeated_shelf(chart: Text, shelf: Text)
  | shelf_accepts_nothing(chart: Text, shelf: Text)
  | need_below_one(chart: Text, shelf: Text)
  | need_above_capacity(chart: Text, shelf: Text)
  | need_has_no_roles(chart: Text, shelf: Text)
  | need_not_accepted(chart: Text, shelf: Text, role: Role)
  | unknown_default(chart: Text, shelf: Text, field: Text)
  | default_never_counts(chart: Text, shelf: Text, field: Text)

SetupError is Shown {
  fn text(self) -> Text {
    match self {
      :repeated_field(field) => "two fields are named {field}"
      :field_has_no_forms(field) => "the field {field} has no forms"
      :unsuitable_form(field, form) => "{form.title(field)} doesn't suit that kind of field"
      :unknown_level(field) => "a hierarchy names {field}, which isn't a field"
      :repeated_level(field) => "the hierarchies name {field} more than once"
      :no_chart_types => "there has to be at least one chart type"
      :repeated_chart_type(chart) => "two chart types are named {chart}"
      :repeated_shelf(chart, shelf) => "{chart} has two shelves named {shelf}"
      :shelf_accepts_nothing(chart, shelf) => "the shelf {shelf} of {chart} accepts nothing"
      :need_below_one(chart, shelf) => "the shelf {shelf} of {chart} has a need below 1"
      :need_above_capacity(chart, shelf) => "the shelf {shelf} of {chart} needs more than it holds"
      :need_has_no_roles(chart, shelf) => "the shelf {shelf} of {chart} has a need with no roles"
      :need_not_accepted(chart, shelf, role) =>
        "the shelf {shelf} of {chart} needs {role.plural}, which it doesn't accept"
      :unknown_default(chart, shelf, field) =>
        "the shelf {shelf} of {chart} has the default {field}, which isn't a field"
      :default_never_counts(chart, shelf, field) =>
        "the shelf {shelf} of {chart} has the default {field}, which has no form that counts there"
    }
  }
}
