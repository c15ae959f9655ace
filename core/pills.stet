// A pill is a field in one of its forms, as it sits on a shelf. The catalog makes them.

import ./forms { Form, Role }
import ./refusals { Refusal }
import ./setup { Field, SetupError }

// A field's place in its hierarchy, which is known by its top field. A field that's in no hierarchy
// is the top of its own.
data Level { top: Text, depth: Size }

pub type Pill { pub readonly field: Field, pub readonly form: Form, level: Level }
  // A field only takes the forms that its developer allowed, and those all suit its kind.
  claim @field.allowed_forms().has(@form)
  claim every form in @field.allowed_forms() { form.suits(@field.kind) }

Pill is Equal

Pill is Shown {
  fn text(self) -> Text { @form.title(@field.title()) }
}

pub fn Pill.role(self) -> Role { @form.role() }

// Whether both are one field, with one place in its hierarchy, in whatever forms.
internal spec fn Pill.is_variant_of(self, other: Pill) -> Bool {
  @field == other.field and @level == other.level
}

// The same field in each form that it may take, best first.
internal fn Pill.variants(self) -> List<Pill> {
  claim result.map(variant => variant.form) == @field.allowed_forms()
  claim every variant in result { variant.is_variant_of(self) }

  @field.allowed_forms().map(form => Pill { field: @field, form, level: @level })
}

// The same field in this form, if it may take that.
internal fn Pill.in_form(self, form: Form) -> Pill fails Refusal {
  claim succeeds == @field.allowed_forms().has(form)
  claim if succeeds and form == @form { result == self }
  claim if succeeds {
    result.is_variant_of(self)
      and result.form == form
      and @variants().has(result)
      and every variant in @variants() { variant.form != form or variant == result }
  }

  variants = @variants()
  variants.first_where(variant => variant.form == form) else fail :form_not_allowed(self, form)
}

// Whether both group the data by one field, or both summarize it.
internal fn Pill.is_like(self, other: Pill) -> Bool {
  @field.name == other.field.name and (@role() == :measure) == (other.role() == :measure)
}

// Whether both group the data by one hierarchy, or by one field. A summary has no place in a
// hierarchy, since Count of City doesn't divide a Country.
pub fn Pill.is_related_to(self, other: Pill) -> Bool {
  @role() != :measure and other.role() != :measure and @level.top == other.level.top
}

// Whether this has to come before the other on a shelf, as Country does before City, and a date's
// year before its month.
pub fn Pill.is_coarser_than(self, other: Pill) -> Bool {
  if not @is_related_to(other) { return false }
  if @level.depth != other.level.depth { return @level.depth < other.level.depth }
  fineness(@form) < fineness(other.form)
}

// Orders the groupings of one field. Bins and bands don't nest, so they tie.
fn fineness(form: Form) -> Int {
  match form {
    :period(period) => Int(period)
    :bins(_) | :bands(_) | :summary(_) => 0
    :each_value => Int.max_value()
  }
}

// Every field in its best form, by name.
pub type Catalog { pills: Map<Text, Pill> }
  claim every name, pill in @pills { pill.field.name == name }

Catalog is Equal

// Each hierarchy lists the names of its fields, from coarse to fine.
pub fn Catalog.new(fields: [Field], hierarchies: [List<Text>]) -> Catalog fails SetupError {
  claim if succeeds { result.lists_just(fields) }

  var pills = Map<Text, Pill>()
  for at, field in fields {
    invariant every _, kept in pills { is_best_of(kept, fields) }

    // Each field so far is in the catalog, under its own name.
    invariant every done in fields[..at] {
      pills.get(done.name) is some(kept) and kept.field == done
    }

    if pills.has(field.name) { fail :repeated_field(field.name) }
    pills[field.name] = best_pill(field)
  }

  var levels = Set<Text>()
  for hierarchy in hierarchies {
    for depth, name in hierarchy {
      if levels.has(name) { fail :repeated_level(name) }
      levels.add(name)
      edit pill = pills.get(name) else fail :unknown_level(name)
      pill.level = Level { top: hierarchy[0], depth }
    }
  }

  Catalog { pills }
}

fn best_pill(field: Field) -> Pill fails SetupError {
  forms = field.allowed_forms()
  if forms.first_where(form => not form.suits(field.kind)) is some(unsuitable) {
    fail :unsuitable_form(field.name, unsuitable)
  }

  best = forms.first() else fail :field_has_no_forms(field.name)
  Pill { field, form: best, level: Level { top: field.name, depth: 0 } }
}

// Whether the pill is one of this catalog's fields, in some form.
pub spec fn Catalog.describes(self, pill: Pill) -> Bool {
  @get(pill.field.name) is some(best) and pill.is_variant_of(best)
}

// Whether it has each of these fields in its best form, and no others.
pub spec fn Catalog.lists_just(self, fields: [Field]) -> Bool {
  (every field in fields { @get(field.name) is some(pill) and pill.field == field })
    and every _, pill in @pills { is_best_of(pill, fields) }
}

spec fn is_best_of(pill: Pill, fields: [Field]) -> Bool {
  fields.has(pill.field) and pill.field.allowed_forms().first() == pill.form
}

pub fn Catalog.get(self, name: Str) -> read Pill? {
  claim if result is some(pill) { pill.field.name == name }

  @pills.get(name)
}
