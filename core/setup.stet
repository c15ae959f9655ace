// What the developer describes: the fields, and the shelves of each chart type.

import ./forms { Form, Kind, Positive, Role }

pub data Field {
  // Gestures and queries refer to the field by this.
  name: Text,
  kind: Kind,
  // What people see, if that isn't the name.
  label: Text? = none,
  // The forms that it may take, best first, if those aren't the usual ones for its kind.
  forms: List<Form>? = none,
}

pub fn Field.title(self) -> Str { @label else @name }

pub fn Field.allowed_forms(self) -> List<Form> { @forms else @kind.usual_forms() }

// A mistake in the developer's description. Each case holds the name of what's at fault.
pub type SetupError =
  | repeated_field(Text)
  | field_has_no_forms(Text)
  | unsuitable_form(Text, Form)
  | unknown_level(Text)
  | repeated_level(Text)

SetupError is Shown {
  fn text(self) -> Text {
    match self {
      :repeated_field(field) => "two fields are named {field}"
      :field_has_no_forms(field) => "the field {field} has no forms"
      :unsuitable_form(field, form) => "{form.title(field)} doesn't suit that kind of field"
      :unknown_level(field) => "a hierarchy names {field}, which isn't a field"
      :repeated_level(field) => "the hierarchies name {field} more than once"
    }
  }
}
