// Why a gesture can't be carried out. Its text is a sentence for the person who made the gesture.

import ./forms { Form, Role, name_roles }
import ./pills { Pill }

pub type Refusal =
  | unsuitable(pill: Pill, shelf: Text, accepts: List<Role>)
  | already_there(pill: Pill, shelf: Text)
  | form_not_allowed(pill: Pill, form: Form)
  | out_of_order(coarser: Pill, finer: Pill)
  | no_suitable_shelf(pill: Pill, chart: Text)
  | stale_preview
  | unknown_chart_type(name: Text)
  | unknown_field(name: Text)
  | unknown_shelf(name: Text)
  | unknown_position(shelf: Text, index: Int)

Refusal is Shown {
  fn text(self) -> Text {
    match self {
      :unsuitable(pill, shelf, accepts) =>
        "{pill} can't go on {shelf}, which takes {name_roles(accepts, is_plural: true)}."
      :already_there(pill, shelf) => "{pill} is already on {shelf}."
      :form_not_allowed(pill, form) => "{form.title(pill.field.title())} isn't available."
      :out_of_order(coarser, finer) => "{coarser} has to come before {finer}."
      :no_suitable_shelf(pill, chart) => "No shelf of the {chart} chart takes {pill.field.title()}."
      :stale_preview => "The shelves have changed since that preview was made."
      :unknown_chart_type(name) => "There's no chart type named {name}."
      :unknown_field(name) => "There's no field named {name}."
      :unknown_shelf(name) => "This chart has no shelf named {name}."
      :unknown_position(shelf, index) => "There's no position {index} on {shelf}."
    }
  }
}
