// What a person can do to the panel, and what comes of it. Shelves and fields go by their names,
// and positions count from 0.

import ./forms { Form }
import ./layout { Layout }
import ./outcomes { comes_of, is_at }
import ./pills { Pill }

// What's being dragged.
pub type Source =
  | field(name: Text)                 // From the field list. The panel picks its form.
  | field_as(name: Text, form: Form)  // The same, in just this form.
  | pill(shelf: Text, index: Int)

// Where it's let go.
pub type Target =
  | shelf(name: Text)
  | gap(shelf: Text, index: Int)   // Before the pill with this index, or just after the last.
  | pill(shelf: Text, index: Int)  // On top of this pill, to take its place.

// A target that's been checked. Its index is a pill's if `is_on_pill`, and otherwise a gap's.
internal data Aim { shelf: Int, index: Int, is_on_pill: Bool = false }

internal spec fn Aim.is_in(self, layout: Layout) -> Bool {
  layout.has_gap(@shelf, @index) and if @is_on_pill { @index < layout.shelves[@shelf].pills.size }
}

pub type Gesture =
  | drop(Source, Target)
  | double_click(field: Text)
  | remove(shelf: Text, index: Int)
  | change_form(shelf: Text, index: Int, form: Form)
  | switch_chart(name: Text)
  | clear_set_aside

// The kind of thing that a gesture turns out to do, which a UI can show as a cursor.
pub type Action =
  | nothing
  | insert   // A new pill takes a free place.
  | move     // A pill takes a free place on another shelf.
  | reorder  // A pill moves along its own shelf.
  | swap     // Two pills trade places.
  | replace  // A pill is pushed out, to another shelf or off the chart.
  | remove
  | change_form
  | switch_chart

// Where the dragged pill ends up. If it had to be converted to another role, or its form was
// changed by hand, `converted_from` is what it was.
pub data Landing { shelf: Text, index: Int, pill: Pill, converted_from: Pill? }

// What a gesture does to the shelves.
pub data Outcome { action: Action, layout: Layout, landing: Landing? = none }

// What an edit would do. It's for the panel to say if that turns out to be nothing. Nor may it pass
// for a switch, whose preview lists no pill as forgotten.
pub type Plan = Outcome where it.action is not :nothing | :switch_chart

// Says where a pill landed, given the form that it was picked up in.
internal fn landing(layout: Layout, shelf: Int, pill: Pill, original: Pill) -> Landing {
  proved require 0 <= shelf < layout.shelves.size and layout.shelves[shelf].pills.has(pill)
  claim is_at(result, layout, shelf) and result.pill == pill
  claim if pill.is_variant_of(original) { comes_of(result, original) }

  Landing {
    shelf: layout.shelves[shelf].rule.name,
    index: layout.shelves[shelf].pills.find(pill) else never,
    pill,
    converted_from: if pill.role() == original.role() { none } else { original },
  }
}
