import ./samples { chart, picture, pill }

// The positions of a bar chart's shelves.
const columns = 0
const rows = 1
const color = 2

test "a shelf has room until it reaches its capacity, and again when a pill is lifted" {
  var layout = Layout.empty(chart("bar"))
  layout.put(columns, 0, pill("region"))
  expect layout.shelves[columns].has_room()
  layout.put(columns, 0, pill("segment"))
  expect picture(layout) == "columns: segment, region"
  expect not layout.shelves[columns].has_room()
  expect layout.lift(columns, 0) == pill("segment")
  expect layout.shelves[columns].has_room()
}

test "a level lands as near to its gap as its hierarchy allows" {
  var layout = Layout.empty(chart("pivot"))
  for name in ["region", "state", "segment"] { layout.put(0, 0, pill(name)) }
  layout.put(0, 0, pill("city"))
  layout.put(0, 4, pill("country"))
  expect picture(layout) == "rows: segment, country, state, city, region"
}

fn objection(layout: Layout, shelf: Int, name: Str) -> Text {
  layout.check_admits(shelf, pill(name)) catch refusal { return "{refusal}" }
  "none"
}

test "a shelf says what it takes" {
  layout = Layout.empty(chart("bar"))
  expect objection(layout, rows, "region") == "region can't go on rows, which takes measures."
  expect objection(layout, columns, "profit")
    == "Sum of profit can't go on columns, which takes categories or dates."
}

test "a pill on one axis is kept off the others, but not off color" {
  var pivot = Layout.empty(chart("pivot")), bar = Layout.empty(chart("bar"))
  pivot.put(0, 0, pill("region"))
  expect objection(pivot, each(0, 1), "region") == "region is already on rows."
  bar.put(columns, 0, pill("region"))
  expect objection(bar, color, "region") == "none"
}
