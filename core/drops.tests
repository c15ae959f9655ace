import ./gestures { Landing }
import ./setup { ChartType }
import ./samples { clicked, dropped, opened, outcome, picture, pill, pivot_and, shelf_for, story }

test "a field goes in the gap that it's dropped in, or else at the end" {
  panel = dropped("pivot", [("region", "rows"), ("segment", "rows")])
  expect outcome(panel, :drop(:field("city"), :gap("rows", 1)))
    == "insert -> rows: region, city, segment"
  expect outcome(panel, :drop(:field("city"), :shelf("rows")))
    == "insert -> rows: region, segment, city"
}

test "a field is summarized or grouped when its shelf needs that" {
  panel = opened("pivot")
  expect outcome(panel, :drop(:field("region"), :shelf("values")))
    == "insert -> values: Count of region"
  expect outcome(panel, :drop(:field("profit"), :shelf("rows")))
    == "insert -> rows: profit in 10 bins"
  expect outcome(panel, :drop(:field("margin"), :shelf("rows")))
    == "Average of margin can't go on rows, which takes categories or dates."
}

test "the landing says where the pill ends up, and whether it was converted" {
  panel = dropped("pivot", [("city", "rows"), ("profit", "values")])
  expect panel.preview(:drop(:field("state"), :shelf("rows"))).landing
    == Landing { shelf: "rows", index: 0, pill: pill("state"), converted_from: none }
  expect panel.preview(:drop(:pill("rows", 0), :shelf("values"))).landing == Landing {
    shelf: "values",
    index: 1,
    pill: pill("city", :summary(:count)),
    converted_from: pill("city"),
  }
}

test "a field that's dropped again comes in its next form, if it has one" {
  panel = dropped("pivot", [("ordered", "rows"), ("region", "rows"), ("profit", "values")])
  expect outcome(panel, :drop(:field("ordered"), :gap("rows", 0)))
    == "insert -> rows: Year of ordered, Quarter of ordered, region | values: Sum of profit"
  expect outcome(panel, :drop(:field("profit"), :shelf("values")))
    == "insert -> rows: Year of ordered, region | values: Sum of profit, Average of profit"
  expect panel.preview(:drop(:field("region"), :shelf("rows"))).action == :nothing
}

test "a field moves from one axis to another, but is repeated on color" {
  expect outcome(dropped("pivot", [("region", "rows")]), :drop(:field("region"), :shelf("columns")))
    == "move -> columns: region"
  panel = dropped("bar", [("region", "columns"), ("region", "color")])
  expect outcome(panel, :drop(:pill("color", 0), :shelf("columns")))
    == "region is already on columns."
}

test "a form that was asked for is never converted" {
  panel = opened("pivot")
  expect outcome(panel, :drop(:field_as("ordered", :period(:month)), :shelf("rows")))
    == "insert -> rows: Month of ordered"
  expect outcome(panel, :drop(:field_as("ordered", :period(:month)), :shelf("values")))
    == "Month of ordered can't go on values, which takes measures."
  expect outcome(panel, :drop(:field_as("margin", :summary(:sum)), :shelf("values")))
    == "Sum of margin isn't available."
}

test "names and positions that don't exist are refused" {
  panel = dropped("pivot", [("region", "rows")])
  expect outcome(panel, :drop(:field("town"), :shelf("rows"))) == "There's no field named town."
  expect outcome(panel, :drop(:field("city"), :shelf("size")))
    == "This chart has no shelf named size."
  expect outcome(panel, :drop(:field_as("town", :each_value), :shelf("rows")))
    == "There's no field named town."
  expect outcome(panel, :remove("rows", 1)) == "There's no position 1 on rows."
  expect panel.preview(
    :drop(:field("city"), :gap("rows", each(-1, 2, Int.max_value())))
  ) fails :unknown_position("rows", _)
}

test "a pill moves along its shelf, and stays put in the gaps beside it" {
  panel = dropped("pivot", [("region", "rows"), ("segment", "rows"), ("city", "rows")])
  expect outcome(panel, :drop(:pill("rows", 0), :gap("rows", 2)))
    == "reorder -> rows: segment, region, city"
  expect outcome(panel, :drop(:field("city"), :gap("rows", 0)))
    == "reorder -> rows: city, region, segment"
  expect panel.preview(:drop(:pill("rows", 1), :gap("rows", each(1, 2)))).action == :nothing
}

test "a level takes along the levels that it can't pass" {
  panel = dropped("pivot", [
    ("region", "rows"),
    ("country", "rows"),
    ("city", "rows"),
    ("segment", "rows"),
  ])
  expect outcome(panel, :drop(:pill("rows", 1), :gap("rows", 4)))
    == "reorder -> rows: region, segment, country, city"
  expect outcome(panel, :drop(:pill("rows", 2), :gap("rows", 0)))
    == "reorder -> rows: country, city, region, segment"
  expect outcome(panel, :drop(:pill("rows", 1), :gap("rows", 0)))
    == "reorder -> rows: country, region, city, segment"
  expect outcome(panel, :drop(:pill("rows", 2), :gap("rows", 1)))
    == "country has to come before city."
  expect outcome(panel, :drop(:pill("rows", 1), :gap("rows", 3)))
    == "country has to come before city."
}

test "two pills on one shelf trade places, unless that upsets a hierarchy" {
  panel = dropped("pivot", [("country", "rows"), ("city", "rows"), ("region", "rows")])
  expect outcome(panel, :drop(:pill("rows", 2), :pill("rows", 1)))
    == "swap -> rows: country, region, city"
  expect outcome(panel, :drop(:pill("rows", 2), :pill("rows", 0)))
    == "country has to come before city."
}

test "pills on two shelves trade places, and are converted if they have to be" {
  panel = dropped("pivot", [
    ("region", "rows"),
    ("city", "rows"),
    ("segment", "columns"),
    ("profit", "values"),
  ])
  expect outcome(panel, :drop(:pill("rows", 0), :pill("columns", 0)))
    == "swap -> rows: segment, city | columns: region | values: Sum of profit"
  expect outcome(panel, :drop(:pill("rows", 0), :pill("values", 0)))
    == "swap -> rows: profit in 10 bins, city | columns: segment | values: Count of region"
}

test "a displaced pill would rather go to a third shelf than be converted" {
  panel = dropped("bar", [("region", "columns"), ("profit", "rows")])
  expect outcome(panel, :drop(:pill("columns", 0), :shelf("rows")))
    == "replace -> rows: Count of region | color: Sum of profit"
}

test "a full shelf gives up its last pill" {
  panel = dropped("bar", [("region", "columns"), ("segment", "columns")])
  expect outcome(panel, :drop(:field("city"), :gap("columns", 0)))
    == "replace -> columns: city, region | color: segment"
  expect outcome(panel, :drop(:field("city"), :shelf("columns")))
    == "replace -> columns: region, city | color: segment"
}

test "another pill moves over to make room for a displaced one" {
  panel = dropped("bar", [("region", "columns"), ("revenue", "rows"), ("profit", "color")])
  expect story(panel, :drop(:field("city"), :pill("columns", 0)))
    == "Add city to columns; Move region from columns to color; Move Sum of profit from color to size"
}

test "a displaced field is converted as a last resort, and only then removed" {
  var panel = dropped("pie", [("region", "color")])
  expect outcome(panel, :drop(:field("city"), :shelf("color")))
    == "replace -> color: city | size: Count of region"
  panel.perform(:drop(:field("profit"), :shelf("size")))
  expect story(panel, :drop(:field("city"), :shelf("color")))
    == "Add city to color; Remove region from color"
}

test "a displaced pill that's also on another shelf isn't given a new home" {
  panel = dropped("bar", [("region", "columns"), ("region", "color")])
  expect outcome(panel, :drop(:field("city"), :shelf("color")))
    == "replace -> columns: region | color: city"
}

test "a field that's there in another form is dropped as a new pill" {
  var panel = dropped("line", [("ordered", "columns")])
  panel.perform(:change_form("columns", 0, :period(:month)))
  expect story(panel, :drop(:field("ordered"), :shelf("columns")))
    == "Change Month of ordered on columns to Year of ordered"
  panel.perform(:switch_chart("pivot"))
  expect outcome(panel, :drop(:field("ordered"), :shelf("rows")))
    == "insert -> rows: Year of ordered | columns: Month of ordered"
}

test "a field doesn't push the same pill off a shelf" {
  panel = dropped("pie", [("profit", "size")])
  expect panel.preview(
    :drop(:field("profit"), each(Target.shelf("size"), Target.pill("size", 0)))
  ).action == :nothing
}

test "a pill isn't converted to replace one of its own field, but may join it" {
  panel = dropped("pivot", [("revenue", "values"), ("revenue", "rows")])
  expect outcome(panel, :drop(:pill("rows", 0), :pill("values", 0)))
    == "Sum of revenue is already on values."
  expect outcome(panel, :drop(:pill("rows", 0), :shelf("values")))
    == "move -> values: Sum of revenue, Average of revenue"
}

test "nor is it converted to push one of its own field off a full shelf" {
  var panel = opened("bar with defaults")
  panel.perform(:drop(:field("country"), :shelf("size")))
  panel.perform(:switch_chart("treemap with defaults"))
  target: Target = each(:shelf("size"), :gap("size", 0), :pill("size", 0))
  expect outcome(panel, :drop(:pill("levels", 0), target)) == "Count of country is already on size."
}

test "that refusal names the pill that would have been replaced" {
  panel = dropped("pivot", [("region", "values"), ("region", "values"), ("region", "rows")])
  expect outcome(panel, :drop(:pill("rows", 0), :pill("values", 1)))
    == "Distinct count of region is already on values."
}

test "two pills of one field still swap, if the dragged one needn't be converted" {
  var panel = clicked("bar with defaults", ["revenue"])
  panel.perform(:drop(:field_as("revenue", :summary(:average)), :shelf("size")))
  (from, to) = each(("rows", "size"), ("size", "rows"))
  expect outcome(panel, :drop(:pill(from, 0), :pill(to, 0)))
    == "swap -> rows: Average of revenue | size: Sum of revenue"
}

test "a number's bands come before its values" {
  var panel = opened("pivot")
  panel.perform(:drop(:field_as("age", :each_value), :shelf("rows")))
  panel.perform(:drop(:field("age"), :shelf("rows")))
  expect picture(panel.layout()) == "rows: age in bands of 10, age"
  target: Target = each(:gap("rows", 0), :pill("rows", 0))
  expect outcome(panel, :drop(:pill("rows", 1), target))
    == "age in bands of 10 has to come before age."
}

test "a form that was asked for doesn't move from another axis" {
  panel = dropped("pivot", [("ordered", "rows")])
  expect outcome(panel, :drop(:field_as("ordered", :period(:year)), :shelf("columns")))
    == "Year of ordered is already on rows."
  expect outcome(panel, :drop(:field_as("ordered", :period(:month)), :shelf("columns")))
    == "insert -> rows: Year of ordered | columns: Month of ordered"
}

test "a displaced pill is only converted for a free shelf if its field would leave the chart" {
  shelves = [
    shelf_for("columns", [:time]),
    shelf_for("rows", [:measure], capacity: 2),
    shelf_for("color", [:category]),
  ]
  (measure, rows) = each(("revenue", "Sum of revenue"), ("profit", "Sum of profit, Sum of revenue"))
  var panel = pivot_and([ChartType { name: "two lines", shelves }])
  panel.perform(:switch_chart("two lines"))
  panel.perform(:drop(:field(measure), :shelf("rows")))
  panel.perform(:drop(:field("revenue"), :shelf("color")))
  expect picture(panel.layout()) == "rows: Sum of {measure} | color: revenue in 10 bins"
  expect outcome(panel, :drop(:field("segment"), :shelf("color")))
    == "replace -> rows: {rows} | color: segment"
}
