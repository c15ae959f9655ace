import ./panel { Panel }
import ./samples {
  chart, clicked, dropped, lacks, needing, opened, outcome, panel_of, picture, pill, pivot_and,
  shelf_for, story,
}
import ./setup { ChartType, Field }

test "double-clicks fill the empty shelves first" {
  expect picture(clicked("pivot", ["revenue", "region", "ordered", "segment", "profit"]).layout())
    == "rows: region, segment | columns: Year of ordered | values: Sum of revenue, Sum of profit"
  expect picture(clicked("bar", ["revenue", "region", "segment", "profit"]).layout())
    == "columns: region | rows: Sum of revenue | color: segment | size: Sum of profit"
}

test "a level joins its hierarchy" {
  expect picture(clicked("pivot", ["city", "country"]).layout()) == "rows: country, city"
  expect picture(clicked("pivot", ["ordered", "ordered"]).layout())
    == "rows: Year of ordered, Quarter of ordered"
}

test "a field is converted for a free shelf before it displaces anything" {
  expect picture(clicked("pie", ["region", "city"]).layout())
    == "color: region | size: Count of city"
}

test "a field's next form isn't called a conversion, but a new role is" {
  dated = dropped("pivot", [("ordered", "rows")])
  expect dated.preview(:double_click("ordered")).landing?.converted_from is none
  colored = dropped("pie", [("region", "color")])
  expect colored.preview(:double_click("city")).landing?.converted_from == pill("city")
}

test "with no free shelf, it takes one that suits it as it is" {
  expect picture(clicked("line", ["ordered", "revenue", "region", "city"]).layout())
    == "columns: Year of ordered | rows: Sum of revenue | color: city"
  expect picture(clicked("line", ["revenue", "region", "ordered", "profit"]).layout())
    == "columns: Year of ordered | rows: Sum of profit | color: region"
}

test "a full pie keeps its slices when a measure is double-clicked" {
  expect picture(clicked("pie", ["segment", "product", "revenue"]).layout())
    == "color: segment | size: Sum of revenue"
  expect picture(clicked("pie", ["segment", "product", "revenue", "profit"]).layout())
    == "color: segment | size: Sum of profit"
  expect picture(clicked("pie", ["segment", "product", "revenue", "profit", "country"]).layout())
    == "color: country | size: Sum of profit"
}

test "a pill that's out of its field's best role is pushed out first" {
  names: List<Str> = ["revenue", "segment", "product", "country", "state"]
  expect picture(clicked("bar", names).layout())
    == "columns: segment, country | rows: Sum of revenue | color: product | size: Count of state"
  expect picture(clicked("bar", names + ["profit"]).layout())
    == "columns: segment, country | rows: Sum of revenue | color: product | size: Sum of profit"
  expect picture(clicked("bar", names + ["profit", "qty"]).layout())
    == "columns: segment, country | rows: Sum of qty | color: product | size: Sum of profit"
}

test "a number in bins goes before a measure, even if the person chose that form" {
  var panel = dropped("bar", [("profit", "rows"), ("qty", "size")])
  panel.perform(:drop(:field_as("revenue", :bins(10)), :shelf("color")))
  expect outcome(panel, :double_click("margin"))
    == "replace -> columns: revenue in 10 bins | rows: Sum of profit | color: Average of margin | size: Sum of qty"
}

test "only a shelf's last pill counts" {
  panel = dropped("bar", [
    ("revenue", "columns"),
    ("ordered", "columns"),
    ("profit", "rows"),
    ("region", "color"),
    ("qty", "size"),
  ])
  expect story(panel, :double_click("segment")) == "Add segment to color; Remove region from color"
}

test "a field that's converted prefers a pill in the role that it arrives in" {
  panel = dropped("pie", [("region", "color"), ("profit", "size")])
  expect outcome(panel, :double_click("ordered"))
    == "replace -> color: region | size: Count of ordered"
}

test "a field that's already on show displaces nothing" {
  panel = dropped("pie", [("region", "color"), ("profit", "size")])
  expect outcome(panel, :double_click("profit")) == "Sum of profit is already on size."
}

test "a field that no shelf takes is refused" {
  panel = Panel([Field { name: "day", kind: :date, forms: [:period(:day)] }], [], [chart("pie")])
  expect outcome(panel, :double_click("day")) == "No shelf of the pie chart takes day."
  expect outcome(panel, :double_click("night")) == "There's no field named night."
}

test "a double-click prefers a short shelf on which it counts" {
  var panel = opened("pie with needs")
  preview = panel.preview(:double_click("revenue"))
  expect picture(preview.layout()) == "size: Sum of revenue"
  expect preview.missing().map(missing => "{missing}") == ["color needs 1 more category"]
  panel.apply(preview)
  panel.perform(:double_click("segment"))
  expect picture(panel.layout()) == "color: segment | size: Sum of revenue" and lacks(panel) == ""
}

test "a field keeps its role on a free shelf, though it would count on another if converted" {
  panel = clicked("bar with needs", ["segment", "product"])
  expect picture(panel.layout()) == "columns: segment | color: product"
  expect lacks(panel) == "rows needs 1 more measure"
}

test "a displaced pill prefers a short shelf on which it counts" {
  shelves = [
    shelf_for("color", [:category, :measure]),
    shelf_for("size", [:measure]),
    needing(shelf_for("rows", [:measure]), 1),
  ]
  var panel = panel_of([ChartType { name: "marks", shelves }])
  panel.perform(:drop(:field("revenue"), :shelf("color")))
  expect outcome(panel, :drop(:field("segment"), :shelf("color")))
    == "replace -> color: segment | rows: Sum of revenue"
}

test "with no free shelf, a double-click spares a pill that's needed" {
  var panel = opened("pie with needs")
  panel.perform(:drop(:field_as("qty", :bins(10)), :shelf("color")))
  panel.perform(:double_click("revenue"))
  expect outcome(panel, :double_click("profit"))
    == "replace -> color: qty in 10 bins | size: Sum of profit"
}

test "with no free shelf, a double-click replaces a pill that doesn't count where it would" {
  var panel = clicked("heatmap with needs", ["segment", "product"])
  panel.perform(:drop(:field("state"), :shelf("color")))
  panel.perform(:drop(:field("region"), :shelf("size")))
  expect story(panel, :double_click("profit"))
    == "Add Sum of profit to color; Remove state from color"
}

test "a field that has to be converted takes its best role, though another would count" {
  shelves = [shelf_for("color", [:category]), needing(shelf_for("size", [:measure]), 1)]
  var panel = pivot_and([ChartType { name: "badge", shelves }])
  panel.perform(:switch_chart("badge"))
  preview = panel.preview(:double_click("paid"))
  expect preview.landing?.pill == pill("paid", :each_value)
  expect preview.landing?.converted_from == pill("paid", :period(:year))
  panel.apply(preview)
  expect picture(panel.layout()) == "color: paid" and lacks(panel) == "size needs 1 more measure"
}
