import ./setup { ChartType }
import ./samples {
  chart, clicked, lacks, needing, outcome, panel_of, picture, pivot_and, shelf_for, waiting,
}

test "a pie's pills go on a bar chart's axes" {
  expect outcome(clicked("pie with needs", ["revenue", "segment"]), :switch_chart("bar with needs"))
    == "switch_chart -> columns: segment | rows: Sum of revenue"
}

test "pills that were needed choose first, but the last edit comes back as it was left" {
  var panel = clicked("bar with needs", ["revenue", "segment"])
  panel.perform(:drop(:field("profit"), :shelf("size")))
  panel.perform(:switch_chart("pie with needs"))
  expect picture(panel.layout()) == "color: segment | size: Sum of revenue"
  expect waiting(panel) == "Sum of profit for size"
  panel.perform(:change_form("size", 0, :summary(:average)))
  panel.perform(:switch_chart("bar with needs"))
  expect picture(panel.layout())
    == "columns: segment | rows: Average of revenue | size: Sum of profit"
  panel.perform(:remove("rows", 0))
  expect picture(panel.layout()) == "columns: segment | size: Sum of profit"
  expect lacks(panel) == "rows needs 1 more measure"
  left = panel
  for name in ["pie with needs", "bar with needs"] { panel.perform(:switch_chart(name)) }
  expect panel == left
}

test "a pill leaves its shelf if it's the only one that could fill another" {
  var panel = clicked("bar with needs", ["segment", "ordered", "revenue"])
  expect picture(panel.layout()) == "columns: segment, Year of ordered | rows: Sum of revenue"
  panel.perform(:switch_chart("heatmap with needs"))
  expect picture(panel.layout())
    == "columns: Year of ordered | rows: segment | color: Sum of revenue"
  expect lacks(panel) == "" and waiting(panel) == ""
}

test "within a group, pills that can stay choose before those that move" {
  expect outcome(
    clicked("pivot", ["segment", "product", "revenue"]),
    :switch_chart("bar with needs"),
  ) == "switch_chart -> columns: product | rows: Sum of revenue | color: segment"
}

test "a pill that lands on either of its two shelves has the other as its second place" {
  var panel = clicked("bar with needs", ["revenue", "segment"])
  panel.perform(:drop(:field("segment"), :shelf("color")))
  panel.perform(:switch_chart("pie with needs"))
  expect picture(panel.layout()) == "color: segment | size: Sum of revenue"
  expect waiting(panel) == "segment for columns"
  panel.perform(:change_form("size", 0, :summary(:average)))
  panel.perform(:switch_chart("bar with needs"))
  expect picture(panel.layout()) == "columns: segment | rows: Average of revenue | color: segment"
  expect waiting(panel) == ""
}

test "a chart with needs converts nothing for a shelf that isn't short" {
  var panel = clicked("bar with needs", ["revenue", "segment", "product", "state"])
  panel.perform(:switch_chart("line with needs"))
  expect picture(panel.layout()) == "rows: Sum of revenue | color: product"
  expect waiting(panel) == "segment for columns, state for columns"
  expect lacks(panel) == "columns needs 1 more date"
  panel.perform(:double_click("ordered"))
  panel.perform(:switch_chart("bar with needs"))
  expect picture(panel.layout())
    == "columns: Year of ordered, segment | rows: Sum of revenue | color: product"
  expect waiting(panel) == "state for columns"
}

test "a pill is converted to count on a short shelf, and its original waits" {
  var panel = clicked("pivot", ["segment"])
  for _ in 0..3 { panel.perform(:drop(:field("ordered"), :shelf("columns"))) }
  panel.perform(:switch_chart("pie with needs"))
  expect picture(panel.layout()) == "color: segment | size: Count of ordered"
  periods = "Year of ordered, Quarter of ordered, Month of ordered"
  expect waiting(panel) == periods.replace("ordered", "ordered for columns")
  expect panel.preview(:double_click("revenue")).forgotten().is_empty()
  panel.perform(:double_click("revenue"))
  expect picture(panel.layout()) == "color: segment | size: Sum of revenue"
  panel.perform(:switch_chart("pivot"))
  expect picture(panel.layout()) == "rows: segment | columns: {periods} | values: Sum of revenue"
}

test "needs can be as large as an Int" {
  var vast = chart("pivot")
  for edit rule in vast.shelves { rule = needing(rule, Int.max_value()) }
  var panel = panel_of([chart("pie"), vast])
  for field in ["segment", "revenue"] { panel.perform(:double_click(field)) }
  panel.perform(:switch_chart("pivot"))
  expect picture(panel.layout()) == "rows: segment | values: Sum of revenue"
  expect panel.missing().map(missing => Int.max_value() - missing.count) == [1, 0, 1]
}

test "needs use each pill once, even on a chart type with the same shelves" {
  shelves = [
    needing(shelf_for("size", [:measure]), 1),
    needing(shelf_for("color", [:measure]), 1),
    shelf_for("label", [:measure]),
  ]
  var panel = pivot_and(["bubbles", "twin"].map(name => ChartType { name, shelves }))
  panel.perform(:switch_chart("bubbles"))
  for (field, shelf) in [("revenue", "size"), ("revenue", "color"), ("profit", "label")] {
    panel.perform(:drop(:field(field), :shelf(shelf)))
  }

  panel.perform(:switch_chart("twin"))
  expect picture(panel.layout()) == "size: Sum of revenue | color: Sum of profit"
  expect waiting(panel) == "Sum of revenue for color"
  panel.perform(:switch_chart("bubbles"))
  expect picture(panel.layout())
    == "size: Sum of revenue | color: Sum of revenue | label: Sum of profit"
  expect waiting(panel) == ""
}
