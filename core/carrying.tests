import ./panel { Panel }
import ./samples {
  chart, clicked, dropped, full_pivot, needing, outcome, panel_of, picture, segment_thrice,
  shelf_for, story, waiting,
}
import ./setup { ShelfRule }

test "pills keep their shelves where they can, and the others find new ones" {
  expect outcome(full_pivot(), :switch_chart("bar"))
    == "switch_chart -> columns: Year of ordered, segment | rows: Sum of revenue | color: region | size: Sum of profit"
}

test "a pill moves over so that another needn't be converted" {
  panel = dropped("line", [("profit", "rows"), ("region", "color")])
  expect outcome(panel, :switch_chart("pie"))
    == "switch_chart -> color: region | size: Sum of profit"
  expect story(dropped("bar", [("profit", "color"), ("region", "columns")]), :switch_chart("pie"))
    == "Move region from columns to color; Move Sum of profit from color to size"
}

test "a field is converted for a shelf that would be left free, and gets its form back" {
  var panel = dropped("pivot", [("region", "rows"), ("ordered", "columns")])
  panel.perform(:switch_chart("pie"))
  expect picture(panel.layout()) == "color: region | size: Count of ordered"
  panel.perform(:switch_chart("pivot"))
  expect picture(panel.layout()) == "rows: region | columns: Year of ordered"
}

test "what doesn't fit is set aside, and a smaller chart on the way loses nothing" {
  var panel = full_pivot()
  panel.perform(:switch_chart("pie"))
  expect picture(panel.layout()) == "color: region | size: Sum of revenue"
  expect waiting(panel) == "segment for rows, Year of ordered for columns, Sum of profit for values"
  panel.perform(:switch_chart("bar"))
  expect panel.layout() == full_pivot().preview(:switch_chart("bar")).layout()
  panel.perform(:switch_chart("pivot"))
  expect panel == full_pivot()
}

test "a drag that changes nothing doesn't spoil the way back" {
  var panel = full_pivot()
  panel.perform(:switch_chart("pie"))
  panel.perform(:drop(:pill("color", 0), :shelf("color")))
  panel.perform(:switch_chart("pivot"))
  expect panel == full_pivot()
}

test "an edit is carried back, and the pills that were set aside return" {
  var panel = full_pivot()
  panel.perform(:switch_chart("pie"))
  panel.perform(:drop(:field("city"), :shelf("color")))
  panel.perform(:switch_chart("pivot"))
  expect picture(panel.layout())
    == "rows: city, segment | columns: Year of ordered | values: Sum of revenue, Sum of profit"
  expect waiting(panel) == ""
}

test "switching to the same chart type does nothing, and an unknown one is refused" {
  expect full_pivot().preview(:switch_chart("pivot")).action == :nothing
  expect outcome(full_pivot(), :switch_chart("radar")) == "There's no chart type named radar."
}

// A pivot table of one measure by region, that's been edited as a list, which takes no measures.
fn edited_as_list(measure: Str) -> Panel {
  items = ShelfRule { name: "rows", accepts: [:category], capacity: 2 }
  values = ShelfRule { name: "values", accepts: [:measure] }
  var panel = panel_of([
    chart("pivot"),
    chart("pie"),
    ChartType { name: "list", shelves: [items] },
    ChartType { name: "gauge", shelves: [values] },
  ])
  panel.perform(:drop(:field("region"), :shelf("rows")))
  panel.perform(:drop(:field(measure), :shelf("values")))
  panel.perform(:switch_chart("list"))
  panel.perform(:drop(:field("city"), :shelf("rows")))
  panel
}

test "a pill isn't lost by being converted into one that's waiting" {
  var panel = edited_as_list("region")
  expect waiting(panel) == "Count of region for values"
  panel.perform(:switch_chart("gauge"))
  panel.perform(:drop(:field("revenue"), :shelf("values")))
  panel.perform(:switch_chart("pivot"))
  expect picture(panel.layout())
    == "rows: region, city | values: Count of region, Count of city, Sum of revenue"
}

test "a waiting pill that fits as it is comes before one that has to be converted" {
  var panel = edited_as_list("margin")
  panel.perform(:switch_chart("pie"))
  expect picture(panel.layout()) == "color: region | size: Average of margin"
  expect waiting(panel) == "city for rows"
}

// A bar chart of revenue, with segment on both columns and color.
fn segment_twice() -> Panel {
  var panel = clicked("bar with defaults", ["revenue", "segment"])
  panel.perform(:drop(:field("segment"), :shelf("color")))
  panel
}

test "a second place moves over to make room, like any pill" {
  var panel = segment_twice()
  panel.perform(:switch_chart("dots"))
  expect picture(panel.layout()) == "columns: segment | color: Sum of revenue | shape: segment"
  expect waiting(panel) == ""
}

test "a pill that lands where it was waiting then waits for the shelf that it left" {
  var panel = segment_twice()
  panel.perform(:switch_chart("pivot"))
  panel.perform(:change_form("values", 0, :summary(:average)))
  expect picture(panel.layout()) == "columns: segment | values: Average of revenue"
  expect waiting(panel) == "segment for color"
  panel.perform(:switch_chart("line with defaults"))
  expect picture(panel.layout())
    == "columns: Year of ordered | rows: Average of revenue | color: segment"
  expect waiting(panel) == "segment for columns"
  panel.perform(:change_form("rows", 0, :summary(:sum)))
  panel.perform(:switch_chart("bar with defaults"))
  expect picture(panel.layout())
    == "columns: Year of ordered, segment | rows: Sum of revenue | color: segment"
  expect waiting(panel) == ""
}

test "a pill that moves over to where it was waiting then waits for the shelf that it left" {
  var panel = clicked("dots", ["segment", "segment"])
  panel.perform(:switch_chart("line with defaults"))
  panel.perform(:double_click("profit"))
  expect waiting(panel) == "segment for columns"
  panel.perform(:switch_chart("dots"))
  expect picture(panel.layout())
    == "columns: segment | color: Sum of revenue | shape: profit in 10 bins"
  expect waiting(panel) == "Year of ordered for columns, Sum of profit for rows, segment for color"
}

test "the place that a pill left waits in its old order" {
  var panel = segment_thrice([shelf_for("shape", [:category])])
  panel.perform(:switch_chart("new"))
  expect picture(panel.layout()) == "shape: segment"
  expect waiting(panel) == "Sum of revenue for size, segment for label, segment for color"
}

test "a pill that left two shelves waits for the one that the preview says it came from" {
  shelves: List<ShelfRule> = [
    needing(shelf_for("detail", [:category]), 1),
    shelf_for("color", [:category, :measure]),
    shelf_for("shape", [:category]),
  ]
  (order, left) = each((shelves, "color"), (shelves.reversed(), "label"))
  var panel = segment_thrice(order)
  expect story(panel, :switch_chart("new")).contains("Move segment from {left} to shape")
  panel.perform(:switch_chart("new"))
  expect waiting(panel) == "segment for {left}"
}
