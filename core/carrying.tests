import ./gestures { Gesture }
import ./panel { Panel }
import ./samples {
  chart, clicked, dropped, needing, opened, outcome, panel_of, picture, shelf_for, story, waiting,
}
import ./setup { ShelfRule }

fn full_pivot() -> Panel {
  dropped("pivot", [
    ("region", "rows"),
    ("segment", "rows"),
    ("ordered", "columns"),
    ("revenue", "values"),
    ("profit", "values"),
  ])
}

// The sentences for the pills that a gesture's preview lists as forgotten.
fn warnings(panel: Panel, gesture: Gesture) -> Text {
  panel.preview(gesture).forgotten().map(forgotten => "{forgotten}").join("; ")
}

test "pills keep their shelves where they can, and the others find new ones" {
  expect outcome(full_pivot(), :switch_chart("bar"))
    == "switch_chart -> columns: Year of ordered, segment | rows: Sum of revenue | color: region | size: Sum of profit"
}

test "a pill moves over so that another needn't be converted" {
  panel = dropped("line", [("profit", "rows"), ("region", "color")])
  expect outcome(panel, :switch_chart("pie"))
    == "switch_chart -> color: region | size: Sum of profit"
  expect story(dropped("bar", [("profit", "color"), ("region", "columns")]), :switch_chart("pie"))
    == "Move region from columns to color; Move Sum of profit from color to size"
}

test "a field is converted for a shelf that would be left free, and gets its form back" {
  var panel = dropped("pivot", [("region", "rows"), ("ordered", "columns")])
  panel.perform(:switch_chart("pie"))
  expect picture(panel.layout()) == "color: region | size: Count of ordered"
  panel.perform(:switch_chart("pivot"))
  expect picture(panel.layout()) == "rows: region | columns: Year of ordered"
}

test "what doesn't fit is set aside, and a smaller chart on the way loses nothing" {
  var panel = full_pivot()
  panel.perform(:switch_chart("pie"))
  expect picture(panel.layout()) == "color: region | size: Sum of revenue"
  expect waiting(panel) == "segment for rows, Year of ordered for columns, Sum of profit for values"
  panel.perform(:switch_chart("bar"))
  expect panel.layout() == full_pivot().preview(:switch_chart("bar")).layout()
  panel.perform(:switch_chart("pivot"))
  expect panel == full_pivot()
}

test "a drag that changes nothing doesn't spoil the way back" {
  var panel = full_pivot()
  panel.perform(:switch_chart("pie"))
  panel.perform(:drop(:pill("color", 0), :shelf("color")))
  panel.perform(:switch_chart("pivot"))
  expect panel == full_pivot()
}

test "an edit is carried back, and the pills that were set aside return" {
  var panel = full_pivot()
  panel.perform(:switch_chart("pie"))
  panel.perform(:drop(:field("city"), :shelf("color")))
  panel.perform(:switch_chart("pivot"))
  expect picture(panel.layout())
    == "rows: city, segment | columns: Year of ordered | values: Sum of revenue, Sum of profit"
  expect waiting(panel) == ""
}

test "a pill stops waiting when its field is added, or when it's cleared" {
  var panel = full_pivot()
  panel.perform(:switch_chart("pie"))
  panel.perform(:drop(:field("profit"), :shelf("size")))
  expect waiting(panel) == "segment for rows, Year of ordered for columns"
  panel.perform(:clear_set_aside)
  panel.perform(:switch_chart("pivot"))
  expect picture(panel.layout()) == "rows: region | values: Sum of profit"
}

test "a repeated pill isn't converted, and doesn't bring back a field that was removed" {
  var panel = dropped("bar", [("region", "columns"), ("region", "color")])
  panel.perform(:switch_chart("pivot"))
  expect picture(panel.layout()) == "columns: region"
  panel.perform(:remove("columns", 0))
  panel.perform(:switch_chart("bar"))
  expect picture(panel.layout()) == ""
}

test "switching to the same chart type does nothing, and an unknown one is refused" {
  expect full_pivot().preview(:switch_chart("pivot")).action == :nothing
  expect outcome(full_pivot(), :switch_chart("radar")) == "There's no chart type named radar."
}

test "a pill that's put back on its shelf stops waiting, and is later set aside just once" {
  var panel = full_pivot()
  panel.perform(:drop(:field("ordered"), :shelf("columns")))
  panel.perform(:switch_chart("line"))
  expect waiting(panel)
    == "segment for rows, Quarter of ordered for columns, Sum of profit for values"
  panel.perform(:change_form("columns", 0, :period(:quarter)))
  expect waiting(panel) == "segment for rows, Sum of profit for values"
  panel.perform(:switch_chart("pie"))
  expect waiting(panel)
    == "Quarter of ordered for columns, segment for rows, Sum of profit for values"
}

test "a pill that's put back on its shelf, and then removed, stays removed" {
  var panel = dropped("bar", [("ordered", "columns"), ("ordered", "columns"), ("ordered", "rows")])
  panel.perform(:drop(:field("region"), :shelf("color")))
  panel.perform(:switch_chart("line"))
  panel.perform(:drop(:field_as("ordered", :period(:quarter)), :shelf("columns")))
  panel.perform(:remove("columns", 0))
  panel.perform(:switch_chart("bar"))
  expect picture(panel.layout()) == "rows: Count of ordered | color: region"
}

// A pivot table of one measure by region, that's been edited as a list, which takes no measures.
fn edited_as_list(measure: Str) -> Panel {
  items = ShelfRule { name: "rows", accepts: [:category], capacity: 2 }
  values = ShelfRule { name: "values", accepts: [:measure] }
  var panel = panel_of([
    chart("pivot"),
    chart("pie"),
    ChartType { name: "list", shelves: [items] },
    ChartType { name: "gauge", shelves: [values] },
  ])
  panel.perform(:drop(:field("region"), :shelf("rows")))
  panel.perform(:drop(:field(measure), :shelf("values")))
  panel.perform(:switch_chart("list"))
  panel.perform(:drop(:field("city"), :shelf("rows")))
  panel
}

test "a pill isn't lost by being converted into one that's waiting" {
  var panel = edited_as_list("region")
  expect waiting(panel) == "Count of region for values"
  panel.perform(:switch_chart("gauge"))
  panel.perform(:drop(:field("revenue"), :shelf("values")))
  panel.perform(:switch_chart("pivot"))
  expect picture(panel.layout())
    == "rows: region, city | values: Count of region, Count of city, Sum of revenue"
}

test "a waiting pill that fits as it is comes before one that has to be converted" {
  var panel = edited_as_list("margin")
  panel.perform(:switch_chart("pie"))
  expect picture(panel.layout()) == "color: region | size: Average of margin"
  expect waiting(panel) == "city for rows"
}

// Segment by Year, Quarter and Month of ordered, as another chart type shows it.
fn dated_pivot_as(name: Str) -> Panel {
  var panel = dropped("pivot", [
    ("segment", "rows"),
    ("ordered", "columns"),
    ("ordered", "columns"),
    ("ordered", "columns"),
    ("revenue", "values"),
  ])
  panel.perform(:switch_chart(name))
  panel
}

test "a field's groupings keep waiting while its summary comes and goes" {
  dated = "rows: segment | columns: Year of ordered, Quarter of ordered, Month of ordered"
  var panel = dated_pivot_as("pie")
  expect warnings(panel, :drop(:field("ordered"), :shelf("size"))) == ""
  panel.perform(:drop(:field("ordered"), :shelf("size")))
  expect picture(panel.layout()) == "color: segment | size: Count of ordered"
  expect outcome(panel, :switch_chart("pivot"))
    == "switch_chart -> {dated} | values: Count of ordered"
  expect warnings(panel, :remove("size", 0)) == ""
  panel.perform(:remove("size", 0))
  expect outcome(panel, :switch_chart("pivot")) == "switch_chart -> {dated}"
}

test "a grouping that's removed stays removed, though its field's summary is on show" {
  var panel = dropped("bar", [("segment", "columns"), ("segment", "color"), ("segment", "rows")])
  panel.perform(:switch_chart("pie"))
  expect picture(panel.layout()) == "color: segment | size: Count of segment"
  expect waiting(panel) == "segment for columns"
  expect warnings(panel, :remove("color", 0)) == "Forget segment, set aside from columns"
  expect story(panel, :remove("color", 0)) == "Remove segment from color"
  panel.perform(:remove("color", 0))
  panel.perform(:switch_chart("bar"))
  expect picture(panel.layout()) == "size: Count of segment"
}

test "a field's summary keeps waiting when its grouping is added, but not another summary" {
  var panel = dropped("bar", [("revenue", "rows"), ("segment", "color"), ("profit", "size")])
  panel.perform(:switch_chart("pie"))
  expect waiting(panel) == "Sum of revenue for rows"
  average: Gesture = :drop(:field_as("revenue", :summary(:average)), :shelf("size"))
  expect warnings(panel, average) == "Forget Sum of revenue, set aside from rows"
  panel.perform(:drop(:field_as("revenue", :bins(10)), :shelf("color")))
  expect waiting(panel) == "Sum of revenue for rows"
  panel.perform(average)
  expect waiting(panel) == ""
}

test "a grouping keeps waiting until its field's last one is taken off" {
  var panel = dated_pivot_as("bar")
  expect waiting(panel) == "Month of ordered for columns"
  panel.perform(:change_form("columns", 1, :period(:day)))
  expect waiting(panel) == "Month of ordered for columns"
  panel.perform(:remove("columns", 1))
  expect waiting(panel) == "Month of ordered for columns"
  expect warnings(panel, :remove("columns", 0)) == "Forget Month of ordered, set aside from columns"
  panel.perform(:remove("columns", 0))
  expect waiting(panel) == ""
}

test "a pill that's put back on its shelf isn't listed as forgotten" {
  var panel = dated_pivot_as("bar")
  expect warnings(panel, :change_form("columns", 1, :period(:month))) == ""
  panel.perform(:change_form("columns", 1, :period(:month)))
  expect waiting(panel) == ""
}

test "a field's last grouping counts as taken off if it's pushed out or made a summary" {
  var panel = dropped("bar", [("segment", "columns"), ("segment", "color"), ("profit", "size")])
  panel.perform(:switch_chart("pie"))
  gesture: Gesture = each(:double_click("region"), :change_form("color", 0, :summary(:count)))
  expect warnings(panel, gesture) == "Forget segment, set aside from columns"
}

test "a switch lists nothing as forgotten, and clearing lists all that's set aside" {
  expect warnings(dated_pivot_as("pivot"), :switch_chart("pie")) == ""
  panel = dated_pivot_as("pie")
  expect warnings(panel, :switch_chart("line")) == ""
  expect story(panel, :clear_set_aside) == ""
  expect panel.preview(:clear_set_aside).forgotten().map(forgotten => "{forgotten}") == [
    "Forget Year of ordered, set aside from columns",
    "Forget Quarter of ordered, set aside from columns",
    "Forget Month of ordered, set aside from columns",
  ]
}

test "a converted pill's original waits in its turn, and returns after an edit" {
  var panel = dropped("pivot", [("segment", "rows")])
  for _ in 0..3 { panel.perform(:drop(:field("ordered"), :shelf("columns"))) }
  panel.perform(:switch_chart("pie"))
  expect picture(panel.layout()) == "color: segment | size: Count of ordered"
  periods = "Year of ordered, Quarter of ordered, Month of ordered"
  expect waiting(panel) == periods.replace("ordered", "ordered for columns")
  expect warnings(panel, :double_click("revenue")) == ""
  panel.perform(:double_click("revenue"))
  expect picture(panel.layout()) == "color: segment | size: Sum of revenue"
  panel.perform(:switch_chart("pivot"))
  expect picture(panel.layout()) == "rows: segment | columns: {periods} | values: Sum of revenue"
}

test "a converted pill's original is forgotten like any other" {
  var panel = dropped("pivot", [("segment", "rows"), ("region", "columns")])
  panel.perform(:switch_chart("pie"))
  expect picture(panel.layout()) == "color: segment | size: Count of region"
  expect warnings(panel, :remove("size", 0)) == ""
  expect warnings(panel, :drop(:field("region"), :shelf("color")))
    == "Forget region, set aside from columns"
}

// A bar chart of revenue, with segment on both columns and color.
fn segment_twice() -> Panel {
  var panel = clicked("bar with defaults", ["revenue", "segment"])
  panel.perform(:drop(:field("segment"), :shelf("color")))
  panel
}

test "a second place moves over to make room, like any pill" {
  var panel = segment_twice()
  panel.perform(:switch_chart("dots"))
  expect picture(panel.layout()) == "columns: segment | color: Sum of revenue | shape: segment"
  expect waiting(panel) == ""
}

test "a pill that lands where it was waiting then waits for the shelf that it left" {
  var panel = segment_twice()
  panel.perform(:switch_chart("pivot"))
  panel.perform(:change_form("values", 0, :summary(:average)))
  expect picture(panel.layout()) == "columns: segment | values: Average of revenue"
  expect waiting(panel) == "segment for color"
  panel.perform(:switch_chart("line with defaults"))
  expect picture(panel.layout())
    == "columns: Year of ordered | rows: Average of revenue | color: segment"
  expect waiting(panel) == "segment for columns"
  panel.perform(:change_form("rows", 0, :summary(:sum)))
  panel.perform(:switch_chart("bar with defaults"))
  expect picture(panel.layout())
    == "columns: Year of ordered, segment | rows: Sum of revenue | color: segment"
  expect waiting(panel) == ""
}

test "a pill that moves over to where it was waiting then waits for the shelf that it left" {
  var panel = clicked("dots", ["segment", "segment"])
  panel.perform(:switch_chart("line with defaults"))
  panel.perform(:double_click("profit"))
  expect waiting(panel) == "segment for columns"
  panel.perform(:switch_chart("dots"))
  expect picture(panel.layout())
    == "columns: segment | color: Sum of revenue | shape: profit in 10 bins"
  expect waiting(panel) == "Year of ordered for columns, Sum of profit for rows, segment for color"
}

// Segment is on label and color, and waits for shape. The chart type "new" has the given shelves.
fn segment_thrice(shelves: [ShelfRule]) -> Panel {
  names = ["label", "color", "shape"]
  roomy = [shelf_for("size", [:measure])] + names.map(name => shelf_for(name, [:category]))
  var panel = panel_of([
    ChartType { name: "roomy", shelves: roomy },
    ChartType { name: "small", shelves: roomy.first_items(3) },
    ChartType { name: "new", shelves },
  ])
  for _ in names { panel.perform(:double_click("segment")) }
  panel.perform(:switch_chart("small"))
  panel.perform(:double_click("revenue"))
  panel
}

test "the place that a pill left waits in its old order" {
  var panel = segment_thrice([shelf_for("shape", [:category])])
  panel.perform(:switch_chart("new"))
  expect picture(panel.layout()) == "shape: segment"
  expect waiting(panel) == "Sum of revenue for size, segment for label, segment for color"
}

test "a pill that left two shelves waits for the one that the preview says it came from" {
  shelves: List<ShelfRule> = [
    needing(shelf_for("detail", [:category]), 1),
    shelf_for("color", [:category, :measure]),
    shelf_for("shape", [:category]),
  ]
  (order, left) = each((shelves, "color"), (shelves.reversed(), "label"))
  var panel = segment_thrice(order)
  expect story(panel, :switch_chart("new")).contains("Move segment from {left} to shape")
  panel.perform(:switch_chart("new"))
  expect waiting(panel) == "segment for {left}"
}

// A line chart of the Sum and Average of revenue, whose Sum is waiting for a bar chart's size too.
fn sum_and_average() -> Panel {
  var panel = opened("bar with defaults")
  for shelf in ["rows", "size"] { panel.perform(:drop(:field("revenue"), :shelf(shelf))) }
  panel.perform(:drop(:field_as("revenue", :summary(:average)), :shelf("color")))
  panel.perform(:switch_chart("line with defaults"))
  expect picture(panel.layout())
    == "columns: Year of ordered | rows: Sum of revenue, Average of revenue"
  expect waiting(panel) == "Sum of revenue for size"
  panel
}

test "a pill that's removed stops waiting, though another summary of its field is on show" {
  var panel = sum_and_average()
  expect warnings(panel, :remove("rows", 0)) == "Forget Sum of revenue, set aside from size"
  panel.perform(:remove("rows", 0))
  panel.perform(:switch_chart("bar with defaults"))
  expect picture(panel.layout()) == "columns: Year of ordered | rows: Average of revenue"
}

test "a pill keeps waiting when another summary of its field is removed" {
  var panel = sum_and_average()
  expect warnings(panel, :remove("rows", 1)) == ""
  panel.perform(:remove("rows", 1))
  panel.perform(:switch_chart("bar with defaults"))
  expect picture(panel.layout())
    == "columns: Year of ordered | rows: Sum of revenue | size: Sum of revenue"
}

test "a pill keeps waiting if it leaves the chart other than by a removal" {
  gesture: Gesture =
    each(:change_form("rows", 0, :summary(:median)), :drop(:field("profit"), :pill("rows", 0)))
  var panel = sum_and_average()
  panel.perform(gesture)
  expect waiting(panel) == "Sum of revenue for size"
}

test "a pill that's removed keeps waiting while it's on another shelf" {
  var panel = segment_thrice([])
  panel.perform(:remove("label", 0))
  expect waiting(panel) == "segment for shape"
}
