import ./gestures { Gesture }
import ./panel { Panel }
import ./samples { dropped, full_pivot, opened, outcome, picture, segment_thrice, story, waiting }

// The sentences for the pills that a gesture's preview lists as forgotten.
fn warnings(panel: Panel, gesture: Gesture) -> Text {
  panel.preview(gesture).forgotten().map(forgotten => "{forgotten}").join("; ")
}

test "a pill stops waiting when its field is added, or when it's cleared" {
  var panel = full_pivot()
  panel.perform(:switch_chart("pie"))
  panel.perform(:drop(:field("profit"), :shelf("size")))
  expect waiting(panel) == "segment for rows, Year of ordered for columns"
  panel.perform(:clear_set_aside)
  panel.perform(:switch_chart("pivot"))
  expect picture(panel.layout()) == "rows: region | values: Sum of profit"
}

test "a repeated pill isn't converted, and doesn't bring back a field that was removed" {
  var panel = dropped("bar", [("region", "columns"), ("region", "color")])
  panel.perform(:switch_chart("pivot"))
  expect picture(panel.layout()) == "columns: region"
  panel.perform(:remove("columns", 0))
  panel.perform(:switch_chart("bar"))
  expect picture(panel.layout()) == ""
}

test "a pill that's put back on its shelf stops waiting, and is later set aside just once" {
  var panel = full_pivot()
  panel.perform(:drop(:field("ordered"), :shelf("columns")))
  panel.perform(:switch_chart("line"))
  expect waiting(panel)
    == "segment for rows, Quarter of ordered for columns, Sum of profit for values"
  panel.perform(:change_form("columns", 0, :period(:quarter)))
  expect waiting(panel) == "segment for rows, Sum of profit for values"
  panel.perform(:switch_chart("pie"))
  expect waiting(panel)
    == "Quarter of ordered for columns, segment for rows, Sum of profit for values"
}

test "a pill that's put back on its shelf, and then removed, stays removed" {
  var panel = dropped("bar", [("ordered", "columns"), ("ordered", "columns"), ("ordered", "rows")])
  panel.perform(:drop(:field("region"), :shelf("color")))
  panel.perform(:switch_chart("line"))
  panel.perform(:drop(:field_as("ordered", :period(:quarter)), :shelf("columns")))
  panel.perform(:remove("columns", 0))
  panel.perform(:switch_chart("bar"))
  expect picture(panel.layout()) == "rows: Count of ordered | color: region"
}

// Segment by Year, Quarter and Month of ordered, as another chart type shows it.
fn dated_pivot_as(name: Str) -> Panel {
  var panel = dropped("pivot", [
    ("segment", "rows"),
    ("ordered", "columns"),
    ("ordered", "columns"),
    ("ordered", "columns"),
    ("revenue", "values"),
  ])
  panel.perform(:switch_chart(name))
  panel
}

test "a field's groupings keep waiting while its summary comes and goes" {
  dated = "rows: segment | columns: Year of ordered, Quarter of ordered, Month of ordered"
  var panel = dated_pivot_as("pie")
  expect warnings(panel, :drop(:field("ordered"), :shelf("size"))) == ""
  panel.perform(:drop(:field("ordered"), :shelf("size")))
  expect picture(panel.layout()) == "color: segment | size: Count of ordered"
  expect outcome(panel, :switch_chart("pivot"))
    == "switch_chart -> {dated} | values: Count of ordered"
  expect warnings(panel, :remove("size", 0)) == ""
  panel.perform(:remove("size", 0))
  expect outcome(panel, :switch_chart("pivot")) == "switch_chart -> {dated}"
}

test "a grouping that's removed stays removed, though its field's summary is on show" {
  var panel = dropped("bar", [("segment", "columns"), ("segment", "color"), ("segment", "rows")])
  panel.perform(:switch_chart("pie"))
  expect picture(panel.layout()) == "color: segment | size: Count of segment"
  expect waiting(panel) == "segment for columns"
  expect warnings(panel, :remove("color", 0)) == "Forget segment, set aside from columns"
  expect story(panel, :remove("color", 0)) == "Remove segment from color"
  panel.perform(:remove("color", 0))
  panel.perform(:switch_chart("bar"))
  expect picture(panel.layout()) == "size: Count of segment"
}

test "a field's summary keeps waiting when its grouping is added, but not another summary" {
  var panel = dropped("bar", [("revenue", "rows"), ("segment", "color"), ("profit", "size")])
  panel.perform(:switch_chart("pie"))
  expect waiting(panel) == "Sum of revenue for rows"
  average: Gesture = :drop(:field_as("revenue", :summary(:average)), :shelf("size"))
  expect warnings(panel, average) == "Forget Sum of revenue, set aside from rows"
  panel.perform(:drop(:field_as("revenue", :bins(10)), :shelf("color")))
  expect waiting(panel) == "Sum of revenue for rows"
  panel.perform(average)
  expect waiting(panel) == ""
}

test "a grouping keeps waiting until its field's last one is taken off" {
  var panel = dated_pivot_as("bar")
  expect waiting(panel) == "Month of ordered for columns"
  panel.perform(:change_form("columns", 1, :period(:day)))
  expect waiting(panel) == "Month of ordered for columns"
  panel.perform(:remove("columns", 1))
  expect waiting(panel) == "Month of ordered for columns"
  expect warnings(panel, :remove("columns", 0)) == "Forget Month of ordered, set aside from columns"
  panel.perform(:remove("columns", 0))
  expect waiting(panel) == ""
}

test "a pill that's put back on its shelf isn't listed as forgotten" {
  var panel = dated_pivot_as("bar")
  expect warnings(panel, :change_form("columns", 1, :period(:month))) == ""
  panel.perform(:change_form("columns", 1, :period(:month)))
  expect waiting(panel) == ""
}

test "a field's last grouping counts as taken off if it's pushed out or made a summary" {
  var panel = dropped("bar", [("segment", "columns"), ("segment", "color"), ("profit", "size")])
  panel.perform(:switch_chart("pie"))
  gesture: Gesture = each(:double_click("region"), :change_form("color", 0, :summary(:count)))
  expect warnings(panel, gesture) == "Forget segment, set aside from columns"
}

test "a switch lists nothing as forgotten, and clearing lists all that's set aside" {
  expect warnings(dated_pivot_as("pivot"), :switch_chart("pie")) == ""
  panel = dated_pivot_as("pie")
  expect warnings(panel, :switch_chart("line")) == ""
  expect story(panel, :clear_set_aside) == ""
  expect panel.preview(:clear_set_aside).forgotten().map(forgotten => "{forgotten}") == [
    "Forget Year of ordered, set aside from columns",
    "Forget Quarter of ordered, set aside from columns",
    "Forget Month of ordered, set aside from columns",
  ]
}

test "a converted pill's original waits in its turn, and returns after an edit" {
  var panel = dropped("pivot", [("segment", "rows")])
  for _ in 0..3 { panel.perform(:drop(:field("ordered"), :shelf("columns"))) }
  panel.perform(:switch_chart("pie"))
  expect picture(panel.layout()) == "color: segment | size: Count of ordered"
  periods = "Year of ordered, Quarter of ordered, Month of ordered"
  expect waiting(panel) == periods.replace("ordered", "ordered for columns")
  expect warnings(panel, :double_click("revenue")) == ""
  panel.perform(:double_click("revenue"))
  expect picture(panel.layout()) == "color: segment | size: Sum of revenue"
  panel.perform(:switch_chart("pivot"))
  expect picture(panel.layout()) == "rows: segment | columns: {periods} | values: Sum of revenue"
}

test "a converted pill's original is forgotten like any other" {
  var panel = dropped("pivot", [("segment", "rows"), ("region", "columns")])
  panel.perform(:switch_chart("pie"))
  expect picture(panel.layout()) == "color: segment | size: Count of region"
  expect warnings(panel, :remove("size", 0)) == ""
  expect warnings(panel, :drop(:field("region"), :shelf("color")))
    == "Forget region, set aside from columns"
}

// A line chart of the Sum and Average of revenue, whose Sum is waiting for a bar chart's size too.
fn sum_and_average() -> Panel {
  var panel = opened("bar with defaults")
  for shelf in ["rows", "size"] { panel.perform(:drop(:field("revenue"), :shelf(shelf))) }
  panel.perform(:drop(:field_as("revenue", :summary(:average)), :shelf("color")))
  panel.perform(:switch_chart("line with defaults"))
  expect picture(panel.layout())
    == "columns: Year of ordered | rows: Sum of revenue, Average of revenue"
  expect waiting(panel) == "Sum of revenue for size"
  panel
}

test "a pill that's removed stops waiting, though another summary of its field is on show" {
  var panel = sum_and_average()
  expect warnings(panel, :remove("rows", 0)) == "Forget Sum of revenue, set aside from size"
  panel.perform(:remove("rows", 0))
  panel.perform(:switch_chart("bar with defaults"))
  expect picture(panel.layout()) == "columns: Year of ordered | rows: Average of revenue"
}

test "a pill keeps waiting when another summary of its field is removed" {
  var panel = sum_and_average()
  expect warnings(panel, :remove("rows", 1)) == ""
  panel.perform(:remove("rows", 1))
  panel.perform(:switch_chart("bar with defaults"))
  expect picture(panel.layout())
    == "columns: Year of ordered | rows: Sum of revenue | size: Sum of revenue"
}

test "a pill keeps waiting if it leaves the chart other than by a removal" {
  gesture: Gesture =
    each(:change_form("rows", 0, :summary(:median)), :drop(:field("profit"), :pill("rows", 0)))
  var panel = sum_and_average()
  panel.perform(gesture)
  expect waiting(panel) == "Sum of revenue for size"
}

test "a pill that's removed keeps waiting while it's on another shelf" {
  var panel = segment_thrice([])
  panel.perform(:remove("label", 0))
  expect waiting(panel) == "segment for shape"
}
