import ./panel { Panel }
import ./samples {
  chart, clicked, fields, lacks, line_with_defaults, needing, opened, outcome, panel_of, picture,
  pivot_and, shelf_for, story, waiting,
}
import ./setup { Field, Need }

fn shown_as(panel: Panel, name: Str) -> Text {
  picture(panel.preview(:switch_chart(name)).layout())
}

test "a default that isn't a field, or never counts on its shelf, is refused" {
  expect pivot_and([line_with_defaults(["due"])]) fails :unknown_default(
    "line with defaults",
    "columns",
    "due",
  )
  expect pivot_and([line_with_defaults(["segment"])]) fails :default_never_counts(
    "line with defaults",
    "columns",
    "segment",
  )
  expect pivot_and([line_with_defaults(on_rows: ["revenue", ""])]) fails :unknown_default(
    "line with defaults",
    "rows",
    "",
  )
}

test "a default has to count on its shelf, and not just be accepted there" {
  var pie = chart("pie")
  pie.shelves[0] = needing(pie.shelves[0], 1, [:category], defaults: ["revenue", "margin"])
  expect pivot_and([pie]) fails :default_never_counts("pie", "color", "margin")
}

test "a default comes in the first of its field's forms that counts" {
  var panel = pivot_and([line_with_defaults(on_rows: ["segment"])])
  panel.perform(:double_click("ordered"))
  expect shown_as(panel, "line with defaults")
    == "columns: Year of ordered | rows: Count of segment"
}

test "a switch brings a default, which stays behind on the next" {
  var panel = clicked("bar with defaults", ["revenue"])
  expect picture(panel.layout()) == "rows: Sum of revenue"
  panel.perform(:double_click("segment"))
  expect story(panel, :switch_chart("line with defaults"))
    == "Add Year of ordered to columns; Move segment from columns to color"
  panel.perform(:switch_chart("line with defaults"))
  expect picture(panel.layout())
    == "columns: Year of ordered | rows: Sum of revenue | color: segment"
  expect "{panel.query()}" == "Sum of revenue by Year of ordered, segment" and lacks(panel) == ""
  expect story(panel, :switch_chart("pivot")).ends_with("Remove Year of ordered from columns")
  panel.perform(:switch_chart("pivot"))
  expect picture(panel.layout()) == "columns: segment | values: Sum of revenue"
  expect panel.set_aside().is_empty()
  panel.perform(:switch_chart("bar with defaults"))
  expect picture(panel.layout()) == "columns: segment | rows: Sum of revenue"
}

// A bar chart of revenue by segment, that's been switched to a line chart.
fn dated_line() -> Panel {
  var panel = clicked("bar with defaults", ["revenue", "segment"])
  panel.perform(:switch_chart("line with defaults"))
  panel
}

test "once its chart is edited, a default is carried like any other pill" {
  var panel = dated_line()
  panel.perform(:double_click("profit"))
  expect shown_as(panel, "pivot")
    == "rows: segment | columns: Year of ordered | values: Sum of revenue, Sum of profit"
}

test "a drag that changes nothing doesn't keep a default" {
  var panel = dated_line()
  panel.perform(:drop(:pill("columns", 0), :shelf("columns")))
  expect shown_as(panel, "pivot") == "columns: segment | values: Sum of revenue"
}

test "a default that's removed stays off, even after switching away and back" {
  var panel = dated_line()
  panel.perform(:remove("columns", 0))
  expect picture(panel.layout()) == "rows: Sum of revenue | color: segment"
  expect lacks(panel) == "columns needs 1 more date"
  left = panel
  for name in [
    "line with defaults",
    "pivot",
    "line with defaults",
    "scatter with defaults",
    "bar with defaults",
    "line with defaults",
  ] {
    panel.perform(:switch_chart(name))
    if name == "line with defaults" { expect panel == left }
  }
}

test "a default is skipped if that pill is already on the chart" {
  expect shown_as(clicked("pivot", ["revenue"]), "scatter with defaults")
    == "columns: Sum of revenue | rows: Sum of profit"
  expect shown_as(clicked("pivot", ["qty"]), "scatter with defaults")
    == "columns: Sum of qty | rows: Sum of revenue"
}

test "short shelves go in order, and a later one skips what an earlier one took" {
  expect shown_as(clicked("pivot", ["segment"]), "scatter with defaults")
    == "columns: Sum of revenue | rows: Sum of profit | color: segment"
}

test "a pill is converted before any default is brought" {
  var panel = opened("pivot")
  for field in ["segment", "product"] { panel.perform(:drop(:field(field), :shelf("rows"))) }
  panel.perform(:switch_chart("line with defaults"))
  expect picture(panel.layout())
    == "columns: Year of ordered | rows: Count of product | color: segment"
  expect waiting(panel) == "product for rows"
}

test "a shelf takes just the defaults that it's short of, as late as their hierarchy allows" {
  expect shown_as(clicked("pivot", ["city"]), "treemap with defaults") == "levels: country, city"
  expect shown_as(clicked("pivot", ["product"]), "treemap with defaults")
    == "levels: product, country"
  expect shown_as(clicked("pivot", ["revenue"]), "treemap with defaults")
    == "levels: country, segment | size: Sum of revenue"
}

test "an empty panel gets no defaults" {
  var panel = opened("line with defaults")
  expect picture(panel.layout()) == ""
  expect lacks(panel) == "columns needs 1 more date; rows needs 1 more measure"
}

test "a panel whose pills are all set aside gets defaults" {
  var panel = pivot_and([
    ChartType { name: "line with defaults", shelves: line_with_defaults().shelves.first_items(1) },
  ])

  panel.perform(:double_click("revenue"))
  panel.perform(:switch_chart("line with defaults"))
  expect picture(panel.layout()) == "columns: Year of ordered" and panel.set_aside().size == 1

  // Clearing is an edit, so the default is kept.
  panel.perform(:clear_set_aside)
  expect shown_as(panel, "pivot") == "columns: Year of ordered"
}

test "a default's field may be on the chart in another form" {
  var panel = opened("pivot")
  panel.perform(:drop(:field("ordered"), :shelf("values")))
  expect shown_as(panel, "line with defaults")
    == "columns: Year of ordered | rows: Count of ordered"
}

test "a shelf stays short if its defaults are on the chart, and takes no other form of them" {
  var described = line_with_defaults()
  described.shelves[1] =
    needing(described.shelves[1], 2, [:measure], defaults: ["revenue", "revenue"])
  var panel = pivot_and([described])
  panel.perform(:double_click("ordered"))
  panel.perform(:switch_chart("line with defaults"))
  expect picture(panel.layout()) == "columns: Year of ordered | rows: Sum of revenue"
  expect lacks(panel) == "rows needs 1 more measure"
}

test "a default doesn't push out a pill that fills a short shelf" {
  var pie = chart("pie")
  pie.shelves[0] = needing(pie.shelves[0], 1, [:category], defaults: ["segment"])
  var panel = pivot_and([pie])
  for field in ["revenue", "profit"] { panel.perform(:double_click(field)) }
  panel.perform(:switch_chart("pie"))
  expect picture(panel.layout()) == "color: Sum of revenue | size: Sum of profit"
  expect lacks(panel) == "color needs 1 more category"
}

test "a default that the first edit pushes out is removed, and isn't converted" {
  var panel = dated_line()
  preview = panel.preview(:drop(:field("shipped"), :shelf("columns")))
  expect preview.action == :replace
  expect preview.changes().map(change => "{change}")
    == ["Add Year of shipped to columns", "Remove Year of ordered from columns"]
  panel.apply(preview)
  expect picture(panel.layout())
    == "columns: Year of shipped | rows: Sum of revenue | color: segment"
  expect panel.set_aside().is_empty()
}

test "after any edit, a default that's pushed out finds a home like any other pill" {
  var panel = dated_line()
  panel.perform(:change_form("rows", 0, :summary(:average)))
  expect outcome(panel, :drop(:field("shipped"), :shelf("columns")))
    == "replace -> columns: Year of shipped | rows: Average of revenue, Count of ordered | color: segment"
}

test "a drag that changes nothing leaves a default to be replaced" {
  var panel = dated_line()
  panel.perform(:drop(:pill("columns", 0), :shelf("columns")))
  expect story(panel, :drop(:field("shipped"), :shelf("columns")))
    == "Add Year of shipped to columns; Remove Year of ordered from columns"
}

test "a default is removed though another shelf has room, unless it can swap as it is" {
  var panel = clicked("pivot", ["qty"])
  panel.perform(:switch_chart("scatter with defaults"))
  expect picture(panel.layout()) == "columns: Sum of qty | rows: Sum of revenue"
  expect outcome(panel, :drop(:field("profit"), :shelf("rows")))
    == "replace -> columns: Sum of qty | rows: Sum of profit"
  expect outcome(panel, :drop(:pill("columns", 0), :shelf("rows")))
    == "swap -> columns: Sum of revenue | rows: Sum of qty"
}

test "a default isn't converted for the place that the dragged pill left" {
  var panel = clicked("pivot", ["shipped"])
  panel.perform(:switch_chart("bar with defaults"))
  expect picture(panel.layout()) == "columns: Year of shipped | rows: Sum of revenue"
  expect outcome(panel, :drop(:pill("columns", 0), :shelf("rows")))
    == "replace -> rows: Count of shipped"
}

test "a default that a double-click pushes out is removed too" {
  due = Field { name: "due", kind: :date, forms: [:period(:year)] }
  var panel = Panel(fields() + [due], [], [chart("pivot"), line_with_defaults()])
  panel.perform(:double_click("revenue"))
  panel.perform(:switch_chart("line with defaults"))
  expect outcome(panel, :double_click("due"))
    == "replace -> columns: Year of due | rows: Sum of revenue"
}

test "a pill that a switch converted isn't a default, though its shelf lists its field" {
  var panel = pivot_and([line_with_defaults(on_rows: ["product"])])
  for field in ["segment", "product"] { panel.perform(:drop(:field(field), :shelf("rows"))) }
  panel.perform(:switch_chart("line with defaults"))
  expect outcome(panel, :drop(:pill("color", 0), :pill("rows", 0)))
    == "swap -> columns: Year of ordered | rows: Count of segment | color: product"
}

test "a default that only has to move over for a displaced pill does so" {
  shelves = [
    needing(shelf_for("label", [:time]), 1),
    needing(shelf_for("columns", [:category, :time]), 1, defaults: ["product"]),
    shelf_for("color", [:category]),
  ]
  var panel = pivot_and([ChartType { name: "strip", shelves }])
  panel.perform(:double_click("ordered"))
  panel.perform(:switch_chart("strip"))
  expect picture(panel.layout()) == "label: Year of ordered | columns: product"
  expect outcome(panel, :drop(:field("shipped"), :shelf("label")))
    == "replace -> label: Year of shipped | columns: Year of ordered | color: product"
}
