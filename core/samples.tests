// The fields, chart types and helpers that the examples share.

import ./forms { Form, Positive, Role }
import ./gestures { Gesture }
import ./layout { Layout }
import ./panel { Panel }
import ./pills { Catalog, Pill }
import ./setup { ChartType, Field, Need, ShelfRule }

pub fn fields() -> List<Field> {
  [
    Field { name: "region", kind: :category },
    Field { name: "segment", kind: :category },
    Field { name: "product", kind: :category },
    Field { name: "country", kind: :category },
    Field { name: "state", kind: :category },
    Field { name: "city", kind: :category },
    Field { name: "ordered", kind: :date },
    Field { name: "shipped", kind: :date },
    Field { name: "revenue", kind: :number },
    Field { name: "profit", kind: :number },
    Field { name: "qty", kind: :number },
    Field { name: "margin", kind: :number, forms: [:summary(:average)] },
    Field { name: "age", kind: :number, forms: [:bands(10), :each_value, :summary(:median)] },
    Field { name: "paid", kind: :date, forms: [:period(:year), :each_value, :summary(:count)] },
  ]
}

pub fn hierarchies() -> List<List<Text>> { [["country", "state", "city"]] }

// A field in the given form, or else in its best one.
pub fn pill(name: Str, form: Form? = none) -> Pill {
  catalog = Catalog(fields(), hierarchies()) catch e { panic("{e}") }
  best = catalog.get(name) else panic("no such field")
  wanted = form else best.form
  variants = best.variants()
  variants.first_where(variant => variant.form == wanted) else panic("no such form")
}

// A shelf that holds one pill, unless it's given another capacity. Rows and columns are axes.
pub fn shelf_for(name: Str, accepts: [Role], capacity: Positive? = 1) -> ShelfRule {
  ShelfRule { name, accepts, capacity, is_axis: name == "rows" or name == "columns" }
}

// The same shelf with a need. Unless some roles are named, all that the shelf accepts count.
pub fn needing(
  shelf: ShelfRule,
  count: Int,
  roles: List<Role>? = none,
  defaults: [Text] = [],
) -> ShelfRule {
  ShelfRule { ..shelf, need: Need { count, roles: roles else shelf.accepts, defaults } }
}

const bars = shelf_for("columns", [:category, :time], capacity: 2)
const timeline = shelf_for("columns", [:time])
const height = shelf_for("rows", [:measure])
const heights = shelf_for("rows", [:measure], capacity: 2)
const color = shelf_for("color", [:category, :measure])
const series = shelf_for("color", [:category])
const size = shelf_for("size", [:measure])

fn charts_without_needs() -> List<ChartType> {
  [
    ChartType {
      name: "pivot",
      shelves: [
        shelf_for("rows", [:category, :time], capacity: none),
        shelf_for("columns", [:category, :time], capacity: none),
        shelf_for("values", [:measure], capacity: none),
      ],
    },
    ChartType { name: "bar", shelves: [bars, height, color, size] },
    ChartType { name: "line", shelves: [timeline, height, color] },
    ChartType { name: "pie", shelves: [color, size] },
    ChartType {
      name: "dots",
      shelves: [shelf_for("columns", [:category]), color, shelf_for("shape", [:category])],
    },
  ]
}

fn charts_with_needs() -> List<ChartType> {
  [
    ChartType {
      name: "bar with needs",
      shelves: [needing(bars, 1), needing(height, 1), color, size],
    },
    ChartType {
      name: "line with needs",
      shelves: [needing(timeline, 1), needing(heights, 1), series],
    },
    ChartType {
      name: "pie with needs",
      shelves: [needing(color, 1, [:category]), needing(size, 1)],
    },
    ChartType {
      name: "heatmap with needs",
      shelves: [
        needing(shelf_for("columns", [:category, :time]), 1),
        needing(shelf_for("rows", [:category]), 1),
        needing(color, 1, [:measure]),
        size,
      ],
    },
  ]
}

fn charts_with_defaults() -> List<ChartType> {
  levels = shelf_for("levels", [:category], capacity: none)
  [
    ChartType {
      name: "bar with defaults",
      shelves: [
        needing(bars, 1, defaults: ["product"]),
        needing(height, 1, defaults: ["revenue"]),
        color,
        size,
      ],
    },
    line_with_defaults(),
    ChartType {
      name: "scatter with defaults",
      shelves: [
        needing(shelf_for("columns", [:measure]), 1, defaults: ["revenue", "profit"]),
        needing(height, 1, defaults: ["revenue", "profit"]),
        shelf_for("color", [:category, :time]),
        size,
      ],
    },
    ChartType {
      name: "treemap with defaults",
      shelves: [needing(levels, 2, defaults: ["country", "segment"]), size],
    },
  ]
}

pub fn line_with_defaults(
  on_columns: [Text] = ["ordered"],
  on_rows: [Text] = ["revenue"],
) -> ChartType {
  ChartType {
    name: "line with defaults",
    shelves: [
      needing(timeline, 1, defaults: on_columns),
      needing(heights, 1, defaults: on_rows),
      series,
    ],
  }
}

// Each has a name of its own, which says whether it has needs or defaults. The first is pivot.
fn charts() -> List<ChartType> {
  charts_without_needs() + charts_with_needs() + charts_with_defaults()
}

pub fn chart(name: Str) -> ChartType {
  all = charts()
  all.first_where(chart => chart.name == name) else panic("no such chart type")
}

// An empty panel of the first of these chart types.
pub fn panel_of(described: [ChartType]) -> Panel { Panel(fields(), hierarchies(), described) }

// An empty pivot table that can be switched to these chart types.
pub fn pivot_and(others: [ChartType]) -> Panel { panel_of([chart("pivot")] + others) }

// An empty panel that began on pivot, and was switched to this chart type.
pub fn opened(name: Str) -> Panel {
  var panel = panel_of(charts())
  panel.perform(:switch_chart(name))
  panel
}

// The same, after each field has been double-clicked.
pub fn clicked(name: Str, clicks: [Str]) -> Panel {
  var panel = opened(name)
  for field in clicks { panel.perform(:double_click(field)) }
  panel
}

// The same, after each field has been dropped on its shelf.
pub fn dropped(name: Str, drops: [(Str, Str)]) -> Panel {
  var panel = opened(name)
  for (field, shelf) in drops { panel.perform(:drop(:field(field), :shelf(shelf))) }
  panel
}

// The pills that are set aside, as in "segment for columns, Sum of profit for size".
pub fn waiting(panel: Panel) -> Text {
  panel.set_aside().map(placed => "{placed.pill} for {placed.shelf}").join(", ")
}

// The sentences for a panel's short shelves.
pub fn lacks(panel: Panel) -> Text { panel.missing().map(missing => "{missing}").join("; ") }

// The shelves that hold something, as in "rows: region, city | values: Sum of revenue".
pub fn picture(layout: Layout) -> Text {
  layout.shelves
    .filter(shelf => not shelf.pills.is_empty())
    .map(shelf => "{shelf.rule.name}: {shelf.pills.map(pill => "{pill}").join(", ")}")
    .join(" | ")
}

// What a gesture would do, as in "insert -> rows: region", or else why it's refused.
pub fn outcome(panel: Panel, gesture: Gesture) -> Text {
  preview = panel.preview(gesture) catch refusal { return "{refusal}" }
  "{preview.action.name} -> {picture(preview.layout())}"
}

// The changes that a gesture's preview lists.
pub fn story(panel: Panel, gesture: Gesture) -> Text {
  preview = panel.preview(gesture) catch refusal { return "{refusal}" }
  preview.changes().map(change => "{change}").join("; ")
}

// A pivot table with more pills than the other chart types have room for.
pub fn full_pivot() -> Panel {
  dropped("pivot", [
    ("region", "rows"),
    ("segment", "rows"),
    ("ordered", "columns"),
    ("revenue", "values"),
    ("profit", "values"),
  ])
}

// Segment is on label and color, and waits for shape. The chart type "new" has the given shelves.
pub fn segment_thrice(shelves: [ShelfRule]) -> Panel {
  names = ["label", "color", "shape"]
  roomy = [shelf_for("size", [:measure])] + names.map(name => shelf_for(name, [:category]))
  var panel = panel_of([
    ChartType { name: "roomy", shelves: roomy },
    ChartType { name: "small", shelves: roomy.first_items(3) },
    ChartType { name: "new", shelves },
  ])
  for _ in names { panel.perform(:double_click("segment")) }
  panel.perform(:switch_chart("small"))
  panel.perform(:double_click("revenue"))
  panel
}
