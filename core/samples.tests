// The fields and chart types that the tests share.

import ./forms { Form, Role }
import ./gestures { Gesture }
import ./layout { Layout }
import ./panel { Panel }
import ./pills { Catalog, Pill }
import ./setup { ChartType, Field, Need, ShelfRule }

pub fn fields() -> List<Field> {
  [
    Field { name: "region", kind: :category },
    Field { name: "segment", kind: :category },
    Field { name: "product", kind: :category },
    Field { name: "country", kind: :category },
    Field { name: "state", kind: :category },
    Field { name: "city", kind: :category },
    Field { name: "ordered", kind: :date },
    Field { name: "shipped", kind: :date },
    Field { name: "revenue", kind: :number },
    Field { name: "profit", kind: :number },
    Field { name: "qty", kind: :number },
    Field { name: "margin", kind: :number, forms: [:summary(:average)] },
  ]
}

pub fn hierarchies() -> List<List<Text>> { [["country", "state", "city"]] }

// A field in the given form, or else in its best one.
pub fn pill(name: Str, form: Form? = none) -> Pill {
  catalog = Catalog(fields(), hierarchies()) catch e { panic("{e}") }
  best = catalog.get(name) else panic("no such field")
  wanted = form else best.form
  variants = best.variants()
  variants.first_where(variant => variant.form == wanted) else panic("no such form")
}

pub fn charts() -> List<ChartType> {
  rows = ShelfRule { name: "rows", accepts: [:category, :time], is_axis: true }
  columns = ShelfRule { ..rows, name: "columns" }
  color = ShelfRule { name: "color", accepts: [:category, :measure], capacity: 1 }
  size = ShelfRule { name: "size", accepts: [:measure], capacity: 1 }
  y_axis = ShelfRule { ..rows, accepts: [:measure], capacity: 1 }
  [
    ChartType {
      name: "pivot",
      shelves: [rows, columns, ShelfRule { name: "values", accepts: [:measure] }],
    },
    ChartType { name: "bar", shelves: [ShelfRule { ..columns, capacity: 2 }, y_axis, color, size] },
    ChartType {
      name: "line",
      shelves: [ShelfRule { ..columns, accepts: [:time], capacity: 1 }, y_axis, color],
    },
    ChartType { name: "pie", shelves: [color, size] },
  ]
}

pub fn chart(name: Str) -> ChartType {
  all = charts()
  all.first_where(chart => chart.name == name) else panic("no such chart type")
}

// A shelf that holds one pill, and needs one if any roles are needed.
pub fn shelf_for(name: Str, accepts: [Role], needed: [Role] = []) -> ShelfRule {
  ShelfRule {
    name,
    accepts,
    capacity: 1,
    is_axis: name == "rows" or name == "columns",
    need: if needed.is_empty() { none } else { Need { count: 1, roles: needed } },
  }
}

// Chart types that all have needs, apart from the pivot table.
pub fn charts_with_needs() -> List<ChartType> {
  columns = shelf_for("columns", [:category, :time], needed: [:category, :time])
  rows = shelf_for("rows", [:measure], needed: [:measure])
  size = shelf_for("size", [:measure])
  [
    ChartType {
      name: "bar",
      shelves: [
        ShelfRule { ..columns, capacity: 2 },
        rows,
        shelf_for("color", [:category, :measure]),
        size,
      ],
    },
    ChartType {
      name: "pie",
      shelves: [
        shelf_for("color", [:category, :measure], needed: [:category]),
        shelf_for("size", [:measure], needed: [:measure]),
      ],
    },
    ChartType {
      name: "line",
      shelves: [
        shelf_for("columns", [:time], needed: [:time]),
        ShelfRule { ..rows, capacity: 2 },
        shelf_for("color", [:category]),
      ],
    },
    ChartType {
      name: "heatmap",
      shelves: [
        columns,
        shelf_for("rows", [:category], needed: [:category]),
        shelf_for("color", [:category, :measure], needed: [:measure]),
        size,
      ],
    },
    chart("pivot"),
  ]
}

// A panel of one of those chart types, after each field has been double-clicked.
pub fn clicked(name: Str, clicks: [Str] = []) -> Panel {
  var panel = Panel(fields(), hierarchies(), charts_with_needs())
  panel.perform(:switch_chart(name))
  for field in clicks { panel.perform(:double_click(field)) }
  panel
}

// A shelf that holds one pill, and needs one in any role that it accepts.
fn needing_one(name: Str, roles: [Role], defaults: [Text]) -> ShelfRule {
  ShelfRule { ..shelf_for(name, roles), need: Need { count: 1, roles, defaults } }
}

pub fn line(on_columns: [Text] = ["ordered"], on_rows: [Text] = ["revenue"]) -> ChartType {
  ChartType {
    name: "line",
    shelves: [
      needing_one("columns", [:time], on_columns),
      ShelfRule { ..needing_one("rows", [:measure], on_rows), capacity: 2 },
      shelf_for("color", [:category]),
    ],
  }
}

fn bar() -> ChartType {
  ChartType {
    name: "bar",
    shelves: [
      ShelfRule { ..needing_one("columns", [:category, :time], ["product"]), capacity: 2 },
      needing_one("rows", [:measure], ["revenue"]),
      shelf_for("color", [:category, :measure]),
      shelf_for("size", [:measure]),
    ],
  }
}

fn scatter() -> ChartType {
  ChartType {
    name: "scatter",
    shelves: [
      needing_one("columns", [:measure], ["revenue", "profit"]),
      needing_one("rows", [:measure], ["revenue", "profit"]),
      shelf_for("color", [:category, :time]),
      shelf_for("size", [:measure]),
    ],
  }
}

fn treemap() -> ChartType {
  need = Need { count: 2, roles: [:category], defaults: ["country", "segment"] }
  levels = ShelfRule { name: "levels", accepts: [:category], need }
  ChartType { name: "treemap", shelves: [levels, shelf_for("size", [:measure])] }
}

fn dots() -> ChartType {
  ChartType {
    name: "dots",
    shelves: [
      shelf_for("columns", [:category]),
      shelf_for("color", [:category, :measure]),
      shelf_for("shape", [:category]),
    ],
  }
}

// A panel that began on bar and was switched to this chart type, after each field's double-click.
pub fn clicked_with_defaults(name: Str, clicks: [Str] = []) -> Panel {
  described = [bar(), line(), scatter(), treemap(), chart("pivot"), dots()]
  var panel = Panel(fields(), hierarchies(), described)
  panel.perform(:switch_chart(name))
  for field in clicks { panel.perform(:double_click(field)) }
  panel
}

// The pills that are set aside, as in "segment for columns, Sum of profit for size".
pub fn waiting_for(panel: Panel) -> Text {
  panel.set_aside().map(placed => "{placed.pill} for {placed.shelf}").join(", ")
}

// The sentences for a panel's short shelves.
pub fn lacks(panel: Panel) -> Text { panel.missing().map(missing => "{missing}").join("; ") }

// The shelves that hold something, as in "rows: region, city | values: Sum of revenue".
pub fn picture(layout: Layout) -> Text {
  layout.shelves
    .filter(shelf => not shelf.pills.is_empty())
    .map(shelf => "{shelf.rule.name}: {shelf.pills.map(pill => "{pill}").join(", ")}")
    .join(" | ")
}

// A panel of the given chart type, after each field has been dropped on its shelf.
pub fn arranged(name: Str, drops: [(Str, Str)] = []) -> Panel {
  var panel = Panel(
    fields(),
    hierarchies(),
    charts().sorted_by(chart => chart.name != name),
  ) catch e {
    panic("{e}")
  }

  for (field, shelf) in drops {
    panel.perform(:drop(:field(field), :shelf(shelf))) catch e { panic("{e}") }
  }

  panel
}

// What a gesture would do, as in "insert -> rows: region", or else why it's refused.
pub fn outcome(panel: Panel, gesture: Gesture) -> Text {
  preview = panel.preview(gesture) catch refusal { return "{refusal}" }
  "{preview.action.name} -> {picture(preview.layout())}"
}

// The changes that a gesture's preview lists.
pub fn story(panel: Panel, gesture: Gesture) -> Text {
  preview = panel.preview(gesture) catch refusal { return "{refusal}" }
  preview.changes().map(change => "{change}").join("; ")
}
