import ./forms { Role }
import ./panel { Panel }
import ./samples { chart, fields, hierarchies, shelf_for }
import ./setup { Need }

// A shelf that holds one pill, and needs one in any role that it accepts.
fn needing_one(name: Str, roles: [Role], defaults: [Text]) -> ShelfRule {
  ShelfRule { ..shelf_for(name, roles), need: Need { count: 1, roles, defaults } }
}

fn line(on_columns: [Text] = ["ordered"], on_rows: [Text] = ["revenue"]) -> ChartType {
  ChartType {
    name: "line",
    shelves: [
      needing_one("columns", [:time], on_columns),
      ShelfRule { ..needing_one("rows", [:measure], on_rows), capacity: 2 },
      shelf_for("color", [:category]),
    ],
  }
}

// An empty pivot table that can be switched to this chart type.
fn pivot_and(other: ChartType) -> Panel { Panel(fields(), hierarchies(), [chart("pivot"), other]) }

test "a default that isn't a field, or never counts on its shelf, is refused" {
  expect pivot_and(line(["shipped"])) fails :unknown_default("line", "columns", "shipped")
  expect pivot_and(line(["segment"])) fails :default_never_counts("line", "columns", "segment")
  expect pivot_and(line(on_rows: ["revenue", ""])) fails :unknown_default("line", "rows", "")
}

test "a default has to count on its shelf, and not just be accepted there" {
  var pie = chart("pie")
  pie.shelves[0].need = Need { count: 1, roles: [:category], defaults: ["revenue", "margin"] }
  expect pivot_and(pie) fails :default_never_counts("pie", "color", "margin")
}

test "a default may count in any of its field's forms" { _ = pivot_and(line(on_rows: ["segment"])) }
