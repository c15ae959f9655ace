// A sales report is built by a few gestures, and the panel is printed after each.

import shelves { ChartType, Field, Gesture, Need, Panel, ShelfRule }

fn sales_panel() -> Panel {
  fields = [
    Field { name: "country", kind: :category, label: "Country" },
    Field { name: "city", kind: :category, label: "City" },
    Field { name: "segment", kind: :category, label: "Segment" },
    Field { name: "ordered", kind: :date, label: "Order date" },
    Field { name: "revenue", kind: :number, label: "Revenue" },
    // Adding up percentages means nothing, so this field lists the forms that it may take.
    Field { name: "margin", kind: :number, label: "Margin", forms: [:summary(:average)] },
  ]

  rows = ShelfRule { name: "rows", accepts: [:category, :time], is_axis: true }
  columns = ShelfRule { ..rows, name: "columns" }
  values = ShelfRule { name: "values", accepts: [:measure] }
  color = ShelfRule { name: "color", accepts: [:category, :measure], capacity: 1 }
  size = ShelfRule { name: "size", accepts: [:measure], capacity: 1 }

  // A bar chart can't be drawn without both axes, nor a pie chart without slices and their sizes.
  a_measure = Need { count: 1, roles: [:measure] }
  bars = ShelfRule { ..columns, capacity: 2, need: Need { count: 1, roles: [:category, :time] } }
  height = ShelfRule { ..rows, accepts: [:measure], capacity: 1, need: a_measure }
  slices = ShelfRule { ..color, need: Need { count: 1, roles: [:category] } }

  // A line chart needs a date, and a switch that finds none brings the order date.
  a_date = Need { count: 1, roles: [:time], defaults: ["ordered"] }
  timeline = ShelfRule { ..columns, accepts: [:time], capacity: 1, need: a_date }
  charts = [
    ChartType { name: "bar", shelves: [bars, height, color, size] },
    ChartType { name: "line", shelves: [timeline, height, color] },
    ChartType { name: "pie", shelves: [slices, ShelfRule { ..size, need: a_measure }] },
    ChartType { name: "pivot", shelves: [rows, columns, values] },
  ]

  Panel.new(fields, [["country", "city"]], charts)
}

// A UI would call `preview` while the pointer hovers, and `apply` when it's let go.
fn play(edit panel: Panel, caption: Str, gesture: Gesture) {
  Console.print(caption)
  preview = panel.preview(gesture) catch refusal {
    Console.print("  Refused: {refusal}\n")
    return
  }

  for change in preview.changes() { Console.print("  - {change}") }
  for forgotten in preview.forgotten() { Console.print("  - {forgotten}") }
  panel.apply(preview)
  draw(panel)
}

fn draw(panel: Panel) {
  for shelf in panel.layout().shelves {
    pills = shelf.pills.map(pill => " [{pill}]").join("")
    Console.print("    {shelf.rule.name.pad_end(8)}|{pills}")
  }

  for placed in panel.set_aside() { Console.print("    Set aside: {placed.pill}") }
  for missing in panel.missing() { Console.print("    Missing: {missing}") }
  Console.print("    Query: {panel.query()}\n")
}

fn main() {
  var panel = sales_panel()
  play(edit panel, "Double-click Revenue", :double_click("revenue"))
  play(edit panel, "Double-click City", :double_click("city"))
  play(edit panel, "Switch to a line chart", :switch_chart("line"))
  play(edit panel, "Switch back", :switch_chart("bar"))
  play(edit panel, "Drop Country after City", :drop(:field("country"), :gap("columns", 1)))
  play(edit panel, "Drop Margin on columns", :drop(:field("margin"), :shelf("columns")))
  play(edit panel, "Drop Margin on color", :drop(:field("margin"), :shelf("color")))
  play(edit panel, "Drop Order date on City", :drop(:field("ordered"), :pill("columns", 1)))
  play(edit panel, "Drag City onto Country", :drop(:pill("color", 0), :pill("columns", 0)))
  play(edit panel, "Switch to a pie chart", :switch_chart("pie"))
  play(edit panel, "Switch back", :switch_chart("bar"))
  play(edit panel, "Switch to a pivot table", :switch_chart("pivot"))
  play(edit panel, "Drop Segment on values", :drop(:field("segment"), :shelf("values")))
}
