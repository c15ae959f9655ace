// A switch that brings 1,000 defaults onto ten shelves takes under a second.

import shelves { ChartType, Field, Need, Panel, ShelfRule }

fn main() -> u8 {
  names = List.filled_by(1000, at => "field {at}")

  // Every shelf lists every field, so the last has to skip 900 of them.
  need = Need { count: 100, roles: [:category], defaults: names }
  rules = List.filled_by(10, at => ShelfRule { name: "shelf {at}", accepts: [:category], need })
  list = ChartType { name: "list", shelves: [ShelfRule { name: "items", accepts: [:category] }] }
  fields = names.map(name => Field { name, kind: :category })
  var panel = Panel.new(fields, [], [list, ChartType { name: "needy", shelves: rules }])
  panel.perform(:double_click("field 0"))

  start = Clock.monotonic()
  panel.perform(:switch_chart("needy"))
  elapsed = Clock.monotonic() - start
  shown = panel.layout().placements().size
  Console.print("The switch took {elapsed}, and showed {shown} pills.")
  if elapsed < 1s and panel.missing().is_empty() and shown == 1000 { 0 } else { 1 }
}
