// A switch of 200 pills onto ten shelves that each need and hold three takes under a second.

import shelves { ChartType, Field, Kind, Need, Panel, Role, ShelfRule }

// The shelves' needs overlap, and each accepts every role, so there's the most to move over.
fn crowded_chart() -> ChartType {
  rules = List.filled_by(10, at => ShelfRule {
    name: "shelf {at}",
    accepts: Role.all,
    capacity: 3,
    is_axis: at < 2,
    need: Need { count: 3, roles: Role.all.filter(role => Int(role) != at % 4) },
  })

  ChartType { name: "crowded", shelves: rules }
}

fn main() -> u8 {
  fields = List.filled_by(200, at => Field { name: "field {at}", kind: Kind.all[at % 3] })
  list = ChartType { name: "list", shelves: [ShelfRule { name: "items", accepts: Role.all }] }
  var panel = Panel.new(fields, [], [list, crowded_chart()])
  for field in fields { panel.perform(:double_click(field.name)) }

  start = Clock.monotonic()
  panel.perform(:switch_chart("crowded"))
  elapsed = Clock.monotonic() - start
  Console.print("The switch took {elapsed}, and set {panel.set_aside().size} pills aside.")
  if elapsed < 1s and panel.missing().is_empty() and panel.set_aside().size == 170 { 0 } else { 1 }
}
