import ./panel { Panel }
import ./samples { arranged, chart, clicked, fields, lacks, outcome, picture }
import ./setup { ChartType, Need }

test "a panel and a preview list their short shelves in order" {
  var panel = clicked("pie")
  expect lacks(panel) == "color needs 1 more category; size needs 1 more measure"
  preview = panel.preview(:drop(:field("revenue"), :shelf("size")))
  expect preview.missing() == [Missing { shelf: "color", roles: [:category], count: 1 }]
  panel.apply(preview)
  panel.perform(:drop(:field("segment"), :shelf("color")))
  expect lacks(panel) == "" and lacks(arranged("pie")) == ""
}

test "a pill in a role that doesn't count leaves its shelf short" {
  var panel = clicked("pie")
  panel.perform(:drop(:field("revenue"), :shelf("color")))
  expect lacks(panel) == "color needs 1 more category; size needs 1 more measure"
}

test "an edit may leave a shelf short, and nothing moves to fill it" {
  var panel = clicked("bar", ["revenue", "segment", "profit"])
  panel.perform(:remove("rows", 0))
  expect picture(panel.layout()) == "columns: segment | color: Sum of profit"
  expect lacks(panel) == "rows needs 1 more measure"
}

// A panel with a need on its second shelf, which is a pie's size or a pivot table's columns.
fn needing(name: Str, count: Int, roles: [Role]) -> Panel {
  var described = chart(name)
  described.shelves[1].need = Need { count, roles }
  Panel(fields(), [], [described])
}

test "a sentence names each role, in the plural if several pills are missing" {
  var panel = needing("pivot", 2, [:category, :time])
  expect lacks(panel) == "columns needs 2 more categories or dates"
  panel.perform(:drop(:field("segment"), :shelf("columns")))
  expect lacks(panel) == "columns needs 1 more category or date"
  for field in ["ordered", "state"] {
    panel.perform(:drop(:field(field), :shelf("columns")))
    expect lacks(panel) == ""
  }
}

test "a need that's empty or can't be met is refused" {
  expect needing("pie", each(0, -1, Int.min_value()), [:measure]) fails :need_below_one(
    "pie",
    "size",
  )
  expect needing("pie", 2, [:measure]) fails :need_above_capacity("pie", "size")
  expect needing("pie", 1, []) fails :need_has_no_roles("pie", "size")
  expect needing("pie", 1, [:time]) fails :need_not_accepted("pie", "size", :time)
  expect needing("pie", 1, [:measure, :time]) fails :need_not_accepted("pie", "size", :time)
}

// A panel whose one shelf, k, accepts these roles and needs some pills in them.
fn taking(roles: [Role], count: Int) -> Panel {
  k = ShelfRule { name: "k", accepts: roles, need: Need { count, roles } }
  Panel(fields(), [], [ChartType { name: "list", shelves: [k] }])
}

test "a role that's listed twice is said once" {
  panel = taking([:time, :category, :time], 2)
  expect lacks(panel) == "k needs 2 more dates or categories"
  expect outcome(panel, :drop(:field("margin"), :shelf("k")))
    == "Average of margin can't go on k, which takes dates or categories."
}
