import ./forms { Form }
import ./panel { Panel }
import ./samples { chart, clicked, lacks, needing, opened, outcome, panel_of, picture, shelf_for }
import ./setup { ChartType, Need }

test "a panel and a preview list their short shelves in order" {
  var panel = opened("pie with needs")
  expect lacks(panel) == "color needs 1 more category; size needs 1 more measure"
  preview = panel.preview(:drop(:field("revenue"), :shelf("size")))
  expect preview.missing() == [Missing { shelf: "color", roles: [:category], count: 1 }]
  panel.apply(preview)
  panel.perform(:drop(:field("segment"), :shelf("color")))
  expect lacks(panel) == "" and lacks(opened("pie")) == ""
}

test "a pill in a role that doesn't count leaves its shelf short" {
  var panel = opened("pie with needs")
  panel.perform(:drop(:field("revenue"), :shelf("color")))
  expect lacks(panel) == "color needs 1 more category; size needs 1 more measure"
}

test "an edit may leave a shelf short, and nothing moves to fill it" {
  var panel = clicked("bar with needs", ["revenue", "segment", "profit"])
  panel.perform(:remove("rows", 0))
  expect picture(panel.layout()) == "columns: segment | color: Sum of profit"
  expect lacks(panel) == "rows needs 1 more measure"
}

// A panel with a need on its second shelf, which is a pie's size or a pivot table's columns.
fn second_needs(name: Str, count: Int, roles: [Role]) -> Panel {
  var described = chart(name)
  described.shelves[1] = needing(described.shelves[1], count, copy roles)
  panel_of([described])
}

test "a sentence names each role, in the plural if several pills are missing" {
  var panel = second_needs("pivot", 2, [:category, :time])
  expect lacks(panel) == "columns needs 2 more categories or dates"
  panel.perform(:drop(:field("segment"), :shelf("columns")))
  expect lacks(panel) == "columns needs 1 more category or date"
  for field in ["ordered", "state"] {
    panel.perform(:drop(:field(field), :shelf("columns")))
    expect lacks(panel) == ""
  }
}

test "a need that's empty or can't be met is refused" {
  expect second_needs("pie", each(0, -1, Int.min_value()), [:measure]) fails :need_below_one(
    "pie",
    "size",
  )
  expect second_needs("pie", 2, [:measure]) fails :need_above_capacity("pie", "size")
  expect second_needs("pie", 1, []) fails :need_has_no_roles("pie", "size")
  expect second_needs("pie", 1, [:time]) fails :need_not_accepted("pie", "size", :time)
  expect second_needs("pie", 1, [:measure, :time]) fails :need_not_accepted("pie", "size", :time)
}

// A panel whose one shelf, k, accepts these roles and needs some pills in them.
fn taking(roles: [Role], count: Int) -> Panel {
  k = needing(shelf_for("k", roles, capacity: none), count)
  panel_of([ChartType { name: "list", shelves: [k] }])
}

test "a role that's listed twice is said once" {
  panel = taking([:time, :category, :time], 2)
  expect lacks(panel) == "k needs 2 more dates or categories"
  expect outcome(panel, :drop(:field("margin"), :shelf("k")))
    == "Average of margin can't go on k, which takes dates or categories."
}

test "every sentence names each role once, in the order first listed" (
  first: Role,
  rest: List<Role>,
) {
  listed = [first] + rest
  named = Role.all
    .filter(role => listed.has(role))
    .sorted_by(role => listed.find(role) else panic("it's listed"))
  singular = named.map(role => role.singular).join(" or ")
  plural = named.map(role => role.plural).join(" or ")
  expect lacks(taking(listed, 1)) == "k needs 1 more {singular}"
  expect lacks(taking(listed, 2)) == "k needs 2 more {plural}"
  forms: List<Form> = [:bins(10), :period(:year), :summary(:sum)]
  for form in forms.filter(form => not listed.has(form.role())) {
    field = if form is :period(_) { "ordered" } else { "revenue" }
    refusal = outcome(taking(listed, 1), :drop(:field_as(field, form), :shelf("k")))
    expect refusal.ends_with("which takes {plural}.")
  }
}
