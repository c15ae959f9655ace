import ./samples { chart, clicked, fields, opened, picture }

test "a preview changes nothing until it's applied" {
  var panel = opened("pivot")
  preview = panel.preview(:drop(:field("region"), :shelf("rows")))
  expect picture(panel.layout()) == "" and picture(preview.layout()) == "rows: region"
  panel.apply(preview)
  expect picture(panel.layout()) == "rows: region"
}

test "a preview is refused once the shelves have changed" {
  var panel = opened("pivot")
  preview = panel.preview(:drop(:field("region"), :shelf("rows")))
  panel.perform(:drop(:field("city"), :shelf("rows")))
  expect panel.apply(preview) fails :stale_preview
  expect picture(panel.layout()) == "rows: city"
  expect "{Refusal.stale_preview}" == "The shelves have changed since that preview was made."
}

test "a preview applies to any panel that's as it was, and to no other" {
  var panel = clicked("pivot", ["revenue"])
  var kept = copy panel
  preview = panel.preview(:double_click("segment"))
  panel.perform(:switch_chart("line"))
  expect panel.apply(preview) fails :stale_preview
  panel.perform(:switch_chart("pivot"))
  panel.apply(preview)
  expect "{panel.query()}" == "Sum of revenue by segment"
  expect panel.apply(preview) fails :stale_preview
  expect "{kept.query()}" == "Sum of revenue"
  kept.apply(preview)
  expect kept == panel
}

test "a preview is refused by a panel with other fields" {
  var other = Panel([], [], [chart("pivot")])
  expect other.apply(
    opened("pivot").preview(:drop(:field("region"), :shelf("rows")))
  ) fails :stale_preview
}

test "mistakes in the chart types are refused" {
  pie = chart("pie")
  var useless = pie
  useless.shelves[1].accepts = []
  expect Panel(fields(), [], []) fails :no_chart_types
  expect Panel(fields(), [], [pie, pie]) fails :repeated_chart_type("pie")
  expect Panel(fields(), [], [useless]) fails :shelf_accepts_nothing("pie", "size")
  expect Panel(
    fields(),
    [],
    [ChartType { ..pie, shelves: pie.shelves + pie.shelves }],
  ) fails :repeated_shelf("pie", "color")
}
