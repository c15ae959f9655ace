import ./samples { dropped, opened }

test "a query names the measures and what they're grouped by" {
  panel = dropped("pivot", [
    ("profit", "values"),
    ("ordered", "columns"),
    ("city", "rows"),
    ("region", "values"),
  ])
  expect "{panel.query()}" == "Sum of profit, Count of region by city, Year of ordered"
  expect "{dropped("pivot", [("city", "rows")]).query()}" == "city"
  expect "{dropped("pivot", [("profit", "values")]).query()}" == "Sum of profit"
  expect opened("pivot").query() == Query { groups: [], measures: [] }
}

test "a pill on two shelves is asked for once" {
  expect dropped("bar", [("region", "columns"), ("region", "color")]).query().groups == [
    Column { field: "region", form: :each_value, title: "region", shelves: ["columns", "color"] },
  ]
}

test "a pill that's set aside isn't asked for, and a preview has its query too" {
  panel = dropped("pivot", [("region", "rows"), ("city", "rows"), ("profit", "values")])
  expect "{panel.preview(:switch_chart("pie")).query()}" == "Sum of profit by region"
}

test "a query can be sent as JSON" {
  query = dropped("pivot", [("profit", "rows"), ("revenue", "values")]).query()
  expect json.encode(query)
    == `{"groups":[{"field":"profit","form":{"bins":10},"title":"profit in 10 bins","shelves":["rows"]}],`
      + `"measures":[{"field":"revenue","form":{"summary":"sum"},"title":"Sum of revenue","shelves":["values"]}]}`
}

test "a query's JSON has each kind of grouping, in the order of the shelves" {
  var panel = opened("pivot")
  panel.perform(:drop(:field_as("ordered", :period(:month)), :shelf("columns")))
  for field in ["age", "segment"] { panel.perform(:drop(:field(field), :shelf("rows"))) }
  expect json.encode(panel.query())
    == `{"groups":[{"field":"age","form":{"bands":10},"title":"age in bands of 10","shelves":["rows"]},`
      + `{"field":"segment","form":"each_value","title":"segment","shelves":["rows"]},`
      + `{"field":"ordered","form":{"period":"month"},"title":"Month of ordered","shelves":["columns"]}],`
      + `"measures":[]}`
}
