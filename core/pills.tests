import ./samples { fields, pill }

test "a field starts in the best form for its kind" {
  expect "{pill("region")}" == "region"
  expect "{pill("ordered")}" == "Year of ordered"
  expect "{pill("revenue")}" == "Sum of revenue"
}

test "a field's own label and forms replace the usual ones" {
  age = Field { name: "age", kind: :number, label: "Age", forms: [:bands(10), :summary(:median)] }
  catalog = Catalog([age], [])
  best = catalog.get("age") else panic("it was just added")
  expect best.variants().map(variant => "{variant}") == ["Age in bands of 10", "Median of Age"]
  expect catalog.get("Age") is none
}

test "levels and periods run from coarse to fine" {
  expect pill("country").is_coarser_than(pill("city"))
  expect not pill("city").is_coarser_than(pill("country"))
  expect pill("ordered").is_coarser_than(pill("ordered", :period(:month)))
  expect not pill("region").is_coarser_than(pill("city"))
  expect not pill("country").is_coarser_than(pill("city", :summary(:count)))
}

test "mistakes in the fields are refused" {
  region = Field { name: "region", kind: :category }
  expect Catalog([region, region], []) fails :repeated_field("region")
  expect Catalog([Field { ..region, forms: some([]) }], []) fails :field_has_no_forms("region")
  expect Catalog(
    [Field { ..region, forms: [:each_value, :summary(:sum)] }],
    [],
  ) fails :unsuitable_form("region", :summary(:sum))
}

test "mistakes in the hierarchies are refused" {
  expect Catalog(fields(), [["country", "town"]]) fails :unknown_level("town")
  expect Catalog(fields(), [["city", "city"]]) fails :repeated_level("city")
  expect Catalog(fields(), [["country", "city"], ["region", "city"]]) fails :repeated_level("city")
}
