import ./samples { dropped, pill, story }

test "a preview tells what would change" {
  panel = dropped("bar", [("region", "columns"), ("profit", "rows")])
  expect story(panel, :drop(:field("city"), :shelf("color"))) == "Add city to color"
  expect story(panel, :remove("rows", 0)) == "Remove Sum of profit from rows"
  expect story(panel, :drop(:pill("columns", 0), :shelf("color")))
    == "Move region from columns to color"
  expect story(panel, :drop(:pill("columns", 0), :shelf("size")))
    == "Move region from columns to size, as Count of region"
  expect story(panel, :change_form("rows", 0, :summary(:median)))
    == "Change Sum of profit on rows to Median of profit"
  expect story(panel, :change_form("rows", 0, :summary(:sum))) == ""
}

test "a pill that only moves isn't mistaken for one that's converted" {
  before = [Placed { shelf: "size", pill: pill("profit") }]
  after = [
    Placed { shelf: "size", pill: pill("profit", :summary(:median)) },
    Placed { shelf: "color", pill: pill("profit") },
  ]

  expect changes_between(before, after) == [:added(after[0]), :moved(before[0], after[1])]
}
