import ./samples { dropped, outcome }

test "a pill can be removed, or take another form that its shelf admits" {
  panel = dropped("pivot", [("ordered", "rows"), ("ordered", "rows")])
  expect outcome(panel, :remove("rows", 0)) == "remove -> rows: Quarter of ordered"
  expect outcome(panel, :change_form("rows", 0, :period(:day)))
    == "change_form -> rows: Quarter of ordered, Day of ordered"
  expect outcome(panel, :change_form("rows", 0, :period(:quarter)))
    == "Quarter of ordered is already on rows."
  expect panel.preview(:change_form("rows", 0, :summary(:count))) fails :unsuitable(_, "rows", _)
}
