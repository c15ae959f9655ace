import random
import ./forms { Role }
import ./samples { needing, picture, pill, shelf_for }
import ./setup { ChartType, ShelfRule }

test "a chain of moves can be as long as it has to be" {
  accepted: List<List<Role>> = [[:category, :time], [:time, :measure], [:measure]]
  shelves = List.filled_by(3, at => ShelfRule { name: "{at}", accepts: accepted[at], capacity: 1 })
  var layout = Layout.empty(ChartType { name: "chain", shelves })
  for name in ["ordered", "profit", "region"] { expect seat_unconverted(edit layout, pill(name)) }
  expect picture(layout) == "0: region | 1: Year of ordered | 2: Sum of profit"
}

test "a needed pill only moves over for one that counts in its place" {
  shelves = [
    needing(shelf_for("color", [:category, :time, :measure]), 1, [:category, :time]),
    shelf_for("shape", [:category]),
  ]
  var layout = Layout.empty(ChartType { name: "marks", shelves })
  layout.put(0, 0, pill("region"))
  expect not seat_unconverted(edit layout, pill("profit")) and picture(layout) == "color: region"
  expect seat_unconverted(edit layout, pill("ordered"))
  expect picture(layout) == "color: Year of ordered | shape: region"
}

test "a pill that counts moves over if its shelf has enough without it" {
  color = needing(shelf_for("color", [:category, :measure]), 1, [:category])
  shelves = [ShelfRule { ..color, capacity: 2 }, ShelfRule { name: "detail", accepts: [:category] }]
  var layout = Layout.empty(ChartType { name: "marks", shelves })
  for name in ["segment", "region"] { layout.put(0, 0, pill(name)) }
  expect seat_unconverted(edit layout, pill("profit"))
  expect not seat_unconverted(edit layout, pill("revenue"))
  expect picture(layout) == "color: region, Sum of profit | detail: segment"
}

test "a shelf that one pill can't free may still be freed later in the chain" {
  shelves = [
    needing(shelf_for("color", [:category, :time, :measure]), 1, [:category, :time]),
    shelf_for("size", [:time, :measure]),
    shelf_for("shape", [:category]),
  ]
  var layout = Layout.empty(ChartType { name: "marks", shelves })
  for at, name in ["region", "ordered"] { layout.put(at, 0, pill(name)) }
  expect seat_unconverted(edit layout, pill("profit"))
  expect picture(layout) == "color: Year of ordered | size: Sum of profit | shape: region"
}

// Tries every way to give each role a place of its own, where a place lists the roles it takes.
fn can_all_sit(roles: [Role], places: [List<Role>]) -> Bool {
  role = roles.first() else return true
  for at, place in places {
    if place.has(role) and can_all_sit(roles[1..], places[..at] + places[at + 1..]) { return true }
  }

  false
}

data SmallShelf { first: Role, second: Role, holds_two: Bool }

test "a pill is seated whenever trying every arrangement would seat it" (
  small: [SmallShelf; 4],
  seed: u32,
) {
  rules = List.filled_by(4, at => ShelfRule {
    name: "{at}",
    accepts: [small[at].first, small[at].second],
    capacity: if small[at].holds_two { 2 } else { 1 },
  })

  places = rules.flat_map(rule => List.filled(rule.capacity else panic("it has one"), rule.accepts))
  var pills =
    ["region", "segment", "city", "ordered", "revenue", "profit", "margin"].map(name => pill(name))
  pills.push(pill("ordered", :period(:day)))
  var rng = random.new(seed)
  rng.shuffle(edit pills)

  var layout = Layout.empty(ChartType { name: "small", shelves: rules }), seated = List<Pill>()
  for next in pills {
    is_possible = can_all_sit(seated.map(other => other.role()) + [next.role()], places)
    expect seat_unconverted(edit layout, next) == is_possible
    if is_possible { seated.push(next) }
    expect layout.placements().size == seated.size and seated.all(other => layout.has_pill(other))
  }
}
