test "the ceiling tightens as units run out" {
  var ceilings = Ceilings.new()
  for (units, deadline) in [(3, 30), (1, 10), (2, 40)] { ceilings.add_need(units, deadline) }
  expect [3, 2, 1, 0].map(free => ceilings.at(free)) == [no_ceiling, 30, 30, 10]
}

test "a mutex has one step, however many jobs use it" {
  var ceilings = Ceilings.new()
  for deadline in [50, 20, 90, 20, 10] { ceilings.add_need(1, deadline) }
  expect ceilings.steps.size == 1 and ceilings.at(0) == 10
}

type Small = Int where 0 <= it < 8

test "a ceiling is the shortest deadline that needs more than is free" (needs: [(Small, Small)]) {
  var ceilings = Ceilings.new()
  for (units, deadline) in needs { ceilings.add_need(units, deadline) }
  for free in 0..9 {
    var shortest = no_ceiling
    for (units, deadline) in needs {
      if units > free { shortest = min(shortest, deadline) }
    }

    expect ceilings.at(free) == shortest
  }
}
