type Unknown = Int where 0 <= it < 6
type Equations = List<List<(Unknown, i8)>> where it.size <= 7

fn row_of(terms: [(Unknown, i8)]) -> Row {
  Row(terms.map(((unknown, n)) => Term { unknown, coefficient: :small(n) }))
}

fn system_of(equations: Equations) -> System {
  var system = System(6, input: 0)
  for terms in equations { system.add(row_of(terms)) }
  system
}

test "every solution meets every equation" (equations: Equations) {
  system = system_of(equations)
  general = system.general_solution()
  for terms in equations {
    expect row_of(terms).substitute(general).terms.is_empty()
    expect row_of(terms).evaluate(system.solution()) == whole.zero
  }

  expect system.solution()[0].sign() == Int(system.is_free(0))
}

test "a train is solved in whole numbers, and a repeated equation changes nothing" {
  system = system_of([[(1, 60), (2, -9)], [(0, 12), (1, 30)], [(0, 4), (1, 10)]])
  expect system.solution().map(n => "{n}") == ["15", "-6", "-40", "0", "0", "0"]
}

test "a contradiction forces the input to zero" {
  system = system_of([[(0, 1), (1, 1)], [(1, 1), (2, 1)], [(2, 1), (0, 1)]])
  expect not system.is_free(0)
  expect system.solution().all(n => n == whole.zero)
}

expect row_of([(2, 1), (1, 5), (2, -1), (1, 1)]) == row_of([(1, 6)])
