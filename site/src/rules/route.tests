fn even_ash() -> List<Resistance> { List.filled(27, Resistance(1)) }

test "a path goes round a cell that costs more than the detour" {
  var resistances = even_ash()
  resistances[1] = 3
  survey = Survey(resistances, 2, 99)
  expect survey.path_from(0) == [0, 9, 10, 2]
  expect survey.cost_from(0) == 4
}

test "of two paths that cost the same, the shorter wins" {
  var resistances = even_ash()
  resistances[19] = 2
  expect Survey(resistances, 20, 99).path_from(18) == [18, 19, 20]
}

test "of two paths that are as cheap and as short, the higher wins, and then the one on the left" {
  var resistances = even_ash()
  expect Survey(resistances, 22, 99).path_from(4) == [4, 12, 22]
  resistances[13] = 3
  expect Survey(resistances, 14, 99).path_from(12) == [12, 4, 5, 14]
}

test "a path doesn't wander when every cell is free" {
  expect Survey(List.filled(27, Resistance(0)), 21, 1).path_from(18) == [18, 19, 20, 21]
}

test "a path doesn't wrap round the edge" { expect Survey(even_ash(), 8, 99).cost_from(0) == 9 }
