const first = Place.inning(:home, 0)
const second = Place.inning(:home, 1)
const line = Place.line_score(:home, :runs)
const total = Place.total(:home, :runs)

const runs: List<Check> = [
  Check { title: [:words("innings")], left: [first, second], right: [line] },
  Check { title: [:words("line score")], left: [line], right: [total] },
]

const both: List<Step> = [Step { check: 0 }, Step { check: 1 }]

const both_swapped: List<Step> = [
  Step { check: 0, is_swapped: true },
  Step { check: 1, is_swapped: true },
]

test "an argument limits a blank through another blank" {
  known: Values = Map.of_pairs([(first, 2), (total, 5)])
  expect upper_limit(runs, known, both, second) == 3
  expect lower_limit(runs, known, both_swapped, second) == 3
}

test "an argument that leaves a blank on the larger side shows nothing" {
  known: Values = Map.of_pairs([(total, 5)])
  expect upper_limit(runs, known, both, second) == 5
  expect upper_limit(runs, known, both[..1], second) is none
  expect lower_limit(runs, known, both_swapped, second) is none
}

test "only a real contradiction is refuted" {
  expect refutes(runs, Map.of_pairs([(first, 6), (total, 5)]), both)
  expect not refutes(runs, Map.of_pairs([(first, 5), (total, 5)]), both)
  expect not refutes(runs, Map.of_pairs([(first, 6)]), both)
}

test "an example has to keep the known figures, meet the checks and have nothing negative" {
  known: Values = Map.of_pairs([(total, 5)])
  expect is_solution(example(2, 3, 5), runs, known)
  expect not is_solution(example(2, 4, 6), runs, known)
  expect not is_solution(example(2, 2, 5), runs, known)
  expect not is_solution(example(6, -1, 5), runs, known)
}

fn example(in_first: Int, in_second: Int, in_all: Int) -> Values {
  Map.of_pairs([(first, in_first), (second, in_second), (line, in_all), (total, in_all)])
}
