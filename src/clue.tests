import ./samples { village_after }

test "only those who could tell the target are said to have met them" {
  attempt = village_after([])
  expect [0, 1, 2, 3, 4].filter(person => met_target(attempt, person)) == [2]
}
