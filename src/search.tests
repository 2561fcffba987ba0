test "a dear first step can be the start of the cheapest path" {
  expect cheapest_path([[[1, 5]]]) == [0]
  expect cheapest_path([[[1, 5]], [[9, 8], [7, 1]]]) == [1, 1]
}

test "a tie goes to the earlier choice" {
  expect cheapest_path([[[2, 2]], [[3, 3, 3], [3, 3, 3]]]) == [0, 0]
}

test "an empty row has an empty path" { expect cheapest_path([]).is_empty() }
