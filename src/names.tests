fn longest(list: Str) -> Int {
  list.words().map(word => word.size).max() else panic("it has words")
}

// memorial.tests checks that this name fits.
test "no name is longer than Charlotte Nettlefield" {
  sex = each(Sex.all)
  for born in lives.first_year..=lives.last_year {
    expect longest(given_names(sex, born)) <= "Charlotte".size
  }

  expect longest(rare_names(sex)) <= "Charlotte".size
  expect longest(surname_starts) + longest(surname_ends) <= "Nettlefield".size
}
