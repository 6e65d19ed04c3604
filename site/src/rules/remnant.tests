expect Remnant { grade: :hard, number: 42 }.title() == "Hard remnant 42"

test "only a whole number from 1 to 999 is read" {
  expect ["1", "999", " 42 ", "007"].filter_map(read_number) == [1, 999, 42, 7]
  for typed in ["0", "1000", "2.5", "abc", "", "-3", "1e2", "4 2", "99999999999999999999"] {
    expect read_number(typed) is none
  }
}

test "a remnant has just one name" {
  expect Remnant.named("medium-999") == Remnant { grade: :medium, number: 999 }
  for name in ["hard-0", "hard-1000", "silk-3", "hard", "hard-", "", "hard-042", "hard-4-2"] {
    expect Remnant.named(name) is none
  }
}
