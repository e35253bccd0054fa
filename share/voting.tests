fn of_1000(remaining: material.Mass, amount: Amount, tally: Tally) -> Standing {
  Standing { stock: Stock { original: 1_000, remaining }, amount, tally }
}

test "leaving exactly half takes a majority, and a hair less takes everyone" {
  five = Tally { curators: 5 }
  expect of_1000(1_000, 500, five).votes_needed() == 3
  expect of_1000(1_000, 500.01, five).votes_needed() == 5
}

test "half is measured against the original, and not against what remains" {
  expect of_1000(600, 101, Tally { curators: 5 }).bar() == :unanimity
}

test "a tie isn't a majority" {
  expect of_1000(1_000, 1, Tally { curators: 4, approving: 2, withholding: 1 }).prospect()
    is :undecided
  expect of_1000(1_000, 1, Tally { curators: 4, approving: 2, withholding: 2 }).prospect()
    is :blocked
  expect of_1000(1_000, 1, Tally { curators: 4, approving: 3, withholding: 1 }).prospect()
    is :passes
}

test "the last of a specimen can be given, and no more" {
  everyone = Tally { curators: 3, approving: 3 }
  expect of_1000(40, 40, everyone).prospect() is :passes
  expect of_1000(40, 40.01, everyone).prospect() is :too_little_left
}

test "an empty committee approves nothing" {
  expect of_1000(1_000, 1, Tally { curators: 0 }).prospect() is :no_curators
  expect of_1000(1_000, 900, Tally { curators: 0 }).prospect() is :no_curators
}
