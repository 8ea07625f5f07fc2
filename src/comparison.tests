import ./helpers { played, reply }

test "a year's score is compared once both tries have finished it" {
  term: List<Str> = ["next 40", "next 4", "", "next 40", "next 3"]
  var tries = played(1, 2, term + ["", "back 48", "chalk left"] + term)
  expect reply(edit tries, "compare 1") == """
    Tries 2 and 1 have both played 71 weeks.
    Try 2: 235 collisions; scores 100%
      Week 1 of September, year 1: chalk left
    Try 1: 544 collisions; scores 70%
      Week 1 of September, year 1: nothing
    With no warden: 544 collisions; scores 70%
    """

  for line in ["", "try 1", ""] { _ = reply(edit tries, line) }
  expect reply(edit tries, "compare 2") == """
    Tries 1 and 2 have both played 72 weeks.
    Try 1: 554 collisions; scores 70%, 64%
      Week 1 of September, year 1: nothing
    Try 2: 235 collisions; scores 100%, 100%
      Week 1 of September, year 1: chalk left
    With no warden: 554 collisions; scores 70%, 64%
    """
}

test "orders in a week that isn't finished aren't compared" {
  var tries = played(11, 1, ["lend ada bram", "back 0"])
  expect reply(edit tries, "compare 1") == """
    Tries 2 and 1 have both played 0 weeks.
    Try 2: 0 collisions
    Try 1: 0 collisions
    With no warden: 0 collisions
    """
}

test "a comparison stops where the shorter try does, whichever is the present one" {
  var tries = played(11, 1, ["", "chalk left", "next 2", "back 2"])
  expect reply(edit tries, "compare 1") == """
    Tries 2 and 1 have both played 1 week.
    Try 2: 28 collisions
    Try 1: 28 collisions
    With no warden: 28 collisions
    """

  _ = reply(edit tries, "try 1")
  expect reply(edit tries, "compare 2") == """
    Tries 1 and 2 have both played 1 week.
    Try 1: 28 collisions
    Try 2: 28 collisions
    With no warden: 28 collisions
    """
}

test "inherited orders are counted, but aren't a difference" {
  var tries =
    played(11, 1, ["next 3", "lend ada", "persuade vera", "", "chalk left", "next 2", "back 2", ""])
  expect reply(edit tries, "tries") == """
      Try 1: week 3 of April, year 1; 3 orders, 45 collisions
    * Try 2: week 2 of April, year 1; 2 orders, 45 collisions
    """
  expect reply(edit tries, "compare 1") == """
    Tries 2 and 1 have both played 5 weeks.
    Try 2: 45 collisions
      Week 1 of April, year 1: nothing
    Try 1: 45 collisions
      Week 1 of April, year 1: chalk left
    With no warden: 40 collisions
    """
}

test "another sequence is a difference, a refused order isn't shown, and long lines wrap" {
  var tries =
    played(11, 1, ["next 2", "lend ada bram cleo dev edith femi greta", "next 2", "chalk left", ""])
  for line in ["back 3", "lend bram ada cleo dev edith femi", "next 2", "lend hugo"] {
    _ = reply(edit tries, line)
  }

  expect reply(edit tries, "compare 1") == """
    Tries 2 and 1 have both played 4 weeks.
    Try 2: 40 collisions
      Week 3 of March, year 1: lend Bram, lend Ada, lend Cleo, lend Dev, lend
      Edith, lend Femi
    Try 1: 40 collisions
      Week 3 of March, year 1: lend Ada, lend Bram, lend Cleo, lend Dev, lend
      Edith, lend Femi
    With no warden: 40 collisions
    """
}
