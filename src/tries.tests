import ./helpers { check_arrival, played, reply }

test "going back from the last report reopens the term" {
  var tries = played(1, 1, ["next 40", "next 4"])
  check_arrival(
    edit tries,
    "back 12",
    "You go back to week 1 of September, year 1. This is try 2, and try 1 is kept.",
  )
  expect tries.game == played(1, 1, ["next 24"]).game
}

test "no try begins unless a week or an accepted order is undone" {
  var tries = played(11, 1, ["chalk left"])
  expect reply(edit tries, each("back", "back 0", "back 5")) == "There's nothing to take back."
  expect reply(edit tries, "back -1") == "Say how many weeks, as in \"back 4\"."
  expect tries == Tries.new(11, 1)
}

test "too many weeks lead to the term's first, even from within it" {
  var tries = played(11, 1, [each("next 3", "lend ada bram")])
  check_arrival(
    edit tries,
    "back {each(4, Int.max_value())}",
    "You go back to week 1 of March, year 1. This is try 2, and try 1 is kept.",
  )
  expect tries.game == Game.new(11, 1)
}

test "winter counts for no week" {
  var tries = played(8, 2, ["next 40"])
  for line in ["next 4", ""] {
    _ = reply(edit tries, line)
    expect reply(edit tries, "back 0") == "There's nothing to take back."
  }

  _ = reply(edit tries, "lend ada")
  check_arrival(
    edit tries,
    "back 0",
    "You go back to week 1 of March, year 2. This is try 2, and try 1 is kept.",
  )
  check_arrival(
    edit tries,
    "back",
    "You go back to week 4 of November, year 1. This is try 3, and try 2 is kept.",
  )
  expect tries.game == played(8, 2, ["next 40", "next 3"]).game
}

test "an encounter that was undone can't be asked about until it happens again" {
  var tries = played(11, 1, ["next 3"])
  story = reply(edit tries, "why 147")
  expect story.starts_with("#147, on the evening of Mon 15 March")
  _ = reply(edit tries, "back")
  expect reply(edit tries, "why 147").starts_with("There's no encounter #147.")
  _ = reply(edit tries, "")
  expect reply(edit tries, "why 147") == story
}

test "only another try that exists can be named" {
  var tries = played(11, 1, ["", "back"])
  number = each("", "0", "-1", "2", "3", "one", "1 1", "99999999999999999999")
  expect reply(edit tries, "{each("try", "compare", "follow")} {number}")
    == "Name another try. Type \"tries\" to see them."
  expect tries == played(11, 1, ["", "back"])
}

test "a try is taken up with the orders of the week that it was left in" {
  var tries = played(11, 1, ["chalk left", "lend ada bram", "BACK 0"])
  expect reply(edit tries, "tries") == """
      Try 1: week 1 of March, year 1; 2 orders, 0 collisions
    * Try 2: week 1 of March, year 1; 0 orders, 0 collisions
    """
  check_arrival(edit tries, "try 1", "You take up try 1 again.")
  expect reply(edit tries, "look").contains("Lent to   Ada and Bram")
  expect reply(edit tries, "lend cleo") == "That costs 1 coin, which is more than you have."
}

test "playing on extends a try, and a new one has the next unused number" {
  var tries = played(11, 1, ["next 3", "back", "back 99", "try 2", "", "try 1", "back 2"])
  expect reply(edit tries, "tries") == """
      Try 1: week 4 of March, year 1; 0 orders, 40 collisions
      Try 2: week 4 of March, year 1; 0 orders, 40 collisions
      Try 3: week 1 of March, year 1; 0 orders, 0 collisions
    * Try 4: week 2 of March, year 1; 0 orders, 28 collisions
    """
}

test "a try stays on its own side of winter" {
  var tries =
    played(8, 2, ["next 40", "next 4", "", "lend ada", "back 0", "back", "", "try 2", "try 3"])
  expect reply(edit tries, "tries") == """
      Try 1: week 1 of March, year 2; 1 order, 336 collisions
      Try 2: week 1 of March, year 2; 0 orders, 336 collisions
    * Try 3: the report for year 1; 0 orders, 336 collisions
    """
  expect reply(edit tries, "lend ada") == "There's nothing to tend until the alley fills again."
  expect reply(edit tries, "").contains("Winter, and then spring")
}

test "a year's score is compared once both tries have finished it" {
  term: List<Str> = ["next 40", "next 4", "", "next 40", "next 3"]
  var tries = played(1, 2, term + ["", "back 48", "chalk left"] + term)
  expect reply(edit tries, "compare 1") == """
    Tries 2 and 1 have both played 71 weeks.
    Try 2: 235 collisions; scores 100%
      Week 1 of September, year 1: chalk left
    Try 1: 544 collisions; scores 70%
      Week 1 of September, year 1: nothing
    With no warden: 544 collisions; scores 70%
    """

  for line in ["", "try 1", ""] { _ = reply(edit tries, line) }
  expect reply(edit tries, "compare 2") == """
    Tries 1 and 2 have both played 72 weeks.
    Try 1: 554 collisions; scores 70%, 64%
      Week 1 of September, year 1: nothing
    Try 2: 235 collisions; scores 100%, 100%
      Week 1 of September, year 1: chalk left
    With no warden: 554 collisions; scores 70%, 64%
    """
}

test "orders in a week that isn't finished aren't compared" {
  var tries = played(11, 1, ["lend ada bram", "back 0"])
  expect reply(edit tries, "compare 1") == """
    Tries 2 and 1 have both played 0 weeks.
    Try 2: 0 collisions
    Try 1: 0 collisions
    With no warden: 0 collisions
    """
}

test "a comparison stops where the shorter try does, whichever is the present one" {
  var tries = played(11, 1, ["", "chalk left", "next 2", "back 2"])
  expect reply(edit tries, "compare 1") == """
    Tries 2 and 1 have both played 1 week.
    Try 2: 28 collisions
    Try 1: 28 collisions
    With no warden: 28 collisions
    """

  _ = reply(edit tries, "try 1")
  expect reply(edit tries, "compare 2") == """
    Tries 1 and 2 have both played 1 week.
    Try 1: 28 collisions
    Try 2: 28 collisions
    With no warden: 28 collisions
    """
}

test "inherited orders are counted, but aren't a difference" {
  var tries =
    played(11, 1, ["next 3", "lend ada", "persuade vera", "", "chalk left", "next 2", "back 2", ""])
  expect reply(edit tries, "tries") == """
      Try 1: week 3 of April, year 1; 3 orders, 45 collisions
    * Try 2: week 2 of April, year 1; 2 orders, 45 collisions
    """
  expect reply(edit tries, "compare 1") == """
    Tries 2 and 1 have both played 5 weeks.
    Try 2: 45 collisions
      Week 1 of April, year 1: nothing
    Try 1: 45 collisions
      Week 1 of April, year 1: chalk left
    With no warden: 40 collisions
    """
}

test "another sequence is a difference, a refused order isn't shown, and long lines wrap" {
  var tries =
    played(11, 1, ["next 2", "lend ada bram cleo dev edith femi greta", "next 2", "chalk left", ""])
  for line in ["back 3", "lend bram ada cleo dev edith femi", "next 2", "lend hugo"] {
    _ = reply(edit tries, line)
  }

  expect reply(edit tries, "compare 1") == """
    Tries 2 and 1 have both played 4 weeks.
    Try 2: 40 collisions
      Week 3 of March, year 1: lend Bram, lend Ada, lend Cleo, lend Dev, lend
      Edith, lend Femi
    Try 1: 40 collisions
      Week 3 of March, year 1: lend Ada, lend Bram, lend Cleo, lend Dev, lend
      Edith, lend Femi
    With no warden: 40 collisions
    """
}

test "the help has the commands for tries" {
  var tries = Tries.new(1, 1)
  expect reply(edit tries, "help")
    .contains("\n  {each("back", "try", "tries", "compare", "follow")} ")
}
