import ./helpers { check_arrival, played, reply }

test "going back from the last report reopens the term" {
  var tries = played(1, 1, ["next 40", "next 4"])
  check_arrival(
    edit tries,
    "back 12",
    "You go back to week 1 of September, year 1. This is try 2, and try 1 is kept.",
  )
  expect tries.game == played(1, 1, ["next 24"]).game
}

test "no try begins unless a week or an accepted order is undone" {
  var tries = played(11, 1, ["chalk left"])
  expect reply(edit tries, each("back", "back 0", "back 5")) == "There's nothing to take back."
  expect reply(edit tries, "back -1") == "Say how many weeks, as in \"back 4\"."
  expect tries == Tries.new(11, 1)
}

test "too many weeks lead to the term's first, even from within it" {
  var tries = played(11, 1, [each("next 3", "lend ada bram")])
  check_arrival(
    edit tries,
    "back {each(4, Int.max_value())}",
    "You go back to week 1 of March, year 1. This is try 2, and try 1 is kept.",
  )
  expect tries.game == Game.new(11, 1)
}

test "winter counts for no week" {
  var tries = played(8, 2, ["next 40"])
  for line in ["next 4", ""] {
    _ = reply(edit tries, line)
    expect reply(edit tries, "back 0") == "There's nothing to take back."
  }

  _ = reply(edit tries, "lend ada")
  check_arrival(
    edit tries,
    "back 0",
    "You go back to week 1 of March, year 2. This is try 2, and try 1 is kept.",
  )
  check_arrival(
    edit tries,
    "back",
    "You go back to week 4 of November, year 1. This is try 3, and try 2 is kept.",
  )
  expect tries.game == played(8, 2, ["next 40", "next 3"]).game
}

test "an encounter that was undone can't be asked about until it happens again" {
  var tries = played(11, 1, ["next 3"])
  story = reply(edit tries, "why 147")
  expect story.starts_with("#147, on the evening of Mon 15 March")
  _ = reply(edit tries, "back")
  expect reply(edit tries, "why 147").starts_with("There's no encounter #147.")
  _ = reply(edit tries, "")
  expect reply(edit tries, "why 147") == story
}

test "only another try that exists can be named" {
  var tries = played(11, 1, ["", "back"])
  number = each("", "0", "-1", "2", "3", "one", "1 1", "99999999999999999999")
  expect reply(edit tries, "{each("try", "compare", "follow")} {number}")
    == "Name another try. Type \"tries\" to see them."
  expect tries == played(11, 1, ["", "back"])
}

test "a try is taken up with the orders of the week that it was left in" {
  var tries = played(11, 1, ["chalk left", "lend ada bram", "BACK 0"])
  expect reply(edit tries, "tries") == """
      Try 1: week 1 of March, year 1; 2 orders, 0 collisions
    * Try 2: week 1 of March, year 1; 0 orders, 0 collisions
    """
  check_arrival(edit tries, "try 1", "You take up try 1 again.")
  expect reply(edit tries, "look").contains("Lent to   Ada and Bram")
  expect reply(edit tries, "lend cleo") == "That costs 1 coin, which is more than you have."
}

test "playing on extends a try, and a new one has the next unused number" {
  var tries = played(11, 1, ["next 3", "back", "back 99", "try 2", "", "try 1", "back 2"])
  expect reply(edit tries, "tries") == """
      Try 1: week 4 of March, year 1; 0 orders, 40 collisions
      Try 2: week 4 of March, year 1; 0 orders, 40 collisions
      Try 3: week 1 of March, year 1; 0 orders, 0 collisions
    * Try 4: week 2 of March, year 1; 0 orders, 28 collisions
    """
}

test "a try stays on its own side of winter" {
  var tries =
    played(8, 2, ["next 40", "next 4", "", "lend ada", "back 0", "back", "", "try 2", "try 3"])
  expect reply(edit tries, "tries") == """
      Try 1: week 1 of March, year 2; 1 order, 336 collisions
      Try 2: week 1 of March, year 2; 0 orders, 336 collisions
    * Try 3: the report for year 1; 0 orders, 336 collisions
    """
  expect reply(edit tries, "lend ada") == "There's nothing to tend until the alley fills again."
  expect reply(edit tries, "").contains("Winter, and then spring")
}
