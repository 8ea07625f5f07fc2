import ./dice { Seed }
import ./session

fn reply(edit tries: Tries, line: Str) -> Text {
  (session.answer(edit tries, line) else panic("the test didn't quit")).lines.join("\n")
}

fn played(seed: Seed, years: Year, lines: [Str]) -> Tries {
  var tries = Tries.new(seed, years)
  for line in lines { _ = reply(edit tries, line) }
  tries
}

// The line's answer is this sentence, and then what `look` shows.
fn check_arrival(edit tries: Tries, line: Str, sentence: Str) {
  said = reply(edit tries, line)
  expect said == "{sentence}\n{reply(edit tries, "look")}"
}

test "going back from the last report reopens the term" {
  var tries = played(1, 1, ["next 40", "next 4"])
  check_arrival(
    edit tries,
    "back 12",
    "You go back to week 1 of September, year 1. This is try 2, and try 1 is kept.",
  )
  expect tries.game == played(1, 1, ["next 24"]).game
}

test "no try begins unless a week or an accepted order is undone" {
  var tries = played(11, 1, ["chalk left"])
  expect reply(edit tries, each("back", "back 0", "back 5")) == "There's nothing to take back."
  expect reply(edit tries, "back -1") == "Say how many weeks, as in \"back 4\"."
  expect tries == Tries.new(11, 1)
}

test "too many weeks lead to the term's first, even from within it" {
  var tries = played(11, 1, [each("next 3", "lend ada bram")])
  check_arrival(
    edit tries,
    "back {each(4, Int.max_value())}",
    "You go back to week 1 of March, year 1. This is try 2, and try 1 is kept.",
  )
  expect tries.game == Game.new(11, 1)
}

test "winter counts for no week" {
  var tries = played(8, 2, ["next 40"])
  for line in ["next 4", ""] {
    _ = reply(edit tries, line)
    expect reply(edit tries, "back 0") == "There's nothing to take back."
  }

  _ = reply(edit tries, "lend ada")
  check_arrival(
    edit tries,
    "back 0",
    "You go back to week 1 of March, year 2. This is try 2, and try 1 is kept.",
  )
  check_arrival(
    edit tries,
    "back",
    "You go back to week 4 of November, year 1. This is try 3, and try 2 is kept.",
  )
  expect tries.game == played(8, 2, ["next 40", "next 3"]).game
}

test "an encounter that was undone can't be asked about until it happens again" {
  var tries = played(11, 1, ["next 3"])
  story = reply(edit tries, "why 147")
  expect story.starts_with("#147, on the evening of Mon 15 March")
  _ = reply(edit tries, "back")
  expect reply(edit tries, "why 147").starts_with("There's no encounter #147.")
  _ = reply(edit tries, "")
  expect reply(edit tries, "why 147") == story
}
