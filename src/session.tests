import ./cast { Person }
import ./dice { Seed }
import ./helpers { one_line, played, reply }
import ./plan
import ./umbrella { Tilt }

// Something that a player might type.
type Input = wait(Pause) | lend(Person) | persuade(Person) | chalk(Tilt) | ask(Query)
type Pause = Int where 1 <= it <= 40
type Query = look | people | collisions | why | help
type Inputs = List<Input> where it.size <= 20

table typed(input: Input) -> Text {
  :wait(weeks)      => "next {weeks}"
  :lend(person)     => "lend {person.name}"
  :persuade(person) => "persuade {person.name}"
  :chalk(tilt)      => "chalk {tilt.name}"
  :ask(question)    => "{question.name}"
}

test "questions change nothing, and every answer fits the terminal" (seed: Seed, inputs: Inputs) {
  var curious = Tries.new(seed, 2), incurious = Tries.new(seed, 2)
  for input in inputs {
    expect reply(edit curious, typed(input)).lines().all(line => line.size <= 80)
    if input is not :ask(_) { _ = reply(edit incurious, typed(input)) }
  }

  expect curious == incurious
}

test "replaying the moves that were made gives the same game" (seed: Seed, inputs: Inputs) {
  var tries = Tries.new(seed, 2)
  for input in inputs { _ = reply(edit tries, typed(input)) }
  expect plan.replay(seed, 2, tries.moves) == tries.game
}

test "a question about something that hasn't happened gets a plain answer" {
  var tries = Tries.new(1, 1)
  expect reply(edit tries, each("why", "collisions")) == "Nobody has collided yet."
  expect reply(edit tries, "why 1") == "There's no encounter #1. Type \"collisions\" for some."
  expect one_line(reply(edit tries, "who olga")).ends_with("isn't one of the regulars just now.")
}

test "a mistake or a refused order is explained, and the other orders on its line go ahead" {
  var tries = Tries.new(1, 1)
  expect reply(edit tries, "lend ada nobody") == "Name a regular. Type \"people\" to see them all."
  expect tries == Tries.new(1, 1)
  expect reply(edit tries, "lend olga ada bram cleo") == """
    Olga isn't one of the regulars just now.
    Ada borrows a narrow umbrella for 2 weeks. That leaves 1 coin.
    Bram borrows a narrow umbrella for 2 weeks. That leaves 0 coins.
    That costs 1 coin, which is more than you have.
    """
}

test "after the term, time stands still but questions are answered" {
  var tries = Tries.new(1, 1)
  for _ in 0..2 { _ = reply(edit tries, "next 99") }
  expect reply(edit tries, "next").starts_with("There are no weeks left.")
  expect reply(edit tries, "look").contains("The warden's report for year 1")
  expect reply(edit tries, "why").contains("Both were soaked.")
}

test "every encounter can be asked about, from the first to the last" {
  var tries = played(1, 2, ["next 4"])
  last = tries.game.alley.history.encounters.size
  for number in [1, last] {
    expect reply(edit tries, "why {number}").starts_with("#{number}, on the")
  }

  for number in [-1, 0, last + 1, Int.min_value(), Int.max_value()] {
    expect reply(edit tries, "why {number}").starts_with("There's no encounter #{number}.")
  }
}

test "the latest collision is told as it would be by number, with its year once that has passed" {
  var tries = played(1, 2, ["next 40", "next 4", "next"])
  last = tries.game.alley.history.encounters.find_last_where(met => not met.is_dry)
    else panic("it rained")
  expect reply(edit tries, "why") == reply(edit tries, "why {last + 1}")
  expect reply(edit tries, "why").lines()[0].contains(" of year 1,")
}

test "waiting shows each week's diary and then the outlook, or the report once the year is over" {
  var tries = Tries.new(1, 2)
  weeks = reply(edit tries, "next 3").lines().filter(line => line.contains(" of March, year 1"))
  expect weeks.map(line => line.first_bytes(6)) == ["Week 1", "Week 2", "Week 3", "== Wee"]

  _ = reply(edit tries, "next 40")
  expect tries.game.week.number == 32
  expect reply(edit tries, "next 40").contains("The warden's report for year 1")
}

test "a stray comma is a mistake, and doesn't let a week pass" {
  var tries = Tries.new(1, 1)
  expect reply(edit tries, ",").starts_with("I didn't follow that.")
  expect tries == Tries.new(1, 1)
}

// Every command has a word or is "?", so no other line may cost a coin or a week.
test "of the lines with no letter in them, only a blank one changes the game" {
  keys = List.filled_by(128, code => u8(code)).filter(key => not key.is_letter())
  fresh = Tries.new(1, 1)
  var tries = copy fresh, changing = List<Text>(), blank = List<Text>()
  for first in keys {
    for second in keys {
      for line in ["{Char(first)}{Char(second)}", "{Char(first)} {Char(second)}"] {
        _ = reply(edit tries, line)
        if line.is_blank() { blank.push(line) }
        if tries != fresh {
          changing.push(line)
          tries = copy fresh
        }
      }
    }
  }

  expect changing.filter(line => not line.is_blank()) == []
  expect changing == blank
}
