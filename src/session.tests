import ./cast { Person }
import ./dice { Seed }
import ./helpers { one_line, played, reply }
import ./plan
import ./umbrella { Tilt }

// Something that a player might type.
type Input = wait(Pause) | lend(Person) | persuade(Person) | chalk(Tilt) | ask(Query)
type Pause = Int where 1 <= it <= 40
type Query = look | people | collisions | why | help
type Inputs = List<Input> where it.size <= 20

table typed(input: Input) -> Text {
  :wait(weeks)      => "next {weeks}"
  :lend(person)     => "lend {person.name}"
  :persuade(person) => "persuade {person.name}"
  :chalk(tilt)      => "chalk {tilt.name}"
  :ask(question)    => "{question.name}"
}

test "questions change nothing, and every answer fits the terminal" (seed: Seed, inputs: Inputs) {
  var curious = Tries.new(seed, 2), incurious = Tries.new(seed, 2)
  for input in inputs {
    expect reply(edit curious, typed(input)).lines().all(line => line.size <= 80)
    if input is not :ask(_) { _ = reply(edit incurious, typed(input)) }
  }

  expect curious == incurious
}

test "replaying the moves that were made gives the same game" (seed: Seed, inputs: Inputs) {
  var tries = Tries.new(seed, 2)
  for input in inputs { _ = reply(edit tries, typed(input)) }
  expect plan.replay(seed, 2, tries.moves) == tries.game
}

test "a question about something that hasn't happened gets a plain answer" {
  var tries = Tries.new(1, 1)
  expect reply(edit tries, each("why", "collisions")) == "Nobody has collided yet."
  expect reply(edit tries, "why 1") == "There's no encounter #1. Type \"collisions\" for some."
  expect one_line(reply(edit tries, "who olga")).ends_with("isn't one of the regulars just now.")
}

test "a mistake or a refused order is explained, and the other orders on its line go ahead" {
  var tries = Tries.new(1, 1)
  expect reply(edit tries, "lend ada nobody") == "Name a regular. Type \"people\" to see them all."
  expect tries == Tries.new(1, 1)
  expect reply(edit tries, "lend olga ada bram cleo") == """
    Olga isn't one of the regulars just now.
    Ada borrows a narrow umbrella for 2 weeks. That leaves 1 coin.
    Bram borrows a narrow umbrella for 2 weeks. That leaves 0 coins.
    That costs 1 coin, which is more than you have.
    """
}

test "after the term, time stands still but questions are answered" {
  var tries = Tries.new(1, 1)
  for _ in 0..2 { _ = reply(edit tries, "next 99") }
  expect reply(edit tries, "next").starts_with("There are no weeks left.")
  expect reply(edit tries, "look").contains("The warden's report for year 1")
  expect reply(edit tries, "why").contains("Both were soaked.")
}

test "every encounter can be asked about, from the first to the last" {
  var tries = played(1, 2, ["next 4"])
  last = tries.game.alley.history.encounters.size
  for number in [1, last] {
    expect reply(edit tries, "why {number}").starts_with("#{number}, on the")
  }

  for number in [-1, 0, last + 1, Int.min_value(), Int.max_value()] {
    expect reply(edit tries, "why {number}").starts_with("There's no encounter #{number}.")
  }
}

test "the latest collision is told as it would be by number, with its year once that has passed" {
  var tries = played(1, 2, ["next 40", "next 4", "next"])
  last = tries.game.alley.history.encounters.find_last_where(met => not met.is_dry)
    else panic("it rained")
  expect reply(edit tries, "why") == reply(edit tries, "why {last + 1}")
  expect reply(edit tries, "why").lines()[0].contains(" of year 1,")
}

test "waiting shows each week's diary and then the outlook, or the report once the year is over" {
  var tries = Tries.new(1, 2)
  weeks = reply(edit tries, "next 3").lines().filter(line => line.contains(" of March, year 1"))
  expect weeks.map(line => line.first_bytes(6)) == ["Week 1", "Week 2", "Week 3", "== Wee"]

  _ = reply(edit tries, "next 40")
  expect tries.game.week.number == 32
  expect reply(edit tries, "next 40").contains("The warden's report for year 1")
}

test "a stray comma is a mistake, and doesn't let a week pass" {
  var tries = Tries.new(1, 1)
  expect reply(edit tries, ",").starts_with("I didn't follow that.")
  expect tries == Tries.new(1, 1)
}

// Every command has a word or is "?", so no other line may cost a coin or a week.
test "of the lines with no letter in them, only a blank one changes the game" {
  keys = List.filled_by(128, code => u8(code)).filter(key => not key.is_letter())
  fresh = Tries.new(1, 1)
  var tries = copy fresh, changing = List<Text>(), blank = List<Text>()
  for first in keys {
    for second in keys {
      for line in ["{Char(first)}{Char(second)}", "{Char(first)} {Char(second)}"] {
        _ = reply(edit tries, line)
        if line.is_blank() { blank.push(line) }
        if tries != fresh {
          changing.push(line)
          tries = copy fresh
        }
      }
    }
  }

  expect changing.filter(line => not line.is_blank()) == []
  expect changing == blank
}

test "the help lists every command" {
  var tries = Tries.new(3, 1)
  expect reply(edit tries, each("help", "?")) == """
    You get 2 coins a week, and your purse holds 6.
      lend NAME...      1 coin   A narrow umbrella for 2 weeks. It fits past anyone,
                                 but a pass that needed it teaches nobody.
      persuade NAME...  2 coins  A confident regular takes the early train for 4
                                 weeks, and may spread a habit there, or catch one.
      chalk TILT        3 coins  left, right, lift or duck, on the wall for a week.
                                 Only the soaked and shaken read it.
    These are free:
      next [WEEKS]      let a week pass, or several (Enter does one)
      why [NUMBER]      a collision, and who picked up its habits from whom
      collisions        the latest week's collisions, with their numbers
      who NAME          one regular, and the story of their habit
      people            everyone's habit and confidence
      look              the crowds and the forecast again
      back [WEEKS]      go back a week, or several, in a new try (0 takes back
                        just this week's orders)
      try NUMBER        take up another try, just as you left it
      follow NUMBER     play on with another try's orders, at their usual prices,
                        as far as it got or to the year's report
      tries             every try, and where it stands
      compare NUMBER    this try beside another, over the weeks both have played
      quit
    A dry pass adds confidence, and a soaking costs some. Someone with none left
    copies whoever soaked them, if that person is confident, or else someone who
    passed dry. Dry weeks drain confidence, until people go back to their old ways.
    """
}

test "each mistake and refusal has its own answer" {
  var tries = Tries.new(3, 1)
  expect reply(edit tries, "dance") == `I didn't follow that. Type "help" for what a warden can do.`
  expect reply(edit tries, ",") == `I didn't follow that. Type "help" for what a warden can do.`
  expect reply(edit tries, "next 0") == `Say how many weeks, as in "next 4".`
  expect reply(edit tries, "next 1 2")
    == `I didn't follow that. Type "help" for what a warden can do.`
  expect reply(edit tries, "chalk") == `Chalk one of left, right, lift or duck, as in "chalk left".`
  expect reply(edit tries, "chalk up")
    == `Chalk one of left, right, lift or duck, as in "chalk left".`
  expect reply(edit tries, "lend") == `Name a regular. Type "people" to see them all.`
  expect reply(edit tries, "lend ada nobody") == `Name a regular. Type "people" to see them all.`
  expect reply(edit tries, "why not")
    == `Ask about a number or a name, as in "why 12" or "who ada".`
  expect reply(edit tries, "why 0") == `There's no encounter #0. Type "collisions" for some.`
  expect reply(edit tries, "who olga") == """
    Olga, the ferry pilot, is 176 cm tall and stubborn, but isn't one of the
    regulars just now.
    """
  expect reply(edit tries, "persuade olga ada wilf") == """
    Olga isn't one of the regulars just now.
    Ada already takes the early train.
    Wilf isn't confident enough to face a different crowd.
    """
  expect reply(edit tries, "lend olga ada ada bram cleo") == """
    Olga isn't one of the regulars just now.
    Ada borrows a narrow umbrella for 2 weeks. That leaves 1 coin.
    Ada already has a narrow umbrella.
    Bram borrows a narrow umbrella for 2 weeks. That leaves 0 coins.
    That costs 1 coin, which is more than you have.
    """
  expect reply(edit tries, "look") == """

    == Week 1 of March, year 1: 32 weeks to the big rains ========================
    Early     LllRRrrrrrrrrrUuuDdd  mostly tilting right (11 of 20)
    Late      LLLlllllllllllRrUuud  mostly tilting left (14 of 20)
    Forecast  Wet, they say. The railway warns of delays.
    Lent to   Ada and Bram
    Purse     0 of 6 coins. lend NAME (1), persuade NAME (2), chalk TILT (3), next
    """
}
