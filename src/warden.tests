import ./dice { Seed }
import ./helpers { between, one_line, played, reply }
import ./history { Encounter }
import ./tries { Tries }
import ./umbrella { Stance, fit }

test "a persuaded regular is shown on the early train, wherever you look" {
  var tries = Tries.new(1, 1)
  verb = tries.game.alley.history.tilt_of(:vera).verb
  expect one_line(reply(edit tries, "persuade vera"))
    == "Vera, who {verb}, will take the early train for 4 weeks. That leaves 0 coins."
  expect one_line(reply(edit tries, "who vera")).starts_with(
    "Vera, the magistrate, is 153 cm tall and stubborn, and takes the early train. "
      + "Vera {verb}, with confidence 7 of 9. -"
  )
  expect between(reply(edit tries, "people"), "The early train", "The late train")
    .contains("Vera:7!")
  expect reply(edit tries, "look").contains("Up early  Vera")
}

test "a borrower whose habit worked is copied" {
  var tries = played(1, each(1, 2), ["lend ada", "next"])
  expect reply(edit tries, "why 27") == """
    #27, on the morning of Wed 3 March, in the early crowd: Ada (158 cm, tilting
    left, narrow umbrella) met Femi (182 cm, tilting left). Side by side they
    needed 160 cm, and the alley has 185. They passed dry.

    Why Ada was tilting left:
      - Ada was tilting left before you came.

    Why Femi was tilting left:
      - Femi was tilting left before you came.
    """
  expect reply(edit tries, "who sam") == """
    Sam, the night porter, is 172 cm tall and steady, and takes the early train.
    Sam tilts left, with confidence 2 of 9, but would go back to lifting in a
    drought.
      - Sam was soaked by Priya on Wed 3 March (#25), and copied Ada, who passed
        Femi dry (#27).
      - Ada was tilting left before you came.
    """
}

fn needed_a_loan(met: Encounter) -> Bool {
  stances = [met.first, met.second].map(it => Stance { ..it.stance, umbrella: :ordinary })
  met.is_dry and not fit(stances[0], stances[1])
}

// The model in rules.tests follows what such a pass does to confidence.
test "a loan does what the help says" (seed: Seed) {
  var tries = Tries.new(seed, 1)
  expect one_line(between(reply(edit tries, "help"), "1 coin ", "persuade"))
    == "A narrow umbrella for 2 weeks. It fits past anyone, but a pass that needed it teaches nobody."

  for week in 0..36 {
    _ = reply(edit tries, "lend {Person.all[week].name} {Person.all[39 - week].name}")
    _ = reply(edit tries, "next")
  }

  history = tries.game.alley.history
  for met in history.encounters {
    if [met.first, met.second].any(it => it.stance.umbrella == :narrow) { expect met.is_dry }
  }

  for habit in history.habits {
    if habit.source is :copied(_, example) {
      expect not needed_a_loan(history.encounters[example.encounter])
    }
  }
}

test "an order that winter will cut short is announced for the weeks that it has" {
  var tries = Tries.new(2, 1), answers = List<Text>()
  _ = reply(edit tries, "next 40")
  weeks: List<List<Str>> = [
    ["persuade vera"],
    ["persuade cyril"],
    ["lend ada", "persuade hana"],
    ["lend bram", "persuade alf"],
  ]
  for orders in weeks {
    for order in orders { answers.push(one_line(reply(edit tries, order))) }
    _ = reply(edit tries, "")
  }

  expect answers == [
    "Vera, who tilts right, will take the early train for 4 weeks. That leaves 4 coins.",
    "Cyril, who tilts right, will take the early train for 3 weeks, until winter. That leaves 4 coins.",
    "Ada borrows a narrow umbrella for 2 weeks. That leaves 5 coins.",
    "Hana, who tilts right, will take the early train for 2 weeks, until winter. That leaves 3 coins.",
    "Bram borrows a narrow umbrella for 1 week, until winter. That leaves 4 coins.",
    "Alf, who tilts right, will take the early train for 1 week, until winter. That leaves 2 coins.",
  ]

  expect one_line(reply(edit tries, "look"))
    .contains("it would have been 64%. They found their custom in the end")
}

// Gives an order in a copy of the game, and counts the weeks whose outlook lists it under `label`.
fn check_weeks_told(tries: Tries, order: Str, label: Str, full_weeks: Int) {
  var trial = copy tries, weeks = 0
  told = between(one_line(reply(edit trial, order)), " for ", ". That leaves")
  while trial.game.stage == :tending and reply(edit trial, "look").contains(label) {
    weeks += 1
    _ = reply(edit trial, "next")
    if trial.game.stage == :year_end { _ = reply(edit trial, "next") }
  }

  ending = if weeks < full_weeks { ", until winter" } else { "" }
  expect told == weeks.with_noun("week", "weeks") + ending
}

test "in any week of a term, a loan or a promise lasts for the weeks that you're told" (
  seed: Seed,
) {
  var tries = Tries.new(seed, 2)
  while tries.game.stage != :retired {
    if tries.game.stage == :year_end { _ = reply(edit tries, "next") }
    borrower = tries.game.alley.regulars[tries.game.week.number].person
    check_weeks_told(tries, "lend {borrower.name}", "Lent to", full_weeks: 2)
    if tries.game.alley.regulars.first_where(it => it.train == :late and it.is_confident())
        is some(it) {
      check_weeks_told(tries, "persuade {it.person.name}", "Up early", full_weeks: 4)
    }

    _ = reply(edit tries, "next")
  }
}

test "all three orders show in the outlook and in the list of people" {
  var tries = played(11, 1, ["n 3"])
  expect reply(edit tries, "persuade vera") == """
    Vera, who tilts left, will take the early train for 4 weeks. That leaves 4
    coins.
    """
  expect reply(edit tries, "lend jonah")
    == "Jonah borrows a narrow umbrella for 2 weeks. That leaves 3 coins."
  expect reply(edit tries, "chalk left")
    == "You chalk LEFT on the wall. It'll last the week. That leaves 0 coins."
  expect reply(edit tries, "look") == """

    == Week 4 of March, year 1: 29 weeks to the big rains ========================
    Early     LRRRRRRRRRRRRRRRRRrrr  settled on tilting right (20 of 21)
    Late      LLLLLLLLLLLLLLlllll    settled on tilting left (19 of 19)
    Forecast  Rain upon rain, they say.
    Wall      LEFT
    Lent to   Jonah
    Up early  Vera
    Purse     0 of 6 coins. lend NAME (1), persuade NAME (2), chalk TILT (3), next
    """
  expect reply(edit tries, "who") == """
    The early train, with each one's confidence out of 9:
      left   Vera:9!
      right  Bram:9 Edith:9! Femi:9 Greta:9 Hugo:8 Ines:8 Otto:8 Rosa:8 Sam:8
             Cleo:7 Dev:7 Kit:7 Milo:7 Ada:6! Lena:6 Nadia:6! Priya:6 Quinn:5
             Tilda:5! Jonah:2!
    The late train, with each one's confidence out of 9:
      left   Zora:9! Cyril:9! Emil:9 Hana:9 Lars:9 Xenia:8 Alf:8 Fern:8 Gus:8
             Kofi:8 Umar:6 Bea:6 Dot:6 Ned:6 Wilf:5 Yusuf:5 Ivo:5! June:5 Mei:5!
    People are confident from 6 up. The stubborn have a "!".
    """
  expect reply(edit tries, "") == """

    Week 4 of March, year 1.
      Mon  showers   1 collision in 19 passings
      Tue  downpour  1 collision in 38 passings
      Wed  downpour  2 collisions in 38 passings
      Thu  downpour  1 collision in 38 passings
      Fri  downpour  all 38 passings dry
      Took to tilting right: Vera.
      Ask why: #282 Thu evening: Vera (left) met Kit (right)

    == Week 1 of April, year 1: 28 weeks to the big rains ========================
    Early     RRRRRRRRRRRRRRRRRRRRr  settled on tilting right (21 of 21)
    Late      LLLLLLLLLLLLLLLLLLL    settled on tilting left (19 of 19)
    Forecast  Wet, they say.
    Lent to   Jonah
    Up early  Vera
    Purse     2 of 6 coins. lend NAME (1), persuade NAME (2), chalk TILT (3), next
    """
}
