import ./cast { Person }
import ./dice { Seed }
import ./helpers { between, one_line, played, reply }
import ./history { Encounter, History }
import ./plan
import ./umbrella { Stance, Tilt, fit }

// Something that a player might type.
type Input = wait(Pause) | lend(Person) | persuade(Person) | chalk(Tilt) | ask(Query)
type Pause = Int where 1 <= it <= 40
type Query = look | people | collisions | why | help
type Inputs = List<Input> where it.size <= 20

table typed(input: Input) -> Text {
  :wait(weeks)      => "next {weeks}"
  :lend(person)     => "lend {person.name}"
  :persuade(person) => "persuade {person.name}"
  :chalk(tilt)      => "chalk {tilt.name}"
  :ask(question)    => "{question.name}"
}

test "questions change nothing, and every answer fits the terminal" (seed: Seed, inputs: Inputs) {
  var curious = Tries.new(seed, 2), incurious = Tries.new(seed, 2)
  for input in inputs {
    expect reply(edit curious, typed(input)).lines().all(line => line.size <= 80)
    if input is not :ask(_) { _ = reply(edit incurious, typed(input)) }
  }

  expect curious == incurious
}

test "replaying the moves that were made gives the same game" (seed: Seed, inputs: Inputs) {
  var tries = Tries.new(seed, 2)
  for input in inputs { _ = reply(edit tries, typed(input)) }
  expect plan.replay(seed, 2, tries.moves) == tries.game
}

test "a question about something that hasn't happened gets a plain answer" {
  var tries = Tries.new(1, 1)
  expect reply(edit tries, each("why", "collisions")) == "Nobody has collided yet."
  expect reply(edit tries, "why 1") == "There's no encounter #1. Type \"collisions\" for some."
  expect one_line(reply(edit tries, "who olga")).ends_with("isn't one of the regulars just now.")
}

// Checks a step of a story by asking about the encounters that it cites, as a player could.
// Returns who the story goes on with.
fn check_step(edit tries: Tries, step: Str, doing: Str) -> Text {
  learner = step.cut(' ').0
  if not step.contains("was soaked by") { return learner }

  soaking = one_line(reply(edit tries, "why {between(step, "(#", ")")}")).cut_text(" Why ").0
  expect soaking.ends_with("Both were soaked.") and soaking.contains(between(step, " on ", " (#"))
  expect soaking.contains(" {learner} (")
    and soaking.contains(" {between(step, "soaked by ", " ")} (")
  if step.contains("chalk") { return learner }

  teacher = between(step, "copied ", ",").trim_suffix(".")
  var example = "{soaking}"
  if step.contains("who passed") {
    example = one_line(reply(edit tries, "why {between(step, "dry (#", ")")}")).cut_text(" Why ").0
    expect example.ends_with("They passed dry.")
      and example.contains(" {between(step, "passed ", " ")} (")
  }

  expect between(example, " {teacher} (", ")").contains(doing)
  teacher
}

test "every step of a story is borne out by asking about it" (seed: Seed, tilt: Tilt) {
  var tries = Tries.new(seed, 2)
  for line in ["next 2", "chalk {tilt.name}", "next 40", "next 4", "next", "next 6"] {
    _ = reply(edit tries, line)
  }

  for regular in copy tries.game.alley.regulars {
    doing = "{tries.game.alley.history.tilt_of(regular.person).doing}"
    steps = reply(edit tries, "who {regular.person.name}")
      .split_text("\n  - ")
      .map(step => one_line(step))
    var subject = regular.person.title()
    for step in steps[1..] {
      expect step.starts_with("{subject} ")
      subject = check_step(edit tries, step, doing)
    }

    expect ["before you came", "another town", "your chalk"].any(
      origin => steps[steps.size - 1].contains(origin)
    )
  }
}

test "a mistake or a refused order is explained, and the other orders on its line go ahead" {
  var tries = Tries.new(1, 1)
  expect reply(edit tries, "lend ada nobody") == "Name a regular. Type \"people\" to see them all."
  expect tries == Tries.new(1, 1)
  expect reply(edit tries, "lend olga ada bram cleo") == """
    Olga isn't one of the regulars just now.
    Ada borrows a narrow umbrella for 2 weeks. That leaves 1 coin.
    Bram borrows a narrow umbrella for 2 weeks. That leaves 0 coins.
    That costs 1 coin, which is more than you have.
    """
}

test "after the term, time stands still but questions are answered" {
  var tries = Tries.new(1, 1)
  for _ in 0..2 { _ = reply(edit tries, "next 99") }
  expect reply(edit tries, "next").starts_with("There are no weeks left.")
  expect reply(edit tries, "look").contains("The warden's report for year 1")
  expect reply(edit tries, "why").contains("Both were soaked.")
}

test "every encounter can be asked about, from the first to the last" {
  var tries = played(1, 2, ["next 4"])
  last = tries.game.alley.history.encounters.size
  for number in [1, last] {
    expect reply(edit tries, "why {number}").starts_with("#{number}, on the")
  }

  for number in [-1, 0, last + 1, Int.min_value(), Int.max_value()] {
    expect reply(edit tries, "why {number}").starts_with("There's no encounter #{number}.")
  }
}

test "the latest collision is told as it would be by number, with its year once that has passed" {
  var tries = played(1, 2, ["next 40", "next 4", "next"])
  last = tries.game.alley.history.encounters.find_last_where(met => not met.is_dry)
    else panic("it rained")
  expect reply(edit tries, "why") == reply(edit tries, "why {last + 1}")
  expect reply(edit tries, "why").lines()[0].contains(" of year 1,")
}

test "a persuaded regular is shown on the early train, wherever you look" {
  var tries = Tries.new(1, 1)
  verb = tries.game.alley.history.tilt_of(:vera).verb
  expect one_line(reply(edit tries, "persuade vera"))
    == "Vera, who {verb}, will take the early train for 4 weeks. That leaves 0 coins."
  expect one_line(reply(edit tries, "who vera")).starts_with(
    "Vera, the magistrate, is 153 cm tall and stubborn, and takes the early train. "
      + "Vera {verb}, with confidence 7 of 9. -"
  )
  expect between(reply(edit tries, "people"), "The early train", "The late train")
    .contains("Vera:7!")
  expect reply(edit tries, "look").contains("Up early  Vera")
}

test "who and persuade tell of someone's habit in the warden's own alley" (seed: Seed) {
  var tries = Tries.new(seed, 1)
  for _ in 0..12 {
    for line in ["chalk duck", "next"] { _ = reply(edit tries, line) }
  }

  for regular in copy tries.game.alley.regulars {
    name = regular.person.title()
    tilt = tries.game.alley.history.tilt_of(regular.person)
    old_way = tries.game.alley.history.habits[regular.old_way].tilt
    ending = if tilt == old_way {
      "."
    } else {
      ", but would go back to {old_way.doing} in a drought."
    }

    expect one_line(reply(edit tries, "who {name}"))
      .contains("{name} {tilt.verb}, with confidence {regular.confidence} of 9{ending} -")

    var trial = copy tries
    _ = reply(edit trial, "next")
    said = reply(edit trial, "persuade {name}")
    if said.contains("will take") {
      expect said.starts_with(
        "{name}, who {trial.game.alley.history.tilt_of(regular.person).verb},"
      )
    }
  }
}

test "waiting shows each week's diary and then the outlook, or the report once the year is over" {
  var tries = Tries.new(1, 2)
  weeks = reply(edit tries, "next 3").lines().filter(line => line.contains(" of March, year 1"))
  expect weeks.map(line => line.first_bytes(6)) == ["Week 1", "Week 2", "Week 3", "== Wee"]

  _ = reply(edit tries, "next 40")
  expect tries.game.week.number == 32
  expect reply(edit tries, "next 40").contains("The warden's report for year 1")
}

test "a stray comma is a mistake, and doesn't let a week pass" {
  var tries = Tries.new(1, 1)
  expect reply(edit tries, ",").starts_with("I didn't follow that.")
  expect tries == Tries.new(1, 1)
}

// Every command has a word or is "?", so no other line may cost a coin or a week.
test "of the lines with no letter in them, only a blank one changes the game" {
  keys = List.filled_by(128, code => u8(code)).filter(key => not key.is_letter())
  fresh = Tries.new(1, 1)
  var tries = copy fresh, changing = List<Text>(), blank = List<Text>()
  for first in keys {
    for second in keys {
      for line in ["{Char(first)}{Char(second)}", "{Char(first)} {Char(second)}"] {
        _ = reply(edit tries, line)
        if line.is_blank() { blank.push(line) }
        if tries != fresh {
          changing.push(line)
          tries = copy fresh
        }
      }
    }
  }

  expect changing.filter(line => not line.is_blank()) == []
  expect changing == blank
}

test "a borrower whose habit worked is copied" {
  var tries = played(1, 2, ["lend ada", "next"])
  expect one_line(reply(edit tries, "who sam")).contains("copied Ada, who passed Femi dry (#27)")
  expect one_line(reply(edit tries, "why 27"))
    .contains("Ada (158 cm, tilting left, narrow umbrella)")
}

fn needed_a_loan(met: Encounter) -> Bool {
  stances = [met.first, met.second].map(it => Stance { ..it.stance, umbrella: :ordinary })
  met.is_dry and not fit(stances[0], stances[1])
}

// The model in rules.tests follows what such a pass does to confidence.
test "a loan does what the help says" (seed: Seed) {
  var tries = Tries.new(seed, 1)
  expect one_line(between(reply(edit tries, "help"), "1 coin ", "persuade"))
    == "A narrow umbrella for 2 weeks. It fits past anyone, but a pass that needed it teaches nobody."

  for week in 0..36 {
    _ = reply(edit tries, "lend {Person.all[week].name} {Person.all[39 - week].name}")
    _ = reply(edit tries, "next")
  }

  history = tries.game.alley.history
  for met in history.encounters {
    if [met.first, met.second].any(it => it.stance.umbrella == :narrow) { expect met.is_dry }
  }

  for habit in history.habits {
    if habit.source is :copied(_, example) {
      expect not needed_a_loan(history.encounters[example.encounter])
    }
  }
}

// Changes with any encounter's people or outcome, and with anyone's change of tilt or its week.
fn fingerprint(history: History) -> u64 {
  var numbers = List<Int>(), hash: u64 = 0
  for met in history.encounters {
    numbers.extend([Int(met.first.person), Int(met.second.person), if met.is_dry { 1 } else { 0 }])
  }

  for habit in history.habits {
    numbers.extend([Int(habit.person), Int(habit.tilt), habit.week.number])
  }

  for number in numbers { hash = hash *% 61 +% u64(number) }
  hash
}

// Players replay their games from a seed and their lines, so a change here breaks those games.
test "a seed and the same lines give the game that they always gave" {
  var tries = Tries.new(2, 2), purses = "", scores = List<Int>()
  while tries.game.stage != :retired {
    number = tries.game.week.number
    order = match number % 4 {
      0 => "chalk left"
      1 => "lend {Person.all[number].name}"
      else => "persuade vera cyril hana alf"
    }

    for line in [order, "next"] { _ = reply(edit tries, line) }
    purses.add("{tries.game.coins}")
    if tries.game.stage != :tending {
      scores.push(report.score(tries.game.alley, tries.game.week.year))
    }
  }

  expect purses == "4562455323554564346656665646562245313235656243424342434665666562434224642"
  expect scores == [100, 74]
  expect fingerprint(tries.game.alley.history) == 9229037398283837657
}

test "someone who changed tilt and changed back isn't said to have taken to it" {
  var tries = Tries.new(28, 1), other = Tries.new(11, 1)
  expect one_line(between(reply(edit tries, ""), "mixed the crowds", "Ask why"))
    == "Took to tilting left: Quinn, Bea, Fern, Umar, Hana, Ada, Dot, Lena and Nadia. "
      + "Took to tilting right: Milo, Lars, Emil, June, Cyril, Greta, Dev and Mei. "
      + "Took to ducking: Cleo, Tilda, Kit and Gus."
  expect one_line(between(reply(edit other, ""), "7 collisions in 20 passings", "Ask why"))
    == "Took to tilting left: Emil and Fern. "
      + "Took to tilting right: Greta, Hugo, Lena, Kit and Ned. Took to ducking: Umar."

  // Femi began the week lifting, but the story still tells of the change back.
  expect one_line(reply(edit tries, "who femi"))
    .contains("Femi lifts, with confidence 2 of 9. - Femi was soaked by Ada on Fri 5 March (#66)")
}

test "an order that winter will cut short is announced for the weeks that it has" {
  var tries = Tries.new(2, 1), answers = List<Text>()
  _ = reply(edit tries, "next 40")
  weeks: List<List<Str>> = [
    ["persuade vera"],
    ["persuade cyril"],
    ["lend ada", "persuade hana"],
    ["lend bram", "persuade alf"],
  ]
  for orders in weeks {
    for order in orders { answers.push(one_line(reply(edit tries, order))) }
    _ = reply(edit tries, "")
  }

  expect answers == [
    "Vera, who tilts right, will take the early train for 4 weeks. That leaves 4 coins.",
    "Cyril, who tilts right, will take the early train for 3 weeks, until winter. That leaves 4 coins.",
    "Ada borrows a narrow umbrella for 2 weeks. That leaves 5 coins.",
    "Hana, who tilts right, will take the early train for 2 weeks, until winter. That leaves 3 coins.",
    "Bram borrows a narrow umbrella for 1 week, until winter. That leaves 4 coins.",
    "Alf, who tilts right, will take the early train for 1 week, until winter. That leaves 2 coins.",
  ]

  expect one_line(reply(edit tries, "look"))
    .contains("it would have been 64%. They found their custom in the end")
}

// Gives an order in a copy of the game, and counts the weeks whose outlook lists it under `label`.
fn check_weeks_told(tries: Tries, order: Str, label: Str, full_weeks: Int) {
  var trial = copy tries, weeks = 0
  told = between(one_line(reply(edit trial, order)), " for ", ". That leaves")
  while trial.game.stage == :tending and reply(edit trial, "look").contains(label) {
    weeks += 1
    _ = reply(edit trial, "next")
    if trial.game.stage == :year_end { _ = reply(edit trial, "next") }
  }

  ending = if weeks < full_weeks { ", until winter" } else { "" }
  expect told == weeks.with_noun("week", "weeks") + ending
}

test "in any week of a term, a loan or a promise lasts for the weeks that you're told" (
  seed: Seed,
) {
  var tries = Tries.new(seed, 2)
  while tries.game.stage != :retired {
    if tries.game.stage == :year_end { _ = reply(edit tries, "next") }
    borrower = tries.game.alley.regulars[tries.game.week.number].person
    check_weeks_told(tries, "lend {borrower.name}", "Lent to", full_weeks: 2)
    if tries.game.alley.regulars.first_where(it => it.train == :late and it.is_confident())
        is some(it) {
      check_weeks_told(tries, "persuade {it.person.name}", "Up early", full_weeks: 4)
    }

    _ = reply(edit tries, "next")
  }
}
