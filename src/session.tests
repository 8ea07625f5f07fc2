import ./cast { Person }
import ./dice { Seed }
import ./umbrella { Tilt }

fn reply(edit game: Game, line: Str) -> Text {
  (answer(edit game, line) else panic("the test didn't quit")).lines.join("\n")
}

fn one_line(text: Str) -> Text { text.words().list().join(" ") }

type Move = wait(Pause) | lend(Person) | persuade(Person) | chalk(Tilt) | ask(Query)
type Pause = Int where 1 <= it <= 40
type Query = look | people | collisions | why | help
type Moves = List<Move> where it.size <= 20

table typed(move: Move) -> Text {
  :wait(weeks)      => "next {weeks}"
  :lend(person)     => "lend {person.name}"
  :persuade(person) => "persuade {person.name}"
  :chalk(tilt)      => "chalk {tilt.name}"
  :ask(question)    => "{question.name}"
}

test "questions change nothing, and every answer fits the terminal" (seed: Seed, moves: Moves) {
  var curious = Game.new(seed, 2), incurious = Game.new(seed, 2)
  for move in moves {
    expect reply(edit curious, typed(move)).lines().all(line => line.size <= 80)
    if move is not :ask(_) { _ = reply(edit incurious, typed(move)) }
  }

  expect curious == incurious
}

test "a question about something that hasn't happened gets a plain answer" {
  var game = Game.new(1, 1)
  expect reply(edit game, each("why", "collisions")) == "Nobody has collided yet."
  expect reply(edit game, "why 1") == "There's no encounter #1. Type \"collisions\" for some."
  expect one_line(reply(edit game, "who olga")).ends_with("isn't one of the regulars just now.")
}

fn between(text: Str, before: Str, after: Str) -> Str {
  (text.cut_text(before).1 else panic("no {before} in {text}")).cut_text(after).0
}

// Checks a step of a story by asking about the encounters that it cites, as a player could.
// Returns who the story goes on with.
fn check_step(edit game: Game, step: Str, doing: Str) -> Text {
  learner = step.cut(' ').0
  if not step.contains("was soaked by") { return learner }

  soaking = one_line(reply(edit game, "why {between(step, "(#", ")")}")).cut_text(" Why ").0
  expect soaking.ends_with("Both were soaked.") and soaking.contains(between(step, " on ", " (#"))
  expect soaking.contains(" {learner} (")
    and soaking.contains(" {between(step, "soaked by ", " ")} (")
  if step.contains("chalk") { return learner }

  teacher = between(step, "copied ", ",").trim_suffix(".")
  var example = "{soaking}"
  if step.contains("who passed") {
    example = one_line(reply(edit game, "why {between(step, "dry (#", ")")}")).cut_text(" Why ").0
    expect example.ends_with("They passed dry.")
      and example.contains(" {between(step, "passed ", " ")} (")
  }

  expect between(example, " {teacher} (", ")").contains(doing)
  teacher
}

test "every step of a story is borne out by asking about it" (seed: Seed, tilt: Tilt) {
  var game = Game.new(seed, 2)
  for line in ["next 2", "chalk {tilt.name}", "next 40", "next 4", "next", "next 6"] {
    _ = reply(edit game, line)
  }

  for regular in copy game.alley.regulars {
    doing = "{game.alley.history.tilt_of(regular.person).doing}"
    steps =
      reply(edit game, "who {regular.person.name}").split_text("\n  - ").map(step => one_line(step))
    var subject = regular.person.title()
    for step in steps[1..] {
      expect step.starts_with("{subject} ")
      subject = check_step(edit game, step, doing)
    }

    expect ["before you came", "another town", "your chalk"].any(
      origin => steps[steps.size - 1].contains(origin)
    )
  }
}

test "a mistake or a refused order is explained, and the other orders on its line go ahead" {
  var game = Game.new(1, 1)
  expect reply(edit game, "lend ada nobody") == "Name a regular. Type \"people\" to see them all."
  expect game == Game.new(1, 1)
  expect reply(edit game, "lend olga ada bram cleo") == """
    Olga isn't one of the regulars just now.
    Ada borrows a narrow umbrella for 2 weeks. That leaves 1 coin.
    Bram borrows a narrow umbrella for 2 weeks. That leaves 0 coins.
    That costs 1 coin, which is more than you have.
    """
}

test "after the term, time stands still but questions are answered" {
  var game = Game.new(1, 1)
  for _ in 0..2 { _ = reply(edit game, "next 99") }
  expect reply(edit game, "next").starts_with("There are no weeks left.")
  expect reply(edit game, "look").contains("The warden's report for year 1")
  expect reply(edit game, "why").contains("Both were soaked.")
}
