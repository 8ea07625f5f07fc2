import ./dice { Seed }
import ./helpers { check_arrival, played, reply }

test "following gives each week's orders under a heading, and shows the outlook once" {
  var tries = played(11, 1, ["next 3", "lend ada", "persuade vera", "", "chalk left", "next 2"])
  before = tries.present_try()
  _ = reply(edit tries, "back 4")
  check_arrival(
    edit tries,
    "follow 1",
    """

      Week 3 of March, year 1.
        Mon  downpour  1 collision in 40 passings
        Took to tilting right: Jonah.
        Ask why: #147 Mon evening: Quinn (right) met Jonah (lift)

      Try 1's orders for week 4 of March, year 1:
      Ada borrows a narrow umbrella for 2 weeks. That leaves 5 coins.
      Vera, who tilts left, will take the early train for 4 weeks. That leaves 3
      coins.

      Week 4 of March, year 1.
        Mon  showers   1 collision in 19 passings
        Tue  downpour  1 collision in 38 passings
        Wed  downpour  2 collisions in 38 passings
        Thu  downpour  1 collision in 38 passings
        Fri  downpour  all 38 passings dry
        Took to tilting right: Vera.
        Ask why: #263 Thu morning: Vera (left) met Jonah (right)

      Try 1's orders for week 1 of April, year 1:
      You chalk LEFT on the wall. It'll last the week. That leaves 2 coins.

      Week 1 of April, year 1.
        Mon  showers   all 19 passings dry
        Tue  downpour  all 38 passings dry
        Thu  showers   all 19 passings dry
        Fri  showers   all 19 passings dry

      Week 2 of April, year 1.
        Mon  showers   all 19 passings dry
        Tue  downpour  all 38 passings dry
        Wed  showers   all 19 passings dry
        Thu  downpour  all 38 passings dry
        Fri  downpour  all 38 passings dry
      """,
  )
  expect tries.present_try() == before and tries.kept.get(1) == before
  expect reply(edit tries, "tries") == """
      Try 1: week 3 of April, year 1; 3 orders, 45 collisions
    * Try 2: week 3 of April, year 1; 3 orders, 45 collisions
    """
}

fn check_nothing_to_follow(edit tries: Tries, number: Int) {
  before = copy tries
  expect reply(edit tries, "follow {number}") == "Try {number} has no more weeks to follow."
  expect tries == before
}

test "following runs through the big rains to the end of the term" {
  var tries = played(1, 1, ["next 24", "chalk left", "next 7", "lend ada", "next", "next 4"])
  for line in ["back 16", "chalk left"] { _ = reply(edit tries, line) }
  said = reply(edit tries, "follow 1")
  expect said.lines().filter(line => line.starts_with("Try")) == [
    "Try 1's orders for week 1 of September, year 1:",
    "Try 1's orders for week 4 of October, year 1:",
  ]
  expect said.ends_with(reply(edit tries, "look")) and not said.contains("THE BIG RAINS")
  expect reply(edit tries, "compare 1") == """
    Tries 2 and 1 have both played 36 weeks.
    Try 2: 125 collisions; scores 100%
      Week 1 of August, year 1: chalk left
    Try 1: 125 collisions; scores 100%
      Week 1 of August, year 1: nothing
    With no warden: 228 collisions; scores 70%
    """
  check_nothing_to_follow(edit tries, 1)
}

test "this week's own orders come first, and those of an unfinished week aren't followed" {
  var tries = played(11, 1, ["next 3", "lend bram ada", "next", "lend cleo", "back 1", "lend dev"])
  _ = reply(edit tries, "follow 1")
  check_nothing_to_follow(edit tries, 1)
  expect reply(edit tries, "look").contains("Lent to   Ada, Bram and Dev\n")
  expect reply(edit tries, "compare 1") == """
    Tries 2 and 1 have both played 4 weeks.
    Try 2: 40 collisions
      Week 4 of March, year 1: lend Dev, lend Bram, lend Ada
    Try 1: 40 collisions
      Week 4 of March, year 1: lend Bram, lend Ada
    With no warden: 40 collisions
    """

  _ = reply(edit tries, "back 1")
  expect tries.game == played(11, 1, ["next 3"]).game
}

test "a followed order can be refused, and the rest go ahead" {
  var tries = played(11, 1, ["next 3", "lend ada", "chalk left", "lend bram", "", "back"])
  _ = reply(edit tries, "lend ada cleo dev edith")
  expect reply(edit tries, "follow 1").starts_with("""

    Try 1's orders for week 4 of March, year 1:
    Ada already has a narrow umbrella.
    You can't afford "chalk left", which costs 3 coins.
    Bram borrows a narrow umbrella for 2 weeks. That leaves 1 coin.

    Week 4 of March, year 1.
    """)
  expect tries.moves == played(11, 1, ["next 3", "lend ada cleo dev edith bram", ""]).moves
}

test "my own hint stays on the wall when I follow, and the other try's isn't counted" {
  var tries = played(1, 1, ["next 24", "chalk left", "next 8", "next 4", "back 12", "chalk duck"])
  expect reply(edit tries, "follow 1").starts_with("""

    Try 1's orders for week 1 of September, year 1:
    Your DUCK stays on the wall, so "chalk left" is skipped.

    Week 1 of September, year 1.
    """)
  expect reply(edit tries, "compare 1") == """
    Tries 2 and 1 have both played 36 weeks.
    Try 2: 259 collisions; scores 70%
      Week 1 of September, year 1: chalk duck
    Try 1: 125 collisions; scores 100%
      Week 1 of September, year 1: chalk left
    With no warden: 228 collisions; scores 70%
    """
}

// Follows try 1, and returns what's said under each week's heading.
fn answers_to_orders(edit tries: Tries) -> List<Text> {
  reply(edit tries, "follow 1")
    .split_text("\n\n")
    .filter(paragraph => paragraph.trim().starts_with("Try 1's orders"))
    .map(paragraph => paragraph.trim().lines()[1..].join(" "))
}

test "my hint keeps out all of that week's chalk, whatever is in my purse, and nothing else" {
  var tries =
    played(11, 1, ["next 3", "chalk left", "lend ada", "next 2", "chalk right", "chalk lift", ""])
  for line in ["back 3", "chalk duck", "lend bram"] { _ = reply(edit tries, line) }
  expect answers_to_orders(edit tries) == [
    `Your DUCK stays on the wall, so "chalk left" is skipped. `
      + "Ada borrows a narrow umbrella for 2 weeks. That leaves 1 coin.",
    "You chalk RIGHT on the wall. It'll last the week. That leaves 2 coins. "
      + `You can't afford "chalk lift", which costs 3 coins.`,
  ]

  for line in ["back 3", "chalk left"] { _ = reply(edit tries, line) }
  expect answers_to_orders(edit tries) == [
    "The wall already says LEFT. Ada borrows a narrow umbrella for 2 weeks. That leaves 2 coins.",
    "You chalk RIGHT on the wall. It'll last the week. That leaves 3 coins. "
      + "You chalk LIFT on the wall. It'll last the week. That leaves 0 coins.",
  ]

  for line in ["back", "chalk right"] { _ = reply(edit tries, line) }
  expect answers_to_orders(edit tries)
    == [`The wall already says RIGHT. Your RIGHT stays on the wall, so "chalk lift" is skipped.`]
  expect tries.game.coins == 5
  expect reply(edit tries, "tries") == """
      Try 1: week 3 of April, year 1; 4 orders, 40 collisions
      Try 2: week 3 of April, year 1; 4 orders, 40 collisions
      Try 3: week 3 of April, year 1; 4 orders, 40 collisions
    * Try 4: week 3 of April, year 1; 3 orders, 40 collisions
    """
}

test "a second hint replaces the first if I typed both, or if both are followed" {
  var tries = played(11, 1, ["next 3", "chalk right", "chalk lift", ""])
  expect tries.game.alley.history.encounters.last()?.scene.chalk == :lift
  for line in ["back", "follow 1"] { _ = reply(edit tries, line) }
  expect tries.game.alley.history.encounters.last()?.scene.chalk == :lift
}

test "a followed order that I can't afford is named, and one that I type isn't" {
  var tries = played(1, 3, ["lend ada", "next", "back", "lend bram cleo"])
  expect reply(edit tries, "lend dev") == "That costs 1 coin, which is more than you have."
  expect answers_to_orders(edit tries) == [`You can't afford "lend Ada", which costs 1 coin.`]
}

test "each kind of order is named with its price, and other refusals are as usual" {
  var tries = played(11, 1, ["next 3", "persuade vera", "lend ada", "chalk left", "next", "back"])
  _ = reply(edit tries, "lend ada bram cleo dev edith")
  expect answers_to_orders(edit tries) == [
    `You can't afford "persuade Vera", which costs 2 coins. Ada already has a narrow umbrella. `
      + `You can't afford "chalk left", which costs 3 coins.`,
  ]
}

test "any try that's ahead can be followed, and none that's level or behind" {
  var tries = played(11, 1, ["next 2", "back 2", "FOLLOW 1"])
  check_nothing_to_follow(edit tries, 1)
  _ = reply(edit tries, "next")
  check_nothing_to_follow(edit tries, 1)
  for line in ["try 1", "follow 2"] { _ = reply(edit tries, line) }
  expect reply(edit tries, "tries") == """
    * Try 1: week 4 of March, year 1; 0 orders, 40 collisions
      Try 2: week 4 of March, year 1; 0 orders, 40 collisions
    """
}

test "following stops at the report, and from there begins with winter" {
  var tries = played(8, 2, ["next 40", "next 3", "lend ada", "", "", "chalk right", "next 2"])
  for line in ["back 4", "follow 1"] { _ = reply(edit tries, line) }
  expect reply(edit tries, "tries") == """
      Try 1: week 3 of March, year 2; 2 orders, 345 collisions
    * Try 2: the report for year 1; 1 order, 336 collisions
    """
  check_arrival(
    edit tries,
    "follow 1",
    """

      == Winter, and then spring ===================================================
      Hoods, snow and no umbrellas. Last year's habit is now second nature to Femi,
      Greta, Jonah, Kit, Lena and Gus. The rest go back to their old ways.

      Bea, Kofi, Hana, Alf, Yusuf, Dot, June, Emil, Xenia and Cyril have moved away.
      The late train brings Olga, Pablo, Ruth, Soren, Tess, Ugo, Viv, Wanda, Yara
      and Zeke, from a town where everybody tilts right.

      Try 1's orders for week 1 of March, year 2:
      You chalk RIGHT on the wall. It'll last the week. That leaves 3 coins.

      Week 1 of March, year 2.
        Wed  showers   6 collisions in 20 passings
        Fri  downpour  3 collisions in 40 passings
        Took to tilting left: Dev, Hugo, Quinn and Sam.
        Took to tilting right: Ned, Umar and Gus.
        Ask why: #1759 Fri morning: Wanda (right) met Gus (left)

      Week 2 of March, year 2.
        Thu  showers   all 20 passings dry
      """,
  )
  expect reply(edit tries, "compare 1") == """
    Tries 2 and 1 have both played 38 weeks.
    Try 2: 345 collisions; scores 79%
    Try 1: 345 collisions; scores 79%
    With no warden: 347 collisions; scores 79%
    """
}

test "winter doesn't pass for a try that has finished no week of spring" {
  var tries = played(8, 2, ["next 40", "next 4", "", "lend ada", "back 1", "follow 1"])
  check_nothing_to_follow(edit tries, 1)
  expect reply(edit tries, "tries") == """
      Try 1: week 1 of March, year 2; 1 order, 336 collisions
    * Try 2: the report for year 1; 0 orders, 336 collisions
    """
}

// What the warden does in one week, and how many weeks later the next such week comes.
data BusyWeek { orders: Orders, gap: Gap }
type Orders = List<Order> where it.size <= 6
type Gap = Int where 1 <= it <= 20
type BusyWeeks = List<BusyWeek> where it.size <= 12
type Undone = Int where 1 <= it <= 80

test "going back and following, with no change, plays each week as it went before" (
  seed: Seed,
  busy: BusyWeeks,
  undone: Undone,
) {
  set_time_limit(120s)
  var tries = Tries.new(seed, 2)
  _ = reply(edit tries, "")
  for week in busy {
    for order in week.orders { _ = reply(edit tries, order.words()) }
    for _ in 0..week.gap { _ = reply(edit tries, "") }
  }

  // A winter that has passed isn't followed until the week after it is finished.
  if tries.moves.last() == :winter { _ = reply(edit tries, "") }
  before = copy tries
  for line in ["back {undone}", "follow 1", "follow 1"] { _ = reply(edit tries, line) }
  expect tries.game == before.game and tries.moves == before.moves
  expect tries.kept.get(1) == before.present_try()
}

// How often the text tells of leaving out this order, in words that could be about no other.
fn times_left_out(order: Order, text: Str) -> Int {
  reasons: List<Text> = match order {
    :lend(person) => ["{person.title()} already has a narrow umbrella"]
    :persuade(person) => [
      "{person.title()} already takes the early",
      "{person.title()} isn't confident",
    ]
    :chalk(tilt) => ["already says {tilt.name.upper_ascii()}"]
  }

  text.count("\"{order.words()}\"") + reasons.sum(reason => text.count(reason))
}

// There are few of these, so that two tries often give the same order, or can't pay for both's.
table Rival | line: Str {
  loan      | "lend ada"
  loans     | "lend bram vera"
  promise   | "persuade vera"
  promises  | "persuade cyril hana"
  left      | "chalk left"
  duck      | "chalk duck"
}

type Rivals = List<Rival> where it.size <= 4

test "the answer to following tells of just those orders that were left out" (
  seed: Seed,
  gap: Gap,
  theirs: Rivals,
  ours: Rivals,
) {
  var tries = played(seed, 1, ["next {gap}"])
  for it in theirs { _ = reply(edit tries, it.line) }
  _ = reply(edit tries, "")
  offered = plan.finished_weeks(tries.moves)[gap]

  _ = reply(edit tries, "back")
  for it in ours { _ = reply(edit tries, it.line) }
  own_moves = tries.moves.size
  said = answers_to_orders(edit tries).join(" ")
  for order in offered {
    given = tries.moves[own_moves..].count(move => move == :order(order))
    expect times_left_out(order, said) == offered.count(it => it == order) - given
  }
}
