import ./cast { Person }
import ./umbrella { Tilt }

test "the allowance builds up until the purse is full" {
  var game = Game.new(1, 1), purses = List<Int>()
  for _ in 0..4 {
    purses.push(game.coins)
    _ = game.play_week()
  }

  expect purses == [2, 4, 6, 6]
}

test "orders are paid for, or refused with the reason" {
  var game = Game.new(1, 1)
  expect game.give(:chalk(:left)) fails :too_dear(3)
  expect game.give(:lend(:olga)) fails :not_here(:olga)
  expect game.give(:persuade(:ada)) fails :already_early(:ada)
  expect game.give(:persuade(:wilf)) fails :not_confident(:wilf)
  game.give(:persuade(:vera))
  expect game.coins == 0
  expect game.give(:persuade(:vera)) fails :already_early(:vera)

  for _ in 0..2 { _ = game.play_week() }
  game.give(:chalk(:left))
  expect game.give(:chalk(:left)) fails :already_chalked(:left)
  game.give(:lend(:ada))
  expect game.give(:lend(:ada)) fails :already_lent(:ada)
  expect game.coins == 0

  while game.stage == :tending { _ = game.play_week() }
  expect game.give(:lend(:ada)) fails :off_duty
}

test "the weather is the same whatever the warden does" (seed: Seed, orders: List<Order>) {
  var idle = Game.new(seed, 1), busy = Game.new(seed, 1)
  while idle.stage == :tending {
    for order in orders {
      busy.give(order) catch _ {}
    }

    expect busy.forecast() == idle.forecast()
    expect busy.play_week().weather == idle.play_week().weather
  }
}

fn meetings(alley: Alley) -> List<(Person, Person)> {
  alley.history.encounters.map(met => (met.first.person, met.second.person))
}

// Persuasion is left out, since it's meant to change who meets whom.
test "chalk and loans change neither who meets whom nor who comes and goes" (
  seed: Seed,
  tilt: Tilt,
) {
  var idle = Game.new(seed, 2), busy = Game.new(seed, 2)
  while idle.stage != :retired {
    if idle.stage == :year_end {
      (ours, theirs) = (busy.pass_winter(), idle.pass_winter())
      expect (ours.leavers, ours.strangers, ours.train)
        == (theirs.leavers, theirs.strangers, theirs.train)
    }

    order: Order = if busy.week.number % 2 == 0 {
      :chalk(tilt)
    } else {
      :lend(Person.all[busy.week.number])
    }

    busy.give(order) catch _ {}
    expect busy.play_week().weather == idle.play_week().weather
  }

  expect meetings(busy.alley) == meetings(idle.alley)
  expect busy.untended == idle.alley
}

test "coins are kept over the winter, and March adds one allowance" {
  var game = Game.new(1, 2)
  while game.week.number < 35 { _ = game.play_week() }
  game.give(:chalk(:left))
  _ = game.play_week()
  expect game.stage == :year_end and game.coins == 3
  expect game.give(:lend(:ada)) fails :off_duty

  _ = game.pass_winter()
  expect game.coins == 5
}
