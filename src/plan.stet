// A plan is the moves of one way of playing a term. With the seed, they decide the whole game.
part proofs/plan

import ./calendar { Year }
import ./dice { Seed }
import ./game { Game }
import ./warden { Order }

// Only an accepted order is a move.
pub type Move = order(Order) | week | winter

// Plays a fresh game, with moves that were once made in this same seed and term.
pub fn replay(seed: Seed, years: Year, moves: [Move]) -> Game {
  claim lead_to(moves, result) and result.seed == seed and result.last_year == years

  var game = Game.new(seed, years)
  for at, move in moves {
    invariant lead_to(moves[..at], game) and game.seed == seed and game.last_year == years

    game = after(game, move)
  }

  game
}

// A new game that has been given just these moves, or none if one of them would panic.
pub spec fn fresh_game(seed: Seed, years: Year, moves: [Move]) -> Game? {
  // The moves have a week for each that the game's calendar has left behind.
  claim if result is some(game) {
    weeks_in(moves)
      == (game.week.year - 1) * 36 + game.week.number + (if game.stage == :tending { 0 } else { 1 })
  }

  // The wall is bare until a week's orders begin.
  claim if result is some(game) and is_between_weeks(moves) { game.alley.chalk is none }

  last = moves.last() else return known_start(seed, years)
  known_after(try fresh_game(seed, years, moves[..moves.size - 1]), last)
}

// These look as if they could never return none, but `fresh_game` needs them. `Game.new` and
// `after` are ordinary code, which may panic or run out of memory, and inside a recursive spec
// function the prover won't suppose that such a call returns. It does read an ordinary function's
// optional result as none when the call doesn't return. So these wrappers give `fresh_game` a value
// for any moves, even an order that would be refused, and let proofs use the real game's code
// wherever there's a game.
fn known_start(seed: Seed, years: Year) -> Game? { Game.new(seed, years) }
fn known_after(game: Game, move: Move) -> Game? { after(game, move) }

pub spec fn lead_to(moves: [Move], game: Game) -> Bool {
  fresh_game(game.seed, game.last_year, moves) is some(fresh) and identical(game, fresh)
}

pub spec fn is_playable(seed: Seed, years: Year, moves: [Move]) -> Bool {
  fresh_game(seed, years, moves) is not none
}

pub spec fn weeks_in(moves: [Move]) -> Int { moves.count(move => move == :week) }

// The orders that were given once just this many weeks had been finished.
pub spec fn orders_in(moves: [Move], week: Int) -> [Order] {
  claim if week > weeks_in(moves) { result.is_empty() }

  last = moves.last() else return []
  earlier = orders_in(moves[..moves.size - 1], week)
  if last is :order(order) and weeks_in(moves) == week { earlier + [order] } else { earlier }
}

pub spec fn begins_with(moves: [Move], start: [Move]) -> Bool {
  start.size <= moves.size and moves[..start.size] == start
}

// These moves don't end in an order, so any week that comes next has had none yet.
pub spec fn is_between_weeks(moves: [Move]) -> Bool { moves.last() is not some(:order(_)) }

// The moves began with these, which stop before a week's orders, as they do after going back.
pub spec fn is_earlier_start(start: [Move], moves: [Move]) -> Bool {
  begins_with(moves, start) and is_between_weeks(start)
}

pub spec fn as_moves(orders: [Order]) -> [Move] { orders.map(order => Move.order(order)) }

fn after(take game: Game, move: Move) -> Game {
  match move {
    :order(order) => game.give(order) catch _ { panic("the order was accepted the first time") }
    :week => _ = game.play_week()
    :winter => _ = game.pass_winter()
  }

  game
}

// The moves that are left on going back to the start of an earlier week, before its orders.
pub fn rewound(moves: [Move], weeks: Int) -> [Move] {
  require weeks >= 0
  claim result.size <= moves.size and result == moves[..result.size]
  claim weeks_in(result) == max(weeks_in(moves) - weeks, 0)

  // It ends before the week's orders, and after any winter that led to the week.
  claim is_between_weeks(result)
  claim if 0 < result.size < moves.size { moves[result.size] != :winter }

  var end = moves.size, undone = 0
  while end > 0 {
    // Each week is either kept or counted as undone.
    invariant undone <= weeks and weeks_in(moves[..end]) + undone == weeks_in(moves)

    match moves[end - 1] {
      :week | :winter if undone == weeks => break
      :week => undone += 1
      :order(_) | :winter => {}
    }

    end -= 1
  }

  moves[..end]
}

// The orders of each week that has been played to its end.
pub fn finished_weeks(moves: [Move]) -> List<List<Order>> {
  claim result.size == weeks_in(moves)
  claim every week, orders in result { orders == orders_in(moves, week) }

  var weeks = List<List<Order>>(), orders = List<Order>()
  for at, move in moves {
    invariant weeks.size == weeks_in(moves[..at]) and orders == orders_in(moves[..at], weeks.size)
    invariant every week, given in weeks { given == orders_in(moves[..at], week) }

    match move {
      :order(order) => orders.push(order)
      :week => weeks.push(replace(edit orders, []))
      :winter => {}
    }
  }

  weeks
}

test "going back undoes a week's orders, and a winter only on the way to an earlier week" {
  moves: List<Move> = [:order(:lend(:ada)), :week, :week, :winter, :order(:chalk(:left)), :week]
  expect [0, 1, 2, 3, 4].map(weeks => rewound(moves, weeks).size) == [6, 4, 2, 0, 0]
  expect [3, 4, 5].map(end => rewound(moves[..end], 0).size) == [3, 4, 4]
  expect rewound(moves[..each(3, 4, 5)], 1) == moves[..2]
}
