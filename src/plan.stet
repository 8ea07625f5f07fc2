// A plan is the moves of one way of playing a term. With the seed, they decide the whole game.
import ./calendar { Year }
import ./dice { Seed }
import ./game { Game }
import ./warden { Order }

// Only an accepted order is a move.
pub type Move = order(Order) | week | winter

// Plays a fresh game, with moves that were once made in this same seed and term.
pub fn replay(seed: Seed, years: Year, moves: [Move]) -> Game {
  var game = Game.new(seed, years)
  for move in moves { game = after(game, move) }
  game
}

fn after(take game: Game, move: Move) -> Game {
  match move {
    :order(order) => game.give(order) catch _ { panic("the order was accepted the first time") }
    :week => _ = game.play_week()
    :winter => _ = game.pass_winter()
  }

  game
}

// The moves that are left on going back to the start of an earlier week, before its orders.
pub fn rewound(moves: [Move], weeks: Int) -> [Move] {
  require weeks >= 0

  var end = moves.size, undone = 0
  while end > 0 {
    match moves[end - 1] {
      :week | :winter if undone == weeks => break
      :week => undone += 1
      :order(_) | :winter => {}
    }

    end -= 1
  }

  moves[..end]
}

// The orders of each week that has been played to its end.
pub fn finished_weeks(moves: [Move]) -> List<List<Order>> {
  var weeks = List<List<Order>>(), orders = List<Order>()
  for move in moves {
    match move {
      :order(order) => orders.push(order)
      :week => weeks.push(replace(edit orders, []))
      :winter => {}
    }
  }

  weeks
}

test "going back undoes a week's orders, and a winter only on the way to an earlier week" {
  moves: List<Move> = [:order(:lend(:ada)), :week, :week, :winter, :order(:chalk(:left)), :week]
  expect [0, 1, 2, 3, 4].map(weeks => rewound(moves, weeks).size) == [6, 4, 2, 0, 0]
  expect [3, 4, 5].map(end => rewound(moves[..end], 0).size) == [3, 4, 4]
  expect rewound(moves[..each(3, 4, 5)], 1) == moves[..2]
}
