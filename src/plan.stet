// A plan is the moves of one way of playing a term. With the seed, they decide the whole game.
import ./calendar { Year }
import ./dice { Seed }
import ./game { Game }
import ./warden { Order }

// Only an accepted order is a move.
pub type Move = order(Order) | week | winter

// Plays a fresh game, with moves that were once made in this same seed and term.
pub fn replay(seed: Seed, years: Year, moves: [Move]) -> Game {
  var game = Game.new(seed, years)
  for move in moves { game = after(game, move) }
  game
}

fn after(take game: Game, move: Move) -> Game {
  match move {
    :order(order) => game.give(order) catch _ { panic("the order was accepted the first time") }
    :week => _ = game.play_week()
    :winter => _ = game.pass_winter()
  }

  game
}
