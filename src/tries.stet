// The ways that this term has been played.
import ./alley { Spring }
import ./calendar { Year }
import ./dice { Seed }
import ./game { Game, WeekLog }
import ./plan { Move }
import ./warden { Order }

pub type Tries {
  pub readonly game: Game,              // the present try's
  pub readonly moves: List<Move> = [],  // that led to that game
}

pub fn Tries.new(seed: Seed, years: Year) -> Tries { Tries { game: Game.new(seed, years) } }

pub fn Tries.give(edit self, order: Order) {
  @game.give(order)
  @moves.push(:order(order))
}

pub fn Tries.play_week(edit self) -> WeekLog {
  @moves.push(:week)
  @game.play_week()
}

pub fn Tries.pass_winter(edit self) -> Spring {
  @moves.push(:winter)
  @game.pass_winter()
}
