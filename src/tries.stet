// The ways that this term has been played. A game's record grows with every year, so only the
// present try has a game. The others keep their moves, and are replayed when they're needed.
import ./alley { Spring }
import ./calendar { Week, Year }
import ./dice { Seed }
import ./game { Game, Stage, WeekLog }
import ./history { count_collisions }
import ./plan { Move }
import ./umbrella { Tilt }
import ./warden
import ./warden { Order, Receipt }

// A try's moves, and enough of where they led to list it without replaying them.
pub data Try { moves: List<Move>, week: Week, stage: Stage, collisions: Int }

// Tries are numbered from 1.
pub type Tries {
  pub readonly present: Int = 1,
  pub readonly game: Game,                   // the present try's
  pub readonly moves: List<Move> = [],       // that led to that game
  pub readonly kept: Map<Int, Try> = Map(),  // all but the present one
}
  // Nothing but the present try's own moves shows in its game.
  claim plan.lead_to(@moves, @game)
  claim every method {
    @game.seed == old @game.seed and @game.last_year == old @game.last_year
  }

  // A kept try's moves can all be made again.
  claim every _, other in @kept { plan.is_playable(@game.seed, @game.last_year, other.moves) }

  // Each number up to the count belongs to exactly one try.
  claim 1 <= @present <= @kept.size + 1
  claim every number: Int {
    @kept.has(number) == (1 <= number <= @kept.size + 1 and number != @present)
  }

  // Nothing that's done in one try changes another, or loses it.
  claim every method {
    every number, was in old @kept {
      if number == @present { @moves == was.moves } else { @kept.get(number) == was }
    }
  }

  // A try that's left is kept with all of its moves.
  claim every method {
    @present == old @present or @kept.get(old @present)?.moves == old @moves
  }

pub fn Tries.new(seed: Seed, years: Year) -> Tries { Tries { game: Game.new(seed, years) } }

// Gives each order in turn, and goes on past any that's refused. For another try's orders,
// `own_hint` is the chalk that they mustn't replace.
pub fn Tries.give_all(edit self, orders: [Order], own_hint: Tilt? = none) -> List<Receipt> {
  claim only_plays_on(self, old self) and plan.weeks_in(@moves) == plan.weeks_in(old @moves)

  // If the hint to keep is the one on the wall, nothing that the warden has ordered is undone.
  spec keeps_wall = own_hint == (old self).game.alley.chalk
  claim if keeps_wall { warden.orders_stand(@game.alley, (old self).game.alley, 0) }

  // With no hint to keep, orders that a fresh game would accept here are all given, in sequence.
  spec all_fit = own_hint is none and would_accept(old self, orders)
  claim if all_fit { @moves == old @moves + plan.as_moves(orders) }

  var receipts = List<Receipt>()
  for at, order in orders {
    invariant if keeps_wall { warden.orders_stand(@game.alley, (old self).game.alley, 0) }
    invariant if all_fit { @moves == old @moves + plan.as_moves(orders[..at]) }

    proof plan.the_next_order_is_playable(@game.seed, @game.last_year, old @moves, orders, at)

    @give(order, own_hint) catch refusal {
      receipts.push(:refused(order, refusal))
      continue
    }

    receipts.push(:given(order, coins_left: @game.coins))
  }

  receipts
}

// It's the same try with nothing undone, and no other has begun or changed.
pub spec fn only_plays_on(tries: Tries, earlier: Tries) -> Bool {
  tries.present == earlier.present
    and tries.game.seed == earlier.game.seed
    and tries.game.last_year == earlier.game.last_year
    and plan.begins_with(tries.moves, earlier.moves)
    and identical(tries.kept, earlier.kept)
}

// A fresh game that had been given the present try's moves would accept all of these orders.
pub spec fn would_accept(tries: Tries, orders: [Order]) -> Bool {
  plan.is_playable(tries.game.seed, tries.game.last_year, tries.moves + plan.as_moves(orders))
}

fn Tries.give(edit self, order: Order, own_hint: Tilt?) {
  claim if fails { identical(self, old self) } else { @moves == old @moves + [:order(order)] }
  claim if own_hint is none
      and plan.is_playable(@game.seed, @game.last_year, old @moves + [:order(order)]) {
    succeeds
  }

  if warden.refusal_to_keep(own_hint, order) is some(refusal) { fail refusal }
  @game.give(order)
  @moves.push(:order(order))
}

pub fn Tries.play_week(edit self) -> WeekLog {
  claim @moves == old @moves + [:week] and plan.weeks_in(@moves) == plan.weeks_in(old @moves) + 1

  @moves.push(:week)
  @game.play_week()
}

pub fn Tries.pass_winter(edit self) -> Spring {
  claim @moves == old @moves + [:winter] and @game.stage == :tending

  @moves.push(:winter)
  @game.pass_winter()
}

pub fn Tries.count(self) -> Int { @kept.size + 1 }

pub fn Tries.present_try(self) -> Try {
  collisions = count_collisions(@game.alley.history.encounters)
  Try { moves: @moves, week: @game.week, stage: @game.stage, collisions }
}

// Begins a new try, or returns false if there's nothing to take back.
pub fn Tries.go_back(edit self, weeks: Int) -> Bool {
  require weeks >= 0
  claim @moves == plan.rewound(old @moves, weeks) and result == (@moves != old @moves)
  claim if result { @present == (old self).count() + 1 } else { identical(self, old self) }
  claim plan.is_earlier_start(@moves, old @moves)

  moves = plan.rewound(@moves, weeks)
  if moves.size == @moves.size { return false }
  @switch_to(@count() + 1, moves)
  true
}

// Returns false unless that's the number of another try.
pub fn Tries.take_up(edit self, number: Int) -> Bool {
  claim result == (old @kept).has(number)
  claim if result { @present == number } else { identical(self, old self) }

  other = @kept.get(number) else return false
  @switch_to(number, other.moves)
  true
}

fn Tries.switch_to(edit self, number: Int, take moves: List<Move>) {
  proved require number == @count() + 1 or @kept.get(number)?.moves == moves

  @kept[@present] = @present_try()
  _ = @kept.swap_remove(number)
  @present = number
  @game = plan.replay(@game.seed, @game.last_year, moves)
  @moves = moves
}
