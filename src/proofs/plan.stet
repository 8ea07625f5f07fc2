// The lemmas that giving a line of orders, and following a try, rest on.
part of plan

// Every beginning of a plan that can be played can be played too.
pub proof fn a_beginning_is_playable(seed: Seed, years: Year, moves: [Move], start: [Move]) {
  require is_playable(seed, years, moves) and begins_with(moves, start)
  claim is_playable(seed, years, start)

  if start.size < moves.size {
    a_beginning_is_playable(seed, years, moves[..moves.size - 1], start)
  }
}

// If all of these orders can be given after those moves, so can each, after the ones before it.
pub proof fn the_next_order_is_playable(
  seed: Seed,
  years: Year,
  moves: [Move],
  orders: [Order],
  at: Size,
) {
  require at < orders.size

  spec planned = moves + as_moves(orders)
  spec next = moves + as_moves(orders[..at]) + [:order(orders[at])]
  claim if is_playable(seed, years, planned) { is_playable(seed, years, next) }

  // The orders up to this one are a beginning of them all.
  if is_playable(seed, years, planned) { a_beginning_is_playable(seed, years, planned, next) }
}

// Nothing but winter can come after a report.
pub proof fn winter_comes_next(game: Game, start: [Move], moves: [Move]) {
  require lead_to(start, game) and game.stage != :tending
  require is_playable(game.seed, game.last_year, moves)
  require begins_with(moves, start) and start.size < moves.size
  claim begins_with(moves, start + [:winter])
}

// A week's orders come together, and nothing but the week itself can come after them.
pub proof fn the_week_comes_next(game: Game, start: [Move], moves: [Move]) {
  require lead_to(start, game) and game.stage == :tending
  require is_playable(game.seed, game.last_year, moves) and is_earlier_start(start, moves)

  spec given = start + as_moves(orders_in(moves, weeks_in(start)))
  claim if weeks_in(moves) == weeks_in(start) {
    moves == given
      and fresh_game(game.seed, game.last_year, moves) is some(later)
      and later.stage == :tending
  } else {
    begins_with(moves, given + [:week])
  }

  if start.size < moves.size {
    the_week_comes_next(game, start, moves[..moves.size - 1])
  } else {
    no_orders_yet(game.seed, game.last_year, start)
  }
}

proof fn no_orders_yet(seed: Seed, years: Year, moves: [Move]) {
  require is_playable(seed, years, moves) and is_between_weeks(moves)
  claim orders_in(moves, weeks_in(moves)).is_empty()

  if moves.last() == :winter { no_orders_yet(seed, years, moves[..moves.size - 1]) }
}
