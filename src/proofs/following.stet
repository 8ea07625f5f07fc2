// The steps that the claims about following rest on. A try is "unchanged" if its moves are an
// earlier start of the other try's, as they are just after going back from it.
part of following

// What's known once this many of the other try's weeks have been followed.
spec fn has_got_to(weeks: Int, tries: Tries, earlier: Tries, theirs: [Move]) -> Bool {
  plan.weeks_in(tries.moves) == plan.weeks_in(earlier.moves) + weeks
    and keeps_own_orders(tries, earlier)
    and (not plan.is_earlier_start(earlier.moves, theirs)
      or plan.is_earlier_start(tries.moves, theirs))
}

// If an unchanged try is at a report, then the other try's next move was winter.
proof fn an_unchanged_try_passes_winter(tries: Tries, theirs: [Move]) {
  require plan.is_playable(tries.game.seed, tries.game.last_year, theirs)
  require plan.weeks_in(tries.moves) < plan.weeks_in(theirs)

  spec applies = plan.is_earlier_start(tries.moves, theirs) and tries.game.stage != :tending
  claim if applies { plan.begins_with(theirs, tries.moves + [:winter]) }

  if applies { plan.winter_comes_next(tries.game, tries.moves, theirs) }
}

// The other try's orders for this week were accepted in this very game, so none is refused.
proof fn an_unchanged_try_repeats_the_week(tries: Tries, theirs: [Move]) {
  require plan.is_playable(tries.game.seed, tries.game.last_year, theirs)
  require plan.weeks_in(tries.moves) < plan.weeks_in(theirs)

  spec applies = plan.is_earlier_start(tries.moves, theirs) and tries.game.stage == :tending
  spec orders = plan.orders_in(theirs, plan.weeks_in(tries.moves))
  spec planned = tries.moves + plan.as_moves(orders)
  claim if applies {
    plan.begins_with(theirs, planned + [:week]) and would_accept(tries, orders)
  }

  if applies {
    plan.the_week_comes_next(tries.game, tries.moves, theirs)

    // So these orders are a beginning of the other try's moves, which were all accepted.
    plan.a_beginning_is_playable(tries.game.seed, tries.game.last_year, theirs, planned)
  }
}
