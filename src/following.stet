// Plays on in the present try, with the orders that another gave in the same weeks.
part proofs/following

import ./alley { Spring }
import ./calendar { weeks_in_year }
import ./game { Game, WeekLog }
import ./plan
import ./plan { Move }
import ./tries { Tries, Try, only_plays_on, would_accept }
import ./warden
import ./warden { Order, Receipt }

pub type Event = spring(Spring) | orders(List<Receipt>) | week(WeekLog)
pub type Obstacle = no_such_try | no_more_weeks

// `tell` gets each event as it happens, with the game as that event left it.
pub fn follow(edit tries: Tries, number: Int, tell: fn(Event, Game)) {
  claim has_followed(tries, old tries, number)

  // What the warden had already ordered is in force in each week that it was meant to last for.
  claim before Tries.play_week(playing) { keeps_own_orders(playing, old tries) }

  other = tries.kept.get(number) else fail Obstacle.no_such_try
  weeks = weeks_to_follow(tries, other)
  if weeks.is_empty() { fail Obstacle.no_more_weeks }

  spec theirs = other.moves
  proof an_unchanged_try_passes_winter(tries, theirs)
  if tries.game.stage == :year_end {
    spring = tries.pass_winter()
    tell(:spring(spring), tries.game)
  }

  for at, orders in weeks {
    invariant has_got_to(at, tries, old tries, theirs)

    proof an_unchanged_try_repeats_the_week(tries, theirs)

    receipts = tries.give_all(orders, own_hint: tries.game.alley.chalk)
    tell(:orders(receipts), tries.game)
    log = tries.play_week()
    tell(:week(log), tries.game)
  }
}

// The other try's orders for each week that it has finished, from the next one that this try would
// play to the end of that week's year.
fn weeks_to_follow(tries: Tries, other: Try) -> List<List<Order>> {
  claim result.size == weeks_ahead(plan.weeks_in(tries.moves), plan.weeks_in(other.moves))
  claim every at, orders in result {
    orders == plan.orders_in(other.moves, plan.weeks_in(tries.moves) + at)
  }

  theirs = plan.finished_weeks(other.moves)
  first = tries.game.weeks_finished()
  if first >= theirs.size { return [] }
  theirs[first..].first_items(weeks_in_year - first % weeks_in_year)
}

// What following the try with this number does to the `earlier` tries.
pub spec fn has_followed(tries: Tries, earlier: Tries, number: Int) -> Bool {
  // It plays every week that the other try has finished, up to the next report, or changes nothing.
  finished = plan.weeks_in(earlier.moves)
  plays_their_weeks = if earlier.kept.get(number) is some(theirs)
      and plan.weeks_in(theirs.moves) > finished {
    plan.weeks_in(tries.moves) == finished + weeks_ahead(finished, plan.weeks_in(theirs.moves))
  } else {
    identical(tries, earlier)
  }

  // A try that has only gone back from the other makes the same moves again, and so the same game.
  repeats_if_unchanged = if earlier.kept.get(number) is some(theirs)
      and plan.is_earlier_start(earlier.moves, theirs.moves) {
    plan.is_earlier_start(tries.moves, theirs.moves)
  } else {
    true
  }

  only_plays_on(tries, earlier) and plays_their_weeks and repeats_if_unchanged
}

// How many more weeks they have finished than we have, up to the next report.
spec fn weeks_ahead(ours: Int, theirs: Int) -> Int {
  max(min(theirs, (ours / 36 + 1) * 36) - ours, 0)
}

// Every order of the `earlier` game is in force unless it has run out. At a report, winter ends
// them.
spec fn keeps_own_orders(tries: Tries, earlier: Tries) -> Bool {
  weeks = plan.weeks_in(tries.moves) - plan.weeks_in(earlier.moves)
  earlier.game.stage != :tending or warden.orders_stand(tries.game.alley, earlier.game.alley, weeks)
}
