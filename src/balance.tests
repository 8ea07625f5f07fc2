// Checks that the game is worth playing: the alley needs a warden, and each of the warden's
// measures helps. The wardens here go only by what a player is shown.
import ./figures
import ./game { Game }
import ./warden { Order }

type Measure = chalk | persuade | lend

fn plan(game: Game, measures: [Measure]) -> List<Order> {
  alley = game.alley
  goal = alley.commonest_tilt()
  holdouts = alley.regulars.filter(regular => alley.history.tilt_of(regular.person) != goal)
  var orders = List<Order>()
  if game.forecast().outlook == :fine { return orders }
  if measures.has(:chalk)
      and holdouts.size > 4
      and (game.forecast().warns_of_delays or game.forecast().outlook != :unsettled) {
    orders.push(:chalk(goal))
  }

  if measures.has(:persuade) and holdouts.size > 6 and game.week.weeks_to_big_rains() > 0 {
    // Send missionaries to the early crowd, or else send the late crowd's ringleaders to be
    // converted.
    late_is_ahead = alley.following(goal, :late) > alley.following(goal, :early)
    for regular in alley.regulars.sorted_by(regular => regular.person.temper.shock) {
      if (alley.history.tilt_of(regular.person) == goal) == late_is_ahead {
        orders.push(:persuade(regular.person))
      }
    }
  }

  if measures.has(:lend) and game.week.is_in_big_rains() {
    orders.extend(holdouts.map(regular => Order.lend(regular.person)))
  }

  orders
}

// The score of each year, in three-year terms on the first twenty seeds.
fn scores(measures: [Measure]) -> List<Int> {
  var results = List<Int>()
  for seed in 0..20 {
    var game = Game.new(seed, 3)
    for year in 1..=3 {
      if year > 1 { _ = game.pass_winter() }
      while game.stage == :tending {
        for order in plan(game, measures) {
          game.give(order) catch _ {}
        }

        _ = game.play_week()
      }

      results.push(figures.score(game.alley, year))
    }
  }

  results
}

fn good_years(results: [Int]) -> Int { results.count(score => score >= figures.good_score) }

test "each measure, used alone, keeps more people dry in the big rains" {
  idle = scores([]).sum()
  for measure in Measure.all { expect scores([measure]).sum() >= idle + 2 * 60 }
}

test "most years are bad without a warden, and a simple plan wins many but not all" {
  expect good_years(scores([])) < 25
  expect 30 < good_years(scores(Measure.all)) < 55
}
