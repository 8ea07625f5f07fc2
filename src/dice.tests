import ./cast { Person }
import ./figures
import ./helpers { reply }
import ./history { History }
import ./tries { Tries }

// Changes with any encounter's people or outcome, and with anyone's change of tilt or its week.
fn fingerprint(history: History) -> u64 {
  var numbers = List<Int>(), hash: u64 = 0
  for met in history.encounters {
    numbers.extend([Int(met.first.person), Int(met.second.person), if met.is_dry { 1 } else { 0 }])
  }

  for habit in history.habits {
    numbers.extend([Int(habit.person), Int(habit.tilt), habit.week.number])
  }

  for number in numbers { hash = hash *% 61 +% u64(number) }
  hash
}

// Players replay their games from a seed and their lines, so a change here breaks those games.
test "a seed and the same lines give the game that they always gave" {
  var tries = Tries.new(2, 2), purses = "", scores = List<Int>()
  while tries.game.stage != :retired {
    number = tries.game.week.number
    order = match number % 4 {
      0 => "chalk left"
      1 => "lend {Person.all[number].name}"
      else => "persuade vera cyril hana alf"
    }

    for line in [order, "next"] { _ = reply(edit tries, line) }
    purses.add("{tries.game.coins}")
    if tries.game.stage != :tending {
      scores.push(figures.score(tries.game.alley, tries.game.week.year))
    }
  }

  expect purses == "4562455323554564346656665646562245313235656243424342434665666562434224642"
  expect scores == [100, 74]
  expect fingerprint(tries.game.alley.history) == 9229037398283837657
}
