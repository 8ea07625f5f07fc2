// Sets the tries beside one another.
import ./calendar { week_after }
import ./cast { capitalized }
import ./figures { Figures, covers }
import ./page { Page }
import ./plan
import ./tries { Tries, Try }
import ./warden { Order }

pub fn list(edit page: Page, tries: Tries) {
  for number in 1..=tries.count() {
    if number == tries.present {
      page.say(summary(number, tries.present_try()), label: "* ")
    } else {
      kept = tries.kept.get(number) else panic("every other try is kept")
      page.say(summary(number, kept), label: "  ")
    }
  }
}

fn summary(number: Int, attempt: Try) -> Text {
  place = match attempt.stage {
    :tending => attempt.week.title()
    :year_end | :retired => "the report for year {attempt.week.year}"
  }

  orders = attempt.moves.count(move => move is :order(_)).with_noun("order", "orders")
  "Try {number}: {place}; {orders}, {attempt.collisions.with_noun("collision", "collisions")}"
}

// A week in which two tries' orders differ.
data Difference { weeks_before: Size, ours: List<Order>, theirs: List<Order> }

// Covers the weeks that both tries have finished. Ours is the present try.
data Comparison {
  weeks: Size,
  ours: Figures,
  theirs: Figures,
  untended: Figures,
  differences: List<Difference>,
}

fn compare(tries: Tries, other: Try) -> Comparison {
  claim result.weeks == min(plan.weeks_in(tries.moves), plan.weeks_in(other.moves))
  claim every it in result.differences { it.weeks_before < result.weeks and it.ours != it.theirs }
  claim covers(result.ours, tries.game.alley, result.weeks)
  claim covers(result.untended, tries.game.untended, result.weeks)
  claim plan.fresh_game(tries.game.seed, tries.game.last_year, other.moves) is some(fresh)
    and covers(result.theirs, fresh.alley, result.weeks)

  ours = plan.finished_weeks(tries.moves)
  theirs = plan.finished_weeks(other.moves)
  weeks = min(ours.size, theirs.size)
  var differences = List<Difference>()
  for at in 0..weeks {
    if ours[at] != theirs[at] {
      differences.push(Difference { weeks_before: at, ours: ours[at], theirs: theirs[at] })
    }
  }

  their_game = plan.replay(tries.game.seed, tries.game.last_year, other.moves)
  Comparison {
    weeks,
    ours: Figures.new(tries.game.alley, weeks),
    theirs: Figures.new(their_game.alley, weeks),
    untended: Figures.new(tries.game.untended, weeks),
    differences,
  }
}

// Sets the present try beside the other, which has this number.
pub fn show(edit page: Page, tries: Tries, number: Int, other: Try) {
  Comparison { weeks, ours, theirs, untended, differences } = compare(tries, other)
  page.say(
    "Tries {tries.present} and {number} have both played {weeks.with_noun("week", "weeks")}."
  )
  page.say("Try {tries.present}: {ours.words()}")
  for week in differences { show_orders(edit page, week.weeks_before, week.ours) }
  page.say("Try {number}: {theirs.words()}")
  for week in differences { show_orders(edit page, week.weeks_before, week.theirs) }
  page.say("With no warden: {untended.words()}")
}

fn show_orders(edit page: Page, weeks_before: Size, orders: [Order]) {
  given = if orders.is_empty() { "nothing" } else { orders.map(order => order.words()).join(", ") }
  page.say("{capitalized(week_after(weeks_before).title())}: {given}", label: "  ")
}
