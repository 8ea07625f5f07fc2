// Answers each line that the player types.
import ./commands
import ./commands { Mistake, Question, Weeks, WeeksBack }
import ./comparison
import ./diary
import ./following
import ./game { Game }
import ./page { Page }
import ./plan
import ./report
import ./stories
import ./tries { Tries, only_plays_on, would_accept }

pub fn opening(game: Game) -> Page {
  var page = Page.new()
  diary.welcome(edit page, game)
  diary.outlook(edit page, game)
  page
}

pub fn closing(game: Game) -> Page {
  var page = Page.new()
  page.say("You hang up the warden's cap. To have this weather again, use --seed {game.seed}.")
  page
}

// Returns none if the player is leaving.
pub fn answer(edit tries: Tries, line: Str) -> Page? {
  // A question or a mistake costs nothing, and takes no time.
  claim identical(tries, old tries)
    or commands.parse(line) returns :next(_) | :orders(_) | :back(_) | :take_up(_) | :follow(_)

  // A line of orders lets no week pass, undoes nothing and changes no other try. If a fresh game
  // would accept all of its orders, they're all given, in sequence.
  claim if commands.parse(line) returns :orders(orders) {
    only_plays_on(tries, old tries)
      and plan.weeks_in(tries.moves) == plan.weeks_in(old tries.moves)
      and if would_accept(old tries, orders) {
        tries.moves == old tries.moves + plan.as_moves(orders)
      }
  }

  var page = Page.new()
  command = commands.parse(line) catch mistake {
    page.say(mistake.advice)
    return page
  }

  match command {
    :next(weeks) => advance(edit page, edit tries, weeks)
    :orders(orders) => for receipt in tries.give_all(orders) {
      page.say(receipt.words(tries.game.alley, tries.game.week))
    }
    :back(weeks) => go_back(edit page, edit tries, weeks)
    :take_up(number) => take_up(edit page, edit tries, number)
    :follow(number) => follow(edit page, edit tries, number)
    :ask(question) => explain(edit page, tries, question)
    :quit => return none
  }

  page
}

fn explain(edit page: Page, tries: Tries, question: Question) {
  game = tries.game
  history = game.alley.history
  match question {
    :encounter(number) if 1 <= number <= history.encounters.size =>
      stories.encounter(edit page, history, number - 1, game.week.year)
    :encounter(number) => page.say("There's no encounter #{number}. Type \"collisions\" for some.")
    :latest_collision => match stories.latest_collision(history) {
      some(id) => stories.encounter(edit page, history, id, game.week.year)
      none => stories.collisions(edit page, history)
    }
    :collisions => stories.collisions(edit page, history)
    :person(person) => stories.person(edit page, game.alley, person, game.week.year)
    :people => diary.people(edit page, game.alley)
    :look => show_state(edit page, game)
    :tries => comparison.list(edit page, tries)
    :comparison(number) => match tries.kept.get(number) {
      some(other) => comparison.show(edit page, tries, number, other)
      none => page.say(Mistake.other_try.advice)
    }
    :help => for row in commands.help().lines() { page.line(row) }
  }
}

// Stops early for the big rains and for the year's end, so that neither is missed.
fn advance(edit page: Page, edit tries: Tries, weeks: Weeks) {
  match tries.game.stage {
    :tending => for _ in 0..weeks {
      log = tries.play_week()
      diary.week(edit page, tries.game.alley, log)
      if tries.game.stage != :tending or tries.game.week.weeks_to_big_rains() == 0 { break }
    }
    :year_end => diary.spring(edit page, tries.pass_winter())
    :retired => {
      page.say("There are no weeks left. Type \"look\" for the report, or \"quit\".")
      return
    }
  }

  show_state(edit page, tries.game)
}

fn go_back(edit page: Page, edit tries: Tries, weeks: WeeksBack) {
  previous = tries.present
  if not tries.go_back(weeks) {
    page.say("There's nothing to take back.")
    return
  }

  page.say(
    "You go back to {tries.game.week.title()}. "
      + "This is try {tries.present}, and try {previous} is kept."
  )
  show_state(edit page, tries.game)
}

fn take_up(edit page: Page, edit tries: Tries, number: Int) {
  if not tries.take_up(number) {
    page.say(Mistake.other_try.advice)
    return
  }

  page.say("You take up try {number} again.")
  show_state(edit page, tries.game)
}

fn follow(edit page: Page, edit tries: Tries, number: Int) {
  claim following.has_followed(tries, old tries, number)

  following.follow(
    edit tries,
    number,
    (event, game) => show_followed(edit page, event, game, number),
  ) catch obstacle {
    match obstacle {
      :no_such_try => page.say(Mistake.other_try.advice)
      :no_more_weeks => page.say("Try {number} has no more weeks to follow.")
    }

    return
  }

  show_state(edit page, tries.game)
}

fn show_followed(edit page: Page, event: following.Event, game: Game, number: Int) {
  match event {
    :spring(spring) => diary.spring(edit page, spring)
    :orders(receipts) => if not receipts.is_empty() {
      page.line()
      page.say("Try {number}'s orders for {game.week.title()}:")
      for receipt in receipts { page.say(receipt.words_for_followed(game.alley, game.week)) }
    }
    :week(log) => diary.week(edit page, game.alley, log)
  }
}

fn show_state(edit page: Page, game: Game) {
  match game.stage {
    :tending => diary.outlook(edit page, game)
    :year_end => {
      report.year_end(edit page, game)
      page.line()
      page.say("The year is over. Press Enter when you're ready for spring.")
    }
    :retired => {
      report.year_end(edit page, game)
      page.line()
      page.say("Your term is over. You can still ask why, or type \"quit\".")
    }
  }
}
