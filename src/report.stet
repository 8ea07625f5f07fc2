// The year-end report, which sets the warden's alley beside the same alley left alone.
import ./alley { Alley, regular_count }
import ./calendar { Month, Week, Year, weeks_in_year }
import ./cast { Person }
import ./diary
import ./figures { Figures, good_score, in_month, in_year, score }
import ./game { Game }
import ./page { Page, names }
import ./umbrella { Tilt }
import ./weather

table Verdict | words: Str {
  spotless    | "Not one wet collar. People bring their children to watch."
  still_split | "Most passings were dry, but the alley is still split. That is no custom yet."
  custom      | "The alley moves like one animal. That is a custom."
  late_custom | "They found their custom in the end, but too late to keep November dry."
  near_custom | "Very nearly a custom, with some dripping at the edges."
  two_schools | "Two schools of thought, and both of them damp."
  soaked      | "A month of locked spokes. The dry cleaner sends you a ham."
}

// `commonest` is the tilt that most people end November with, and `following` is how many do.
table verdict(score: Int, commonest: Tilt, following: Int) -> Verdict {
  100             | _               | _       => :spotless
  85..=99         | _               | 0..=29  => :still_split
  good_score..=99 | _               | _       => :custom
  75..=94         | :left or :right | 36..=40 => :late_custom
  85..=94         | _               | _       => :near_custom
  75..=84         | _               | _       => :two_schools
  _               | _               | _       => :soaked
}

fn verdict_on(alley: Alley, year: Year) -> Verdict {
  claim if is_split(alley) { result is not :custom | :late_custom | :near_custom }
  claim (result == :still_split) == (is_split(alley) and 85 <= score(alley, year) <= 99)

  tilt = alley.commonest_tilt()
  verdict(score(alley, year), tilt, alley.following(tilt))
}

// No tilt has 30 people.
spec fn is_split(alley: Alley) -> Bool {
  every tilt: Tilt {
    alley.regulars.count(regular => alley.history.present_tilt(regular.person) == tilt) < 30
  }
}

pub fn year_end(edit page: Page, game: Game) {
  year = game.week.year
  page.heading("The warden's report for year {year}")
  chart(edit page, game)
  page.line()
  diary.crowds(edit page, game.alley)
  page.line()
  honours(edit page, game)
  page.line()
  page.say(
    "In the big rains, {score(game.alley, year)}% of passings were dry, and {good_score}% makes a good year. "
      + "With no warden, in the same weather, it would have been {score(game.untended, year)}%."
  )
  page.say(verdict_on(game.alley, year).words)
  if game.stage == :retired { farewell(edit page, game) }
}

const longest_bar = 28

fn chart(edit page: Page, game: Game) {
  page.line("           Passings  Collisions  With no warden")
  months = Month.all.map(month => in_month(game.alley, game.week.year, month))
  worst = months.map(month => month.collisions).max() else panic("a year has months")
  collisions_per_mark = max(8, worst.ceil_div(longest_bar))
  for month in Month.all {
    tended = months[Int(month)]
    untended = in_month(game.untended, game.week.year, month)
    columns =
      column(tended.passings, 9) + column(tended.collisions, 12) + column(untended.collisions, 16)
    bar = "/".repeat(tended.collisions.ceil_div(collisions_per_mark))
    page.line("{month.title.pad_end(10)}{columns}  {bar}".trim_end())
  }
}

fn column(number: Int, width: Size) -> Text { "{number}".pad_start(width) }

fn honours(edit page: Page, game: Game) {
  history = game.alley.history
  year = game.week.year
  var soaked = List<Person>(), copied = List<Person>(), readings = 0
  for encounter in in_year(history, year) {
    if not encounter.is_dry {
      soaked.extend([encounter.first.person, encounter.second.person])
    }
  }

  for habit in history.habits[history.habits.partition_point(habit => habit.week.year < year)..] {
    match habit.source {
      :copied(_, example) => copied.push(history.walker(example).person)
      :chalked(_) => readings += 1
      :brought | :resumed(_, _) => {}
    }
  }

  award(edit page, "Most copied  ", copied)
  award(edit page, "Most soaked  ", soaked)
  if readings > 0 { page.line("Your chalk   changed a mind {times(readings)}") }
  foreseen = List
    .filled_by(weeks_in_year, number => weather.of_week(game.seed, Week { year, number }))
    .count(week => week.was_foreseen())
  page.line("Forecasts    right in {foreseen} weeks of {weeks_in_year}")
}

// Names whoever is mentioned most often, or all who tie.
fn award(edit page: Page, label: Str, mentions: [Person]) {
  counts = Person.all.map(person => mentions.count(mention => mention == person))
  most = counts.max() else panic("the cast isn't empty")
  if most == 0 { return }
  winners = Person.all.filter(person => counts[Int(person)] == most)
  who = if winners is [only] { "{only.title()}, {only.calling}" } else { names(winners) }
  page.say("{who}, {times(most)}", label: label)
}

table times(count: Int) -> Text {
  1    => "once"
  2    => "twice"
  else => "{count} times"
}

table Ending | words: Str {
  tradition  | "Nobody remembers that there was a warden. They say it has always been done this way."
  needless   | "The parish is delighted, though it does wonder what you were for."
  keepsake   | "The parish gives you an umbrella with your name on it, nearly spelled right."
  builder    | "The parish thanks you, and asks a builder about widening the alley."
}

fn ending(tended: Figures, untended: Figures) -> Ending {
  require tended.scores.size == untended.scores.size

  // A warden who turned a bad year into a good one is never asked what they were for.
  spec saved_a_year = any past, ours in tended.scores { untended.scores[past] < 95 <= ours }
  claim if saved_a_year { result != :needless }

  // Each ending is given exactly when it's earned.
  spec all_good = every ours in tended.scores { ours >= 95 }
  claim (result is :tradition | :needless) == all_good
  claim (result == :tradition)
    == (all_good and (saved_a_year or tended.collisions < untended.collisions))
  claim (result == :keepsake) == (not all_good and any ours in tended.scores { ours >= 95 })

  if tended.good_years() < tended.scores.size {
    return if tended.good_years() > 0 { :keepsake } else { :builder }
  }

  helped = tended.good_years() > untended.good_years() or tended.collisions < untended.collisions
  if helped { :tradition } else { :needless }
}

fn farewell(edit page: Page, game: Game) {
  years = game.last_year
  tended = Figures.new(game.alley, game.weeks_finished())
  untended = Figures.new(game.untended, game.weeks_finished())
  tilt = game.alley.commonest_tilt()
  page.heading("The end of your term")
  page.say(
    "You had {tended.good_years().with_noun("good year", "good years")} out of {years}, and "
      + "{tended.collisions.with_commas()} collisions, "
      + "against {untended.collisions.with_commas()} with no warden. "
      + "You leave {game.alley.following(tilt)} of the {regular_count} {tilt.doing}."
  )
  page.say(ending(tended, untended).words)
}
