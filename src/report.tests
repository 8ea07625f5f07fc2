import ./dice { Seed }
import ./game { WeekLog }
import ./helpers { between, one_line, played, prose, reply }
import ./history { History }

test "an award names everyone who ties, and nobody if there's nothing to count" {
  var page = Page.new()
  award(edit page, "A ", [:bram, :ada, :bram])
  award(edit page, "B ", [:bram, :ada])
  award(edit page, "C ", [])
  expect page.lines == ["A Bram, the piano mover, twice", "B Ada and Bram, once"]
}

test "an award goes by the count, and not by who was mentioned first" {
  var page = Page.new()
  award(edit page, "A ", [:ada, :joss, :ada, :joss, :joss])
  expect page.lines == ["A Joss, the weather clerk, 3 times"]
}

test "with 30 on one side, the verdict changes at 100, 95, 85 and 75" {
  verdicts = List.filled_by(101, score => verdict(score, :left, 30).words)
  changes =
    List.filled_by(100, below => below + 1).filter(score => verdicts[score] != verdicts[score - 1])
  expect changes == [75, 85, 95, 100]
  expect [100, 95, 85, 75, 74].map(score => verdicts[score].first_bytes(11))
    == ["Not one wet", "The alley m", "Very nearly", "Two schools", "A month of "]
}

// The verdict that goes with a score and with the crowds' letters, as a player sees them.
fn expected_verdict(score: Int, letters: Str) -> Text {
  has_one_side = ["l", "r"].any(side => letters.lower_ascii().count(side) >= 36)
  is_split = ["l", "r", "u", "d"].all(tilt => letters.lower_ascii().count(tilt) < 30)
  match score {
    100 => "Not one wet collar. People bring their children to watch."
    85..=99 if is_split =>
      "Most passings were dry, but the alley is still split. That is no custom yet."
    95..=99 => "The alley moves like one animal. That is a custom."
    75..=94 if has_one_side =>
      "They found their custom in the end, but too late to keep November dry."
    85..=94 => "Very nearly a custom, with some dripping at the edges."
    75..=84 => "Two schools of thought, and both of them damp."
    else => "A month of locked spokes. The dry cleaner sends you a ham."
  }
}

test "every score gets its verdict, whichever tilt is commonest and however many share it" {
  for (tilt, letter) in [(Tilt.left, "l"), (:right, "r"), (:lift, "u"), (:duck, "d")] {
    for following in 10..=40 {
      for score in 0..=100 {
        expect verdict(score, tilt, following).words
          == expected_verdict(score, letter.repeat(following))
      }
    }
  }
}

fn idle_verdict(seed: Seed) -> Text {
  var tries = played(seed, 1, ["next 40"])
  between(one_line(reply(edit tries, "next 4")), "%. ", " ==")
}

test "an alley that came to agree during November isn't called two schools of thought" {
  // These score 79, 86 and 75, and end with 40, 40 and 36 tilting left.
  expect idle_verdict(each(8, 5, 6294))
    == "They found their custom in the end, but too late to keep November dry."

  // The first scores 75 with 35 tilting right, and the second 64 with all 40.
  expect idle_verdict(6046) == "Two schools of thought, and both of them damp."
  expect idle_verdict(2) == "A month of locked spokes. The dry cleaner sends you a ham."
}

test "a split alley isn't called a custom, though its year may be good" {
  split = "Most passings were dry, but the alley is still split. That is no custom yet."

  // Both end with twenty tilting left and twenty right.
  expect idle_verdict(each(2197, 116)) == split

  var tries = played(2197, 1, ["next 40"])
  expect reply(edit tries, "next 4").contains("You had 1 good year out of 1")
}

test "it takes 30 people to make very nearly a custom" {
  var tries = played(870, 1, ["next 40", "next 3", "chalk left"])
  split = one_line(reply(edit tries, "next"))
  expect split.contains("You leave 29 of the 40") and split.contains("That is no custom yet.")

  for line in ["back", "chalk right"] { _ = reply(edit tries, line) }
  nearly = one_line(reply(edit tries, "next"))
  expect nearly.contains("You leave 30 of the 40") and nearly.contains("Very nearly a custom")
}

// One alley's year, added up as each week is played, without any of the report's own code.
data Ledger {
  passings: [Int; 9] = [0; 9],  // in each month
  collisions: [Int; 9] = [0; 9],
  soaked: List<Person> = [],
  teachers: List<Person> = [],
  readings: Int = 0,
  foreseen: Int = 0,
}

fn Ledger.add(edit self, history: History, log: WeekLog) {
  month = log.week.number / 4
  for met in history.encounters[log.first_encounter..] {
    @passings[month] += 1
    if met.is_dry { continue }
    @collisions[month] += 1
    @soaked.extend([met.first.person, met.second.person])
  }

  for id in log.first_habit..history.habits.size {
    source = history.habits[id].source
    if source is :chalked(_) { @readings += 1 }
    if source is :copied(_, _) {
      @teachers.push(history.habits[history.lineage(id)[1]].person)
    }
  }

  if log.weather.was_foreseen() { @foreseen += 1 }
}

fn Ledger.score(self) -> Int { (@passings[8] - @collisions[8]) * 100 / @passings[8] }

// Plays to the end of November. A busy warden chalks "left" whenever there are coins for it.
fn play_year(edit game: Game, is_busy: Bool) -> Ledger {
  if game.stage == :year_end { _ = game.pass_winter() }
  var ledger = Ledger {}
  while game.stage == :tending {
    if is_busy {
      game.give(:chalk(:left)) catch _ {}
    }

    log = game.play_week()
    ledger.add(game.alley.history, log)
  }

  ledger
}

fn report_of(game: Game) -> List<Text> {
  var page = Page.new()
  year_end(edit page, game)
  page.lines
}

fn expected_honours(year: Ledger) -> Text {
  var page = Page.new()
  award(edit page, "Most copied ", year.teachers)
  award(edit page, "Most soaked ", year.soaked)
  if year.readings > 0 {
    page.line("Your chalk changed a mind {times(year.readings)}")
  }

  page.line("Forecasts right in {year.foreseen} weeks of 36")
  prose(page.lines)
}

// A year's ledger under a busy warden, and that of a second game whose warden really does nothing.
data Trial { busy: Ledger, idle: Ledger }

fn check_year(game: Game, trial: Trial) {
  lines = report_of(game)
  Trial { busy, idle } = trial
  for month in 0..9 {
    row = lines[3 + month]
    expect row.words().filter_map(word => word.to_int())
      == [busy.passings[month], busy.collisions[month], idle.collisions[month]]
    expect row.ends_with("/") == (busy.collisions[month] > 0) and row.size <= 78
  }

  var crowds = Page.new()
  diary.crowds(edit crowds, game.alley)
  expect lines[13..15] == crowds.lines

  letters = lines[13..15].map(row => row.words().list()[1]).join("")
  expect letters.size == 40
  expect prose(lines).contains(
    "{expected_honours(busy)} In the big rains, {busy.score()}% of passings were dry, and 95% "
      + "makes a good year. With no warden, in the same weather, it would have been "
      + "{idle.score()}%. {expected_verdict(busy.score(), letters)}"
  )
}

// Returns the parish's parting words.
fn check_farewell(game: Game, trials: [Trial]) -> Text {
  good_years = trials.count(trial => trial.busy.score() >= 95)
  tended = trials.sum(trial => trial.busy.collisions.sum())
  untended = trials.sum(trial => trial.idle.collisions.sum())
  tilts = game.alley.regulars.map(regular => game.alley.history.tilt_of(regular.person))
  most = Tilt.all.map(tilt => tilts.count(it => it == tilt)).max() else panic("there are tilts")
  parting = match trials.size - good_years {
    0 if tended < untended or trials.any(trial => trial.idle.score() < 95) =>
      "Nobody remembers that there was a warden."
    0 => "The parish is delighted"
    _ if good_years > 0 => "The parish gives you an umbrella"
    else => "The parish thanks you"
  }

  text = prose(report_of(game))
  expect Tilt.all.any(
    tilt => tilts.count(it => it == tilt) == most
      and text.contains(
        "You had {good_years.with_noun("good year", "good years")} out of {trials.size}, and "
          + "{tended.with_commas()} collisions, against {untended.with_commas()} with no warden. "
          + "You leave {most} of the 40 {tilt.doing}. {parting}"
      )
  )
  parting
}

// Plays a term and checks each of its reports. Returns the parish's parting words.
fn check_term(seed: Seed, years: Year) -> Text {
  var game = Game.new(seed, years), idle_game = Game.new(seed, years), trials = List<Trial>()
  for year in 1..=years {
    trial = Trial {
      busy: play_year(edit game, is_busy: true),
      idle: play_year(edit idle_game, is_busy: false),
    }

    check_year(game, trial)
    check_year(idle_game, Trial { busy: trial.idle, idle: trial.idle })
    expect prose(report_of(game)).contains("The end of your term") == (year == years)
    trials.push(trial)
  }

  check_farewell(game, trials)
}

test "the report's figures are those of the weeks that were played" (seed: Seed) {
  _ = check_term(seed, 2)
}

test "each of the four farewells is given when it's earned" {
  partings =
    List.filled_by(6, seed => check_term(seed, 1)) + List.filled_by(6, seed => check_term(seed, 2))
  expect Set.of(partings).size == 4
}

test "a score of exactly 95 makes a good year" {
  var game = Game.new(137, 1)
  expect play_year(edit game, is_busy: true).score() == 95  // If not, find a seed where it is.
  expect prose(report_of(game)).contains("You had 1 good year out of 1")
}

// Plays these lines, and then to the end of the year, which has to be the term's last.
fn farewell_after(seed: Seed, years: Year, lines: [Str]) -> Text {
  var tries = played(seed, years, lines + ["next 40"])
  between(one_line(reply(edit tries, "next 4")), "= You had ", " Your term is over.")
}

test "a warden who saved the year gets the credit, with no fewer collisions" {
  expect farewell_after(772, 1, ["next 17", "chalk duck", "next 7", "chalk left"])
    == "1 good year out of 1, and 242 collisions, against 242 with no warden. "
      + "You leave 40 of the 40 tilting right. "
      + "Nobody remembers that there was a warden. They say it has always been done this way."
}

test "so does one who saved a year of a longer term, even with more collisions" {
  first: List<Str> = ["next", "chalk duck", "next 16", "chalk duck", "next 7", "chalk left"]
  second: List<Str> = ["chalk duck", "next 14", "chalk duck"]
  expect farewell_after(772, 2, first + ["next 40", "next 4", ""] + second)
    == "2 good years out of 2, and 332 collisions, against 305 with no warden. "
      + "You leave 40 of the 40 tilting right. "
      + "Nobody remembers that there was a warden. They say it has always been done this way."
}

test "the last report of three years ends with the term's figures, and stays on show" {
  var tries = played(4, 3, ["next 40", "next 4", "", "next 40", "next 4", "", "next 40", "next 4"])
  expect reply(edit tries, "next")
    == `There are no weeks left. Type "look" for the report, or "quit".`
  expect reply(edit tries, "lend ada") == "There's nothing to tend until the alley fills again."
  expect reply(edit tries, "look") == """

    == The warden's report for year 3 ============================================
               Passings  Collisions  With no warden
    March           220          47              47  //////
    April           120           3               3  /
    May             200           2               2  /
    June            160           1               1  /
    July            120           2               2  /
    August            0           0               0
    September       120          20              20  ///
    October         160           2               2  /
    November        480           0               0

    Early     RRRRRRRRRRRRRRRRRRRR  settled on tilting right (20 of 20)
    Late      RRRRRRRRRRRRRRRRRRRR  settled on tilting right (20 of 20)

    Most copied  Bram, Jonah, Otto, Ugo and Gwen, 3 times
    Most soaked  Edith, the ward sister, 13 times
    Forecasts    right in 20 weeks of 36

    In the big rains, 100% of passings were dry, and 95% makes a good year. With
    no warden, in the same weather, it would have been 100%.
    Not one wet collar. People bring their children to watch.

    == The end of your term ======================================================
    You had 1 good year out of 3, and 585 collisions, against 585 with no warden.
    You leave 40 of the 40 tilting right.
    The parish gives you an umbrella with your name on it, nearly spelled right.

    Your term is over. You can still ask why, or type "quit".
    """
}

test "a split alley keeps whichever ending it earns" {
  var tries = played(2197, 1, ["lend sam", "next 40"])
  expect reply(edit tries, "next 4").ends_with("""
    Early     LLLLLLLLLLLLLlllllll  settled on tilting left (20 of 20)
    Late      RRRRRRRRRRRRRRrrrrrr  settled on tilting right (20 of 20)

    Most copied  Ada, the baker, 5 times
    Most soaked  Ada, the baker, 12 times
    Forecasts    right in 23 weeks of 36

    In the big rains, 95% of passings were dry, and 95% makes a good year. With no
    warden, in the same weather, it would have been 95%.
    Most passings were dry, but the alley is still split. That is no custom yet.

    == The end of your term ======================================================
    You had 1 good year out of 1, and 108 collisions, against 140 with no warden.
    You leave 20 of the 40 tilting left.
    Nobody remembers that there was a warden. They say it has always been done
    this way.

    Your term is over. You can still ask why, or type "quit".
    """)
}
