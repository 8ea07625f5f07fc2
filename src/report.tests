import ./dice { Seed }

test "a score is rounded down, so one collision spoils 100" {
  expect Tally { passings: 600, collisions: 1 }.percent_dry() == 99
  expect Tally { passings: 600, collisions: 600 }.percent_dry() == 0
  expect Tally { passings: 0, collisions: 0 }.percent_dry() == 100
}

test "an award names everyone who ties, and nobody if there's nothing to count" {
  var page = Page.new()
  award(edit page, "A ", [:bram, :ada, :bram])
  award(edit page, "B ", [:bram, :ada])
  award(edit page, "C ", [])
  expect page.lines == ["A Bram, the piano mover, twice", "B Ada and Bram, once"]
}

test "the report's figures are those of the weeks that were played" (seed: Seed) {
  var game = Game.new(seed, 2), idle = Game.new(seed, 2)
  for year in 1..=2 {
    var rows = List.filled(9, [0, 0, 0])
    while game.stage == :tending {
      game.give(:chalk(:left)) catch _ {}
      log = game.play_week()
      idle_log = idle.play_week()
      encounters = game.alley.history.encounters[log.first_encounter..]
      edit row = rows[log.week.number / 4]
      row[0] += encounters.size
      row[1] += encounters.count(met => not met.is_dry)
      row[2] += idle.alley.history.encounters[idle_log.first_encounter..].count(
        met => not met.is_dry
      )
    }

    var page = Page.new()
    year_end(edit page, game)
    for month, row in rows {
      expect page.lines[3 + month].words().filter_map(word => word.to_int()) == row
    }

    text = page.lines.join(" ")
    expect text.contains("In the big rains, {(rows[8][0] - rows[8][1]) * 100 / rows[8][0]}% of")
    expect text.contains("The end of your term") == (year == 2)
    if year == 1 { _ = (game.pass_winter(), idle.pass_winter()) }
  }
}
