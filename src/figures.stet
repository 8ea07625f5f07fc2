// How an alley fared, in the figures that the report and a comparison both give.
import ./alley { Alley }
import ./calendar { Month, Year, week_after, weeks_in_year }
import ./history { Encounter, History, count_collisions }

// The scores are November's, one for each year.
pub data Figures { collisions: Int, scores: List<Int> }

// The figures for the term's first `weeks`.
pub fn Figures.new(alley: Alley, weeks: Size) -> Figures {
  claim covers(result, alley, weeks)

  Figures {
    collisions: count_collisions(alley.history.encounters, end: week_after(weeks)),
    scores: List.filled_by(weeks / weeks_in_year, past => score(alley, past + 1)),
  }
}

// It has the collisions of just the term's first `weeks`, and a score for each whole year of them.
pub spec fn covers(figures: Figures, alley: Alley, weeks: Int) -> Bool {
  figures.scores.size == weeks / 36
    and figures.collisions == alley.history.encounters.count(met => {
      week = met.scene.date.week
      not met.is_dry and (week.year - 1) * 36 + week.number < weeks
    })
}

pub fn Figures.good_years(self) -> Int { @scores.count(it => it >= good_score) }

pub fn Figures.words(self) -> Text {
  collisions = @collisions.with_noun("collision", "collisions")
  if @scores.is_empty() { return collisions }
  "{collisions}; scores {@scores.map(score => "{score}%").join(", ")}"
}

pub data Tally { passings: Int, collisions: Int }

fn tally(encounters: [Encounter]) -> Tally {
  Tally { passings: encounters.size, collisions: count_collisions(encounters) }
}

// This rounds down, so that 100 means that nobody was soaked.
fn Tally.percent_dry(self) -> Int {
  if @collisions == 0 { 100 } else { (@passings - @collisions) * 100 / @passings }
}

pub fn in_year(history: History, year: Year) -> [Encounter] {
  start = history.encounters.partition_point(encounter => encounter.scene.date.week.year < year)
  end = history.encounters.partition_point(encounter => encounter.scene.date.week.year <= year)
  history.encounters[start..end]
}

pub fn in_month(alley: Alley, year: Year, month: Month) -> Tally {
  tally(
    in_year(alley.history, year).filter(encounter => encounter.scene.date.week.month() == month)
  )
}

// The percentage of the big rains' passings that were dry, which is what a year is judged by.
pub fn score(alley: Alley, year: Year) -> Int { in_month(alley, year, :november).percent_dry() }

// A score this high makes a good year.
pub const good_score = 95

test "a score is rounded down, so one collision spoils 100" {
  expect Tally { passings: 600, collisions: 1 }.percent_dry() == 99
  expect Tally { passings: 600, collisions: 600 }.percent_dry() == 0
  expect Tally { passings: 0, collisions: 0 }.percent_dry() == 100
}
