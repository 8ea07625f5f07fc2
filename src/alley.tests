import ./weather { Forecast, Sky }

fn week_of(sky: Sky, is_delayed: Bool = false) -> Weather {
  forecast = Forecast { outlook: :wet, warns_of_delays: false }
  Weather { days: [Day { weekday: :monday, sky, is_delayed }], forecast }
}

fn Alley.regular(self, person: Person) -> edit Regular { @regulars[@seat(person)] }

fn Alley.endure(edit self, weather: Weather, weeks: Int) {
  for number in 0..weeks { @pass_week(Week { year: 1, number }, weather) }
}

// Has two people meet alone, and returns each one's tilt and confidence afterward.
fn meeting(a: (Person, Tilt, Confidence), b: (Person, Tilt, Confidence)) -> List<(Tilt, Int)> {
  var alley = Alley.new(1), rng = random.new(1), seats = List<Int>()
  for (person, tilt, confidence) in [a, b] {
    alley.history.arrive(person, tilt, first_week)
    alley.regulars[Int(person)].confidence = confidence
    seats.push(Int(person))
  }

  date = Date { week: first_week, weekday: :monday }
  alley.walk(Scene { date, hour: :morning, crowd: :mixed, chalk: none }, seats, edit rng)
  [a.0, b.0].map(person => (alley.history.tilt_of(person), Int(alley.regular(person).confidence)))
}

test "people keep what worked, and grow surer of it" {
  expect meeting((:kit, :left, 0), (:sam, :left, 9)) == [(:left, 1), (:left, 9)]
}

test "a soaking shakes the pliable more than the stubborn" {
  expect meeting((:cleo, :left, 9), (:nadia, :right, 9)) == [(:left, 5), (:right, 7)]
}

test "someone who has no confidence left copies another" {
  expect meeting((:kit, :left, 3), (:sam, :right, 9)) == [(:right, 2), (:right, 6)]
}

// Sam soaks Kit, who has no confidence left, while Ada and Dev pass dry beside them. Returns the
// person whom Kit copies.
fn kits_teacher(sams_confidence: Confidence) -> Person {
  var alley = Alley.new(1), rng = random.new(1)
  cast: List<(Person, Tilt)> = [(:kit, :lift), (:sam, :right), (:ada, :left), (:dev, :left)]
  for (person, tilt) in cast { alley.history.arrive(person, tilt, first_week) }
  alley.regular(:kit).confidence = 0
  alley.regular(:sam).confidence = sams_confidence
  date = Date { week: first_week, weekday: :monday }
  seats = cast.map(((person, _)) => Int(person))
  alley.walk(Scene { date, hour: :morning, crowd: :mixed, chalk: none }, seats, edit rng)
  alley.history.habits[alley.history.lineage(alley.history.habit_of(:kit))[1]].person
}

test "a soaker who was confident is copied, even though someone else's habit worked" {
  expect kits_teacher(each(6, 9)) == :sam
  expect kits_teacher(each(0, 5)) is :ada | :dev
}

test "the wall is read only by someone who's soaked down to 2 or less" {
  var alley = Alley.new(1)
  alley.history.arrive(:kit, :left, first_week)
  alley.history.arrive(:sam, :right, first_week)
  alley.write_on_wall(:duck)
  date = Date { week: first_week, weekday: :monday }
  scene = Scene { date, hour: :morning, crowd: :early, chalk: :duck }
  alley.history.meet(scene, (:kit, :ordinary), (:sam, :ordinary))

  // A soaking costs Kit 3.
  confidence = each(0..10)
  alley.regular(:kit).confidence = confidence
  soaking = Part { encounter: 0, side: :first }
  alley.recover(soaking, soaking.opposite(), reads_chalk: true)
  expect (alley.history.tilt_of(:kit), Int(alley.regular(:kit).confidence))
    == if confidence <= 5 { (:duck, 3) } else { (:left, confidence - 3) }
}

test "everyone meets one of their own crowd in each wet rush hour" (seed: Seed) {
  var alley = Alley.new(seed)
  alley.endure(week_of(:downpour), 1)
  encounters = alley.history.encounters
  expect encounters.size == 40
  expect encounters.all(
    e => alley.regular(e.first.person).train == alley.regular(e.second.person).train
  )
  for hour in Hour.all {
    rush = encounters.filter(e => e.scene.hour == hour)
    expect Set.of(rush.map(e => e.first.person) + rush.map(e => e.second.person)).size == 40
  }
}

test "the crowds settle on opposite sides, until a delay mixes them" {
  var alley = Alley.new(1)
  alley.endure(week_of(:downpour), 20)
  early = alley.commonest_tilt(:early)
  late = alley.commonest_tilt(:late)
  expect early != late
    and alley.following(early, :early) >= 18
    and alley.following(late, :late) >= 18

  alley.endure(week_of(:showers, is_delayed: true), 1)
  expect alley.history.encounters.last_items(20).count(encounter => not encounter.is_dry) >= 6
}

fn Alley.tilts(self) -> List<Tilt> { @regulars.map(regular => @history.tilt_of(regular.person)) }

test "each seed has its own first habits, meetings and leavers" {
  var one = Alley.new(1), two = Alley.new(2)
  expect one.tilts() != two.tilts()

  one.endure(week_of(:showers), 1)
  two.endure(week_of(:showers), 1)
  expect one.history.encounters.map(met => met.first.person)
    != two.history.encounters.map(met => met.first.person)

  march = Week { year: 2, number: 0 }
  expect one.pass_winter(march).leavers != two.pass_winter(march).leavers
}

test "a dry month sends everyone back to their old ways" (seed: Seed) {
  var alley = Alley.new(seed)
  old_ways = alley.tilts()
  alley.endure(week_of(:downpour), 10)
  expect alley.tilts() != old_ways

  alley.endure(week_of(:dry), 4)
  expect alley.tilts() == old_ways
}

test "one shower starts the count of dry weeks again" {
  var alley = Alley.new(1)
  alley.endure(week_of(:downpour), 20)
  settled = alley.tilts()
  alley.endure(week_of(:dry), 2)
  alley.endure(week_of(:showers), 1)
  alley.endure(week_of(:dry), 2)
  expect alley.tilts() == settled
}

test "over the winter, a new habit takes root or is forgotten" {
  var alley = Alley.new(1)
  old_ways = alley.tilts()
  alley.endure(week_of(:downpour), 20)
  settled = alley.tilts()
  spring = alley.pass_winter(Week { year: 2, number: 0 })
  expect not spring.rooted.is_empty()
  for seat, regular in alley.regulars {
    expected = if spring.strangers.has(regular.person) {
      spring.tilt
    } else if spring.rooted.has(regular.person) {
      settled[seat]
    } else {
      old_ways[seat]
    }

    expect alley.tilts()[seat] == expected
  }
}

test "winter ends every loan and promise" {
  var alley = Alley.new(1)
  for person in Person.all[20..40] {
    alley.lend(person)
    alley.send_early(person)
  }

  _ = alley.pass_winter(Week { year: 2, number: 0 })
  expect alley.regulars.all(regular => regular.umbrella() == :ordinary)
  expect alley.regulars.count(regular => regular.is_in(:late)) == 20
}

// The first `left` people end the year tilting left, the next `right` tilting right, and the rest
// lifting.
fn strangers_tilt(left: Int, right: Int) -> Tilt {
  var alley = Alley.new(1)
  for seat, person in Person.all[..40] {
    tilt: Tilt = if seat < left { :left } else if seat < left + right { :right } else { :lift }
    alley.history.arrive(person, tilt, first_week)
  }

  spring = alley.pass_winter(Week { year: 2, number: 0 })
  expect spring.strangers.all(stranger => alley.history.tilt_of(stranger) == spring.tilt)
  spring.tilt
}

test "the strangers tilt against the alley's custom, and to the right if it has no side" {
  expect strangers_tilt(40, 0) == :right and strangers_tilt(0, 40) == :left
  expect strangers_tilt(20, 19) == :right and strangers_tilt(19, 20) == :left
  expect strangers_tilt(20, 20) == :right and strangers_tilt(0, 0) == :right
}

test "each spring ten strangers come, and there are still forty different regulars" (seed: Seed) {
  var alley = Alley.new(seed)
  for year in 2..10 {
    before = alley.regulars.map(regular => regular.person)
    spring = alley.pass_winter(Week { year, number: 0 })
    after = alley.regulars.map(regular => regular.person)
    expect Set.of(after).size == 40 and spring.strangers.size == 10
    expect Set.of(after).difference(Set.of(before)) == Set.of(spring.strangers)
    expect Set.of(before).difference(Set.of(after)) == Set.of(spring.leavers)
  }
}

test "a narrow umbrella keeps everyone dry for two weeks, and isn't a lesson" {
  var alley = Alley.new(1)
  before = alley.tilts()
  for person in Person.all[..40] { alley.lend(person) }
  alley.endure(week_of(:downpour), 2)
  expect alley.history.encounters.all(encounter => encounter.is_dry) and alley.tilts() == before
  for regular in alley.regulars {
    earned = alley.history.encounters.count(
      encounter => habits_worked(encounter)
        and [encounter.first.person, encounter.second.person].has(regular.person)
    )
    expect regular.confidence == min(regular.person.temper.first_confidence + earned, 9)
  }

  alley.endure(week_of(:downpour), 1)
  expect alley.history.encounters.any(encounter => not encounter.is_dry)
}

test "someone who's persuaded walks with the early crowd for four weeks" {
  var alley = Alley.new(1)
  alley.send_early(:vera)
  alley.send_early(:zora)
  alley.endure(week_of(:showers), 5)
  veras = alley.history.encounters.filter(e => e.first.person == :vera or e.second.person == :vera)
  expect veras.map(encounter => encounter.scene.crowd) == [:early, :early, :early, :early, :late]
}

test "chalk is read in the rain, and only in its own week" {
  var alley = Alley.new(1)
  alley.write_on_wall(:duck)
  alley.endure(week_of(each(:dry, :downpour)), 1)
  readers = alley.history.habits.count(habit => habit.source is :chalked(_))
  expect (readers > 0) == (alley.dry_weeks == 0)

  alley.endure(week_of(:downpour), 1)
  expect alley.history.habits.count(habit => habit.source is :chalked(_)) == readers
}
