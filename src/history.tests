import ./calendar { first_week }

const monday = Scene {
  date: Date { week: first_week, weekday: :monday },
  hour: :morning,
  crowd: :early,
  chalk: :duck,
}

// Kit and Sam collide in encounter 0, while Cleo and Lena pass dry in encounter 1.
fn one_morning() -> History {
  var history = History.new()
  history.arrive(:kit, :right, first_week)
  for person in [Person.sam, :cleo, :lena] { history.arrive(person, :left, first_week) }
  history.meet(monday, (:kit, :ordinary), (:sam, :ordinary))
  history.meet(monday, (:cleo, :ordinary), (:lena, :ordinary))
  history
}

fn History.line_of(self, person: Person) -> List<Person> {
  @lineage(@habit_of(person)).map(id => @habits[id].person)
}

const kits_soaking = Part { encounter: 0, side: :first }

test "an encounter is dry if the umbrellas fit" {
  var history = one_morning()
  history.meet(monday, (:kit, :narrow), (:sam, :ordinary))
  expect history.encounters.map(encounter => encounter.is_dry) == [false, true, true]
}

test "a copied habit leads back to whoever brought it" {
  var history = one_morning()
  history.imitate(kits_soaking, Part { encounter: 1, side: :second })
  expect history.tilt_of(:kit) == :left and history.line_of(:kit) == [:kit, :lena]
}

test "two who copy each other swap the habits that they collided with" {
  var history = one_morning()
  history.imitate(kits_soaking, kits_soaking.opposite())
  history.imitate(kits_soaking.opposite(), kits_soaking)
  expect history.tilt_of(:kit) == :left and history.line_of(:kit) == [:kit, :sam]
  expect history.tilt_of(:sam) == :right and history.line_of(:sam) == [:sam, :kit]
}

test "a habit can begin at the wall, and give way to an earlier one" {
  var history = one_morning()
  history.follow_chalk(kits_soaking)
  expect history.tilt_of(:kit) == :duck and history.line_of(:kit) == [:kit]

  history.resume(0, first_week, :dry_spell)
  expect history.tilt_of(:kit) == :right and history.lineage(history.habit_of(:kit)) == [5, 0]
}
