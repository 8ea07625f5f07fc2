// The lemmas that the alley's claims rest on.
part of alley

proof fn a_train_fills_half_the_seats(regulars: [Regular], train: Train) {
  require regulars.size == 40
  require every seat, regular in regulars {
    regular.train == if seat < 20 { :early } else { :late }
  }

  claim regulars.filter(regular => regular.train == train)
    == if train == :early { regulars[..20] } else { regulars[20..] }

  prove regulars == regulars[..20] + regulars[20..]
}

proof fn trading_places_repeats_nobody(
  autumn: [Regular],
  elsewhere: [Person],
  leavers: [Person],
  spring: [Regular],
) {
  require are_all_different(autumn, elsewhere) and elsewhere.size == 20
  require leavers.size == 10 and has_no_repeats(leavers)
  require every leaver in leavers {
    any regular in autumn { regular.person == leaver }
  }

  require spring.size == autumn.size
  require every seat, regular in spring {
    regular.person == successor(autumn[seat].person, leavers, elsewhere[..10])
  }

  claim are_all_different(spring, elsewhere[10..] + leavers)
}
