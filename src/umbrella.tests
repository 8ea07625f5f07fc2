fn passes(height: Height, tilt: Tilt, other_height: Height, other_tilt: Tilt) -> Bool {
  fit(Stance { height, tilt }, Stance { height: other_height, tilt: other_tilt })
}

test passes {
  170, :left, 170, :left   => true
  170, :right, 170, :right => true
  170, :left, 170, :right  => false
  170, :duck, 170, :duck   => false
  170, :lift, 170, :duck   => true
  160, :lift, 170, :duck   => true
  159, :lift, 170, :duck   => false
  185, :lift, 170, :left   => true
  184, :lift, 170, :left   => false
  155, :duck, 170, :right  => true
  156, :duck, 170, :right  => false
  190, :left, 150, :right  => true
  150, :lift, 175, :left   => false
}

test "the width needed depends on how the two lean" {
  left = Stance { height: 170, tilt: :left }
  expect width_needed(left, left) == 180
  expect width_needed(left, Stance { ..left, tilt: :lift }) == 190
  expect width_needed(left, Stance { ..left, tilt: :right }) == 200
  expect width_needed(left, Stance { ..left, tilt: :right, umbrella: :narrow }) == 180
}
