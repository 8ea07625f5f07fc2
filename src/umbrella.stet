// Whether two umbrellas fit past each other. All lengths are in centimetres.

pub const alley_width = 185

// Two canopies clear each other if one is at least this much higher.
pub const canopy_depth = 40

// A tilt moves a canopy this far to its owner's left or right.
const lean = 10

pub type Height = Int where 140 <= it <= 210

// `rise` is how far the canopy is above where it's usually held.
pub table Tilt | rise: Int | verb: Str     | doing: Str {
  left         | 0         | "tilts left"  | "tilting left"
  right        | 0         | "tilts right" | "tilting right"
  lift         | 25        | "lifts"       | "lifting"
  duck         | -25       | "ducks"       | "ducking"
}

pub table Umbrella | width: Int {
  ordinary         | 100
  narrow           | 80
}

// How someone is holding their umbrella as they meet someone else.
pub data Stance { height: Height, tilt: Tilt, umbrella: Umbrella = :ordinary }

// The width that two people take side by side. They face each other, so when both tilt to their
// own left they lean apart, and when one tilts left and one right they lean toward the same wall.
pub fn width_needed(a: Stance, b: Stance) -> Int {
  a.umbrella.width + b.umbrella.width - (leftward(a.tilt) + leftward(b.tilt)).abs()
}

table leftward(tilt: Tilt) -> Int {
  :left          => lean
  :right         => -lean
  :lift or :duck => 0
}

// How much higher one canopy is than the other.
pub fn height_gap(a: Stance, b: Stance) -> Int {
  (a.height + a.tilt.rise - (b.height + b.tilt.rise)).abs()
}

pub fn fit(a: Stance, b: Stance) -> Bool {
  claim result == can_pass(a, b)

  width_needed(a, b) <= alley_width or height_gap(a, b) >= canopy_depth
}

// What it means to fit, as a picture across the alley: each canopy is a rectangle, each person
// keeps to a wall, and there's a choice of walls for which the rectangles don't overlap.
pub spec fn can_pass(a: Stance, b: Stance) -> Bool {
  are_apart(a, b, :left) or are_apart(a, b, :right)
}

spec fn are_apart(a: Stance, b: Stance, keeping: Tilt) -> Bool {
  reach(a, keeping) <= 185 - reach(b, keeping) or rim(a) + 40 <= rim(b) or rim(b) + 40 <= rim(a)
}

// How far a canopy reaches out from the wall that its owner keeps to.
spec fn reach(stance: Stance, keeping: Tilt) -> Int {
  width = if stance.umbrella == :narrow { 80 } else { 100 }
  match stance.tilt {
    :left | :right => if stance.tilt == keeping { width - 10 } else { width + 10 }
    :lift | :duck => width
  }
}

spec fn rim(stance: Stance) -> Int {
  match stance.tilt {
    :lift => stance.height + 25
    :duck => stance.height - 25
    :left | :right => stance.height
  }
}

// The game would be unfair, or couldn't be won, if any of these were false.
pub proof fn the_alley_is_fair(a: Stance, b: Stance) {
  claim fit(a, b) == fit(b, a)
  claim if a.tilt == b.tilt and a.tilt is :left | :right { fit(a, b) }
  claim if a.umbrella == :narrow { fit(a, b) }
}

// With no custom to share, two people of the same height need a narrow umbrella.
pub proof fn the_alley_is_narrow(height: Height) {
  claim not fit(Stance { height, tilt: :left }, Stance { height, tilt: :right })
  claim not fit(Stance { height, tilt: :lift }, Stance { height, tilt: :lift })
}
