// What the two faces of a wall say when they're put together.
import ./findings { Findings }

pub table Verdict | title: Str {
  both_sides      | "Damaged on both sides"
  half_told       | "Half-told"
  one_side        | "Damaged on one side"
  half_seen       | "One face to see"
  unseen          | "Not inspected"
  sound           | "Sound"
}

pub fn Verdict.has_damage(self) -> Bool { self is :both_sides | :half_told | :one_side }

// A face is none until someone has inspected it.
pub fn Verdict.new(near: Findings?, far: Findings?) -> Verdict {
  pair(condition(near), condition(far))
}

type Condition = unseen | clean | damaged

fn condition(face: Findings?) -> Condition {
  found = face else return :unseen
  if found.has_damage() { :damaged } else { :clean }
}

table pair(near: Condition, far: Condition) -> Verdict {
  :damaged | :damaged => :both_sides
  :damaged | :unseen  => :half_told
  :unseen  | :damaged => :half_told
  :damaged | :clean   => :one_side
  :clean   | :damaged => :one_side
  :clean   | :unseen  => :half_seen
  :unseen  | :clean   => :half_seen
  :unseen  | :unseen  => :unseen
  :clean   | :clean   => :sound
}

pub fn wall_worry(near: Findings?, far: Findings?) -> Int {
  (near?.worry() else 0) + (far?.worry() else 0)
}

// Whether the warning of severe damage names this wall.
pub fn needs_warning(near: Findings?, far: Findings?, repaired_at: Moment?) -> Bool {
  // No lesser damage adds up to the worry of one severe finding.
  spec is_severe = any face in [near, far] { face is some(found) and found.worry() >= 16 }
  claim result == (is_severe and repaired_at is none)

  repaired_at is none and (near?.is_severe() == true or far?.is_severe() == true)
}
