// What a surveyor records about one face of a wall.
import json { Json }

// Each grade is worth more than all three kinds of damage at the grade below it.
pub table Grade | worry: Int | title: Str {
  clear         | 0          | "None"
  slight        | 1          | "Slight"
  serious       | 4          | "Serious"
  severe        | 16         | "Severe"
}

// Left and right are as the surveyor sees them, facing the wall.
pub table Place | title: Str  | phrase: Str {
  left          | "Left"      | "on the left"
  middle        | "Middle"    | "in the middle"
  right         | "Right"     | "on the right"
  all_along     | "All along" | "all along"
}

pub table Tilt | title: Str     | phrase: Str {
  toward       | "Toward me"    | "toward this side"
  away         | "Away from me" | "away from this side"
}

// A place or a tilt means nothing while its grade is clear. The grades have no defaults, so a face
// is never passed as undamaged by leaving a question out.
pub data Findings is Json {
  cracks: Grade,
  crack_place: Place = :middle,
  damp: Grade,
  damp_place: Place = :all_along,
  lean: Grade,
  tilt: Tilt = :toward,
}

pub const no_damage = Findings { cracks: :clear, damp: :clear, lean: :clear }

pub fn Findings.worry(self) -> Int {
  spec grades = [@cracks, @damp, @lean]
  claim result
    == grades.count_of(:slight) + 4 * grades.count_of(:serious) + 16 * grades.count_of(:severe)

  @cracks.worry + @damp.worry + @lean.worry
}

pub fn Findings.has_damage(self) -> Bool {
  claim result == (@cracks != :clear or @damp != :clear or @lean != :clear)

  @worry() > 0
}

pub fn Findings.is_severe(self) -> Bool {
  claim result == (@cracks == :severe or @damp == :severe or @lean == :severe)

  [@cracks, @damp, @lean].has(:severe)
}

pub spec fn Findings.is_as_bad_as(self, other: Findings) -> Bool {
  Int(@cracks) >= Int(other.cracks)
    and Int(@damp) >= Int(other.damp)
    and Int(@lean) >= Int(other.lean)
}

// Takes the higher grade of each kind of damage, along with where that was seen.
pub fn Findings.worsen(edit self, other: Findings) {
  if other.cracks.worry > @cracks.worry {
    (@cracks, @crack_place) = (other.cracks, other.crack_place)
  }

  if other.damp.worry > @damp.worry { (@damp, @damp_place) = (other.damp, other.damp_place) }
  if other.lean.worry > @lean.worry { (@lean, @tilt) = (other.lean, other.tilt) }
}

// Returns the same damage as it lies for someone who is facing the wall's other side.
pub fn Findings.from_behind(self) -> Findings {
  Findings {
    ..self,
    crack_place: mirrored(@crack_place),
    damp_place: mirrored(@damp_place),
    tilt: if @tilt is :toward { :away } else { :toward },
  }
}

table mirrored(place: Place) -> Place {
  :left      => :right
  :middle    => :middle
  :right     => :left
  :all_along => :all_along
}

// Returns a phrase for each kind of damage that was found, after its grade.
pub fn Findings.damage(self) -> List<(Grade, Text)> {
  kinds: List<(Grade, Text)> = [
    (@cracks, "{@cracks.title} cracks {@crack_place.phrase}"),
    (@damp, "{@damp.title} damp {@damp_place.phrase}"),
    (@lean, "{@lean.title} lean {@tilt.phrase}"),
  ]

  kinds.filter(((grade, _)) => grade != :clear)
}

pub fn describe(face: Findings?) -> Text {
  findings = face else return "Not inspected"
  if not findings.has_damage() { return "No damage" }
  findings.damage().map(((_, phrase)) => phrase).join(". ")
}

expect describe(Findings { ..no_damage, cracks: :severe, lean: :slight, tilt: :away })
  == "Severe cracks in the middle. Slight lean away from this side"
