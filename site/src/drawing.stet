// A picture of one face of a wall, as its surveyor saw it.
import ../../share/findings { Findings, Grade, Place, Tilt, describe }

pub view FaceDrawing(face: Findings?) {
  <svg
    class="face"
    class.unseen={face is none}
    viewBox="0 0 240 140"
    role="img"
    aria-label={describe(face)}
  >
    <path
      class="plaster"
      d="M6 134L12 26q7-38 14 0H78q7-26 14 0h56q7-26 14 0h52q7-38 14 0L234 134z"
    />
    if face is some(found) {
      <path class="beams" d="M40 40h6M78 40h6M117 40h6M156 40h6M194 40h6"/>
      if found.damp != :clear { <Damp grade={found.damp} place={found.damp_place}/> }
      if found.cracks != :clear { <Cracks grade={found.cracks} place={found.crack_place}/> }
      if found.lean != :clear { <Lean grade={found.lean} tilt={found.tilt}/> }
      if not found.has_damage() { <path class="tick" d="M100 84l14 14 27-30"/> }
    } else {
      <text x="120" y="98">"?"</text>
    }
    <path class="ground" d="M1 135H239"/>
  </svg>
}

view Cracks(grade: Grade, place: Place) {
  for x in centers(place) {
    <path class="crack" d="M{x} 50{crack_shape(grade)}" stroke-width={F64(Int(grade)) * 1.7}/>
  }
}

table crack_shape(grade: Grade) -> Str {
  :severe  => "l-6-12 3-11m3 23l-8 14 12 13-9 17 10 14-7 12 4 13m-7-39l-13 7-4 12m26-36l13 4 5 11"
  :serious => "l-7 14 10 13-8 17 9 14-4 10m-5-24l-11 8"
  else     => "m0 8l-5 11 7 10-5 13 3 8"
}

view Damp(grade: Grade, place: Place) {
  rise = 8 + Int(grade) * 26

  for x in centers(place) {
    <path class="damp" d="M{x - 42} 134c6 {-rise} 78 {-rise} 84 0z"/>
  }
}

// A lean doesn't show from the front, so this inset has the wall from its end, beside the surveyor.
view Lean(grade: Grade, tilt: Tilt) {
  degrees = Int(grade) * if tilt is :toward { -8 } else { 8 }

  <g class="lean" transform="translate(208 31)">
    <circle class="inset" r="29"/>
    <circle cx="-16" cy="-3" r="3.5"/>
    <path d="M-20 17l2-15h4l2 15z"/>
    <rect x="1" y="-19" width="8" height="36" transform="rotate({degrees} 5 17)"/>
  </g>
}

fn centers(place: Place) -> List<Int> {
  match place {
    :left => [54]
    :middle => [120]
    :right => [186]
    :all_along => [54, 120, 186]
  }
}
