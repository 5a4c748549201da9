// Which house to visit next.
import server/backend { User }
import ../share/ranking
import ./houses { ShownHouse }
import ./state { State }
import ./survey { ShownFace, ShownWall }

pub type Visit = ranking.Visit<ShownHouse, ShownWall>

// Returns each house that has a face left to inspect, with the most useful visit first.
export query next(_user: User, db: State, quarter_id: Text) -> List<Visit> {
  claim if succeeds {
    survey.in_quarter(db, quarter_id) returns shown and are_visits_of(result, shown, db, quarter_id)
  }

  claim if succeeds { is_by_usefulness(result) }
  claim if survey.is_whole(db, quarter_id) { succeeds }

  walls = survey.in_quarter(db, quarter_id)
  by_usefulness(houses.in_quarter(db, quarter_id).map(house => visit_to(house, walls)))
}

// This goes through all the walls for each house, which keeps its proof short. The phone makes one
// pass instead, in site/src/round.stet.
fn visit_to(house: ShownHouse, walls: [ShownWall]) -> Visit {
  claim identical(result.house, house)
  claim adds_up(result, walls)

  var visit: Visit = ranking.no_faces(house)
  for done, wall in walls {
    invariant identical(visit.house, house) and adds_up(visit, walls[..done])

    if wall.near.house_id == house.id {
      visit.add_face(wall, wall.worry, wall.near.findings, wall.far.findings)
    }

    if wall.far.house_id == house.id {
      visit.add_face(wall, wall.worry, wall.far.findings, wall.near.findings)
    }
  }

  visit.completes.sort_by(wall => -wall.worry)
  visit
}

fn by_usefulness(visits: [Visit]) -> List<Visit> {
  claim is_permutation(result, visits.filter(visit => visit.faces_left > 0))
  claim is_by_usefulness(result)
  claim if visits.all_distinct(it => it.house.id) { result.all_distinct(it => it.house.id) }

  ranking.by_usefulness(visits, house => house.details.number)
}

// ## The rules, as NOTES.md gives them

spec fn is_left_in(face: ShownFace, house_id: Str) -> Bool {
  face.house_id == house_id and face.findings is none
}

spec fn is_seen_in(face: ShownFace, house_id: Str) -> Bool {
  face.house_id == house_id and face.findings is not none
}

// Says that one face shows damage, and the other is still to be inspected from this house.
spec fn waits_for(wall: ShownWall, house_id: Str) -> Bool {
  (wall.near.findings?.has_damage() == true and is_left_in(wall.far, house_id))
    or (wall.far.findings?.has_damage() == true and is_left_in(wall.near, house_id))
}

spec fn faces_left_in(walls: [ShownWall], house_id: Str) -> Int {
  walls.count(wall => is_left_in(wall.near, house_id))
    + walls.count(wall => is_left_in(wall.far, house_id))
}

spec fn adds_up(visit: Visit, walls: [ShownWall]) -> Bool {
  waiting = walls.filter(wall => waits_for(wall, visit.house.id))
  is_permutation(visit.completes, waiting)
    and visit.worry == waiting.sum(wall => wall.worry)
    and visit.faces_left == faces_left_in(walls, visit.house.id)
    and visit.is_begun == any wall in walls {
      is_seen_in(wall.near, visit.house.id) or is_seen_in(wall.far, visit.house.id)
    }
}

// Says that each of the quarter's houses that has a face left is there once, with the right
// figures.
spec fn are_visits_of(visits: [Visit], walls: [ShownWall], db: State, quarter_id: Str) -> Bool {
  are_right = every visit in visits {
    visit.house.is_listed_in(db, quarter_id) and visit.faces_left > 0 and adds_up(visit, walls)
  }

  are_all = every id: Text {
    if db.houses.row(id)?.quarter_id == quarter_id and faces_left_in(walls, id) > 0 {
      any visit in visits { visit.house.id == id }
    }
  }

  are_right and are_all and visits.all_distinct(visit => visit.house.id)
}

spec fn is_by_usefulness(visits: [Visit]) -> Bool {
  every i in 1..visits.size { may_precede(visits[i - 1], visits[i]) }
}

spec fn may_precede(first: Visit, second: Visit) -> Bool {
  if first.worry != second.worry { return first.worry > second.worry }
  if first.completes.size != second.completes.size {
    return first.completes.size > second.completes.size
  }

  if first.faces_left != second.faces_left { return first.faces_left > second.faces_left }
  first.house.details.number <= second.house.details.number
}

// The harm to rule out is that damage stays half-told, since nobody is sent to the other side.
pub proof fn a_visit_completes(
  wall: ShownWall,
  visits: [Visit],
  db: State,
  quarter_id: Str,
  walls: [ShownWall],
) {
  require survey.is_survey_of(walls, db, quarter_id)
    and are_visits_of(visits, walls, db, quarter_id)
  require walls.has(wall) and db.walls.row(wall.id) is some(saved) and db.has_houses_of(saved)
  claim every (told, untold) in [(wall.near, wall.far), (wall.far, wall.near)] {
    if told.findings?.has_damage() == true and untold.findings is none {
      any visit in visits {
        visit.house.id == untold.house_id and visit.completes.has(wall)
      }
    }
  }

  id = if wall.near.findings is none { wall.near.house_id } else { wall.far.house_id }
  if waits_for(wall, id) {
    // That house has a face left, so it has a visit, which completes each wall that waits for it.
    prove db.houses.row(id)?.quarter_id == quarter_id and faces_left_in(walls, id) > 0
    prove walls.filter(it => waits_for(it, id)).has(wall)
    prove every visit in visits {
      if visit.house.id == id { visit.completes.has(wall) }
    }
  }
}
