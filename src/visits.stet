// Which house to visit next.
import server/backend { User }
import ./houses { ShownHouse }
import ./state { State }
import ./survey { ShownFace, ShownWall }

// `completes` has the half-told walls whose other face is in this house, and `worry` is their sum.
pub data Visit {
  house: ShownHouse,
  completes: List<ShownWall>,
  worry: Int,
  faces_left: Int,
  is_begun: Bool,
}

// Returns each house that has a face left to inspect, with the most useful visit first.
export query next(_user: User, db: State, quarter_id: Text) -> List<Visit> {
  walls = survey.in_quarter(db, quarter_id)
  by_usefulness(houses.in_quarter(db, quarter_id).map(house => Visit(house, walls)))
}

fn Visit.new(house: ShownHouse, walls: [ShownWall]) -> Visit {
  own = walls.filter(wall => wall.near.house_id == house.id or wall.far.house_id == house.id)
  visible = own.flat_map(wall => [wall.near, wall.far]).filter(face => face.house_id == house.id)
  completes =
    own.filter(wall => wall.verdict is :half_told and untold_face(wall).house_id == house.id)
  Visit {
    house,
    completes: completes.sorted_by(wall => -wall.worry),
    worry: completes.sum(wall => wall.worry),
    faces_left: visible.count(face => face.findings is none),
    is_begun: visible.any(face => face.findings is not none),
  }
}

fn untold_face(half_told: ShownWall) -> ShownFace {
  if half_told.near.findings is none { half_told.near } else { half_told.far }
}

fn by_usefulness(visits: [Visit]) -> List<Visit> {
  claim is_permutation(result, visits.filter(visit => visit.faces_left > 0))
  claim every i in 1..result.size { result[i - 1].worry >= result[i].worry }

  visits
    .filter(visit => visit.faces_left > 0)
    .sorted_by(visit => (-visit.worry, -visit.completes.size, -visit.faces_left))
}
