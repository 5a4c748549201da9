// Who may see and do what. Everyone on the team reads the same survey, so most of these functions
// only find a row or say why it's gone. What's for head masons alone takes `Staff`.
import calls
import server/backend { User }
import ./roles
import ./rows { House, Quarter, Wall }
import ./state { State }

pub fn is_head_mason(user: User) -> Bool { roles.with_rank(user.role) is :head_mason }

pub fn quarter(db: State, id: Str) -> Quarter {
  db.quarters.get(id)
    else fail calls.not_found("That quarter isn't listed. It may have been removed.")
}

pub fn house(db: State, id: Str) -> House {
  db.houses.get(id) else fail calls.not_found("That house isn't listed. It may have been removed.")
}

// Returns each house of a quarter, after its id.
pub fn houses(db: State, quarter_id: Str) -> List<(Text, House)> {
  _ = quarter(db, quarter_id)
  db.houses.all_with_key(it => it.quarter, quarter_id).to_list()
}

pub fn wall(db: State, id: Str) -> Wall {
  db.walls.get(id) else fail calls.not_found("That wall isn't listed. It may have been removed.")
}
