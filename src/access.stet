// Who may see and do what. Everyone on the team reads the same survey, so most of these functions
// only find a row or say why it's gone. What's for head masons alone takes `Staff`.
import calls
import server/backend { User }
import ./roles
import ./rows { Quarter }
import ./state { State }

pub fn is_head_mason(user: User) -> Bool { roles.with_rank(user.role) is :head_mason }

pub fn quarter(db: State, id: Str) -> Quarter {
  db.quarters.get(id)
    else fail calls.not_found("That quarter isn't listed. It may have been removed.")
}
