// What the server saves, and the rules that every change has to follow. Rows are held in memory,
// and each change is synced to a log on disk before the reply is sent.
import server/members
import server/saved_state
import server/store
import ./roles { Role }
import ./rows { House, Name, Quarter, Wall }

pub type State {
  pub names: store.Table<Text, Name> = store.Table(),  // by user id
  pub quarters: store.Table<Text, Quarter> = store.Table(),
  pub houses: store.Table<Text, House, store.InMemory, HouseIndexes> = store.Table(),
  pub walls: store.Table<Text, Wall, store.InMemory, WallIndexes> = store.Table(),
}

pub State is store.Tables

pub data HouseIndexes { quarter: store.Index<Text> }

pub HouseIndexes is store.Indexes<Text, House> {
  fn add_keys(edit self, _id: Text, house: House) { @quarter.add(house.quarter_id) }
}

pub data WallIndexes { quarter: store.Index<Text>, house: store.Index<Text> }

pub WallIndexes is store.Indexes<Text, Wall> {
  fn add_keys(edit self, _id: Text, wall: Wall) {
    @quarter.add(wall.quarter_id)
    @house.add(wall.house_id)
    if wall.beyond is :house(neighbor_id) { @house.add(neighbor_id) }
  }
}

pub const database = saved_state.Database<State>.new()

// Users sign in with an email address that they've shown is theirs. Their session is in a cookie.
pub const store_options: saved_state.Options = saved_state.Options {
  members: members.Options {
    token_transport: :cookie,
    names: :confirmed_emails,
    top_role: Role.head_mason.rank,  // This lets one head mason remove another who has left.
  },
}

pub State is saved_state.Stored {
  keeps_members = true
  keeps_jobs = true
  staff_role = Role.head_mason.rank

  // This runs after every change. If a rule is broken, nothing is saved.
  fn rules(before: State, after: State, edit tx: saved_state.Tx) {
    // A new table won't compile until it's listed here.
    State { names, quarters, houses, walls } = after
    is_head_mason = tx.role >= Role.head_mason.rank

    only_own_name = names.all_changes(before.names, (id, _, _) => id == tx.user_id)
    tx.guard_rule("only a head mason sets someone else's name", is_head_mason or only_own_name)

    same_lists = quarters.all_changes(before.quarters, (_, _, _) => false)
      and houses.all_changes(before.houses, (_, _, _) => false)
      and walls.all_changes(before.walls, (_, _, _) => false)
    kept_lists = tx.keeps_rule("only a head mason keeps the lists", is_head_mason or same_lists)
    proved require kept_lists
  }

  // These hold for all the rows, so a new release also tests them on the rows that it starts with.
  fn invariants(before: State, after: State, edit checks: saved_state.Checks) {
    State { quarters, houses, walls, .. } = after

    under_own_id = walls.all_changes(before.walls, (id, _, saved) => {
      wall = saved else return true
      id == wall.id()
    })

    kept_once = checks.keeps_rule("a wall is listed once", under_own_id)
    proved require kept_once

    quarters_stay = quarters.all_changes(before.quarters, (id, _, quarter) => {
      quarter is not none or houses.count_by(it => it.quarter, id) == 0
    })

    checks.guard_rule("a quarter that has houses stays", quarters_stay)

    houses_stay = houses.all_changes(before.houses, (id, _, house) => {
      house is not none or walls.count_by(it => it.house, id) == 0
    })

    checks.guard_rule("a house that has walls stays", houses_stay)
  }
}
