// What the server saves, and the rules that every change has to follow. Rows are held in memory,
// and each change is synced to a log on disk before the reply is sent.
import server/members
import server/saved_state
import server/store
import ./roles { Role }
import ./rows { Name, Quarter }

pub type State {
  pub names: store.Table<Text, Name> = store.Table(),  // by user id
  pub quarters: store.Table<Text, Quarter> = store.Table(),
}

pub State is store.Tables

pub const database = saved_state.Database<State>.new()

// Users sign in with an email address that they've shown is theirs. Their session is in a cookie.
pub const store_options: saved_state.Options = saved_state.Options {
  members: members.Options {
    token_transport: :cookie,
    names: :confirmed_emails,
    top_role: Role.head_mason.rank,  // This lets one head mason remove another who has left.
  },
}

pub State is saved_state.Stored {
  keeps_members = true
  keeps_jobs = true
  staff_role = Role.head_mason.rank

  // This runs after every change. If a rule is broken, nothing is saved.
  fn rules(before: State, after: State, edit tx: saved_state.Tx) {
    // A new table won't compile until it's listed here.
    State { names, quarters } = after
    is_head_mason = tx.role >= Role.head_mason.rank

    same_lists = names.all_changes(before.names, (_, _, _) => false)
      and quarters.all_changes(before.quarters, (_, _, _) => false)
    kept_lists = tx.keeps_rule("only a head mason keeps the lists", is_head_mason or same_lists)
    proved require kept_lists
  }
}
