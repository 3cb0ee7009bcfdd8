// The stored data, and the rules that every change to it follows.
import server/saved_state { Tx }
import server/store
import ./words { Title }

pub data Archive { name: Title }

pub type State { pub archives: store.Table<Text, Archive> = store.Table() }

pub State is store.Tables

pub const database = saved_state.Database<State>.new()

// The roles that accounts have in server/members.
pub const staff_role = 1
pub const admin_role = 2

pub State is saved_state.Stored {
  keeps_members = true

  fn rules(before: State, after: State, edit tx: Tx) {
    // A new table won't compile until it's listed here.
    State { archives } = after

    tx.guard_rule(
      "an archive is never removed",
      archives.all_changes(before.archives, (_, _, archive) => archive is not none),
    )
  }
}
