// The stored data, and the rules that every change to it follows.
import server/attachments
import server/saved_state { Tx }
import server/store
import ./words { Name, Title }

pub data Archive { name: Title }

// What an account may see if it isn't staff. A reader is a member of the community, who is cleared
// for some restrictions. The other kind belongs to an outside archive, whose id it holds.
pub type Grant = reader(List<Name>) | archive(Text)

pub data Scan { file: attachments.File, media_type: Text }

pub type State {
  pub archives: store.Table<Text, Archive> = store.Table(),
  pub grants: store.Table<Text, Grant> = store.Table(),  // by account
  pub scans: store.Table<Text, Scan> = store.Table(),    // by SHA-256
}

pub State is store.Tables

pub const database = saved_state.Database<State>.new()

// The roles that accounts have in server/members.
pub const staff_role = 1
pub const admin_role = 2

pub State is saved_state.Stored {
  keeps_members = true
  keeps_files = true

  fn rules(before: State, after: State, edit tx: Tx) {
    // A new table won't compile until it's listed here.
    State { archives, grants, scans } = after

    tx.guard_rule(
      "an archive is never removed",
      archives.all_changes(before.archives, (_, _, archive) => archive is not none),
    )

    tx.guard_rule(
      "only an admin decides what an account may see",
      tx.role >= admin_role or grants.all_changes(before.grants, (_, _, _) => false),
    )

    tx.guard_rule("a scan is kept as it came", scans.all_old_rows(before.scans, _ => false))
  }
}
