// The stored data, and the rules that it follows. Rows are kept in memory, and each change is
// synced to a log on disk before its response is sent.
import server/private_rows { Private }
import server/saved_state { Tx }
import server/store

pub type Name = Text where 1 <= it.size <= 200, not it.is_blank()

pub data Site { name: Name }

// A `Private` row's owner is its site's id, and only access.stet can look inside one.
pub type State { pub sites: store.Table<Text, Private<Site>> = store.Table() }
pub State is store.Tables

pub const database = saved_state.Database<State>.new()

pub State is saved_state.Stored {
  keeps_members = true

  // This runs after every change, whichever route made it. If a rule is broken, nothing is saved.
  fn rules(before: State, after: State, edit tx: Tx) {
    // A new table won't compile until it's listed here.
    State { sites } = after

    tx.guard_rule(
      "a site is never changed or removed",
      sites.all_old_rows(before.sites, _ => false),
    )
  }
}
