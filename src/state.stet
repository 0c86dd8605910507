// The stored data, and the rules that every change to it has to pass.
import server/private_rows { Private }
import server/saved_state { Tx }
import server/store
import ./meet { Meet }

// Every key begins with a meet's id, and that id is the owner of each `Private` row.
pub type State { pub meets: store.Table<Text, Private<Meet>> = store.Table() }
pub State is store.Tables

pub const database = saved_state.Database<State>.new()

pub State is saved_state.Stored {
  keeps_members = true

  fn rules(before: State, after: State, edit tx: Tx) {
    // A new table won't compile until it's listed here.
    State { meets } = after

    settings_are_fixed = meets.all_old_rows(before.meets, _ => false)
    kept_settings = tx.keeps_rule("a meet's settings never change", settings_are_fixed)
    proved require kept_settings
  }
}
