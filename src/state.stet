// The stored data, and the rules that every change to it has to pass, whichever route made it.
import server/saved_state { Tx }
import server/store
import ./catalog { Catalog }
import ./roles { Role }

pub type State { pub catalog: Catalog = Catalog() }
pub State is store.Tables

pub const database = saved_state.Database<State>.new()

pub State is saved_state.Stored {
  keeps_members = true

  fn rules(before: State, after: State, edit tx: Tx) {
    // A new table won't compile until it's listed here.
    State { catalog: Catalog { specimens } } = after
    was = before.catalog

    keeps_identifications = specimens.all_changes(was.specimens, (_, earlier, later) => {
      (later else []).starts_with(earlier else [])
    })

    tx.guard_rule("no identification is edited or removed", keeps_identifications)

    may_identify = specimens.all_changes(was.specimens, (_, _, _) => tx.role >= Role.assistant.rank)
    tx.guard_rule("a reader can't identify a specimen", may_identify)
  }
}
