// The stored data, and the rules that every change to it has to pass, whichever route made it.
import time
import server/saved_state { Tx }
import server/store
import ./catalog { Catalog, NameHistory, Ruling }
import ./roles { Role }

pub type State { pub catalog: Catalog = Catalog() }
pub State is store.Tables

pub const database = saved_state.Database<State>.new()

pub State is saved_state.Stored {
  keeps_members = true

  fn rules(before: State, after: State, edit tx: Tx) {
    // A new table won't compile until it's listed here.
    State { catalog: Catalog { specimens, names, holotypes, first_open_day, is_live } } = after
    was = before.catalog
    today = time.date(tx.now)

    // The earliest date that a new record may have.
    earliest = if was.is_live and today > was.first_open_day { today } else { was.first_open_day }

    may_go_live = is_live == was.is_live or (is_live and tx.role >= Role.admin.rank)
    tx.guard_rule("only an admin makes the catalog live, and it stays so", may_go_live)

    tx.guard_rule("a closed day never opens again", was.first_open_day <= first_open_day)

    closes_only_the_past = first_open_day == was.first_open_day or first_open_day <= today
    tx.guard_rule("a day isn't closed until it's over", closes_only_the_past)

    keeps_names = names.all_changes(was.names, (_, earlier, later) => match (earlier, later) {
      (_, none) => false
      (none, some(added)) => earliest <= added.since
      (some(old_history), some(history)) => history.since == old_history.since
    })

    tx.guard_rule("names are only added, and only for open days", keeps_names)

    keeps_identifications = specimens.all_changes(was.specimens, (_, earlier, later) => {
      only_adds(earlier else [], later else [], it => earliest <= it.stamp.date)
    })

    tx.guard_rule("identifications are only added, and only for open days", keeps_identifications)

    keeps_rulings = names.all_changes(was.names, (_, earlier, later) => {
      only_adds(rulings_in(earlier), rulings_in(later), it => earliest <= it.stamp.date)
    })

    tx.guard_rule("rulings are only added, and only for open days", keeps_rulings)

    keeps_holotypes = holotypes.all_old_rows(was.holotypes, _ => false)
      and holotypes.all_new_values(was.holotypes, it => it.stamp.date, date => earliest <= date)
    tx.guard_rule("holotypes are only added, and only for open days", keeps_holotypes)

    may_identify = specimens.all_changes(was.specimens, (_, _, _) => tx.role >= Role.assistant.rank)
    tx.guard_rule("a reader can't identify a specimen", may_identify)

    may_rule = names.all_changes(was.names, (_, earlier, later) => {
      tx.role >= Role.curator.rank or rulings_in(earlier) == rulings_in(later)
    })

    tx.guard_rule("only a curator can rule on a name", may_rule)

    may_typify = holotypes.all_changes(was.holotypes, (_, _, _) => tx.role >= Role.curator.rank)
    tx.guard_rule("only a curator can record a holotype", may_typify)
  }
}

fn rulings_in(history: NameHistory?) -> List<Ruling> { history?.rulings else [] }

fn only_adds<T: Equal>(earlier: [T], later: [T], is_allowed: fn(T) -> Bool) -> Bool {
  later.starts_with(earlier) and later[earlier.size..].all(record => is_allowed(record))
}
