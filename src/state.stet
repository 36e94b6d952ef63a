// The stored data, and the rules that every change to it has to pass, whichever route made it.
import time { Date }
import server/saved_state { Tx }
import server/store
import ./catalog { Catalog, Stamp }
import ./roles { Role }

pub type State { pub catalog: Catalog = Catalog() }
pub State is store.Tables

pub const database = saved_state.Database<State>.new()

pub State is saved_state.Stored {
  keeps_members = true

  fn rules(before: State, after: State, edit tx: Tx) {
    // A new table won't compile until it's listed here.
    State { catalog } = after
    Catalog { names, identifications, rulings, holotypes, first_open_day, is_live, last_batch } =
      catalog
    was = before.catalog
    today = time.date(tx.now)

    may_go_live = is_live == was.is_live or (is_live and tx.role >= Role.admin.rank)
    tx.guard_rule("only an admin makes the catalog live, and it stays so", may_go_live)

    stays_closed = was.first_open_day <= first_open_day
    kept_stays_closed = tx.keeps_rule("a closed day never opens again", stays_closed)
    proved require kept_stays_closed

    closes_only_the_past = first_open_day == was.first_open_day or first_open_day <= today
    kept_closes_only_the_past =
      tx.keeps_rule("a day isn't closed until it's over", closes_only_the_past)
    proved require kept_closes_only_the_past

    // So whatever the clock says later, nothing is added to the earlier history.
    ends_history = is_live == was.is_live or today <= first_open_day
    kept_ends_history = tx.keeps_rule("going live closes every earlier day", ends_history)
    proved require kept_ends_history

    kept_batches =
      tx.keeps_rule("a batch's number is never used again", was.last_batch <= last_batch)
    proved require kept_batches

    keeps_names = names.all_changes(was.names, (_, earlier, later) => {
      // A batch may put a new name on record from any day.
      stored = earlier else return later is not none
      later is some(since) and since <= stored and is_open_and_not_backdated(was, since, today)
    })

    kept_names = tx.keeps_rule("names are only added, or dated earlier to an open day", keeps_names)
    proved require kept_names

    keeps_identifications = identifications.all_changes(
      was.identifications,
      ((specimen, _), earlier, later) => {
        earlier is none
          and later is some(added)
          and may_add(was, added.stamp, today)
          and (added.stamp.entered is none or not was.has(:specimen(specimen)))
      },
    )

    kept_identifications = tx.keeps_rule(
      "identifications are only added, for open days or new specimens",
      keeps_identifications,
    )
    proved require kept_identifications

    keeps_rulings = rulings.all_changes(was.rulings, ((name, _), earlier, later) => {
      earlier is none
        and later is some(added)
        and may_add(was, added.stamp, today)
        and (added.stamp.entered is none or not was.has(:name(name)))
    })

    kept_rulings =
      tx.keeps_rule("rulings are only added, for open days or new names", keeps_rulings)
    proved require kept_rulings

    rulings_in_order = rulings.all_changes(was.rulings, ((name, number), _, later) => {
      if number > 0 and rulings.get((name, number - 1)) is some(previous) and later is some(added) {
        previous.stamp.date <= added.stamp.date
      } else {
        true
      }
    })

    kept_rulings_in_order = tx.keeps_rule("a name's rulings come oldest first", rulings_in_order)
    proved require kept_rulings_in_order

    keeps_holotypes = holotypes.all_changes(was.holotypes, (_, earlier, later) => {
      earlier is none and later is some(added) and may_add(was, added.stamp, today)
    })

    kept_holotypes =
      tx.keeps_rule("holotypes are only added, for open days or in a batch", keeps_holotypes)
    proved require kept_holotypes

    // These are too slow to test as the server runs, so they're only proved, for every route.
    if not tx.skips_proof {
      proved require catalog.keeps_past_of(was)
      proved require if was.is_sound() and was.knows_its_names() { catalog.is_sound() }
      proved require if was.knows_its_names() { catalog.knows_its_names() }
      proved require if was.knows_its_batches() { catalog.knows_its_batches() }
      proved require if was.has_no_gaps() { catalog.has_no_gaps() }
      proved require if was.has_nothing_later() { catalog.has_nothing_later() }
    }

    // No route removes or disables a member, so this means that there's always an admin.
    lowers_nobody = tx.members.new_roles().all(new => new.role == Role.admin.rank)
    leaves_an_admin = lowers_nobody or tx.members.get(tx.user_id)?.role == Role.admin.rank
    tx.guard_rule("whoever lowers a role is still an admin afterwards", leaves_an_admin)

    is_assistant = tx.role >= Role.assistant.rank
    may_identify = identifications.all_changes(was.identifications, (_, _, _) => is_assistant)
    tx.guard_rule("a reader can't identify a specimen", may_identify)

    is_curator = tx.role >= Role.curator.rank
    may_rule = rulings.all_changes(was.rulings, (_, _, _) => is_curator)
    tx.guard_rule("only a curator can rule on a name", may_rule)

    may_typify = holotypes.all_changes(was.holotypes, (_, _, _) => is_curator)
    tx.guard_rule("only a curator can record a holotype", may_typify)
  }
}

// Only a batch can be backdated in a live catalog, and its records say when they were entered.
fn may_add(was: Catalog, stamp: Stamp, today: Date) -> Bool {
  entered = stamp.entered else return is_open_and_not_backdated(was, stamp.date, today)
  was.is_live and entered == today and stamp.date <= today
}

// The earlier history takes a record for any day, and a live catalog takes no backdated one.
fn is_open_and_not_backdated(was: Catalog, date: Date, today: Date) -> Bool {
  not was.is_live or (was.first_open_day <= date and today <= date)
}
