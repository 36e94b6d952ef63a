// These tests break each rule in `State.rules` on purpose. The routes never do, so nothing else
// would notice if a rule were weakened or removed.
import time { Date }
import server/members
import ./labels { Name, SpecimenId }

// A record or going live, with the day of the month that it's for. Today is the 20th.
type Entry =
  | identified(Int, Text, Text)
  | synonym(Int, Text, Text)
  | holotype(Int, Text, Text)
  | live(Int)
  | empty_batch
  // Marks the record as a batch's, which was entered on this day. It skips the checks on a batch,
  // so it has to come before `live`.
  | batched(Int, Entry)

fn on(day: Int, entered: Date? = none) -> Stamp {
  Stamp { date: Date { year: 2027, month: 3, day }, recorded_by: "ann", note: "", entered }
}

fn state_of(entries: [Entry]) -> State {
  var state = State {}
  for entry in entries { enter(edit state.catalog, entry) }

  state
}

fn enter(edit catalog: Catalog, entry: Entry, entered: Date? = none) {
  match entry {
    :identified(day, specimen, name) =>
      catalog.add(:identification(SpecimenId(specimen), Name(name)), on(day, entered))
    :synonym(day, junior, senior) =>
      catalog.add(:synonym(Name(junior), Name(senior)), on(day, entered))
    :holotype(day, name, specimen) =>
      catalog.add(:holotype(Name(name), SpecimenId(specimen)), on(day, entered))
    :live(day) => catalog.go_live(on(day).date)
    :empty_batch => catalog.add_batch([], "ann", on(20).date)
    :batched(day, record) => enter(edit catalog, record, on(day).date)
  }
}

// Returns the rule that's broken by a change from one history to the other, or "" if none is.
fn broken_by(before: [Entry], after: [Entry], role: Role = :admin) -> Text {
  var tx = saved_state.fake_tx("ann", on(20).date.start_of_day(), role.rank)
  saved_state.run_rules(state_of(before), state_of(after), edit tx)
  tx.broken_rule?.text() else ""
}

const bee = Entry.identified(5, "B1", "Aus bus")
const wasp = Entry.identified(6, "W1", "Aus cus")
const sunk = Entry.synonym(6, "Aus bus", "Aus cus")
const typified = Entry.holotype(6, "Aus bus", "B1")

// Returns the rule that's broken by adding `entry` to the history after its day has been closed.
// The catalog went live while the clock was ahead, so that's so of today too.
fn broken_once_closed(history: List<Entry>, entry: Entry) -> Text {
  broken_by(history + [:live(21)], history + [entry, :live(21)])
}

test "a closed day never opens again" {
  expect broken_by([bee, wasp], [bee]) == "a closed day never opens again"
}

test "a day isn't closed until it's over" {
  expect broken_by([], [:identified(20, "B1", "Aus bus")]) == ""
  expect broken_by([], [:identified(21, "B1", "Aus bus")]) == "a day isn't closed until it's over"
}

test "a batch's number is never used again" {
  expect broken_by([:live(20)], [:live(20), :empty_batch]) == ""
  expect broken_by([:live(20), :empty_batch], [:live(20)]) == "a batch's number is never used again"
}

test "no identification is edited, removed or added for a closed day" {
  rule = "identifications are only added, for open days or new specimens"
  expect broken_by([bee], [bee, :identified(5, "B1", "Aus cus")]) == ""
  expect broken_by([bee], [:identified(5, "B2", "Aus bus")]) == rule
  expect broken_by([bee, wasp], [bee, :identified(6, "W1", "Aus bus"), wasp]) == rule
  expect broken_by([bee, bee], [bee]) == rule
  expect broken_by([bee, wasp], [bee, wasp, bee]) == ""
  expect broken_once_closed([bee], :identified(each(5, 20), "B1", "Aus bus")) == rule
}

test "a batch identifies only new specimens, in a live catalog, and says when it was entered" {
  rule = "identifications are only added, for open days or new specimens"
  expect broken_once_closed([bee], :batched(20, wasp)) == ""
  expect broken_once_closed([bee], :batched(20, :identified(each(5, 20), "B1", "Aus bus"))) == rule
  expect broken_once_closed([bee], :batched(each(19, 21), wasp)) == rule
  expect broken_once_closed([bee], :batched(20, :identified(21, "W1", "Aus bus"))) == rule
  expect broken_by([bee], [bee, :batched(20, wasp)]) == rule
}

test "no ruling is edited, removed or added for a closed day" {
  rule = "rulings are only added, for open days or new names"
  expect broken_by([bee, wasp], [bee, wasp, sunk]) == ""
  expect broken_by([bee, wasp, sunk], [bee, wasp, :synonym(6, "Aus bus", "Aus dus")]) == rule
  expect broken_by([bee, wasp, sunk], [bee, wasp]) == rule
  ant = Entry.identified(5, "A1", "Aus dus")
  expect broken_by([bee, ant, wasp], [bee, ant, wasp, :synonym(5, "Aus bus", "Aus dus")]) == ""
  expect broken_once_closed([bee, ant], :synonym(each(5, 20), "Aus bus", "Aus dus")) == rule
}

test "a batch rules only on new names" {
  rule = "rulings are only added, for open days or new names"
  expect broken_once_closed([wasp], :batched(20, sunk)) == ""
  expect broken_once_closed([wasp], :batched(19, sunk)) == rule
  expect broken_once_closed([bee], :batched(20, :synonym(each(6, 20), "Aus bus", "Aus cus")))
    == rule
}

test "a name keeps the date of its earliest mention" {
  rule = "names are only added, or dated earlier to an open day"
  expect broken_by([bee], [:identified(6, "B1", "Aus bus")]) == rule
  expect broken_by([bee, wasp], [wasp]) == rule
  expect broken_by([wasp], [wasp, bee, :identified(5, "W1", "Aus cus")]) == ""
  expect broken_once_closed([wasp], :identified(5, "W1", "Aus cus")) == rule

  // A new name may be backdated, but only a batch's record can bring it.
  expect broken_once_closed([wasp], bee)
    == "identifications are only added, for open days or new specimens"
}

test "a name keeps its holotype" {
  before = [bee, wasp, typified]
  rule = "holotypes are only added, for open days or in a batch"
  expect broken_by(before, [bee, wasp, typified, sunk]) == ""
  expect broken_by(before, [bee, wasp, :holotype(6, "Aus bus", "W1")]) == rule
  expect broken_by(before, [bee, wasp]) == rule
  expect broken_by([bee, wasp], [bee, wasp, :holotype(5, "Aus bus", "B1")]) == ""
  expect broken_once_closed([bee], :holotype(each(5, 20), "Aus bus", "B1")) == rule
  expect broken_once_closed([bee], :batched(20, typified)) == ""
  expect broken_once_closed([bee], :batched(19, typified)) == rule
}

test "a reader can't identify a specimen" {
  role = each(Role.all)
  expect (broken_by([], [bee], role) == "") == (role != :reader)
}

test "only a curator can rule on a name" {
  role = each(Role.all)
  expect (broken_by([], [sunk], role) == "") == (role is :curator | :admin)
}

test "only a curator can record a holotype" {
  role = each(Role.all)
  expect (broken_by([bee], [bee, typified], role) == "") == (role is :curator | :admin)
}

test "only an admin makes the catalog live, and it stays so" {
  role = each(Role.all)
  expect (broken_by([], [:live(20)], role) == "") == (role == :admin)
  expect broken_by([:live(20)], [], role) == "only an admin makes the catalog live, and it stays so"
}

test "going live closes every earlier day" {
  expect broken_by([bee], [bee, :live(20)]) == ""
  expect broken_by([bee], [bee, :live(19)]) == "going live closes every earlier day"
}

test "a live catalog takes no backdated record" {
  before: List<Entry> = [bee, wasp, :live(6)]
  expect broken_by(before, before + [:identified(20, "B1", "Aus cus")]) == ""
  expect broken_by(before, before + [each(wasp, sunk, typified)]) != ""
}

test "whoever lowers a role is still an admin afterwards" {
  var tx = saved_state.fake_tx("ann", on(20).date.start_of_day(), Role.admin.rank)
  bo = members.add_account(edit tx, "bo", members.no_password(), database)
  role = each(Role.all)
  members.set_role(edit tx, bo.id, role.rank, members.allowed_by_app(), database)

  // No member has the id "ann".
  saved_state.run_rules(State {}, State {}, edit tx)
  expect (tx.broken_rule is none) == (role == :admin)
}
