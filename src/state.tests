// These tests break each rule in `State.rules` on purpose. The routes never do, so nothing else
// would notice if a rule were weakened or removed.
import time { Date }
import ./catalog { Stamp }
import ./labels { Name, SpecimenId }

const bee = SpecimenId("B1")

fn on(day: Int) -> Stamp {
  Stamp { date: Date { year: 2027, month: 3, day }, recorded_by: "ann", note: "" }
}

fn identified_as(names: [Str]) -> State {
  var state = State {}
  for name in names { state.catalog.identify(bee, Name(name), on(5)) }
  state
}

fn is_allowed(before: State, after: State, role: Role = :admin) -> Bool {
  var tx = saved_state.fake_tx("ann", on(5).date.start_of_day(), role.rank)
  saved_state.run_rules(before, after, edit tx)
  tx.broken_rule is none
}

test "no identification is edited or removed" {
  before = identified_as(["Aus bus"])
  expect is_allowed(before, identified_as(["Aus bus", "Aus cus"]))
  expect not is_allowed(before, identified_as(["Aus cus"]))
  expect not is_allowed(before, identified_as([]))
}

test "a reader can't identify a specimen" {
  role = each(Role.all)
  expect is_allowed(State {}, identified_as(["Aus bus"]), role) == (role != :reader)
}

test "no identification is added for a closed day" {
  wasp = SpecimenId("W1")
  var before = State {}, after = identified_as(["Aus bus"])
  before.catalog.identify(wasp, Name("Aus bus"), on(6))
  after.catalog.identify(wasp, Name("Aus bus"), on(6))
  expect not is_allowed(before, after)
}
