// This belongs with state.tests, but only this module can put a name's rulings out of order.
import server/saved_state
import ./roles { Role }
import ./state { State }

fn on(day: Int) -> Stamp {
  Stamp { date: Date { year: 2027, month: 3, day }, recorded_by: "ann", note: "" }
}

test "a name's rulings come oldest first" {
  var before = State {}
  before.catalog.add(:synonym(Name("Aus bus"), Name("Aus cus")), on(6))

  day = each(5, 6)
  var after = copy before
  add_ruling(edit after.catalog.rulings, Name("Aus bus"), Ruling { senior: none, stamp: on(day) })

  var tx = saved_state.fake_tx("ann", on(20).date.start_of_day(), Role.curator.rank)
  saved_state.run_rules(before, after, edit tx)
  broken = tx.broken_rule?.text() else ""
  expect broken == if day == 5 { "a name's rulings come oldest first" } else { "" }
}
