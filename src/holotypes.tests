// Recording a holotype, in a live catalog.
import tasks
import server/scenarios
import ./clients {
  holotype, identification, restart_after_power_loss, send, sign_up, synonym, with_server,
}

with scenarios

test "a name has one holotype, and keeps it after becoming a synonym" {
  with_server(() => {
    cy = sign_up("cy", :curator)
    _ = send(cy, identification("B1", "Aus bus"))
    _ = send(cy, identification("C1", "Aus cus"))
    expect send(cy, holotype("Aus dus", "B1")).text_at("error") == "unknown_name"
    expect send(cy, holotype("Aus bus", "D1")).text_at("error") == "unknown_specimen"
    expect send(cy, holotype("Aus bus", "B1")).status() == 201
    expect send(cy, holotype("AUS  BUS", "C1")).text_at("error") == "has_a_holotype"

    _ = send(cy, synonym("Aus bus", "Aus cus"))
    expect cy.get("/names/Aus%20cus").json_at("holotype") == "null"
    expect send(cy, holotype("Aus bus", "C1")).text_at("error") == "has_a_holotype"
    expect send(cy, holotype("Aus cus", "C1")).status() == 201
    expect cy.get("/names/Aus%20bus").text_at("holotype.specimen") == "B1"
    expect cy.get("/names/Aus%20cus").text_at("holotype.specimen") == "C1"
  })
}

test "when curators record a holotype at once, just one succeeds" {
  with_server(() => {
    curators = ["cy", "di", "ed"].map(name => sign_up(name, :curator))
    for i, curator in curators { _ = send(curator, identification("B{i}", "Aus bus")) }
    statuses = simulate(only: [], () => {
      tasks.map_index(3, i => send(curators[i], holotype("Aus bus", "B{i}")).status())
    })

    expect statuses.sorted() == [201, 409, 409]
    winner = statuses.find(201) else panic("one has just been seen to succeed")
    expect curators[0].get("/names/Aus%20bus").text_at("holotype.specimen") == "B{winner}"
  })
}

test "whatever fails while curators record a holotype at once, the acknowledged one is kept" {
  with_server(() => {
    curators = ["cy", "di"].map(name => sign_up(name, :curator))
    for i, curator in curators { _ = send(curator, identification("B{i}", "Aus bus")) }
    replies =
      simulate(() => tasks.map_index(2, i => send(curators[i], holotype("Aus bus", "B{i}"))))
    retries = tasks.map_index(2, i => send(curators[i], holotype("Aus bus", "B{i}")))

    restart_after_power_loss()
    kept = curators[0].get("/names/Aus%20bus").text_at("holotype.specimen")
    expect (replies + retries).count(reply => reply.end is :status(201)) <= 1
    for i in 0..2 {
      if replies[i].end is :status(201) or retries[i].status() == 201 { expect kept == "B{i}" }
    }
  })
}
