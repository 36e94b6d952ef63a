// Synonyms and reversals, in a live catalog.
import tasks
import server/scenarios
import ./clients { reversal, send, sign_up, synonym, with_server }

with scenarios

test "a ruling that would make a loop is refused, until a link is reversed" {
  with_server(() => {
    cy = sign_up("cy", :curator)
    expect send(cy, synonym("Aus bus", "aus BUS")).text_at("error") == "synonym_loop"
    expect send(cy, synonym("Aus bus", "Aus cus")).status() == 201
    expect send(cy, synonym("Aus cus", "Aus dus")).status() == 201
    expect send(cy, synonym("Aus dus", "Aus bus")).text_at("error") == "synonym_loop"
    expect send(cy, reversal("Aus cus")).status() == 201
    expect send(cy, synonym("Aus dus", "Aus bus")).status() == 201
  })
}

test "a ruling has to be reversed before another is made, and both stay on record" {
  with_server(() => {
    cy = sign_up("cy", :curator)
    expect send(cy, reversal("Aus bus")).status() == 404
    _ = send(cy, synonym("Aus bus", "Aus cus"))
    expect send(cy, synonym("Aus bus", "Aus dus")).text_at("error") == "already_a_synonym"
    expect cy.get("/names/Aus%20dus").status() == 404
    _ = send(cy, reversal("Aus bus"))
    expect send(cy, reversal("Aus bus")).text_at("error") == "not_a_synonym"

    history = cy.get("/names/aus%20bus")
    expect history.int_at("rulings.size") == 2
    expect history.text_at("rulings.0.synonym_of") == "Aus cus"
    expect history.json_at("rulings.1")
      == `{"synonym_of":null,"date":"2027-03-01","recorded_by":"cy","note":""}`
  })
}

test "curators who act at once can't make a loop between them" {
  with_server(() => {
    curators = ["cy", "di", "ed"].map(name => sign_up(name, :curator))
    names = ["Aus bus", "Aus cus", "Aus dus"]
    statuses = simulate(only: [], () => {
      tasks.map_index(3, i => send(curators[i], synonym(names[i], names[(i + 1) % 3])).status())
    })

    expect statuses.sorted() == [201, 201, 409]
  })
}
