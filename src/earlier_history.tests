// The collection's earlier history is entered drawer by drawer, so its dates come in no order.
import json
import tasks
import server/scenarios { TestClient, power_loss, start }
import ./clients {
  identify, reversal, send_batch, synonym, cite, declare_on, identify_on, log_in, refusal,
  reverse_on, sign_up, typify_on, with_new_server,
}

with scenarios

const today = "2027-03-01"
const mellifera = "Apis mellifera"
const mellifica = "Apis mellifica"
const cerifera = "Apis cerifera"

fn enter_identifications(ann: TestClient) {
  for (date, specimen, name) in [
    (today, "ENT 1", mellifera),
    ("1901-05-01", "ENT 1", mellifica),
    ("1920-01-01", "ENT 2", cerifera),
    ("1890-01-01", "ENT 2", mellifica),
    ("1920-01-01", "ENT 2", mellifera),
  ] {
    expect identify_on(ann, date, specimen, name).status() == 201
  }
}

fn enter_synonyms(cy: TestClient) {
  expect declare_on(cy, "1950-01-01", mellifica, mellifera).status() == 201
  expect declare_on(cy, "1930-01-01", cerifera, mellifica).status() == 201
}

test "identifications come in any order, and are listed by their dates" {
  with_new_server(() => {
    ann = sign_up("ann", :assistant)
    enter_identifications(ann)

    history = ann.get("/specimens/ENT%202")
    expect history.int_at("identifications.size") == 3
    for i, name in [mellifica, cerifera, mellifera] {
      expect history.text_at("identifications.{i}.name") == name
    }

    expect ann.get("/names/Apis%20mellifica").text_at("since") == "1890-01-01"
    expect ann.get("/names/Apis%20mellifera").text_at("since") == "1920-01-01"
  })
}

test "a name's rulings come oldest first, and make no loop on any later date" {
  with_new_server(() => {
    cy = sign_up("cy", :curator)
    enter_identifications(cy)
    enter_synonyms(cy)
    expect refusal(reverse_on(cy, "1940-01-01", mellifica)) == "409 date_closed"
    expect refusal(declare_on(cy, "1940-01-01", mellifica, "Apis cerana")) == "409 date_closed"
    expect refusal(declare_on(cy, "1935-01-01", mellifera, cerifera)) == "409 synonym_loop"
  })
}

test "a synonym is refused just if its loop would last to the end of some day" {
  with_new_server(() => {
    cy = sign_up("cy", :curator)

    // "Aus bus" leads to "Aus dus" only if the two links are in force together.
    reversed_on = each("1949-12-31", "1950-01-01", "1950-01-02")
    expect declare_on(cy, "1940-01-01", "Aus bus", "Aus cus").status() == 201
    expect declare_on(cy, "1950-01-01", "Aus cus", "Aus dus").status() == 201
    expect reverse_on(cy, reversed_on, "Aus bus").status() == 201

    reply = declare_on(cy, "1900-01-01", "Aus dus", "Aus bus")
    if reversed_on == "1950-01-02" {
      expect refusal(reply) == "409 synonym_loop"
    } else {
      expect reply.status() == 201
    }
  })
}

test "a past synonymy can't be entered after a later ruling that it would make a loop with" {
  with_new_server(() => {
    root = log_in("root")
    expect identify_on(root, "1870-01-01", "E1", mellifera).status() == 201
    expect declare_on(root, "1900-01-01", mellifica, mellifera).status() == 201
    expect refusal(declare_on(root, "1880-01-01", mellifera, mellifica)) == "409 synonym_loop"
    expect refusal(reverse_on(root, "1890-01-01", mellifera)) == "409 not_a_synonym"

    expect root.post("/go-live", "").status() == 204
    expect cite(root, "specimen", "E1", "1885-01-01").json_at("then.chain")
      == json.encode([mellifera])
  })
}

test "two names that swapped places can be entered oldest first" {
  with_new_server(() => {
    root = log_in("root")
    expect identify_on(root, "1870-01-01", "E1", mellifera).status() == 201
    expect declare_on(root, "1880-01-01", mellifera, mellifica).status() == 201
    expect reverse_on(root, "1890-01-01", mellifera).status() == 201
    expect declare_on(root, "1900-01-01", mellifica, mellifera).status() == 201

    expect root.post("/go-live", "").status() == 204
    answer = cite(root, "specimen", "E1", "1885-01-01")
    expect answer.json_at("then.chain") == json.encode([mellifera, mellifica])
    expect answer.json_at("now.chain") == json.encode([mellifera])
  })
}

test "a refused date's message says which rule it broke, before and after going live" {
  with_new_server(() => {
    root = log_in("root")
    undated = identify(root, "E1", "Apis cerana")
    expect refusal(undated) == "400 date_needed"
    expect undated.text_at("message") == "Until the catalog is live, each record needs a date."

    expect declare_on(root, "1950-01-01", "Apis indica", "Apis cerana").status() == 201
    out_of_order = reverse_on(root, "1940-01-01", "Apis indica")
    expect root.post("/go-live", "").status() == 204
    closed = reverse_on(root, "1940-01-01", "Apis indica")
    batch = send_batch(root, [
      synonym("1950-01-01", "Apis florea", "Apis cerana"),
      reversal("1940-01-01", "Apis florea"),
    ])
    for reply in [out_of_order, closed, batch] { expect refusal(reply) == "409 date_closed" }

    ruled_later = "That name has a later ruling, and its rulings have to come oldest first."
    expect out_of_order.text_at("message") == ruled_later
    expect closed.text_at("message") == "Records can no longer be added for that day."
    expect batch.text_at("message") == "records[1]: {ruled_later}"
  })
}

test "curators who enter different years at once can't make a loop between them" {
  with_new_server(() => {
    curators = ["cy", "di", "ed"].map(name => sign_up(name, :curator))
    names = ["Aus bus", "Aus cus", "Aus dus"]
    statuses = simulate(only: [], () => {
      tasks.map_index(3, i => {
        declare_on(curators[i], "190{i}-01-01", names[i], names[(i + 1) % 3]).status()
      })
    })

    expect statuses.sorted() == [201, 201, 409]
  })
}

test "a holotype's name and specimen have to be on record by its date" {
  with_new_server(() => {
    cy = sign_up("cy", :curator)
    enter_identifications(cy)
    enter_synonyms(cy)
    expect refusal(typify_on(cy, "1919-12-31", mellifera, "ENT 1")) == "404 unknown_name"
    expect refusal(typify_on(cy, "1895-01-01", mellifica, "ENT 1")) == "404 unknown_specimen"
    expect typify_on(cy, "1901-05-01", mellifica, "ENT 1").status() == 201
    expect refusal(typify_on(cy, "1890-01-01", mellifica, "ENT 2")) == "409 has_a_holotype"
  })
}

test "citations follow the records' dates, and not the order that they came in" {
  with_new_server(() => {
    cy = sign_up("cy", :curator)
    enter_identifications(cy)
    power_loss()
    start([])
    enter_synonyms(cy)
    expect log_in("root").post("/go-live", "").status() == 204

    expect cite(cy, "specimen", "ENT 1", "1940-01-01").json_at("now.chain")
      == json.encode([mellifera])
    for (kind, subject, date, chain) in [
      ("specimen", "ENT 1", "1940-01-01", json.encode([mellifica])),
      ("specimen", "ENT 2", "1919-12-31", json.encode([mellifica])),
      ("specimen", "ENT 2", "1920-01-01", json.encode([mellifera])),
      ("name", cerifera, "1949-12-31", json.encode([cerifera, mellifica])),
      ("name", cerifera, "1950-01-01", json.encode([cerifera, mellifica, mellifera])),
    ] {
      expect cite(cy, kind, subject, date).json_at("then.chain") == chain
    }

    expect refusal(identify_on(cy, "1960-01-01", "ENT 3", mellifica)) == "409 date_closed"
  })
}
