// The collection's earlier history is entered drawer by drawer, so its dates come in no order.
import json
import tasks
import server/scenarios { TestClient, day }
import ./clients {
  cite, go_live, holotype, identification, log_in, refusal, restart_after_power_loss, reversal,
  send, send_batch, sign_up, synonym, with_new_server,
}
import ./samples { cerana, cerifera, florea, indica, mellifera, mellifica, today }

with scenarios

fn enter_identifications(ann: TestClient) {
  for (date, specimen, name) in [
    (today, "ENT 1", mellifera),
    ("1901-05-01", "ENT 1", mellifica),
    ("1920-01-01", "ENT 2", cerifera),
    ("1890-01-01", "ENT 2", mellifica),
    ("1920-01-01", "ENT 2", mellifera),
  ] {
    expect send(ann, identification(specimen, name, date)).status() == 201
  }
}

fn enter_synonyms(cy: TestClient) {
  expect send(cy, synonym(mellifica, mellifera, "1950-01-01")).status() == 201
  expect send(cy, synonym(cerifera, mellifica, "1930-01-01")).status() == 201
}

test "earlier history needs its dates, and answers citations once the catalog is live" {
  with_new_server(() => {
    cy = sign_up("cy", :curator)
    expect send(cy, identification("B1", "Aus bus", "1901-05-01")).text_at("date") == "1901-05-01"
    for (path, body) in [
      ("/holotypes", `{"name":"Aus bus","specimen":"B1","date":"1901-05-01"}`),
      ("/synonyms", `{"name":"Aus bus","synonym_of":"Aus cus","date":"1930-01-01"}`),
      ("/reversals", `{"name":"Aus bus","date":"1975-01-01"}`),
    ] {
      expect cy.post(path, body).status() == 201
    }

    expect send(cy, synonym("Aus bus", "Aus dus", "1974-12-31")).text_at("error") == "date_closed"
    expect send(cy, identification("B1", "Aus dus", "2027-03-02")).text_at("error") == "future_date"
    expect send(cy, identification("B1", "Aus dus")).text_at("error") == "date_needed"
    expect cite(cy, "specimen", "B1", "2000-01-01").text_at("error") == "not_live"
    expect send(cy, identification("B1", "Aus dus", "1980-01-01")).status() == 201

    go_live()
    for (date, name) in [
      ("1929-12-31", "Aus bus"),
      ("1930-01-01", "Aus cus"),
      ("1974-12-31", "Aus cus"),
      ("1975-01-01", "Aus bus"),
      ("1980-01-01", "Aus dus"),
    ] {
      expect cite(cy, "specimen", "B1", date).text_at("then.accepted_name") == name
    }
  })
}

test "identifications come in any order, and are listed by their dates" {
  with_new_server(() => {
    ann = sign_up("ann", :assistant)
    enter_identifications(ann)

    history = ann.get("/specimens/ENT%202")
    expect history.int_at("identifications.size") == 3
    for i, name in [mellifica, cerifera, mellifera] {
      expect history.text_at("identifications.{i}.name") == name
    }

    expect ann.get("/names/Apis%20mellifica").text_at("since") == "1890-01-01"
    expect ann.get("/names/Apis%20mellifera").text_at("since") == "1920-01-01"
  })
}

test "a name's rulings come oldest first, and make no loop on any later date" {
  with_new_server(() => {
    cy = sign_up("cy", :curator)
    enter_identifications(cy)
    enter_synonyms(cy)
    expect refusal(send(cy, reversal(mellifica, "1940-01-01"))) == "409 date_closed"
    expect refusal(send(cy, synonym(mellifica, cerana, "1940-01-01"))) == "409 date_closed"
    expect refusal(send(cy, synonym(mellifera, cerifera, "1935-01-01"))) == "409 synonym_loop"
  })
}

test "a synonym is refused just if its loop would last to the end of some day" {
  with_new_server(() => {
    cy = sign_up("cy", :curator)

    // "Aus bus" leads to "Aus dus" only if the two links are in force together.
    reversed_on = each("1949-12-31", "1950-01-01", "1950-01-02")
    expect send(cy, synonym("Aus bus", "Aus cus", "1940-01-01")).status() == 201
    expect send(cy, synonym("Aus cus", "Aus dus", "1950-01-01")).status() == 201
    expect send(cy, reversal("Aus bus", reversed_on)).status() == 201

    reply = send(cy, synonym("Aus dus", "Aus bus", "1900-01-01"))
    if reversed_on == "1950-01-02" {
      expect refusal(reply) == "409 synonym_loop"
    } else {
      expect reply.status() == 201
    }
  })
}

test "a past synonymy can't be entered after a later ruling that it would make a loop with" {
  with_new_server(() => {
    root = log_in("root")
    expect send(root, identification("E1", mellifera, "1870-01-01")).status() == 201
    expect send(root, synonym(mellifica, mellifera, "1900-01-01")).status() == 201
    expect refusal(send(root, synonym(mellifera, mellifica, "1880-01-01"))) == "409 synonym_loop"
    expect refusal(send(root, reversal(mellifera, "1890-01-01"))) == "409 not_a_synonym"

    go_live()
    expect cite(root, "specimen", "E1", "1885-01-01").json_at("then.chain")
      == json.encode([mellifera])
  })
}

test "two names that swapped places can be entered oldest first" {
  with_new_server(() => {
    root = log_in("root")
    expect send(root, identification("E1", mellifera, "1870-01-01")).status() == 201
    expect send(root, synonym(mellifera, mellifica, "1880-01-01")).status() == 201
    expect send(root, reversal(mellifera, "1890-01-01")).status() == 201
    expect send(root, synonym(mellifica, mellifera, "1900-01-01")).status() == 201

    go_live()
    answer = cite(root, "specimen", "E1", "1885-01-01")
    expect answer.json_at("then.chain") == json.encode([mellifera, mellifica])
    expect answer.json_at("now.chain") == json.encode([mellifera])
  })
}

test "a refused date's message says which rule it broke, before and after going live" {
  with_new_server(() => {
    root = log_in("root")
    undated = send(root, identification("E1", cerana))
    expect refusal(undated) == "400 date_needed"
    expect undated.text_at("message") == "Until the catalog is live, each record needs a date."

    expect send(root, synonym(indica, cerana, "1950-01-01")).status() == 201
    out_of_order = send(root, reversal(indica, "1940-01-01"))
    go_live()
    closed = send(root, reversal(indica, "1940-01-01"))
    batch =
      send_batch(root, [synonym(florea, cerana, "1950-01-01"), reversal(florea, "1940-01-01")])
    for reply in [out_of_order, closed, batch] { expect refusal(reply) == "409 date_closed" }

    ruled_later = "That name has a later ruling, and its rulings have to come oldest first."
    expect out_of_order.text_at("message") == ruled_later
    expect closed.text_at("message") == "Records can no longer be added for that day."
    expect batch.text_at("message") == "records[1]: {ruled_later}"
  })
}

test "curators who enter different years at once can't make a loop between them" {
  with_new_server(() => {
    curators = ["cy", "di", "ed"].map(name => sign_up(name, :curator))
    names = ["Aus bus", "Aus cus", "Aus dus"]
    statuses = simulate(only: [], () => {
      tasks.map_index(3, i => {
        send(curators[i], synonym(names[i], names[(i + 1) % 3], "190{i}-01-01")).status()
      })
    })

    expect statuses.sorted() == [201, 201, 409]
  })
}

test "a holotype's name and specimen have to be on record by its date" {
  with_new_server(() => {
    cy = sign_up("cy", :curator)
    enter_identifications(cy)
    enter_synonyms(cy)
    expect refusal(send(cy, holotype(mellifera, "ENT 1", "1919-12-31"))) == "404 unknown_name"
    expect refusal(send(cy, holotype(mellifica, "ENT 1", "1895-01-01"))) == "404 unknown_specimen"
    expect send(cy, holotype(mellifica, "ENT 1", "1901-05-01")).status() == 201
    expect refusal(send(cy, holotype(mellifica, "ENT 2", "1890-01-01"))) == "409 has_a_holotype"
  })
}

test "citations follow the records' dates, and not the order that they came in" {
  with_new_server(() => {
    cy = sign_up("cy", :curator)
    enter_identifications(cy)
    restart_after_power_loss()
    enter_synonyms(cy)
    go_live()

    expect cite(cy, "specimen", "ENT 1", "1940-01-01").json_at("now.chain")
      == json.encode([mellifera])
    for (kind, subject, date, chain) in [
      ("specimen", "ENT 1", "1940-01-01", json.encode([mellifica])),
      ("specimen", "ENT 2", "1919-12-31", json.encode([mellifica])),
      ("specimen", "ENT 2", "1920-01-01", json.encode([mellifera])),
      ("name", cerifera, "1949-12-31", json.encode([cerifera, mellifica])),
      ("name", cerifera, "1950-01-01", json.encode([cerifera, mellifica, mellifera])),
    ] {
      expect cite(cy, kind, subject, date).json_at("then.chain") == chain
    }

    expect refusal(send(cy, identification("ENT 3", mellifica, "1960-01-01"))) == "409 date_closed"
  })
}

test "earlier history that arrives as the catalog goes live is in the first answer, or refused" {
  with_new_server(() => {
    (cy, rae, root) = (sign_up("cy", :curator), sign_up("rae", :reader), log_in("root"))
    _ = send(cy, identification("B1", "Aus bus", "1901-05-01"))
    (record, answer) = simulate(
      only: [],
      () => tasks.all(
        () => send(cy, identification("B1", "Aus cus", "1930-01-01")),
        () => {
          _ = root.post("/go-live", "")
          cite(rae, "specimen", "B1", "1950-01-01")
        },
      ),
    )

    if record.status() == 201 {
      expect answer.text_at("then.accepted_name") == "Aus cus"
    } else {
      expect record.text_at("error") == "date_closed"
      expect answer.text_at("then.accepted_name") == "Aus bus"
    }

    expect cite(rae, "specimen", "B1", "1950-01-01").body == answer.body
  })
}
