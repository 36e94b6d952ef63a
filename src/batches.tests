// A drawer's old labels come in one batch, after the catalog has gone live.
import tasks
import server/scenarios { Reply, TestClient, day, move_clock, power_loss, start }
import ./clients {
  cite, declare_on, identification, identify, identify_on, log_in, refusal, send_batch, sign_up,
  with_new_server,
}

with scenarios

const today = "2027-03-01"
const mellifera = "Apis mellifera"
const mellifica = "Apis mellifica"
const cerifera = "Apis cerifera"
const indica = "Apis indica"

fn in_year(year: Int) -> Text { "{year}-01-01" }

fn enter_earlier_history(root: TestClient) {
  expect identify_on(root, "1901-05-01", "ENT 1", mellifica).status() == 201
  expect declare_on(root, in_year(1950), mellifica, mellifera).status() == 201
}

// Gives the scene a curator, in a live catalog that has that history.
fn with_catalog(scene: fn(TestClient)) {
  with_new_server(() => {
    root = log_in("root")
    enter_earlier_history(root)
    expect root.post("/go-live", "").status() == 204
    scene(sign_up("cy", :curator))
  })
}

// As in "409 already_on_record at 1".
fn refusal_at(reply: Reply) -> Text { "{refusal(reply)} at {reply.int_at("record")}" }

fn is_unknown(client: TestClient, kind: Str, subject: Str) -> Bool {
  cite(client, kind, subject, in_year(1940)).status() == 404
    and client.get("/{kind}s/{subject.percent_encode()}").status() == 404
}

test "a batch needs a live catalog" {
  with_new_server(() => {
    (root, cy) = (log_in("root"), sign_up("cy", :curator))
    enter_earlier_history(root)
    reply = send_batch(cy, [identification(in_year(1920), "ENT 2", cerifera)])
    expect refusal(reply) == "409 not_live" and not reply.contains(`"record"`)

    expect root.post("/go-live", "").status() == 204
    answer = cite(cy, "name", mellifica, in_year(1896))
    expect answer.json_at("then") == "null" and answer.json_at("is_final") == "true"
    expect is_unknown(cy, "specimen", "ENT 2")
  })
}

test "a batch's identifications come in any order, and leave an old name's `since` alone" {
  with_catalog(cy => {
    reply = send_batch(sign_up("ann", :assistant), [
      identification(in_year(1920), "ENT 2", cerifera),
      identification(in_year(1895), "ENT 2", mellifica),
      identification(in_year(1888), "ent 10", cerifera),
    ])

    expect reply.status() == 201
    expect reply.body
      == `{"records":3,"new_names":["Apis cerifera"],"new_specimens":["ENT 10","ENT 2"]}`
    expect cite(cy, "specimen", "ENT 2", in_year(1896)).text_at("then.accepted_name") == mellifica
    expect cite(cy, "name", mellifica, in_year(1896)).json_at("then") == "null"
    expect cy.get("/names/Apis%20mellifica").text_at("since") == "1901-05-01"
    expect cy.get("/names/Apis%20cerifera").text_at("since") == "1888-01-01"
    expect cy.get("/specimens/ENT%202").json_at("identifications.0")
      == `{"name":"Apis mellifica","date":"1895-01-01","recorded_by":"ann","note":"","entered":"2027-03-01"}`
    expect not cy.get("/specimens/ENT%201").contains("entered")
  })
}

test "a batch can't identify a specimen that's on record, whatever the date" {
  date = each("1890-01-01", today, "2027-03-02")
  with_catalog(cy => {
    records = [
      identification(in_year(1900), "ENT 3", indica),
      identification(date, "ent 1", indica),
    ]
    expect refusal_at(send_batch(cy, records)) == "409 already_on_record at 1"
    expect is_unknown(cy, "specimen", "ENT 3") and is_unknown(cy, "name", indica)
  })
}

test "a malformed record is named, and gets the error that its own route gives" {
  with_catalog(cy => {
    first = identification(in_year(1900), "ENT 3", indica)
    for fields in [
      `"specimen":"ENT 4","name":"Apis indica Fabricius","date":"1900-01-01"`,
      `"specimen":"","name":"Apis indica","date":"1900-01-01"`,
      `"specimen":"ENT 4","date":"1900-01-01"`,
      `"specimen":"ENT 4","name":"Apis indica","date":"1900-02-29"`,
      `"specimen":"ENT 4","name":"Apis indica","date":"1900-01-01","entered":"1900-01-01"`,
      `"specimen":"ENT 4","name":"Apis indica","note":"%"`.replace("%", "a".repeat(1_001)),
    ] {
      alone = cy.post("/identifications", "\{{fields}}")
      reply = send_batch(cy, [first, "\{{fields},\"kind\":\"identification\"}"])
      expect alone.status() == 400 and refusal_at(reply) == "{refusal(alone)} at 1"
      expect reply.text_at("message") == "records[1].{alone.text_at("message")}"
    }

    for record in [`{"kind":"lectotype"}`, `{"name":"Apis indica"}`, "null"] {
      expect refusal_at(send_batch(cy, [first, record])) == "400 bad_request at 1"
    }

    expect is_unknown(cy, "specimen", "ENT 3")
  })
}

test "a batch has 1 to 2,000 records, in up to 1 MiB" {
  with_catalog(cy => {
    record = identification(in_year(1900), "ENT 3", indica)
    expect send_batch(cy, []).status() == 400
    expect send_batch(cy, List.filled(2_001, record)).status() == 400

    body = "\{\"records\":[{record}]}"
    expect cy.post("/batches", body + " ".repeat((1 << 20) + 1 - body.size)).status() == 413
    expect is_unknown(cy, "specimen", "ENT 3")
    expect cy.post("/batches", body + " ".repeat((1 << 20) - body.size)).status() == 201
  })
}
