// A drawer's old labels come in one batch, after the catalog has gone live.
import json
import tasks
import server/scenarios { Reply, TestClient, day, move_clock, wait }
import ./clients {
  Member, TestRecord, batch_body, cite, go_live, holotype, identification, log_in, refusal,
  refusal_at, restart_after_power_loss, reversal, send, send_batch, set_role, sign_up, synonym,
  try_batch, with_new_server,
}
import ./roles { Role }
import ./samples { cerana, cerifera, dorsata, florea, in_year, indica, mellifera, mellifica, today }

with scenarios

fn enter_earlier_history(root: TestClient) {
  expect send(root, identification("ENT 1", mellifica, "1901-05-01")).status() == 201
  expect send(root, synonym(mellifica, mellifera, in_year(1950))).status() == 201
}

// Gives the scene a curator, in a live catalog that has that history.
fn with_earlier_history(scene: fn(TestClient)) {
  with_new_server(() => {
    root = log_in("root")
    enter_earlier_history(root)
    go_live()
    scene(sign_up("cy", :curator))
  })
}

fn is_unknown(client: TestClient, kind: Str, subject: Str) -> Bool {
  cite(client, kind, subject, in_year(1940)).status() == 404
    and client.get("/{kind}s/{subject.percent_encode()}").status() == 404
}

test "a batch needs a live catalog" {
  with_new_server(() => {
    (root, cy) = (log_in("root"), sign_up("cy", :curator))
    enter_earlier_history(root)
    reply = send_batch(cy, [identification("ENT 2", cerifera, in_year(1920))])
    expect refusal(reply) == "409 not_live" and not reply.contains(`"record"`)
    expect refusal(try_batch(cy, drawer())) == "409 not_live"

    go_live()
    answer = cite(cy, "name", mellifica, in_year(1896))
    expect answer.json_at("then") == "null" and answer.json_at("is_final") == "true"
    expect is_unknown(cy, "specimen", "ENT 2")
  })
}

test "a batch's identifications come in any order, and leave an old name's `since` alone" {
  with_earlier_history(cy => {
    reply = send_batch(sign_up("ann", :assistant), [
      identification("ENT 2", cerifera, in_year(1920)),
      identification("ENT 2", mellifica, in_year(1895)),
      identification("ent 10", cerifera, in_year(1888)),
    ])

    expect reply.status() == 201
    expect reply.body
      == `{"records":3,"new_names":["Apis cerifera"],"new_specimens":["ENT 10","ENT 2"]}`
    expect cite(cy, "specimen", "ENT 2", in_year(1896)).text_at("then.accepted_name") == mellifica
    expect cite(cy, "name", mellifica, in_year(1896)).json_at("then") == "null"
    expect cy.get("/names/Apis%20mellifica").text_at("since") == "1901-05-01"
    expect cy.get("/names/Apis%20cerifera").text_at("since") == "1888-01-01"
    expect cy.get("/specimens/ENT%202").json_at("identifications.0")
      == `{"name":"Apis mellifica","date":"1895-01-01","recorded_by":"ann","note":"","entered":"2027-03-01"}`
    expect not cy.get("/specimens/ENT%201").contains("entered")
  })
}

test "a batch can't identify a specimen that's on record, whatever the date" {
  date = each("1890-01-01", today, "2027-03-02")
  with_earlier_history(cy => {
    records = [
      identification("ENT 3", indica, in_year(1900)),
      identification("ent 1", indica, date),
    ]
    expect refusal_at(send_batch(cy, records)) == "409 already_on_record at 1"
    expect is_unknown(cy, "specimen", "ENT 3") and is_unknown(cy, "name", indica)
  })
}

// Sends a batch of a sound record and then this JSON.
fn send_as_second(client: TestClient, record: Str) -> Reply {
  first = identification("ENT 3", indica, in_year(1900))
  client.post("/batches", "\{\"records\":[{first.in_a_batch()},{record}]}")
}

test "a malformed record is named, and gets the error that its own route gives" {
  with_earlier_history(cy => {
    for fields in [
      `"specimen":"ENT 4","name":"Apis indica Fabricius","date":"1900-01-01"`,
      `"specimen":"","name":"Apis indica","date":"1900-01-01"`,
      `"specimen":"ENT 4","date":"1900-01-01"`,
      `"specimen":"ENT 4","name":"Apis indica","date":"1900-02-29"`,
      `"specimen":"ENT 4","name":"Apis indica","date":"1900-01-01","entered":"1900-01-01"`,
      `"specimen":"ENT 4","name":"Apis indica","note":"%"`.replace("%", "a".repeat(1_001)),
    ] {
      alone = cy.post("/identifications", "\{{fields}}")
      reply = send_as_second(cy, "\{{fields},\"kind\":\"identification\"}")
      expect alone.status() == 400 and refusal_at(reply) == "{refusal(alone)} at 1"
      expect reply.text_at("message") == "records[1].{alone.text_at("message")}"
    }

    for record in [`{"kind":"lectotype"}`, `{"name":"Apis indica"}`, "null"] {
      expect refusal_at(send_as_second(cy, record)) == "400 bad_request at 1"
    }

    expect is_unknown(cy, "specimen", "ENT 3")
  })
}

test "a batch is judged on its form, then its sender's role, then whether the catalog is live" {
  with_new_server(() => {
    (root, ann) = (log_in("root"), sign_up("ann", :assistant))
    sunk = synonym(indica, cerana, in_year(1900))
    malformed = identification("E2", "Apis indica Fabricius", in_year(1900))
    expect refusal_at(send_batch(ann, [sunk, malformed])) == "400 bad_request at 1"
    for (client, expected) in [(ann, "403 forbidden"), (root, "409 not_live")] {
      reply = send_batch(client, [sunk])
      expect refusal(reply) == expected and not reply.contains(`"record"`)
    }

    // A malformed record is reported even if an earlier one would be refused.
    expect send(root, identification("E1", cerana, in_year(1900))).status() == 201
    go_live()
    on_record = identification("E1", cerana, in_year(1890))
    expect refusal_at(send_batch(root, [on_record, malformed])) == "400 bad_request at 1"
  })
}

test "a batch's record that has no date is told so, even if its specimen is on record" {
  with_earlier_history(cy => {
    reply = send_batch(cy, [identification("ENT 1", cerana)])
    expect refusal_at(reply) == "400 date_needed at 0"
    expect reply.text_at("message") == "records[0]: Each record in a batch needs a date."
  })
}

test "a batch has 1 to 2,000 records, in up to 1 MiB" {
  with_earlier_history(cy => {
    record = identification("ENT 3", indica, in_year(1900))
    expect send_batch(cy, []).status() == 400
    expect send_batch(cy, List.filled(2_001, record)).status() == 400

    body = batch_body([record])
    expect cy.post("/batches", body + " ".repeat((1 << 20) + 1 - body.size)).status() == 413
    expect is_unknown(cy, "specimen", "ENT 3")
    expect cy.post("/batches", body + " ".repeat((1 << 20) - body.size)).status() == 201
  })
}

// ## Rulings and holotypes

fn drawer() -> List<TestRecord> {
  [
    identification("ENT 2", cerifera, in_year(1920)),
    identification("ENT 2", mellifica, in_year(1895)),
    synonym(cerifera, mellifica, in_year(1930)),
    identification("ent 10", cerifera, in_year(1888)),
    holotype(mellifica, "ENT 2", in_year(1895)),
    reversal(cerifera, in_year(1970)),
  ]
}

const drawer_reply =
  `{"records":6,"new_names":["Apis cerifera"],"new_specimens":["ENT 10","ENT 2"]}`

fn expect_drawers_past(client: TestClient, now: Str) {
  expect cite(client, "specimen", "ENT 2", "1894-12-31").json_at("then") == "null"
  for (year, chain) in [
    (1896, json.encode([mellifica])),
    (1920, json.encode([cerifera])),
    (1940, json.encode([cerifera, mellifica])),
    (1960, json.encode([cerifera, mellifica, mellifera])),
  ] {
    answer = cite(client, "specimen", "ENT 2", in_year(year))
    expect answer.json_at("then.chain") == chain and answer.json_at("is_final") == "true"
    expect answer.json_at("now.chain") == json.encode([now])
  }
}

test "citations follow a drawer's records by their dates, together with all the others" {
  with_earlier_history(cy => {
    before = cite(cy, "name", mellifica, in_year(1896))
    reply = send_batch(cy, drawer())
    expect reply.status() == 201 and reply.body == drawer_reply
    expect_drawers_past(cy, now: cerifera)
    expect cite(cy, "name", mellifica, in_year(1896)).body == before.body

    specimen = cy.get("/specimens/ENT%202")
    (old_name, new_name) = (cy.get("/names/Apis%20mellifica"), cy.get("/names/Apis%20cerifera"))
    expect old_name.text_at("since") == "1901-05-01" and new_name.text_at("since") == "1888-01-01"
    expect specimen.text_at("identifications.0.name") == mellifica
    expect specimen.text_at("identifications.1.name") == cerifera
    for (history, at) in [
      (specimen, "identifications.0"),
      (specimen, "identifications.1"),
      (new_name, "rulings.0"),
      (new_name, "rulings.1"),
      (old_name, "holotype"),
    ] {
      expect history.text_at("{at}.recorded_by") == "cy"
        and history.text_at("{at}.entered") == today
    }

    expect not old_name.json_at("rulings").contains("entered")
  })
}

test "only a curator's batch may have more than identifications" {
  role = each(Role.all)
  record = each(drawer()[2], drawer()[4], drawer()[5])
  with_earlier_history(cy => {
    ann = sign_up("ann", role)
    if role is :curator | :admin {
      expect send_batch(ann, drawer()).status() == 201
    } else {
      expect refusal(send_batch(ann, drawer())) == "403 forbidden"
      expect refusal(try_batch(ann, drawer())) == "403 forbidden"
      expect refusal(send_batch(ann, [drawer()[1], record])) == "403 forbidden"
      expect is_unknown(cy, "specimen", "ENT 2")
    }
  })
}

test "a batch can't rule on a name that's on record, or be sent again" {
  with_earlier_history(cy => {
    expect send_batch(cy, drawer()).status() == 201
    for record in [
      synonym(mellifera, indica, in_year(1900)),
      reversal(mellifica, today),
      synonym(cerifera, indica, in_year(1980)),
    ] {
      expect refusal_at(send_batch(cy, [record])) == "409 already_on_record at 0"
    }

    expect refusal_at(send_batch(cy, drawer())) == "409 already_on_record at 0"
  })
}

test "the earlier history's rules apply in the list's order, and a refusal saves nothing" {
  with_earlier_history(cy => {
    expect send_batch(cy, drawer()).status() == 201
    sunk = synonym(indica, cerana, in_year(1950))
    labeled = identification("ENT 3", indica, in_year(1900))
    undated = identification("ENT 4", indica)
    for (first, second, expected) in [
      (sunk, synonym(cerana, indica, in_year(1940)), "409 synonym_loop"),
      (sunk, reversal(indica, in_year(1940)), "409 date_closed"),
      (labeled, holotype(mellifica, "ENT 3", in_year(1950)), "409 has_a_holotype"),
      (labeled, holotype(mellifera, "ENT 3", in_year(1949)), "404 unknown_name"),
      (labeled, undated, "400 date_needed"),
      (labeled, identification("ENT 4", indica, "2027-03-02"), "400 future_date"),
    ] {
      reply = send_batch(cy, [first, second])
      expect refusal_at(reply) == "{expected} at 1"
      tried = try_batch(cy, [first, second])
      expect tried.status() == reply.status() and tried.body == reply.body
    }

    expect is_unknown(cy, "specimen", "ENT 3")
    expect is_unknown(cy, "name", indica) and is_unknown(cy, "name", cerana)
  })
}

test "a holotype counts only the mentions that come before it in its own batch" {
  with_earlier_history(cy => {
    (labeled, typified) = (drawer()[1], drawer()[4])
    expect refusal_at(send_batch(cy, [typified, labeled])) == "404 unknown_name at 0"
    too_early = holotype(mellifica, "ENT 2", "1894-12-31")
    expect refusal_at(send_batch(cy, [labeled, too_early])) == "404 unknown_name at 1"
    expect send_batch(cy, [labeled]).status() == 201
    expect refusal_at(send_batch(cy, [typified])) == "404 unknown_name at 0"

    reply = send_batch(cy, [holotype(mellifica, "ENT 1", "1901-05-01")])
    expect reply.body == `{"records":1,"new_names":[],"new_specimens":[]}`
  })
}

test "the other routes take only today's records for what came in a batch" {
  with_earlier_history(cy => {
    expect send_batch(cy, drawer()).status() == 201
    expect refusal(send(cy, identification("ENT 2", mellifera, in_year(1960)))) == "409 date_closed"
    expect refusal(send(cy, synonym(cerifera, mellifera, in_year(1980)))) == "409 date_closed"
    expect send(cy, identification("ENT 2", mellifera)).status() == 201
    expect_drawers_past(cy, now: mellifera)
  })
}

// ## Dry runs

test "a dry run gets the batch's reply, and saves nothing, not even its idempotency key" {
  with_earlier_history(cy => {
    keyed = cy.with_header("idempotency-key", "drawer 7")
    for client in [cy, keyed, keyed] {
      tried = try_batch(client, drawer())
      expect tried.status() == 200 and tried.body == drawer_reply
    }

    if each(false, true) { restart_after_power_loss() }

    expect is_unknown(cy, "specimen", "ENT 2") and is_unknown(cy, "name", cerifera)
    expect cy.get("/names/Apis%20mellifica").json_at("holotype") == "null"
    reply = send_batch(keyed, drawer())
    expect reply.status() == 201 and reply.body == drawer_reply
    expect refusal(try_batch(keyed, drawer())) == "409 key_reused"
  })
}

test "a batch closes the days before its latest record, and a dry run closes none" {
  is_dry_run = each(false, true)
  with_earlier_history(cy => {
    move_clock(day)
    records = [identification("ENT 2", cerifera, "2027-03-02")]
    _ = if is_dry_run { try_batch(cy, records) } else { send_batch(cy, records) }
    move_clock(-day)
    expect send(cy, identification("ENT 2", mellifera)).status()
      == if is_dry_run { 201 } else { 409 }
  })
}

// A null may be a script's unset variable, and a batch can't be taken back.
test "a batch whose `dry_run` is misspelled, or isn't true or false, is refused" {
  with_earlier_history(cy => {
    for field in [`"dryrun":true`, `"dry_run":"true"`, `"dry_run":1`, `"dry_run":null`] {
      expect cy.post("/batches", "\{{field},\"records\":[{drawer()[0].in_a_batch()}]}").status()
        == 400
    }

    expect is_unknown(cy, "specimen", "ENT 2")
  })
}

// ## Races, crashes and retries

test "of two batches that bring the same specimen at once, just one is saved" {
  with_earlier_history(cy => {
    assistants = ["ann", "bo"].map(name => sign_up(name, :assistant))
    (specimens, names) = (["ENT 4", "ENT 6"], [florea, dorsata])
    replies = simulate(only: [], () => {
      tasks.map_index(2, i => {
        records = [specimens[i], "ENT 5"].map(it => identification(it, names[i], in_year(1900)))
        send_batch(assistants[i], records)
      })
    })

    (winner, loser) = if replies[0].status() == 201 { (0, 1) } else { (1, 0) }
    expect replies[winner].status() == 201
    expect refusal_at(replies[loser]) == "409 already_on_record at 1"
    expect is_unknown(cy, "name", names[loser]) and is_unknown(cy, "specimen", specimens[loser])
    expect cite(cy, "specimen", "ENT 5", in_year(1940)).text_at("then.accepted_name")
      == names[winner]
  })
}

test "a name that's first used as its drawer arrives keeps the first answer that it gave" {
  with_earlier_history(cy => {
    ann = sign_up("ann", :assistant)
    (batch, answer) = simulate(
      only: [],
      () => tasks.all(
        () => send_batch(cy, drawer()),
        () => {
          expect send(ann, identification("ENT 7", cerifera)).status() == 201
          cite(ann, "name", cerifera, in_year(1940))
        },
      ),
    )

    if batch.status() == 201 {
      expect answer.text_at("then.accepted_name") == mellifica
    } else {
      expect refusal_at(batch) == "409 already_on_record at 2" and answer.json_at("then") == "null"
    }

    expect cite(ann, "name", cerifera, in_year(1940)).body == answer.body
  })
}

fn drawers_histories(client: TestClient) -> List<Text> {
  paths = [
    "/specimens/ENT%202", "/specimens/ENT%2010", "/names/Apis%20cerifera",
    "/names/Apis%20mellifica",
  ]
  paths.map(path => client.get(path).body)
}

test "whatever fails, a batch is seen and saved whole or not at all, and a retry doesn't repeat it" {
  with_earlier_history(cy => {
    (keyed, rae) = (cy.with_header("idempotency-key", "drawer 7"), sign_up("rae", :reader))
    without = drawers_histories(rae)
    (first, seen) = simulate(
      () => tasks.all(
        () => send_batch(keyed, drawer()),
        () => cite(rae, "specimen", "ENT 2", in_year(1940)),
      )
    )

    restart_after_power_loss()
    recovered = drawers_histories(rae)
    retry = send_batch(keyed, drawer())
    expect retry.status() == 201 and retry.body == drawer_reply
    expect rae.get("/specimens/ENT%202").int_at("identifications.size") == 2
    expect_drawers_past(rae, now: cerifera)

    was_told = first.end is :status(201) or seen.end is :status(200)
    expect recovered == drawers_histories(rae) or (recovered == without and not was_told)
    if seen.end is :status(200) {
      expect seen.body == cite(rae, "specimen", "ENT 2", in_year(1940)).body
    }
  })
}

test "a batch of 2,000 gets the same reply after a restart, and isn't saved again" {
  with_earlier_history(cy => {
    ann = sign_up("ann", :assistant).with_header("idempotency-key", "cabinet 1")
    records = List.filled_by(2_000, number => {
      identification("BULK {number}", mellifera, in_year(1960)).with_note("a".repeat(200))
    })

    first = send_batch(ann, records)
    expect first.status() == 201 and first.json_at("new_names") == "[]"
    expect first.int_at("records") == 2_000 and first.int_at("new_specimens.size") == 2_000

    restart_after_power_loss()
    again = send_batch(ann, records)
    expect again.status() == 201 and again.body == first.body
    for number in [0, 1_999] {
      history = cy.get("/specimens/BULK%20{number}")
      expect history.int_at("identifications.size") == 1
      expect history.text_at("identifications.0.note") == "a".repeat(200)
    }
  })
}

test "a curator who is made an assistant while sending a drawer can't finish it" {
  // This route's caller is signed in before its large body is read. The server library does that
  // again after a slow body, and ends the request if their role is lower.
  (sending, status) = each((2s, 403), (4s, 401))
  with_earlier_history(cy => {
    (di, root) = (Member.sign_up("di", :curator), log_in("root"))
    (batch, demotion) = tasks.all(
      () => send_batch(di.client.with_slow_body(sending), drawer()),
      () => {
        wait(1s)
        set_role(root, di.id, :assistant)
      },
    )

    expect demotion.status() == 204 and batch.status() == status
    expect send_batch(di.client, drawer()).status() == 403
    expect is_unknown(cy, "specimen", "ENT 2")
  })
}
