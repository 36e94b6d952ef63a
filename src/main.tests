// These tests run the real server on a simulated network, disk and clock. Each begins on
// 2027-03-01, just after 09:00 UTC.
import tasks
import time
import server/access_test { Customer }
import server/request_search
import server/scenarios {
  anonymous, checkpoint, day, move_clock, power_loss, set_disk_fault, start, wait,
}
import ./clients {
  cite, cite_with_holotypes, credentials, go_live, holotype, identification, log_in, refusal,
  restart_after_power_loss, reversal, send, send_batch, sign_up, synonym, with_new_server,
  with_server,
}

with scenarios

test "an identification is dated by the server" {
  with_server(() => {
    reply = send(sign_up("ann", :assistant), identification("B1", "Apis mellifera"))
    expect reply.status() == 201 and reply.text_at("date") == "2027-03-01"
  })
}

test "an identification needs a token, a specimen and a species name" {
  with_server(() => {
    ann = sign_up("ann", :assistant)
    expect send(anonymous(), identification("B1", "Apis mellifera")).status() == 401
    expect send(ann, identification("", "Apis mellifera")).text_at("field") == "specimen"
    expect send(ann, identification("B1", "Apis")).text_at("field") == "name"
  })
}

test "a misspelled field doesn't look like an unknown species" {
  with_server(() => {
    body = `{"specimen":"ENT 3","name":"Apis mellifera","notes":"wings"}`
    reply = sign_up("ann", :assistant).post("/identifications", body)
    expect reply.status() == 400 and reply.text_at("error") == "unknown_field"
    expect reply.text_at("field") == "notes"
    expect reply.text_at("message") == "notes: isn't a known field"
  })
}

test "a note may have 1,000 characters of any size, but not 1,001" {
  letter = each("a", "🐝")
  with_server(() => {
    cy = sign_up("cy", :curator)
    for (path, fields, history, shown_at) in [
      (
        "/identifications",
        `"specimen":"B1","name":"Aus bus"`,
        "/specimens/B1",
        "identifications.0",
      ),
      ("/holotypes", `"specimen":"B1","name":"Aus bus"`, "/names/Aus%20bus", "holotype"),
      ("/synonyms", `"name":"Aus bus","synonym_of":"Aus cus"`, "/names/Aus%20bus", "rulings.0"),
      ("/reversals", `"name":"Aus bus"`, "/names/Aus%20bus", "rulings.1"),
    ] {
      before = cy.get(history).body
      refusal = cy.post(path, "\{{fields},\"note\":\"{letter.repeat(1_001)}\"}")
      expect refusal.status() == 400 and refusal.text_at("field") == "note"
      expect cy.get(history).body == before

      note = letter.repeat(1_000)
      expect cy.post(path, "\{{fields},\"note\":\"{note}\"}").status() == 201
      expect cy.get(history).text_at("{shown_at}.note") == note
    }
  })
}

test "a disputed specimen keeps every opinion, under any spelling of its number" {
  with_server(() => {
    (ann, bo) = (sign_up("ann", :assistant), sign_up("bo", :assistant))
    _ = send(ann, identification("ENT 1921/44", "aus BUS"))
    _ = bo.post("/identifications", `{"specimen":"ent 1921/44","name":"Aus cus","note":"wings"}`)

    history = sign_up("rae", :reader).get("/specimens/Ent%201921%2F44")
    expect history.text_at("specimen") == "ENT 1921/44"
    expect history.int_at("identifications.size") == 2
    expect history.json_at("identifications.0")
      == `{"name":"Aus bus","date":"2027-03-01","recorded_by":"ann","note":""}`
    expect history.json_at("identifications.1")
      == `{"name":"Aus cus","date":"2027-03-01","recorded_by":"bo","note":"wings"}`
    expect ann.get("/specimens/B2").status() == 404
  })
}

test "a specimen's history can be read whatever its number holds" {
  with_server(() => {
    ann = sign_up("ann", :assistant)
    fit_a_path: List<Text> = ["/A", "A/", "A//B", "A%2FB", "A%", "A?B#C", "A+B&C", `A\B`, `A;"B`]
    for number in fit_a_path + ["A/../B", "../A", "A/.", `A\..\B`] {
      expect send(ann, identification(number, "Aus bus")).status() == 201
      history = ann.get("/specimens?number={number.percent_encode()}")
      expect history.text_at("specimen") == number and history.int_at("identifications.size") == 1
      if fit_a_path.has(number) {
        expect ann.get("/specimens/{number.percent_encode()}").body == history.body
      }
    }

    expect ann.get("/specimens?number=B2").status() == 404
    expect anonymous().get("/specimens?number=A%25").status() == 401
  })
}

test "a name's history is since the first record that mentions it" {
  with_server(() => {
    cy = sign_up("cy", :curator)
    _ = send(cy, identification("B1", "Aus bus"))
    move_clock(day)
    _ = send(cy, synonym("Aus bus", "Aus cus"))
    expect send(cy, synonym("Aus dus", "Aus dus")).text_at("error") == "synonym_loop"
    move_clock(day)
    _ = send(cy, synonym("Aus dus", "Aus bus"))
    _ = send(cy, identification("B1", "Aus cus"))
    _ = send(cy, holotype("Aus bus", "B1"))
    _ = send(cy, reversal("Aus bus"))

    expect cy.get("/names/Aus%20bus").text_at("since") == "2027-03-01"
    expect cy.get("/names/Aus%20cus").text_at("since") == "2027-03-02"
    expect cy.get("/names/Aus%20dus").text_at("since") == "2027-03-03"
  })
}

test "whatever fails, an acknowledged identification is kept and a retry doesn't repeat it" {
  with_server(() => {
    ann = sign_up("ann", :assistant)
    names = ["Aus bus", "Aus cus"]
    clients = ["first", "second"].map(key => ann.with_header("idempotency-key", key))
    replies =
      simulate(() => tasks.map_index(2, i => send(clients[i], identification("B1", names[i]))))
    for i, reply in replies {
      if reply.end is :status(201) { expect ann.get("/specimens/B1").contains(names[i]) }
    }

    for i, client in clients {
      expect send(client, identification("B1", names[i])).status() == 201
    }

    expect ann.get("/specimens/B1").int_at("identifications.size") == 2
  })
}

test "a clock that was set back can't put records out of order" {
  with_server(() => {
    ann = sign_up("ann", :assistant)
    expect send(ann, identification("B1", "Aus bus")).status() == 201
    move_clock(-10h)
    expect send(ann, identification("B1", "Aus cus")).text_at("error") == "date_closed"
    move_clock(10h)
    expect send(ann, identification("B1", "Aus cus")).status() == 201
  })
}

test "a ruling that would make a loop is refused, until a link is reversed" {
  with_server(() => {
    cy = sign_up("cy", :curator)
    expect send(cy, synonym("Aus bus", "aus BUS")).text_at("error") == "synonym_loop"
    expect send(cy, synonym("Aus bus", "Aus cus")).status() == 201
    expect send(cy, synonym("Aus cus", "Aus dus")).status() == 201
    expect send(cy, synonym("Aus dus", "Aus bus")).text_at("error") == "synonym_loop"
    expect send(cy, reversal("Aus cus")).status() == 201
    expect send(cy, synonym("Aus dus", "Aus bus")).status() == 201
  })
}

test "a ruling has to be reversed before another is made, and both stay on record" {
  with_server(() => {
    cy = sign_up("cy", :curator)
    expect send(cy, reversal("Aus bus")).status() == 404
    _ = send(cy, synonym("Aus bus", "Aus cus"))
    expect send(cy, synonym("Aus bus", "Aus dus")).text_at("error") == "already_a_synonym"
    expect cy.get("/names/Aus%20dus").status() == 404
    _ = send(cy, reversal("Aus bus"))
    expect send(cy, reversal("Aus bus")).text_at("error") == "not_a_synonym"

    history = cy.get("/names/aus%20bus")
    expect history.int_at("rulings.size") == 2
    expect history.text_at("rulings.0.synonym_of") == "Aus cus"
    expect history.json_at("rulings.1")
      == `{"synonym_of":null,"date":"2027-03-01","recorded_by":"cy","note":""}`
  })
}

test "curators who act at once can't make a loop between them" {
  with_server(() => {
    curators = ["cy", "di", "ed"].map(name => sign_up(name, :curator))
    names = ["Aus bus", "Aus cus", "Aus dus"]
    statuses = simulate(only: [], () => {
      tasks.map_index(3, i => send(curators[i], synonym(names[i], names[(i + 1) % 3])).status())
    })

    expect statuses.sorted() == [201, 201, 409]
  })
}

test "a name has one holotype, and keeps it after becoming a synonym" {
  with_server(() => {
    cy = sign_up("cy", :curator)
    _ = send(cy, identification("B1", "Aus bus"))
    _ = send(cy, identification("C1", "Aus cus"))
    expect send(cy, holotype("Aus dus", "B1")).text_at("error") == "unknown_name"
    expect send(cy, holotype("Aus bus", "D1")).text_at("error") == "unknown_specimen"
    expect send(cy, holotype("Aus bus", "B1")).status() == 201
    expect send(cy, holotype("AUS  BUS", "C1")).text_at("error") == "has_a_holotype"

    _ = send(cy, synonym("Aus bus", "Aus cus"))
    expect cy.get("/names/Aus%20cus").json_at("holotype") == "null"
    expect send(cy, holotype("Aus bus", "C1")).text_at("error") == "has_a_holotype"
    expect send(cy, holotype("Aus cus", "C1")).status() == 201
    expect cy.get("/names/Aus%20bus").text_at("holotype.specimen") == "B1"
    expect cy.get("/names/Aus%20cus").text_at("holotype.specimen") == "C1"
  })
}

test "when curators record a holotype at once, just one succeeds" {
  with_server(() => {
    curators = ["cy", "di", "ed"].map(name => sign_up(name, :curator))
    for i, curator in curators { _ = send(curator, identification("B{i}", "Aus bus")) }
    statuses = simulate(only: [], () => {
      tasks.map_index(3, i => send(curators[i], holotype("Aus bus", "B{i}")).status())
    })

    expect statuses.sorted() == [201, 409, 409]
    winner = statuses.find(201) else panic("one has just been seen to succeed")
    expect curators[0].get("/names/Aus%20bus").text_at("holotype.specimen") == "B{winner}"
  })
}

test "whatever fails while curators record a holotype at once, the acknowledged one is kept" {
  with_server(() => {
    curators = ["cy", "di"].map(name => sign_up(name, :curator))
    for i, curator in curators { _ = send(curator, identification("B{i}", "Aus bus")) }
    replies =
      simulate(() => tasks.map_index(2, i => send(curators[i], holotype("Aus bus", "B{i}"))))
    retries = tasks.map_index(2, i => send(curators[i], holotype("Aus bus", "B{i}")))

    restart_after_power_loss()
    kept = curators[0].get("/names/Aus%20bus").text_at("holotype.specimen")
    expect (replies + retries).count(reply => reply.end is :status(201)) <= 1
    for i in 0..2 {
      if replies[i].end is :status(201) or retries[i].status() == 201 { expect kept == "B{i}" }
    }
  })
}

test "a ruling that's retried on a later day gets its first reply, and isn't made again" {
  with_server(() => {
    cy = sign_up("cy", :curator)
    _ = send(cy, identification("B1", "Aus bus"))
    keyed = ["declare", "reverse", "typify"].map(key => cy.with_header("idempotency-key", key))
    for _ in 0..2 {
      for reply in [
        send(keyed[0], synonym("Aus bus", "Aus cus")),
        send(keyed[1], reversal("Aus bus")),
        send(keyed[2], holotype("Aus bus", "B1")),
      ] {
        expect reply.status() == 201 and reply.text_at("date") == "2027-03-01"
      }

      move_clock(16h)
    }

    expect cy.get("/names/Aus%20bus").int_at("rulings.size") == 2
  })
}

// There's no limit on a caller's keys, so this keeps a stranger from filling memory with them.
test "no request that a stranger or a reader may make stores its idempotency key" {
  with_server(() => {
    _ = send(sign_up("cy", :curator), identification("B1", "Aus bus"))
    move_clock(day * 2)
    stranger = anonymous().with_header("idempotency-key", "same")

    // A key that had been stored would get 409 for the next request, since no two are the same.
    for (name, date) in [("ann", "2027-03-01"), ("bo", "2027-03-02")] {
      expect stranger.post("/join", credentials(name), :form).status() == 200
      expect stranger.post("/login", credentials(name), :form).status() == 200

      reader = log_in("ann").with_header("idempotency-key", "same")
      expect send(reader, identification("B1", "Aus cus")).status() == 403
      expect cite(reader, "specimen", "B1", date).status() == 200
      expect reader.post("/logout?from={name}", "").status() == 204

      unchanged = `{"old_password":"ann password","new_password":"ann password"}`
      again = log_in("ann").with_header("idempotency-key", "same")
      expect again.post("/password?from={name}", unchanged).status() == 200
    }
  })
}

test "a cited name resolves through the rulings of its date, whatever came later" {
  with_server(() => {
    (cy, rae) = (sign_up("cy", :curator), sign_up("rae", :reader))
    _ = send(cy, synonym("Aus bus", "Aus cus"))
    move_clock(day)
    _ = send(cy, synonym("Aus cus", "Aus dus"))
    move_clock(day)
    expect cite(rae, "name", "Aus bus", "2027-03-01").body
      == [
        `{"then":{"accepted_name":"Aus cus","chain":["Aus bus","Aus cus"]},`,
        `"now":{"accepted_name":"Aus dus","chain":["Aus bus","Aus cus","Aus dus"]},`,
        `"is_final":true}`,
      ].join("")

    _ = send(cy, reversal("Aus bus"))
    answer = cite(rae, "name", "Aus bus", "2027-03-02")
    expect answer.text_at("then.accepted_name") == "Aus dus"
    expect answer.text_at("now.accepted_name") == "Aus bus"
    expect cite(rae, "name", "Aus dus", "2027-03-01").json_at("then") == "null"
  })
}

test "a cited specimen resolves through the identification of its date" {
  with_server(() => {
    cy = sign_up("cy", :curator)
    _ = send(cy, identification("B1", "Aus bus"))
    _ = send(cy, synonym("Aus bus", "Aus cus"))
    move_clock(day)
    _ = send(cy, identification("B1", "Xus yus"))

    answer = cite(cy, "specimen", "b1", "2027-03-01")
    expect answer.json_at("then.chain") == `["Aus bus","Aus cus"]`
    expect answer.text_at("now.accepted_name") == "Xus yus"
    expect cite(cy, "specimen", "B1", "2027-02-28").json_at("then") == "null"
  })
}

test "today's answer isn't final, and tomorrow has none" {
  with_server(() => {
    cy = sign_up("cy", :curator)
    _ = send(cy, identification("B1", "Aus bus"))
    expect cite(cy, "specimen", "B1", "2027-03-01").json_at("is_final") == "false"
    future = each("2027-03-02", "9999-12-31")
    expect cite(cy, "specimen", "B1", future).text_at("error") == "future_date"
    expect send(cy, identification("B1", "Aus cus")).status() == 201
  })
}

test "a citation needs one known subject and a real date" {
  with_server(() => {
    rae = sign_up("rae", :reader)
    expect cite(anonymous(), "name", "Aus bus", "2027-02-28").status() == 401
    expect cite(rae, each("name", "specimen"), "Aus bus", "2027-02-28").status() == 404
    expect cite(rae, "name", "Aus bus", "2027-02-29").status() == 400
    expect rae.post("/citations", `{"date":"2027-02-28"}`).status() == 400
    both = `{"name":"Aus bus","specimen":"B1","date":"2027-02-28"}`
    expect rae.post("/citations", both).status() == 400
  })
}

test "a final answer outlasts a power failure and a clock that's set back" {
  with_server(() => {
    cy = sign_up("cy", :curator)
    _ = send(cy, identification("B1", "Aus bus"))
    move_clock(day)
    answer = cite(cy, "specimen", "B1", "2027-03-01")
    expect answer.json_at("is_final") == "true"

    restart_after_power_loss()
    move_clock(-day)
    expect send(cy, synonym("Aus bus", "Aus cus")).text_at("error") == "date_closed"
    expect cite(cy, "specimen", "B1", "2027-03-01").body == answer.body
  })
}

test "citing a day closes no later one" {
  with_server(() => {
    cy = sign_up("cy", :curator)
    _ = send(cy, identification("B1", "Aus bus"))
    move_clock(day * 2)
    expect cite(cy, "specimen", "B1", "2027-03-01").json_at("is_final") == "true"
    move_clock(-day)
    expect send(cy, identification("B1", "Aus cus")).text_at("date") == "2027-03-02"
  })
}

test "whatever fails as a past day is first cited, an answer that was given stands" {
  with_server(() => {
    (cy, rae) = (sign_up("cy", :curator), sign_up("rae", :reader))
    _ = send(cy, identification("B1", "Aus bus"))
    move_clock(day)
    replies = simulate(() => tasks.map_index(2, _ => cite(rae, "specimen", "B1", "2027-03-01")))

    restart_after_power_loss()
    move_clock(-day)
    ruling = send(cy, synonym("Aus bus", "Aus cus"))
    for reply in replies {
      if reply.end is :status(200) {
        expect reply.json_at("is_final") == "true" and ruling.text_at("error") == "date_closed"
        expect cite(rae, "specimen", "B1", "2027-03-01").body == reply.body
      }
    }
  })
}

test "a record that's still being saved at midnight is part of that day's answer" {
  with_server(() => {
    (cy, rae) = (sign_up("cy", :curator), sign_up("rae", :reader))
    _ = send(cy, identification("B1", "Aus bus"))
    move_clock(
      (time.parse("2027-03-01T23:59:59Z") else panic("a real time"))
        - Moment.from_ms(checkpoint().at)
    )
    set_disk_fault(:slow(3s))
    (ruling, answer) = tasks.all(
      () => send(cy, synonym("Aus bus", "Aus cus")),
      () => {
        wait(2s)
        cite(rae, "specimen", "B1", "2027-03-01")
      },
    )

    expect ruling.text_at("date") == "2027-03-01"
    expect answer.text_at("then.accepted_name") == "Aus cus"
    expect answer.json_at("is_final") == "true"
  })
}

test "earlier history needs its dates, and answers citations once the catalog is live" {
  with_new_server(() => {
    cy = sign_up("cy", :curator)
    expect send(cy, identification("B1", "Aus bus", "1901-05-01")).text_at("date") == "1901-05-01"
    for (path, body) in [
      ("/holotypes", `{"name":"Aus bus","specimen":"B1","date":"1901-05-01"}`),
      ("/synonyms", `{"name":"Aus bus","synonym_of":"Aus cus","date":"1930-01-01"}`),
      ("/reversals", `{"name":"Aus bus","date":"1975-01-01"}`),
    ] {
      expect cy.post(path, body).status() == 201
    }

    expect send(cy, synonym("Aus bus", "Aus dus", "1974-12-31")).text_at("error") == "date_closed"
    expect send(cy, identification("B1", "Aus dus", "2027-03-02")).text_at("error") == "future_date"
    expect send(cy, identification("B1", "Aus dus")).text_at("error") == "date_needed"
    expect cite(cy, "specimen", "B1", "2000-01-01").text_at("error") == "not_live"
    expect send(cy, identification("B1", "Aus dus", "1980-01-01")).status() == 201

    go_live()
    for (date, name) in [
      ("1929-12-31", "Aus bus"),
      ("1930-01-01", "Aus cus"),
      ("1974-12-31", "Aus cus"),
      ("1975-01-01", "Aus bus"),
      ("1980-01-01", "Aus dus"),
    ] {
      expect cite(cy, "specimen", "B1", date).text_at("then.accepted_name") == name
    }
  })
}

test "earlier history that arrives as the catalog goes live is in the first answer, or refused" {
  with_new_server(() => {
    (cy, rae, root) = (sign_up("cy", :curator), sign_up("rae", :reader), log_in("root"))
    _ = send(cy, identification("B1", "Aus bus", "1901-05-01"))
    (record, answer) = simulate(
      only: [],
      () => tasks.all(
        () => send(cy, identification("B1", "Aus cus", "1930-01-01")),
        () => {
          _ = root.post("/go-live", "")
          cite(rae, "specimen", "B1", "1950-01-01")
        },
      ),
    )

    if record.status() == 201 {
      expect answer.text_at("then.accepted_name") == "Aus cus"
    } else {
      expect record.text_at("error") == "date_closed"
      expect answer.text_at("then.accepted_name") == "Aus bus"
    }

    expect cite(rae, "specimen", "B1", "1950-01-01").body == answer.body
  })
}

test "once the catalog is live, a record can only be for today" {
  with_server(() => {
    ann = sign_up("ann", :assistant)
    expect send(ann, identification("B1", "Aus bus", "2027-02-28")).text_at("error")
      == "date_closed"
    expect send(ann, identification("B1", "Aus bus", "2027-03-02")).text_at("error")
      == "future_date"
    expect send(ann, identification("B1", "Aus bus", "2027-03-01")).status() == 201
  })
}

test "a clock that's set back can't add to the earlier history once the catalog is live" {
  with_new_server(() => {
    _ = send(sign_up("cy", :curator), identification("B1", "Aus bus", "1980-01-01"))
    go_live()

    // The machine starts again with its clock wrong, before anything else is recorded or cited.
    power_loss()
    error = day * each(1, 3_650)
    move_clock(-error)
    start([])
    record = send(log_in("cy"), identification("B1", "Aus cus"))
    move_clock(error)

    cy = log_in("cy")
    expect cite(cy, "specimen", "B1", "2027-02-28").text_at("then.accepted_name") == "Aus bus"
    expect record.text_at("error") == "date_closed"
    expect send(cy, identification("B1", "Aus cus")).text_at("date") == "2027-03-01"
  })
}

// slow/older_builds.sh shows that this row is what they refuse.
test "whatever fails as the server first starts, it shuts out older builds before it answers" {
  scenarios.run(main, autostart: false, () => {
    reply = simulate(() => {
      start([])
      anonymous().get("/healthz")
    })

    power_loss()
    if reply.end is :status(_) {
      expect scenarios.stored_rows("catalog.last_batch").map(row => row.value) == ["1"]
    }
  })
}

// ## Every route, including any that's added later

// These read no body, or ignore what else is in it.
const ignore_other_fields: List<Text> = ["/join", "/login", "/logout"]

test "every route that refuses an unknown field calls it one" {
  with_server(() => {
    root = log_in("root")
    for (method, pattern) in scenarios.served_routes() {
      if method == "GET" or ignore_other_fields.has(pattern) { continue }
      for path in scenarios.fill_in_path(pattern, ["nobody"]) {
        reply = root.call(method, path, `{"colour":"red"}`)
        expect reply.status() == 400 and reply.text_at("error") == "unknown_field"
        expect reply.text_at("field") == "colour"
      }
    }
  })
}

fn set_up_members(name: Str) -> Customer {
  root = log_in("root")
  curator = sign_up(name, :curator)
  assistant = sign_up("{name}-assistant", :assistant)
  reader = sign_up("{name}-reader", :reader)
  (junior, senior, specimen) = ("Aus {name}", "Bus {name}", name.upper_ascii())
  _ = send(assistant, identification(specimen, junior))
  _ = send(curator, synonym(junior, senior))
  _ = send(curator, reversal(junior))
  _ = send(curator, synonym(junior, senior))
  _ = send(curator, holotype(junior, specimen))
  _ = send_batch(assistant, [identification("{specimen} 2", junior, "1900-01-01")])
  drawer = [
    synonym("Cus {name}", junior, "1900-01-01"),
    reversal("Cus {name}", "1910-01-01"),
    holotype("Cus {name}", "{specimen} 2", "1910-01-01"),
  ]

  _ = send_batch(curator, drawer)
  _ = cite(reader, "name", junior, "2027-02-28")
  _ = cite_with_holotypes(reader, "specimen", specimen, "2027-02-28")
  _ = reader.get("/names/Aus%20{name}")
  _ = reader.get("/specimens/{specimen}")
  _ = reader.get("/specimens?number={specimen}")
  Customer {
    people: [curator, assistant, reader],
    staff: [root],
    staff_only: ["/members/*", "/go-live"],
    refused: [
      (
        assistant,
        "POST PUT PATCH DELETE /* except /identifications /batches /citations /join /login /logout /password",
      ),
      (reader, "POST PUT PATCH DELETE /* except /citations /join /login /logout /password"),
    ],
  }
}

test "no route does more than its caller's role allows" {
  set_time_limit(5m)
  access_test.run(with_server, set_up_members, [:shared("/*")])
}

// These save nothing when they're repeated, which is all that the search can do with them. A change
// of password ends the token that it was sent with.
const only_save_once = ["POST /go-live", "POST /citations", "POST /password"]

test "no sequence of requests breaks a rule" (seed: request_search.Seed) {
  set_time_limit(120s)
  request_search.run(with_server, seed, set_up_members, except: only_save_once)
}
