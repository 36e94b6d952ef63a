// These tests run the real server on a simulated network, disk and clock. Each begins on
// 2027-03-01, just after 09:00 UTC.
import tasks
import time
import server/access_test { Customer }
import server/request_search
import server/scenarios {
  anonymous, checkpoint, day, move_clock, power_loss, set_disk_fault, start, wait,
}
import ./clients {
  cite, cite_with_holotypes, go_live, holotype, identification, log_in, restart_after_power_loss,
  reversal, send, send_batch, sign_up, synonym, with_new_server, with_server,
}

with scenarios

test "a clock that was set back can't put records out of order" {
  with_server(() => {
    ann = sign_up("ann", :assistant)
    expect send(ann, identification("B1", "Aus bus")).status() == 201
    move_clock(-10h)
    expect send(ann, identification("B1", "Aus cus")).text_at("error") == "date_closed"
    move_clock(10h)
    expect send(ann, identification("B1", "Aus cus")).status() == 201
  })
}

test "a cited name resolves through the rulings of its date, whatever came later" {
  with_server(() => {
    (cy, rae) = (sign_up("cy", :curator), sign_up("rae", :reader))
    _ = send(cy, synonym("Aus bus", "Aus cus"))
    move_clock(day)
    _ = send(cy, synonym("Aus cus", "Aus dus"))
    move_clock(day)
    expect cite(rae, "name", "Aus bus", "2027-03-01").body
      == [
        `{"then":{"accepted_name":"Aus cus","chain":["Aus bus","Aus cus"]},`,
        `"now":{"accepted_name":"Aus dus","chain":["Aus bus","Aus cus","Aus dus"]},`,
        `"is_final":true}`,
      ].join("")

    _ = send(cy, reversal("Aus bus"))
    answer = cite(rae, "name", "Aus bus", "2027-03-02")
    expect answer.text_at("then.accepted_name") == "Aus dus"
    expect answer.text_at("now.accepted_name") == "Aus bus"
    expect cite(rae, "name", "Aus dus", "2027-03-01").json_at("then") == "null"
  })
}

test "a cited specimen resolves through the identification of its date" {
  with_server(() => {
    cy = sign_up("cy", :curator)
    _ = send(cy, identification("B1", "Aus bus"))
    _ = send(cy, synonym("Aus bus", "Aus cus"))
    move_clock(day)
    _ = send(cy, identification("B1", "Xus yus"))

    answer = cite(cy, "specimen", "b1", "2027-03-01")
    expect answer.json_at("then.chain") == `["Aus bus","Aus cus"]`
    expect answer.text_at("now.accepted_name") == "Xus yus"
    expect cite(cy, "specimen", "B1", "2027-02-28").json_at("then") == "null"
  })
}

test "today's answer isn't final, and tomorrow has none" {
  with_server(() => {
    cy = sign_up("cy", :curator)
    _ = send(cy, identification("B1", "Aus bus"))
    expect cite(cy, "specimen", "B1", "2027-03-01").json_at("is_final") == "false"
    future = each("2027-03-02", "9999-12-31")
    expect cite(cy, "specimen", "B1", future).text_at("error") == "future_date"
    expect send(cy, identification("B1", "Aus cus")).status() == 201
  })
}

test "a citation needs one known subject and a real date" {
  with_server(() => {
    rae = sign_up("rae", :reader)
    expect cite(anonymous(), "name", "Aus bus", "2027-02-28").status() == 401
    expect cite(rae, each("name", "specimen"), "Aus bus", "2027-02-28").status() == 404
    expect cite(rae, "name", "Aus bus", "2027-02-29").status() == 400
    expect rae.post("/citations", `{"date":"2027-02-28"}`).status() == 400
    both = `{"name":"Aus bus","specimen":"B1","date":"2027-02-28"}`
    expect rae.post("/citations", both).status() == 400
  })
}

test "a final answer outlasts a power failure and a clock that's set back" {
  with_server(() => {
    cy = sign_up("cy", :curator)
    _ = send(cy, identification("B1", "Aus bus"))
    move_clock(day)
    answer = cite(cy, "specimen", "B1", "2027-03-01")
    expect answer.json_at("is_final") == "true"

    restart_after_power_loss()
    move_clock(-day)
    expect send(cy, synonym("Aus bus", "Aus cus")).text_at("error") == "date_closed"
    expect cite(cy, "specimen", "B1", "2027-03-01").body == answer.body
  })
}

test "citing a day closes no later one" {
  with_server(() => {
    cy = sign_up("cy", :curator)
    _ = send(cy, identification("B1", "Aus bus"))
    move_clock(day * 2)
    expect cite(cy, "specimen", "B1", "2027-03-01").json_at("is_final") == "true"
    move_clock(-day)
    expect send(cy, identification("B1", "Aus cus")).text_at("date") == "2027-03-02"
  })
}

test "whatever fails as a past day is first cited, an answer that was given stands" {
  with_server(() => {
    (cy, rae) = (sign_up("cy", :curator), sign_up("rae", :reader))
    _ = send(cy, identification("B1", "Aus bus"))
    move_clock(day)
    replies = simulate(() => tasks.map_index(2, _ => cite(rae, "specimen", "B1", "2027-03-01")))

    restart_after_power_loss()
    move_clock(-day)
    ruling = send(cy, synonym("Aus bus", "Aus cus"))
    for reply in replies {
      if reply.end is :status(200) {
        expect reply.json_at("is_final") == "true" and ruling.text_at("error") == "date_closed"
        expect cite(rae, "specimen", "B1", "2027-03-01").body == reply.body
      }
    }
  })
}

test "a record that's still being saved at midnight is part of that day's answer" {
  with_server(() => {
    (cy, rae) = (sign_up("cy", :curator), sign_up("rae", :reader))
    _ = send(cy, identification("B1", "Aus bus"))
    move_clock(
      (time.parse("2027-03-01T23:59:59Z") else panic("a real time"))
        - Moment.from_ms(checkpoint().at)
    )
    set_disk_fault(:slow(3s))
    (ruling, answer) = tasks.all(
      () => send(cy, synonym("Aus bus", "Aus cus")),
      () => {
        wait(2s)
        cite(rae, "specimen", "B1", "2027-03-01")
      },
    )

    expect ruling.text_at("date") == "2027-03-01"
    expect answer.text_at("then.accepted_name") == "Aus cus"
    expect answer.json_at("is_final") == "true"
  })
}

test "earlier history needs its dates, and answers citations once the catalog is live" {
  with_new_server(() => {
    cy = sign_up("cy", :curator)
    expect send(cy, identification("B1", "Aus bus", "1901-05-01")).text_at("date") == "1901-05-01"
    for (path, body) in [
      ("/holotypes", `{"name":"Aus bus","specimen":"B1","date":"1901-05-01"}`),
      ("/synonyms", `{"name":"Aus bus","synonym_of":"Aus cus","date":"1930-01-01"}`),
      ("/reversals", `{"name":"Aus bus","date":"1975-01-01"}`),
    ] {
      expect cy.post(path, body).status() == 201
    }

    expect send(cy, synonym("Aus bus", "Aus dus", "1974-12-31")).text_at("error") == "date_closed"
    expect send(cy, identification("B1", "Aus dus", "2027-03-02")).text_at("error") == "future_date"
    expect send(cy, identification("B1", "Aus dus")).text_at("error") == "date_needed"
    expect cite(cy, "specimen", "B1", "2000-01-01").text_at("error") == "not_live"
    expect send(cy, identification("B1", "Aus dus", "1980-01-01")).status() == 201

    go_live()
    for (date, name) in [
      ("1929-12-31", "Aus bus"),
      ("1930-01-01", "Aus cus"),
      ("1974-12-31", "Aus cus"),
      ("1975-01-01", "Aus bus"),
      ("1980-01-01", "Aus dus"),
    ] {
      expect cite(cy, "specimen", "B1", date).text_at("then.accepted_name") == name
    }
  })
}

test "earlier history that arrives as the catalog goes live is in the first answer, or refused" {
  with_new_server(() => {
    (cy, rae, root) = (sign_up("cy", :curator), sign_up("rae", :reader), log_in("root"))
    _ = send(cy, identification("B1", "Aus bus", "1901-05-01"))
    (record, answer) = simulate(
      only: [],
      () => tasks.all(
        () => send(cy, identification("B1", "Aus cus", "1930-01-01")),
        () => {
          _ = root.post("/go-live", "")
          cite(rae, "specimen", "B1", "1950-01-01")
        },
      ),
    )

    if record.status() == 201 {
      expect answer.text_at("then.accepted_name") == "Aus cus"
    } else {
      expect record.text_at("error") == "date_closed"
      expect answer.text_at("then.accepted_name") == "Aus bus"
    }

    expect cite(rae, "specimen", "B1", "1950-01-01").body == answer.body
  })
}

test "a clock that's set back can't add to the earlier history once the catalog is live" {
  with_new_server(() => {
    _ = send(sign_up("cy", :curator), identification("B1", "Aus bus", "1980-01-01"))
    go_live()

    // The machine starts again with its clock wrong, before anything else is recorded or cited.
    power_loss()
    error = day * each(1, 3_650)
    move_clock(-error)
    start([])
    record = send(log_in("cy"), identification("B1", "Aus cus"))
    move_clock(error)

    cy = log_in("cy")
    expect cite(cy, "specimen", "B1", "2027-02-28").text_at("then.accepted_name") == "Aus bus"
    expect record.text_at("error") == "date_closed"
    expect send(cy, identification("B1", "Aus cus")).text_at("date") == "2027-03-01"
  })
}

// slow/older_builds.sh shows that this row is what they refuse.
test "whatever fails as the server first starts, it shuts out older builds before it answers" {
  scenarios.run(main, autostart: false, () => {
    reply = simulate(() => {
      start([])
      anonymous().get("/healthz")
    })

    power_loss()
    if reply.end is :status(_) {
      expect scenarios.stored_rows("catalog.last_batch").map(row => row.value) == ["1"]
    }
  })
}

// ## Every route, including any that's added later

// These read no body, or ignore what else is in it.
const ignore_other_fields: List<Text> = ["/join", "/login", "/logout"]

test "every route that refuses an unknown field calls it one" {
  with_server(() => {
    root = log_in("root")
    for (method, pattern) in scenarios.served_routes() {
      if method == "GET" or ignore_other_fields.has(pattern) { continue }
      for path in scenarios.fill_in_path(pattern, ["nobody"]) {
        reply = root.call(method, path, `{"colour":"red"}`)
        expect reply.status() == 400 and reply.text_at("error") == "unknown_field"
        expect reply.text_at("field") == "colour"
      }
    }
  })
}

fn set_up_members(name: Str) -> Customer {
  root = log_in("root")
  curator = sign_up(name, :curator)
  assistant = sign_up("{name}-assistant", :assistant)
  reader = sign_up("{name}-reader", :reader)
  (junior, senior, specimen) = ("Aus {name}", "Bus {name}", name.upper_ascii())
  _ = send(assistant, identification(specimen, junior))
  _ = send(curator, synonym(junior, senior))
  _ = send(curator, reversal(junior))
  _ = send(curator, synonym(junior, senior))
  _ = send(curator, holotype(junior, specimen))
  _ = send_batch(assistant, [identification("{specimen} 2", junior, "1900-01-01")])
  drawer = [
    synonym("Cus {name}", junior, "1900-01-01"),
    reversal("Cus {name}", "1910-01-01"),
    holotype("Cus {name}", "{specimen} 2", "1910-01-01"),
  ]

  _ = send_batch(curator, drawer)
  _ = cite(reader, "name", junior, "2027-02-28")
  _ = cite_with_holotypes(reader, "specimen", specimen, "2027-02-28")
  _ = reader.get("/names/Aus%20{name}")
  _ = reader.get("/specimens/{specimen}")
  _ = reader.get("/specimens?number={specimen}")
  Customer {
    people: [curator, assistant, reader],
    staff: [root],
    staff_only: ["/members/*", "/go-live"],
    refused: [
      (
        assistant,
        "POST PUT PATCH DELETE /* except /identifications /batches /citations /join /login /logout /password",
      ),
      (reader, "POST PUT PATCH DELETE /* except /citations /join /login /logout /password"),
    ],
  }
}

test "no route does more than its caller's role allows" {
  set_time_limit(5m)
  access_test.run(with_server, set_up_members, [:shared("/*")])
}

// These save nothing when they're repeated, which is all that the search can do with them. A change
// of password ends the token that it was sent with.
const only_save_once = ["POST /go-live", "POST /citations", "POST /password"]

test "no sequence of requests breaks a rule" (seed: request_search.Seed) {
  set_time_limit(120s)
  request_search.run(with_server, seed, set_up_members, except: only_save_once)
}
