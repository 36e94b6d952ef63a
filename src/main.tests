// Starting the server, and what holds of every route. AGENTS.md says where the other tests are.
import server/access_test { Customer }
import server/request_search
import server/scenarios { anonymous, power_loss, start }
import ./clients {
  cite, cite_with_holotypes, holotype, identification, log_in, reversal, send, send_batch, sign_up,
  synonym, with_server,
}

with scenarios

// slow/older_builds.sh shows that this row is what they refuse.
test "whatever fails as the server first starts, it shuts out older builds before it answers" {
  scenarios.run(main, autostart: false, () => {
    reply = simulate(() => {
      start([])
      anonymous().get("/healthz")
    })

    power_loss()
    if reply.end is :status(_) {
      expect scenarios.stored_rows("catalog.last_batch").map(row => row.value) == ["1"]
    }
  })
}

// ## Every route, including any that's added later

// These read no body, or ignore what else is in it.
const ignore_other_fields: List<Text> = ["/join", "/login", "/logout"]

test "every route that refuses an unknown field calls it one" {
  with_server(() => {
    root = log_in("root")
    for (method, pattern) in scenarios.served_routes() {
      if method == "GET" or ignore_other_fields.has(pattern) { continue }
      for path in scenarios.fill_in_path(pattern, ["nobody"]) {
        reply = root.call(method, path, `{"colour":"red"}`)
        expect reply.status() == 400 and reply.text_at("error") == "unknown_field"
        expect reply.text_at("field") == "colour"
      }
    }
  })
}

fn set_up_members(name: Str) -> Customer {
  root = log_in("root")
  curator = sign_up(name, :curator)
  assistant = sign_up("{name}-assistant", :assistant)
  reader = sign_up("{name}-reader", :reader)
  (junior, senior, specimen) = ("Aus {name}", "Bus {name}", name.upper_ascii())
  _ = send(assistant, identification(specimen, junior))
  _ = send(curator, synonym(junior, senior))
  _ = send(curator, reversal(junior))
  _ = send(curator, synonym(junior, senior))
  _ = send(curator, holotype(junior, specimen))
  _ = send_batch(assistant, [identification("{specimen} 2", junior, "1900-01-01")])
  drawer = [
    synonym("Cus {name}", junior, "1900-01-01"),
    reversal("Cus {name}", "1910-01-01"),
    holotype("Cus {name}", "{specimen} 2", "1910-01-01"),
  ]

  _ = send_batch(curator, drawer)
  _ = cite(reader, "name", junior, "2027-02-28")
  _ = cite_with_holotypes(reader, "specimen", specimen, "2027-02-28")
  _ = reader.get("/names/Aus%20{name}")
  _ = reader.get("/specimens/{specimen}")
  _ = reader.get("/specimens?number={specimen}")
  Customer {
    people: [curator, assistant, reader],
    staff: [root],
    staff_only: ["/members/*", "/go-live"],
    refused: [
      (
        assistant,
        "POST PUT PATCH DELETE /* except /identifications /batches /citations /join /login /logout /password",
      ),
      (reader, "POST PUT PATCH DELETE /* except /citations /join /login /logout /password"),
    ],
  }
}

test "no route does more than its caller's role allows" {
  set_time_limit(5m)
  access_test.run(with_server, set_up_members, [:shared("/*")])
}

// These save nothing when they're repeated, which is all that the search can do with them. A change
// of password ends the token that it was sent with.
const only_save_once = ["POST /go-live", "POST /citations", "POST /password"]

test "no sequence of requests breaks a rule" (seed: request_search.Seed) {
  set_time_limit(120s)
  request_search.run(with_server, seed, set_up_members, except: only_save_once)
}
