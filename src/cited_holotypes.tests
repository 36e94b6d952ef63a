// A citation gives the holotypes of its chains' names when it's asked to.
import tasks
import server/scenarios { TestClient, anonymous, day, move_clock }
import ./clients {
  TestRecord, cite, cite_with_holotypes, go_live, holotype, identification, log_in, refusal,
  restart_after_power_loss, reversal, send, send_batch, sign_up, synonym, try_batch,
  with_new_server,
}
import ./samples { cerana, cerifera, dorsata, florea, in_year, mellifera, mellifica, today }

with scenarios

// Gives the scene a curator and a reader, in a live catalog where mellifica has given way to
// mellifera, and each has a holotype.
fn with_two_holotypes(scene: fn(TestClient, TestClient)) {
  with_new_server(() => {
    cy = sign_up("cy", :curator)
    for reply in [
      send(cy, identification("ENT 1", mellifica, in_year(1901))),
      send(cy, identification("ENT 2", mellifera, in_year(1920))),
      send(cy, identification("ENT 3", mellifica, in_year(1930))),
      send(cy, holotype(mellifica, "ENT 1", "1905-03-10")),
      send(cy, holotype(mellifera, "ENT 2", in_year(1960))),
      send(cy, synonym(mellifica, mellifera, in_year(1950))),
    ] {
      expect reply.status() == 201
    }

    go_live()
    scene(cy, sign_up("rae", :reader))
  })
}

// Mellifica's meaning in 1955, and now.
const sunk_in_1955 = `{"accepted_name":"Apis mellifera","chain":["Apis mellifica","Apis mellifera"],"holotypes":["ENT 1",null]}`
const sunk_now = `{"accepted_name":"Apis mellifera","chain":["Apis mellifica","Apis mellifera"],"holotypes":["ENT 1","ENT 2"]}`

test "each name in a chain has its own holotype, or null" {
  with_two_holotypes((_, rae) => {
    expect cite_with_holotypes(rae, "name", mellifica, in_year(1955)).body
      == "\{\"then\":{sunk_in_1955},\"now\":{sunk_now},\"is_final\":true}"
  })
}

test "a holotype counts from its date in `then`, and always in `now`" {
  with_two_holotypes((_, rae) => {
    for (date, path, expected) in [
      ("1905-03-09", "then.holotypes", `[null]`),
      ("1905-03-10", "then.holotypes", `["ENT 1"]`),
      ("1960-01-01", "then.holotypes", `["ENT 1","ENT 2"]`),
      ("1900-01-01", "then", `null`),
    ] {
      answer = cite_with_holotypes(rae, "name", mellifica, date)
      expect answer.json_at(path) == expected and answer.json_at("now") == sunk_now
    }
  })
}

test "a cited specimen gets the holotypes of its names, and needn't be one" {
  with_two_holotypes((_, rae) => {
    answer = cite_with_holotypes(rae, "specimen", "ENT 3", in_year(1940))
    expect answer.json_at("then.chain") == `["Apis mellifica"]`
    expect answer.json_at("then.holotypes") == `["ENT 1"]` and answer.json_at("now") == sunk_now
  })
}

test "holotypes are left out unless `with_holotypes` is true, and it can only be true or false" {
  with_two_holotypes((_, rae) => {
    sunk = `{"accepted_name":"Apis mellifera","chain":["Apis mellifica","Apis mellifera"]}`
    plain = "\{\"then\":{sunk},\"now\":{sunk},\"is_final\":true}"
    body = `{"name":"Apis mellifica","date":"1955-01-01","with_holotypes":%}`
    expect cite(rae, "name", mellifica, in_year(1955)).body == plain
    expect rae.post("/citations", body.replace("%", "false")).body == plain
    for value in [`"yes"`, `"true"`, "1", "0", "null", "[]"] {
      reply = rae.post("/citations", body.replace("%", value))
      expect reply.status() == 400 and reply.text_at("field") == "with_holotypes"
    }
  })
}

test "`with_holotypes` is ignored in a query" {
  with_new_server(() => {
    root = log_in("root")
    expect send(root, identification("E1", cerana, in_year(1900))).status() == 201
    expect send(root, holotype(cerana, "E1", in_year(1900))).status() == 201
    go_live()

    plain = `{"accepted_name":"Apis cerana","chain":["Apis cerana"]}`
    reply =
      root.post("/citations?with_holotypes=true", `{"name":"Apis cerana","date":"1950-01-01"}`)
    expect reply.status() == 200
    expect reply.body == "\{\"then\":{plain},\"now\":{plain},\"is_final\":true}"
  })
}

test "a citation is refused in the same way with holotypes as without" {
  with_two_holotypes((_, rae) => {
    for (client, name, date, status) in [
      (rae, "Apis florea", "1955-01-01", 404),
      (rae, mellifica, "2027-03-02", 400),
      (anonymous(), mellifica, "1955-01-01", 401),
    ] {
      reply = cite_with_holotypes(client, "name", name, date)
      expect reply.status() == status
        and refusal(reply) == refusal(cite(client, "name", name, date))
    }
  })
}

test "a holotype that's recorded today shows in today's answer, in its stored spelling" {
  with_two_holotypes((cy, rae) => {
    expect send(sign_up("ann", :assistant), identification("ENT 4", cerana)).status() == 201
    before = cite_with_holotypes(rae, "name", cerana, today)
    expect before.json_at("then.holotypes") == "[null]"
      and before.json_at("now.holotypes") == "[null]"
    expect before.json_at("is_final") == "false"

    expect send(cy, holotype(cerana, "ent 4")).status() == 201
    after = cite_with_holotypes(rae, "name", cerana, today)
    expect after.json_at("then.holotypes") == `["ENT 4"]`
    expect after.json_at("now.holotypes") == `["ENT 4"]`
  })
}

fn cerifera_records() -> List<TestRecord> {
  [
    identification("ENT 5", cerifera, in_year(1920)),
    holotype(cerifera, "ENT 5", in_year(1925)),
    synonym(cerifera, mellifica, in_year(1930)),
  ]
}

test "a batch's holotype for a new name counts from its date" {
  with_two_holotypes((cy, rae) => {
    expect send_batch(cy, cerifera_records()).status() == 201
    for (year, expected) in [
      (1922, `[null]`),
      (1925, `["ENT 5"]`),
      (1955, `["ENT 5","ENT 1",null]`),
    ] {
      answer = cite_with_holotypes(rae, "specimen", "ENT 5", in_year(year))
      expect answer.json_at("then.holotypes") == expected
      expect answer.json_at("now.holotypes") == `["ENT 5","ENT 1","ENT 2"]`
    }
  })
}

test "a reversal and a restart leave a past citation's holotypes alone" {
  with_two_holotypes((cy, rae) => {
    expect send_batch(cy, cerifera_records()).status() == 201
    expect send(cy, reversal(mellifica)).status() == 201
    restart_after_power_loss()

    answer = cite_with_holotypes(rae, "name", mellifica, in_year(1955))
    expect answer.json_at("then") == sunk_in_1955
    expect answer.json_at("now.chain") == `["Apis mellifica"]`
    expect answer.json_at("now.holotypes") == `["ENT 1"]`
  })
}

// ## A batch's holotype for a name that was already on record

test "a late holotype shows in `now`, whatever is cited" {
  with_new_server(() => {
    root = log_in("root")
    expect send(root, identification("ENT 1", mellifica, in_year(1901))).status() == 201
    expect send(root, synonym(cerifera, mellifica, in_year(1930))).status() == 201
    go_live()

    without = `{"accepted_name":"Apis mellifica","chain":["Apis mellifica"],"holotypes":[null]}`
    before = "\{\"then\":{without},\"now\":{without},\"is_final\":true}"
    expect cite_with_holotypes(root, "name", mellifica, in_year(1950)).body == before

    records = [
      identification("ENT 2", mellifica, in_year(1895)),
      holotype(mellifica, "ENT 2", in_year(1905)),
    ]

    expect try_batch(root, records).status() == 200
    expect cite_with_holotypes(root, "name", mellifica, in_year(1950)).body == before

    expect send_batch(root, records).status() == 201
    typified = without.replace("null", `"ENT 2"`)
    after = "\{\"then\":{without},\"now\":{typified},\"is_final\":true}"
    expect cite_with_holotypes(root, "name", mellifica, in_year(1950)).body == after
    expect cite_with_holotypes(root, "specimen", "ENT 1", in_year(1950)).body == after

    restart_after_power_loss()
    for (kind, subject, date, path, then, now) in [
      ("name", cerifera, "1950-01-01", "then.holotypes", `[null,null]`, `[null,"ENT 2"]`),
      ("name", mellifica, "1900-01-01", "then", `null`, `["ENT 2"]`),
      ("name", mellifica, today, "then.holotypes", `[null]`, `["ENT 2"]`),
      ("specimen", "ENT 2", "1900-01-01", "then.holotypes", `[null]`, `["ENT 2"]`),
      ("specimen", "ENT 2", "1950-01-01", "then.holotypes", `["ENT 2"]`, `["ENT 2"]`),
    ] {
      answer = cite_with_holotypes(root, kind, subject, date)
      expect answer.json_at(path) == then and answer.json_at("now.holotypes") == now
    }
  })
}

// ENT 6 is florea, which has no holotype, and dorsata is a synonym of that.
fn with_florea(scene: fn(TestClient, TestClient)) {
  with_two_holotypes((cy, rae) => {
    records = [
      identification("ENT 6", florea, in_year(1900)),
      synonym(dorsata, florea, in_year(1900)),
    ]

    expect send_batch(cy, records).status() == 201
    scene(cy, rae)
  })
}

fn old_answers(client: TestClient) -> List<Text> {
  var answers = List<Text>()
  for (kind, subject) in [("name", florea), ("name", dorsata), ("specimen", "ENT 6")] {
    for date in ["1905-01-01", "1940-01-01", today] {
      reply = cite_with_holotypes(client, kind, subject, date)
      expect reply.status() == 200
      answers.push(reply.body)
    }
  }

  answers
}

test "a late holotype changes only its own null in `now`, for a subject that was on record" {
  date = each("1910-01-01", today)
  with_florea((cy, rae) => {
    before = old_answers(rae)
    expect send_batch(cy, [holotype(florea, "ENT 6", date)]).status() == 201
    if each(false, true) { restart_after_power_loss() }

    // Florea ends each chain, and `now` comes just before `is_final`.
    expect old_answers(rae)
      == before.map(it => it.replace(`null]},"is_final"`, `"ENT 6"]},"is_final"`))
    expect rae.get("/names/Apis%20florea").text_at("holotype.specimen") == "ENT 6"
  })
}

test "a late holotype counts from its date for a subject that came in its batch, or a later one" {
  with_florea((cy, rae) => {
    records = [
      identification("ENT 7", florea, in_year(1900)),
      holotype(florea, "ENT 7", in_year(1910)),
    ]

    expect send_batch(cy, records).status() == 201
    expect send_batch(cy, [synonym(cerana, florea, in_year(1900))]).status() == 201
    for (kind, subject, date, then, now) in [
      ("specimen", "ENT 7", "1909-12-31", `[null]`, `["ENT 7"]`),
      ("specimen", "ENT 7", "1910-01-01", `["ENT 7"]`, `["ENT 7"]`),
      ("name", cerana, "1940-01-01", `[null,"ENT 7"]`, `[null,"ENT 7"]`),
    ] {
      answer = cite_with_holotypes(rae, kind, subject, date)
      expect answer.json_at("then.holotypes") == then and answer.json_at("now.holotypes") == now
    }
  })
}

test "a later record that leads to a late holotype shows it, and leaves the past alone" {
  with_florea((cy, rae) => {
    expect send_batch(cy, [holotype(florea, "ENT 6", in_year(1910))]).status() == 201
    for specimen in ["ENT 1", "ENT 6", "ENT 8"] {
      expect send(cy, identification(specimen, florea)).status() == 201
      answer = cite_with_holotypes(rae, "specimen", specimen, today)
      expect answer.json_at("then.holotypes") == `["ENT 6"]`
      expect answer.json_at("now.holotypes") == `["ENT 6"]`
    }

    past = cite_with_holotypes(rae, "specimen", "ENT 6", in_year(1940))
    expect past.json_at("then.holotypes") == "[null]"
  })
}

test "a new name's holotype shows for an old specimen that's then identified as it" {
  with_two_holotypes((cy, rae) => {
    expect send_batch(cy, cerifera_records()).status() == 201
    expect send(cy, identification("ENT 3", cerifera)).status() == 201
    expect cite_with_holotypes(rae, "specimen", "ENT 3", today).json_at("now.holotypes")
      == `["ENT 5","ENT 1","ENT 2"]`
  })
}

test "a final answer stands when holotypes arrive as it's given, even if the clock is set back" {
  with_florea((cy, rae) => {
    di = sign_up("di", :curator)
    move_clock(day)
    (batch, answer) = simulate(
      only: [],
      () => tasks.all(
        () => send_batch(cy, [holotype(florea, "ENT 6", today)]),
        () => cite_with_holotypes(rae, "name", dorsata, today),
      ),
    )

    expect batch.status() == 201 and answer.json_at("is_final") == "true"
    expect answer.json_at("then.holotypes") == "[null,null]"

    move_clock(-day)
    expect refusal(send(di, holotype(dorsata, "ENT 6"))) == "409 date_closed"
    expect send_batch(di, [holotype(dorsata, "ENT 6", today)]).status() == 201
    again = cite_with_holotypes(rae, "name", dorsata, today)
    for path in ["then", "is_final", "now.accepted_name", "now.chain"] {
      expect again.json_at(path) == answer.json_at(path)
    }

    expect again.json_at("now.holotypes") == `["ENT 6","ENT 6"]`
  })
}
