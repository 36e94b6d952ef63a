// A request that may have been meant as a dry run is never saved.
import server/scenarios { TestClient, stored_rows }
import ./clients {
  Member, batch_body, identification, log_in, refusal, send, send_batch, synonym, try_batch,
  with_new_server, with_server,
}
import ./samples { cerana }

with scenarios

test "going live has no dry run" {
  with_new_server(() => {
    root = log_in("root")
    expect root.post("/go-live?dry_run=true", "").status() == 400
    expect refusal(root.post("/go-live", `{"dry_run":true}`)) == "400 unknown_field"
    expect refusal(root.post("/go-live", `{"dry_run":false}`)) == "400 unknown_field"
    expect send(root, identification("E1", cerana, "1900-01-01")).status() == 201

    expect root.post("/go-live", each("", `{}`, ` { } `), each(:json, :form)).status() == 204
    expect refusal(send(root, identification("E1", cerana, "1900-01-01"))) == "409 date_closed"
  })
}

test "a batch or a record that has a query isn't saved" {
  with_server(() => {
    root = log_in("root")
    label = identification("E2", cerana, "1920-01-01")
    for query in ["dry_run=true", "x=1"] {
      expect root.post("/batches?{query}", batch_body([label])).status() == 400
      expect root.get("/specimens/E2").status() == 404
    }

    expect try_batch(root, [label]).status() == 200
    expect root.get("/specimens/E2").status() == 404
    expect send_batch(root, [label]).status() == 201

    typified = `{"name":"Apis cerana","specimen":"E2"}`
    expect root.post("/holotypes?dry_run=true", typified).status() == 400
    expect root.get("/names/Apis%20cerana").json_at("holotype") == "null"

    identified = `{"name":"Apis cerana","specimen":"E3"}`
    expect root.post("/identifications?date=1900-01-01", identified).status() == 400
    expect root.get("/specimens/E3").status() == 404
    expect root.get("/specimens?number=E2").status() == 200
  })
}

test "a change of role that has a query isn't made" {
  with_server(() => {
    id = Member.sign_up("ann", :reader).id
    expect log_in("root").put("/members/{id}/role?dry_run=true", `{"role":"admin"}`).status() == 400
    expect log_in("ann").get("/members").status() == 403
  })
}

test "a query, or a repeated field in going live, is refused before an unknown field is" {
  with_server(() => {
    root = log_in("root")
    expect refusal(root.post("/identifications?x=1", `{"colour":"red"}`)) == "400 bad_request"
    expect refusal(root.post("/go-live", `{"a":1,"a":2}`)) == "400 bad_request"
  })
}

// ## Every route, including any that's added later

// These change no record and no role.
const may_ignore_a_query: List<Text> = ["/join", "/login", "/logout", "/password", "/citations"]

// A body that the route saves.
fn sound_body(pattern: Str) -> Text {
  match pattern {
    "/identifications" | "/holotypes" => `{"name":"Aus bus","specimen":"B1","date":"2027-03-01"}`
    "/synonyms" => `{"name":"Aus cus","synonym_of":"Aus dus","date":"2027-03-01"}`
    "/reversals" => `{"name":"Aus bus","date":"2027-03-01"}`
    "/batches" => batch_body([identification("B2", "Aus bus", "1920-01-01")])
    "/go-live" => `{}`
    "/members/:id/role" => `{"role":"curator"}`
    else => panic("a new route needs a body here, or a place in `may_ignore_a_query`")
  }
}

const queries: List<Text> = [
  "dry_run=true", "dry_run=false", "dry_run=", "dry_run", "dry%5Frun=1", "dryRun=true", "=true",
  "&dry_run=true", "?dry_run=true", "x=1&dry_run=true", "note=a", "id=a",
]

fn expect_only_the_plain_request_is_saved(client: TestClient, method: Str, path: Str, body: Str) {
  before = stored_rows()
  for query in queries {
    expect client.call(method, "{path}?{query}", body).status() == 400
  }

  others = if body == `{}` { "}" } else { ",{body[1..]}" }
  tried = client.call(method, path, "\{\"dry_run\":true{others}")
  if path == "/batches" {
    expect tried.status() == 200
  } else {
    expect refusal(tried) == "400 unknown_field"
  }

  for fields in [`"dry_run":true,"dry_run":false`, `"dry_run":"true"`, `"a":{"dry_run":true}`] {
    expect client.call(method, path, "\{{fields}{others}").status() == 400
  }

  expect stored_rows() == before

  // A lone question mark has no parameter.
  expect client.call(method, "{path}?", body).status() is 201 | 204
  expect stored_rows() != before
}

test "no route saves a request that has a query, or `dry_run` in its body" {
  with_new_server(() => {
    root = log_in("root")
    id = Member.sign_up("ann", :reader).id
    expect send(root, identification("B1", "Aus bus", "1900-01-01")).status() == 201
    expect send(root, synonym("Aus bus", "Aus cus", "1900-01-01")).status() == 201

    // A batch comes last, since it needs a live catalog.
    for (method, pattern) in scenarios.served_routes().sorted_by(it => it.1 == "/batches") {
      if method == "GET" or may_ignore_a_query.has(pattern) { continue }

      // A refusal mustn't use up the key either.
      client = root.with_header("idempotency-key", pattern)
      path = pattern.replace(":id", id)
      expect_only_the_plain_request_is_saved(client, method, path, sound_body(pattern))
    }
  })
}

test "going live refuses any body but an empty one, whatever its type" {
  with_new_server(() => {
    root = log_in("root")
    before = stored_rows()
    for body_type in scenarios.BodyType.all {
      client = root.with_header("content-type", body_type.content_type)
      for body in [`{"dry_run":true}`, `{"dry_run":null}`, `{"":1}`] {
        expect refusal(client.post("/go-live", body)) == "400 unknown_field"
      }

      for body in ["dry_run=true", "null", "true", "[]", `""`, " ", `{`, `{}{"dry_run":true}`] {
        expect client.post("/go-live", body).status() == 400
      }
    }

    expect stored_rows() == before
  })
}
