// Starts the server for a test, and makes its usual requests.
import json
import server/scenarios { Reply, TestClient, anonymous, as_user }
import ./main
import ./roles { Role }

pub fn with_new_server(scene: fn()) {
  scenarios.run(main.main, settings: ["ADMIN_NAME=root", "ADMIN_PASSWORD=root password"], scene)
}

pub fn with_server(scene: fn()) {
  with_new_server(() => {
    expect log_in("root").post("/go-live", "").status() == 204
    scene()
  })
}

pub fn log_in(name: Str) -> TestClient {
  as_user(name)
    .with_login(anonymous().post("/login", "name={name}&password={name}+password", :form))
}

pub fn set_role(client: TestClient, id: Str, role: Role) -> Reply {
  client.put("/members/{id}/role", json.object().put("role", role.name).finish())
}

pub fn sign_up(name: Str, role: Role) -> TestClient {
  joined = anonymous().post("/join", "name={name}&password={name}+password", :form)
  if role != :reader {
    expect set_role(log_in("root"), joined.text_at("id"), role).status() == 204
  }

  as_user(name).with_login(joined)
}

pub fn identify(client: TestClient, specimen: Str, name: Str) -> Reply {
  client.post(
    "/identifications",
    json.object().put("specimen", specimen).put("name", name).finish(),
  )
}

pub fn declare(client: TestClient, name: Str, senior: Str) -> Reply {
  client.post("/synonyms", json.object().put("name", name).put("synonym_of", senior).finish())
}

pub fn reverse_ruling(client: TestClient, name: Str) -> Reply {
  client.post("/reversals", json.object().put("name", name).finish())
}

pub fn typify(client: TestClient, name: Str, specimen: Str) -> Reply {
  client.post("/holotypes", json.object().put("name", name).put("specimen", specimen).finish())
}

// `kind` is "name" or "specimen".
pub fn cite(client: TestClient, kind: Str, subject: Str, date: Str) -> Reply {
  client.post("/citations", json.object().put(kind, subject).put("date", date).finish())
}

pub fn cite_with_holotypes(client: TestClient, kind: Str, subject: Str, date: Str) -> Reply {
  body = json.object().put(kind, subject).put("date", date)
  client.post("/citations", body.put("with_holotypes", true).finish())
}

// ## The same, with a date, as in the earlier history

pub fn identify_on(client: TestClient, date: Str, specimen: Str, name: Str) -> Reply {
  body = json.object().put("specimen", specimen).put("name", name)
  client.post("/identifications", body.put("date", date).finish())
}

pub fn declare_on(client: TestClient, date: Str, name: Str, senior: Str) -> Reply {
  body = json.object().put("name", name).put("synonym_of", senior)
  client.post("/synonyms", body.put("date", date).finish())
}

pub fn reverse_on(client: TestClient, date: Str, name: Str) -> Reply {
  client.post("/reversals", json.object().put("name", name).put("date", date).finish())
}

pub fn typify_on(client: TestClient, date: Str, name: Str, specimen: Str) -> Reply {
  body = json.object().put("name", name).put("specimen", specimen)
  client.post("/holotypes", body.put("date", date).finish())
}

// ## Batches, whose records are JSON

pub fn identification(date: Str, specimen: Str, name: Str) -> Text {
  record = json.object().put("kind", "identification").put("specimen", specimen).put("name", name)
  record.put("date", date).finish()
}

pub fn synonym(date: Str, name: Str, senior: Str) -> Text {
  record = json.object().put("kind", "synonym").put("name", name).put("synonym_of", senior)
  record.put("date", date).finish()
}

pub fn reversal(date: Str, name: Str) -> Text {
  json.object().put("kind", "reversal").put("name", name).put("date", date).finish()
}

pub fn holotype(date: Str, name: Str, specimen: Str) -> Text {
  record = json.object().put("kind", "holotype").put("name", name).put("specimen", specimen)
  record.put("date", date).finish()
}

pub fn send_batch(client: TestClient, records: [Text]) -> Reply {
  client.post("/batches", "\{\"records\":[{records.join(",")}]}")
}

pub fn try_batch(client: TestClient, records: [Text]) -> Reply {
  client.post("/batches", "\{\"dry_run\":true,\"records\":[{records.join(",")}]}")
}

// A reply's status and its error, as in "409 date_closed".
pub fn refusal(reply: Reply) -> Text { "{reply.status()} {reply.text_at("error")}" }
