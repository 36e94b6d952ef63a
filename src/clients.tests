// Starts the server for a test, and makes its usual requests.
import json
import server/scenarios { Reply, TestClient, anonymous, as_user, power_loss, start }
import ./main
import ./roles { Role }

pub fn with_new_server(scene: fn()) {
  scenarios.run(main.main, settings: ["ADMIN_NAME=root", "ADMIN_PASSWORD=root password"], scene)
}

// The same, with a catalog that's live.
pub fn with_server(scene: fn()) {
  with_new_server(() => {
    go_live()
    scene()
  })
}

pub fn go_live() { expect log_in("root").post("/go-live", "").status() == 204 }

pub fn restart_after_power_loss() {
  power_loss()
  start([])
}

// ## Members

pub data Member { client: TestClient, id: Text }

// The form that joins or logs in.
pub fn credentials(name: Str) -> Text { "name={name}&password={name}+password" }

fn signed_in(path: Str, name: Str) -> Member {
  reply = anonymous().post(path, credentials(name), :form)
  Member { client: as_user(name).with_login(reply), id: reply.text_at("id") }
}

pub fn Member.log_in(name: Str) -> Member { signed_in("/login", name) }

pub fn Member.sign_up(name: Str, role: Role) -> Member {
  member = signed_in("/join", name)
  if role != :reader {
    expect set_role(log_in("root"), member.id, role).status() == 204
  }

  member
}

// Most tests need only the client.
pub fn log_in(name: Str) -> TestClient { Member.log_in(name).client }

pub fn sign_up(name: Str, role: Role) -> TestClient { Member.sign_up(name, role).client }

pub fn set_role(client: TestClient, id: Str, role: Role) -> Reply {
  client.put("/members/{id}/role", json.object().put("role", role.name).finish())
}

// ## Records, which can be sent alone or in a batch

pub data TestRecord { kind: Text, fields: List<(Text, Text)> }

fn new_record(kind: Str, take fields: List<(Text, Text)>, date: Str?) -> TestRecord {
  if date is some(day) { fields.push(("date", day)) }
  TestRecord { kind, fields }
}

pub fn identification(specimen: Str, name: Str, date: Str? = none) -> TestRecord {
  new_record("identification", [("specimen", specimen), ("name", name)], date)
}

pub fn synonym(name: Str, senior: Str, date: Str? = none) -> TestRecord {
  new_record("synonym", [("name", name), ("synonym_of", senior)], date)
}

pub fn reversal(name: Str, date: Str? = none) -> TestRecord {
  new_record("reversal", [("name", name)], date)
}

pub fn holotype(name: Str, specimen: Str, date: Str? = none) -> TestRecord {
  new_record("holotype", [("name", name), ("specimen", specimen)], date)
}

pub fn TestRecord.with_note(self, note: Str) -> TestRecord {
  TestRecord { ..self, fields: @fields + [("note", note)] }
}

// Its JSON as one of a batch's records.
pub fn TestRecord.in_a_batch(self) -> Text {
  json.encode(Map.of_pairs([("kind", @kind)] + @fields))
}

pub fn send(client: TestClient, record: TestRecord) -> Reply {
  client.post("/{record.kind}s", json.encode(Map.of_pairs(record.fields)))
}

pub fn batch_body(records: [TestRecord], is_dry_run: Bool = false) -> Text {
  dry_run = if is_dry_run { `"dry_run":true,` } else { "" }
  "\{{dry_run}\"records\":[{records.map(record => record.in_a_batch()).join(",")}]}"
}

pub fn send_batch(client: TestClient, records: [TestRecord]) -> Reply {
  client.post("/batches", batch_body(records))
}

pub fn try_batch(client: TestClient, records: [TestRecord]) -> Reply {
  client.post("/batches", batch_body(records, is_dry_run: true))
}

// ## Citations

// `kind` is "name" or "specimen".
pub fn cite(client: TestClient, kind: Str, subject: Str, date: Str) -> Reply {
  client.post("/citations", json.object().put(kind, subject).put("date", date).finish())
}

pub fn cite_with_holotypes(client: TestClient, kind: Str, subject: Str, date: Str) -> Reply {
  body = json.object().put(kind, subject).put("date", date)
  client.post("/citations", body.put("with_holotypes", true).finish())
}

// ## Refusals

// A reply's status and its error, as in "409 date_closed".
pub fn refusal(reply: Reply) -> Text { "{reply.status()} {reply.text_at("error")}" }

// The same for a batch, as in "409 already_on_record at 1".
pub fn refusal_at(reply: Reply) -> Text { "{refusal(reply)} at {reply.int_at("record")}" }
