// These tests run the real server on a simulated network, disk and clock. Each begins on
// 2027-03-01, just after 09:00 UTC.
import json
import server/scenarios { Reply, TestClient, anonymous, as_user, kill, start, stored_rows }

with scenarios

fn with_server(scene: fn()) { scenarios.run(main, scene) }

fn sign_up(name: Str) -> TestClient {
  as_user(name).with_login(anonymous().post("/join", "name={name}&password={name}+password", :form))
}

fn identify(client: TestClient, specimen: Str, name: Str) -> Reply {
  client.post(
    "/identifications",
    json.object().put("specimen", specimen).put("name", name).finish(),
  )
}

test "an identification is dated by the server" {
  with_server(() => {
    reply = identify(sign_up("ann"), "B1", "Apis mellifera")
    expect reply.status() == 201 and reply.text_at("date") == "2027-03-01"
  })
}

test "an identification needs a token, a specimen and a species name" {
  with_server(() => {
    ann = sign_up("ann")
    expect identify(anonymous(), "B1", "Apis mellifera").status() == 401
    expect identify(ann, "", "Apis mellifera").text_at("field") == "specimen"
    expect identify(ann, "B1", "Apis").text_at("field") == "name"
  })
}
