// Joining, logging in and out, and passwords.
import json
import tasks
import server/scenarios { Reply, TestClient, anonymous, as_user, start }
import ./clients {
  identification, log_in, restart_after_power_loss, send, sign_up, synonym, with_server,
}
import ./roles { Role }

with scenarios

test "logging out ends that token for good, and no other" {
  with_server(() => {
    (ann, elsewhere) = (sign_up("ann", :assistant), log_in("ann"))
    expect send(ann, identification("B1", "Aus bus")).status() == 201
    expect ann.post("/logout", "").status() == 204
    if each(false, true) { restart_after_power_loss() }

    expect send(ann, identification("B1", "Aus cus")).status() == 401
    expect ann.get("/specimens/B1").status() == 401
    expect ann.post("/logout", "").status() == 401
    expect elsewhere.get("/specimens/B1").int_at("identifications.size") == 1
  })
}

test "a wrong password or a name that's taken gets no token" {
  with_server(() => {
    _ = sign_up("cy", :curator)
    form = "name=cy&password=another+password"
    expect anonymous().post("/login", form, :form).status() == 401
    expect anonymous().post("/join", form, :form).status() == 409
    expect send(log_in("cy"), synonym("Aus bus", "Aus cus")).status() == 201
  })
}

// ## Changing a password

fn change_password(client: TestClient, from: Str, to: Str) -> Reply {
  client.post("/password", json.object().put("old_password", from).put("new_password", to).finish())
}

fn try_log_in(name: Str, password: Str) -> Reply {
  anonymous().post("/login", json.object().put("name", name).put("password", password).finish())
}

fn is_signed_in(client: TestClient) -> Bool {
  status = client.get("/specimens/none").status()
  expect status is 401 | 404
  status == 404
}

test "a new password ends all of the member's tokens, and the old password, for good" {
  with_server(() => {
    (cy, elsewhere, root) = (sign_up("cy", :curator), log_in("cy"), log_in("root"))
    expect change_password(cy, "not the password", "a new password").status() == 403
    expect is_signed_in(cy) and is_signed_in(elsewhere)

    reply = change_password(cy, "cy password", "a new password")
    expect reply.status() == 200
    renewed = as_user("cy").with_header("authorization", "Bearer {reply.text_at("token")}")
    expect send(renewed, synonym("Aus bus", "Aus cus")).status() == 201
    if each(false, true) { restart_after_power_loss() }

    expect not is_signed_in(cy) and not is_signed_in(elsewhere)
    expect is_signed_in(renewed) and is_signed_in(root)
    expect try_log_in("cy", "cy password").status() == 401
    expect try_log_in("cy", "a new password").status() == 200
  })
}

test "any member may change their password, but a stranger may not" {
  with_server(() => {
    ann = sign_up("ann", each(Role.all))
    expect change_password(anonymous(), "ann password", "a new password").status() == 401
    expect change_password(ann, "ann password", "a new password").status() == 200
  })
}

test "a new password that joining would refuse changes nothing" {
  with_server(() => {
    name = "Annabelle-Lée"
    as_name: List<Text> = [name, "ANNABELLE-LÉE", " annabelle-le\u{301}e "]
    refused = each(as_name + ["", "short", "password", "long ".repeat(820)])
    body = json.object().put("name", name).put("password", refused).finish()
    expect anonymous().post("/join", body).status() == 400

    ann = sign_up(name, :reader)
    expect change_password(ann, "{name} password", refused).status() == 400
    expect is_signed_in(ann) and try_log_in(name, "{name} password").status() == 200
  })
}

test "a new password may hold whatever joining allows" {
  with_server(() => {
    allowed: Text = each("ann ann ann", "nul \u{0} and 🐝", "long".repeat(1_024))
    body = json.object().put("name", "bo").put("password", allowed).finish()
    expect anonymous().post("/join", body).status() == 200

    expect change_password(sign_up("ann", :reader), "ann password", allowed).status() == 200
    expect try_log_in("ann", allowed).status() == 200
  })
}

test "a thief who logs in as the password is changed is left with no token" {
  with_server(() => {
    cy = sign_up("cy", :curator)
    (change, login) = simulate(
      only: [],
      () => tasks.all(
        () => change_password(cy, "cy password", "a new password"),
        () => try_log_in("cy", "cy password"),
      ),
    )

    expect change.status() == 200
    if login.status() == 200 { expect not is_signed_in(as_user("thief").with_login(login)) }
  })
}

test "when a password is changed twice at once, just one change stands" {
  with_server(() => {
    clients = [sign_up("cy", :curator), log_in("cy")]
    replies = simulate(only: [], () => {
      tasks.map_index(2, i => change_password(clients[i], "cy password", "new password {i}"))
    })

    expect replies.count(reply => reply.status() == 200) == 1
    for i, reply in replies {
      expect (try_log_in("cy", "new password {i}").status() == 200) == (reply.status() == 200)
      expect not is_signed_in(clients[i])
    }
  })
}

test "starting with an ADMIN_NAME that's taken adds nobody, and resets no password" {
  with_server(() => {
    start(["ADMIN_NAME=root", "ADMIN_PASSWORD=another long password"])
    expect try_log_in("root", "another long password").status() == 401
    expect try_log_in("root", "root password").status() == 200
    expect log_in("root").get("/members").int_at("members.size") == 1
  })
}
