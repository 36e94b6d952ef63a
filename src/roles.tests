// What each role may do, and who may change a member's role.
import tasks
import server/scenarios { start, wait }
import ./clients {
  Member, holotype, identification, log_in, refusal, restart_after_power_loss, reversal, send,
  send_batch, set_role, sign_up, synonym, with_server,
}

with scenarios

test "each role may do only its own work" {
  role = each(Role.all)
  with_server(() => {
    ann = sign_up("ann", role)
    expect send(ann, identification("B1", "Aus bus")).status()
      == if role == :reader { 403 } else { 201 }
    expect send_batch(ann, [identification("B2", "Aus bus", "1900-01-01")]).status()
      == if role == :reader { 403 } else { 201 }
    as_curator = if role is :curator | :admin { 201 } else { 403 }
    expect send(ann, synonym("Aus bus", "Aus cus")).status() == as_curator
    expect send(ann, reversal("Aus bus")).status() == as_curator
    expect send(ann, holotype("Aus bus", "B1")).status() == as_curator
    expect ann.get("/members").status() == if role == :admin { 200 } else { 403 }
    expect ann.post("/go-live", "").status() == if role == :admin { 204 } else { 403 }
    expect set_role(ann, "nobody", :curator).status() == if role == :admin { 404 } else { 403 }
  })
}

test "an assistant who is made a reader can no longer identify" {
  with_server(() => {
    (ann, root) = (sign_up("ann", :assistant), log_in("root"))
    listed = root.get("/members")
    row = if listed.text_at("members.0.name") == "ann" { "members.0" } else { "members.1" }
    expect listed.text_at("{row}.role") == "assistant"
    expect set_role(root, listed.text_at("{row}.id"), :reader).status() == 204
    expect send(ann, identification("B1", "Aus bus")).status() == 403
  })
}

test "a curator who is made a reader while sending a ruling can't finish it" {
  with_server(() => {
    (cy, root) = (Member.sign_up("cy", :curator), log_in("root"))
    (ruling, demotion) = tasks.all(
      () => send(cy.client.with_slow_body(4s), synonym("Aus bus", "Aus cus")),
      () => {
        wait(2s)
        set_role(root, cy.id, :reader)
      },
    )

    // The server library drops a request whose caller's role changed as it arrived, and asks for it
    // to be sent again.
    expect demotion.status() == 204 and ruling.status() == 503
    expect send(cy.client, synonym("Aus bus", "Aus cus")).status() == 403
    expect root.get("/names/Aus%20bus").status() == 404
  })
}

test "an admin can page through all of the members" {
  with_server(() => {
    root = log_in("root")
    for number in 0..200 { _ = sign_up("reader{number}", :reader) }
    first = root.get("/members")
    second = root.get("/members?after={first.text_at("next").percent_encode()}")
    expect first.int_at("members.size") == 200 and second.int_at("members.size") == 1
    expect not first.contains(second.text_at("members.0.id")) and second.json_at("next") == "null"
  })
}

// ## Admins

test "an admin can make another admin, who can't change their own role" {
  with_server(() => {
    root = log_in("root")
    id = Member.sign_up("ann", :reader).id
    expect set_role(root, id, :admin).status() == 204
    expect set_role(log_in("ann"), id, :reader).status() == 403
    expect log_in("ann").get("/members").status() == 200
  })
}

fn Member.is_admin(self) -> Bool {
  status = @client.get("/members").status()
  expect status is 200 | 403
  status == 200
}

test "an admin may lower another for good, whose records still bear their name" {
  with_server(() => {
    (root, ann) = (Member.log_in("root"), Member.sign_up("ann", :admin))
    expect send(root.client, identification("B1", "Aus bus")).status() == 201
    expect refusal(set_role(ann.client, ann.id, :reader)) == "403 outranked"
    expect set_role(ann.client, root.id, :reader).status() == 204
    expect not root.is_admin()

    restart_after_power_loss()
    expect not root.is_admin() and not Member.log_in("root").is_admin()
    expect ann.client.get("/specimens/B1").text_at("identifications.0.recorded_by") == "root"
    expect set_role(ann.client, root.id, :admin).status() == 204 and root.is_admin()
  })
}

test "when two admins lower each other at once, just one does, and is still an admin" {
  with_server(() => {
    admins = [Member.log_in("root"), Member.sign_up("ann", :admin)]
    statuses = simulate(only: [], () => {
      tasks.map_index(2, i => set_role(admins[i].client, admins[1 - i].id, :reader).status())
    })

    expect statuses.count(status => status == 204) == 1
    for i, admin in admins { expect admin.is_admin() == (statuses[i] == 204) }
  })
}

test "whoever runs the server can take control back from a stolen admin's account" {
  with_server(() => {
    (root, thief) = (Member.log_in("root"), Member.sign_up("ann", :admin))
    expect set_role(thief.client, root.id, :reader).status() == 204

    start(["ADMIN_NAME=rescue", "ADMIN_PASSWORD=rescue password"])
    rescue = Member.log_in("rescue")
    expect set_role(rescue.client, thief.id, :reader).status() == 204
    expect not thief.is_admin()
      and send(thief.client, identification("B1", "Aus bus")).status() == 403
  })
}

// ## Any changes of role

type Who = Int where 0 <= it < 3
type Changes = List<(Who, Who, Role)> where 4 <= it.size <= 12

fn three_admins() -> List<Member> {
  [Member.log_in("root"), Member.sign_up("ann", :admin), Member.sign_up("bo", :admin)]
}

test "a role is changed just when an admin changes someone else's" (changes: Changes) {
  with_server(() => {
    members = three_admins()
    var roles = List.filled(3, Role.admin)
    for (by, of, role) in changes {
      is_allowed = roles[by] == :admin and by != of
      reply = set_role(members[by].client, members[of].id, role)
      expect reply.status() == if is_allowed { 204 } else { 403 }
      if is_allowed { roles[of] = role }
      for i, member in members { expect member.is_admin() == (roles[i] == :admin) }
    }
  })
}

test "whatever changes of role are sent at once, an admin is left" (changes: Changes) {
  with_server(() => {
    members = three_admins()
    _ = tasks.map(changes, ((by, of, role)) => set_role(members[by].client, members[of].id, role))
    expect members.any(member => member.is_admin())
  })
}

test "whatever fails as two admins lower each other, just one is lowered" {
  with_server(() => {
    admins = [Member.log_in("root"), Member.sign_up("ann", :admin)]
    _ = simulate(() => {
      tasks.map_index(2, i => set_role(admins[i].client, admins[1 - i].id, :reader))
    })

    for i in 0..2 { _ = set_role(admins[i].client, admins[1 - i].id, :reader) }
    expect admins.count(admin => admin.is_admin()) == 1
  })
}
