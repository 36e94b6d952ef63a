// Taking away an admin's role.
import tasks
import server/scenarios { start }
import ./clients {
  Member, identification, refusal, restart_after_power_loss, send, set_role, with_server,
}
import ./roles { Role }

with scenarios

fn Member.is_admin(self) -> Bool {
  status = @client.get("/members").status()
  expect status is 200 | 403
  status == 200
}

test "an admin may lower another for good, whose records still bear their name" {
  with_server(() => {
    (root, ann) = (Member.log_in("root"), Member.sign_up("ann", :admin))
    expect send(root.client, identification("B1", "Aus bus")).status() == 201
    expect refusal(set_role(ann.client, ann.id, :reader)) == "403 outranked"
    expect set_role(ann.client, root.id, :reader).status() == 204
    expect not root.is_admin()

    restart_after_power_loss()
    expect not root.is_admin() and not Member.log_in("root").is_admin()
    expect ann.client.get("/specimens/B1").text_at("identifications.0.recorded_by") == "root"
    expect set_role(ann.client, root.id, :admin).status() == 204 and root.is_admin()
  })
}

test "when two admins lower each other at once, just one does, and is still an admin" {
  with_server(() => {
    admins = [Member.log_in("root"), Member.sign_up("ann", :admin)]
    statuses = simulate(only: [], () => {
      tasks.map_index(2, i => set_role(admins[i].client, admins[1 - i].id, :reader).status())
    })

    expect statuses.count(status => status == 204) == 1
    for i, admin in admins { expect admin.is_admin() == (statuses[i] == 204) }
  })
}

test "whoever runs the server can take control back from a stolen admin's account" {
  with_server(() => {
    (root, thief) = (Member.log_in("root"), Member.sign_up("ann", :admin))
    expect set_role(thief.client, root.id, :reader).status() == 204

    start(["ADMIN_NAME=rescue", "ADMIN_PASSWORD=rescue password"])
    rescue = Member.log_in("rescue")
    expect set_role(rescue.client, thief.id, :reader).status() == 204
    expect not thief.is_admin()
      and send(thief.client, identification("B1", "Aus bus")).status() == 403
  })
}

// ## Any changes of role

type Who = Int where 0 <= it < 3
type Changes = List<(Who, Who, Role)> where 4 <= it.size <= 12

fn three_admins() -> List<Member> {
  [Member.log_in("root"), Member.sign_up("ann", :admin), Member.sign_up("bo", :admin)]
}

test "a role is changed just when an admin changes someone else's" (changes: Changes) {
  with_server(() => {
    members = three_admins()
    var roles = List.filled(3, Role.admin)
    for (by, of, role) in changes {
      is_allowed = roles[by] == :admin and by != of
      reply = set_role(members[by].client, members[of].id, role)
      expect reply.status() == if is_allowed { 204 } else { 403 }
      if is_allowed { roles[of] = role }
      for i, member in members { expect member.is_admin() == (roles[i] == :admin) }
    }
  })
}

test "whatever changes of role are sent at once, an admin is left" (changes: Changes) {
  with_server(() => {
    members = three_admins()
    _ = tasks.map(changes, ((by, of, role)) => set_role(members[by].client, members[of].id, role))
    expect members.any(member => member.is_admin())
  })
}

test "whatever fails as two admins lower each other, just one is lowered" {
  with_server(() => {
    admins = [Member.log_in("root"), Member.sign_up("ann", :admin)]
    _ = simulate(() => {
      tasks.map_index(2, i => set_role(admins[i].client, admins[1 - i].id, :reader))
    })

    for i in 0..2 { _ = set_role(admins[i].client, admins[1 - i].id, :reader) }
    expect admins.count(admin => admin.is_admin()) == 1
  })
}
