// Signing up, logging in and out, changing a password, and giving members their roles.
import error
import json { Json }
import unicode
import server/account { Password }
import server/http { Anyone, NoLimit, Request, Response, SignedIn }
import server/members
import server/verbs { Verbs }
import ./refusals { NoQuery }
import ./roles { Admin, Role }
import ./state { database }

pub fn add_routes(edit router: http.Router<Text>) {
  router.write("POST /logout", log_out)
  router.read("GET /members", list_members)
  router.write("PUT /members/:id/role", set_role)

  // These hash a password, so they get a longer time limit.
  router.with(members.slow, group => {
    group.write("POST /join", join)
    group.write("POST /login", log_in)
    group.write("POST /password", change_password)
  })
}

// server/members limits the rate of these two itself.
fn join(_: Anyone<NoLimit>, request: Request) -> Response {
  members.sign_up_by_name(request, database)
}

fn log_in(_: Anyone<NoLimit>, request: Request) -> Response {
  members.log_in_by_name(request, database)
}

fn log_out(caller: SignedIn<Text>, request: Request) -> Response {
  members.log_out(request, caller, database)
}

// The new one is a Text, since a Password can't be compared with a name.
data NewPassword is Json { old_password: Password, new_password: Text }

// This ends all of the member's tokens, and the library adds a new one to the reply.
fn change_password(caller: SignedIn<Text>, request: Request, new: NewPassword) -> Response {
  // The library applies the other rules for a password, but this one only as a member joins.
  name = database.members().get(caller.id)?.name else panic("no route removes a member")
  if unicode.name_key(new.new_password) == unicode.name_key(name) {
    fail error.bad_request("the password can't be the name that you sign in with", "bad_password")
  }

  wanted = Password(new.new_password)
  members.new_password(request, caller, new.old_password, wanted, database, (_, member) => {
    member.to_response()
  })
}

data MemberView { id: Text, name: Text, role: Role }
data MemberPage { members: List<MemberView>, next: Text? }
MemberPage is Json { writes_null = true }

data WantedPage is http.Query { after: Text = "" }

fn list_members(_: Admin, wanted: WantedPage) -> MemberPage {
  page = database.members().list(wanted.after, limit: 200)
  views = page.items.map(it => MemberView { id: it.id, name: it.name, role: Role.of_rank(it.role) })
  MemberPage { members: views, next: page.next }
}

data NewRole is Json { role: Role }

fn set_role(admin: Admin, request: Request, id: Str, _: NoQuery, new: NewRole) -> Response {
  database.write(request, admin, (_, tx) => {
    // Another admin may have lowered this one since the request arrived.
    if tx.members.get(tx.user_id)?.role != Role.admin.rank { fail error.forbidden() }
    if id == tx.user_id {
      fail error.forbidden("An admin can't change their own role.", "outranked")
    }

    // `members.as_staff` wouldn't cover another admin.
    members.set_role(edit tx, id, new.role.rank, members.allowed_by_app(), database)
    http.empty(204)
  })
}
