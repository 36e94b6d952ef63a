// Signing up, logging in and out, and giving members their roles.
import json { Json }
import server/http { Anyone, NoLimit, Request, Response, SignedIn }
import server/members
import server/verbs { Verbs }
import ./roles { Admin, Role }
import ./state { database }

pub fn add_routes(edit router: http.Router<Text>) {
  router.write("POST /logout", log_out)
  router.read("GET /members", list_members)
  router.write("PUT /members/:id/role", set_role)

  // These hash a password, so they get a longer time limit.
  router.with(members.slow, group => {
    group.write("POST /join", join)
    group.write("POST /login", log_in)
  })
}

// server/members limits the rate of these two itself.
fn join(_: Anyone<NoLimit>, request: Request) -> Response {
  members.sign_up_by_name(request, database)
}

fn log_in(_: Anyone<NoLimit>, request: Request) -> Response {
  members.log_in_by_name(request, database)
}

fn log_out(caller: SignedIn<Text>, request: Request) -> Response {
  members.log_out(request, caller, database)
}

data MemberView { id: Text, name: Text, role: Role }
data MemberPage { members: List<MemberView>, next: Text? }
MemberPage is Json { writes_null = true }

data WantedPage is http.Query { after: Text = "" }

fn list_members(_: Admin, wanted: WantedPage) -> MemberPage {
  page = database.members().list(wanted.after, limit: 200)
  views = page.items.map(it => MemberView { id: it.id, name: it.name, role: Role.of_rank(it.role) })
  MemberPage { members: views, next: page.next }
}

data NewRole is Json { role: Role }

fn set_role(admin: Admin, request: Request, id: Str, new: NewRole) -> Response {
  database.write(request, admin, (_, tx) => {
    members.set_role(edit tx, id, new.role.rank, members.as_staff(admin), database)
    http.empty(204)
  })
}
