// Signing up, logging in and leaving, and the roles that the chair gives out.
import error
import json { Json }
import server/account
import server/http { Anyone, NoLimit, Request, Response, SignedIn }
import server/members
import server/verbs { Verbs }
import ./access { Chair, Role }
import ./paging { Page, Paging }
import ./state { database }

pub fn add_routes(edit router: http.Router<Text>) {
  router.write("POST /logout", log_out)
  router.read("GET /members", list_members)
  router.write("PUT /members/:id/role", set_role)

  // These hash a password, so they get a longer time limit.
  router.with(members.slow, group => {
    group.write("POST /join", join)
    group.write("POST /login", log_in)
    group.write("DELETE /me", leave)
  })
}

// server/members limits the rate of these two itself.
fn join(_: Anyone<NoLimit>, request: Request) -> Response {
  members.sign_up_by_name(request, database)
}

fn log_in(_: Anyone<NoLimit>, request: Request) -> Response {
  members.log_in_by_name(request, database)
}

fn log_out(caller: SignedIn<Text>, request: Request) -> Response {
  members.log_out(request, caller, database)
}

// Ten minutes after logging in, a member has to send their password to do this.
fn leave(caller: SignedIn<Text>, request: Request) -> Response {
  password = account.password_if_sent(request)
  members.delete_account(request, caller, password, database, password_grace: 600s)
}

data MemberView is Json { id: Text, name: Text, role: Role }

fn view_of(member: members.Member) -> MemberView {
  MemberView { id: member.id, name: member.name, role: Role.of_rank(member.role) }
}

fn list_members(_: Chair, paging: Paging) -> Page<MemberView> {
  page = database.members().list(paging.from, paging.limit)
  Page { items: page.items.map(view_of), next: page.next }
}

data RoleForm is Json { role: Role }

fn set_role(chair: Chair, request: Request, id: Str, form: RoleForm) -> Response {
  database.write(request, chair, (_, tx) => {
    members.set_role(edit tx, id, form.role.rank, members.as_staff(chair), database)
    http.json_of(200, view_of(error.found(tx.members.get(id))))
  })
}
