// Signing up, logging in and leaving, and the roles that the chair gives out.
import error
import json { Json }
import server/account
import server/http { Anyone, NoLimit, Request, Response, SignedIn }
import server/members
import server/verbs { Verbs }
import ./access { Chair, Role }
import ./paging { Page, Paging }
import ./state { database }

pub fn add_routes(edit router: http.Router<Text>) {
  router.write("POST /logout", log_out)
  router.read("GET /members", list_members)
  router.write("PUT /members/:id/role", set_role)

  // These hash a password, so they get a longer time limit.
  router.with(members.slow, group => {
    group.write("POST /join", join)
    group.write("POST /login", log_in)
    group.write("DELETE /me", leave)
  })
}

// Adds the chair that the operator's settings name, unless that name has been used.
pub fn appoint_chair() {
  saved = database.members()

  // The library adds nobody whose name is in use, but warns unless they have at least this rank.
  rank = if Env.get("CHAIR_NAME") is some(name) and saved.by_name(name) is not none {
    Role.chair.rank
  } else {
    access.rank_to_appoint(saved.list().items.map(member => member.role))
  }

  members.add_admin_from_env("CHAIR_NAME", "CHAIR_PASSWORD", database, rank)
}

// server/members limits the rate of these two itself.
fn join(_: Anyone<NoLimit>, request: Request) -> Response {
  members.sign_up_by_name(request, database)
}

fn log_in(_: Anyone<NoLimit>, request: Request) -> Response {
  members.log_in(request, members.login_in(request, "name"), database, (_, member) => {
    // Every chair is shown the same role, whatever their rank.
    members.Member { ..member, role: Role.of_rank(member.role).rank }.to_response()
  })
}

fn log_out(caller: SignedIn<Text>, request: Request) -> Response {
  members.log_out(request, caller, database)
}

// Ten minutes after logging in, a member has to send their password to do this.
fn leave(caller: SignedIn<Text>, request: Request) -> Response {
  password = account.password_if_sent(request)
  members.confirm_caller(request, caller, password, database, grace: 600s)

  // `members.on_removed` would end the offer later, and others could wait on it meanwhile.
  database.write(request, caller, (state, tx) => {
    tx.allow_when_full()
    state.offers.remove(tx.user_id)
    state.skips.remove(tx.user_id)
    members.remove_account(edit tx, tx.user_id, members.as_self(), database)
    http.empty(204)
  })
}

data MemberView is Json { id: Text, name: Text, role: Role }

fn view_of(member: members.Member) -> MemberView {
  MemberView { id: member.id, name: member.name, role: Role.of_rank(member.role) }
}

fn list_members(_: Chair, paging: Paging) -> Page<MemberView> {
  page = database.members().list(paging.from, paging.limit)
  Page { items: page.items.map(view_of), next: page.next }
}

data RoleForm is Json { role: Role }

fn set_role(chair: Chair, request: Request, id: Str, form: RoleForm) -> Response {
  database.write(request, chair, (state, tx) => {
    access.check_role(tx, :chair)
    members.set_role(edit tx, id, form.role.rank, members.as_staff(chair), database)
    if form.role is :applicant { state.offers.remove(id) }
    http.json_of(200, view_of(error.found(tx.members.get(id))))
  })
}
