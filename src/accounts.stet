// Signing up, logging in, leaving and appointing people.
import error
import json { Json }
import server/account
import server/http { Anyone, NoLimit, Request, Response, SignedIn }
import server/members
import server/verbs { Verbs }
import ./roles { Maintainer, Role }
import ./state { database }

pub fn add_routes(edit router: http.Router<Text>) {
  router.write("POST /logout", log_out)
  router.write("PUT /members/:name/role", set_role)

  // These hash a password, so they get a longer time limit.
  router.with(members.slow, group => {
    group.write("POST /join", join)
    group.write("POST /login", log_in)
    group.write("DELETE /me", leave)
  })
}

// server/members limits these two itself. Give any other route that lets anyone write a rate limit
// (`stet doc http.Limit`).
fn join(_: Anyone<NoLimit>, request: Request) -> Response {
  // The library takes such a name for an unconfirmed address, and wouldn't find it to appoint it.
  if members.login_in(request, "name").name.has('@') {
    fail error.bad_request(
      "A name can't have an @, because we can't check whose email address it is.",
      code: "bad_name",
    )
  }

  members.sign_up_by_name(request, database)
}

fn log_in(_: Anyone<NoLimit>, request: Request) -> Response {
  members.log_in_by_name(request, database)
}

fn log_out(caller: SignedIn<Text>, request: Request) -> Response {
  members.log_out(request, caller, database)
}

// Ten minutes after logging in, a member has to send their password to do this. What they wrote
// belongs to the manual, and stays.
fn leave(caller: SignedIn<Text>, request: Request) -> Response {
  password = account.password_if_sent(request)
  members.delete_account(request, caller, password, database, password_grace: 600s)
}

data Appointment is Json { role: Role }

// The library lets a maintainer appoint only people of a lower role, and up to their own.
fn set_role(caller: Maintainer, request: Request, name: Str, sent: Appointment) -> Response {
  if sent.role is :owner { fail error.forbidden() }  // Nobody could demote them.

  database.write(request, caller, (_, tx) => {
    member = error.found(tx.members.by_name(name))
    members.set_role(edit tx, member.id, sent.role.rank, members.as_staff(caller), database)
    http.empty(204)
  })
}
