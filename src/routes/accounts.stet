// Signing up, logging in and leaving.
import error
import server/account
import server/http { Anyone, NoLimit, Response, SignedIn, Staff }
import server/members
import server/verbs { Verbs }
import /src/dispatch
import /src/state { database, Person }

pub fn add_routes(edit router: http.Router<Text>) {
  router.write("POST /logout", log_out)
  router.write("DELETE /people/:name", remove)

  // These hash a password, so they get a longer time limit.
  router.with(members.slow, group => {
    group.write("POST /join", join)
    group.write("POST /login", log_in)
    group.write("DELETE /me", leave)
  })

  database.background(edit router, operator => {
    members.clean_up_removed(operator, database, dispatch.remove_person)
  })
}

// server/members limits the rate of these two itself.
fn join(_: Anyone<NoLimit>, call: http.Request) -> Response {
  members.sign_up_and_log_in(call, members.login_in(call, "name"), database, (draft, member) => {
    draft.state.people.insert(member.id, Person(member.name))
    http.json_of(201, member.to_member())
  })
}

fn log_in(_: Anyone<NoLimit>, call: http.Request) -> Response {
  members.log_in_by_name(call, database)
}

fn log_out(caller: SignedIn<Text>, call: http.Request) -> Response {
  members.log_out(call, caller, database)
}

// Ten minutes after logging in, a person has to send their password to do this.
fn leave(caller: SignedIn<Text>, call: http.Request) -> Response {
  password = account.password_if_sent(call)
  members.delete_account(call, caller, password, database, password_grace: 10m)
}

fn remove(admin: Staff<Text>, call: http.Request, name: Str) -> Response {
  database.write(call, admin, (state, tx) => {
    person = error.found(state.person_named(name))
    members.remove_account(edit tx, person, members.as_staff(admin), database)
    http.empty(204)
  })
}
