// Signing up, logging in and logging out.
import server/http { Anyone, NoLimit, Response, SignedIn }
import server/members
import server/verbs { Verbs }
import /src/state { database, Person }

pub fn add_routes(edit router: http.Router<Text>) {
  router.write("POST /logout", log_out)

  // These hash a password, so they get a longer time limit.
  router.with(members.slow, group => {
    group.write("POST /join", join)
    group.write("POST /login", log_in)
  })
}

// server/members limits the rate of these two itself.
fn join(_: Anyone<NoLimit>, call: http.Request) -> Response {
  members.sign_up_and_log_in(call, members.login_in(call, "name"), database, (draft, member) => {
    draft.state.people.insert(member.id, Person(member.name))
    http.json_of(201, member.to_member())
  })
}

fn log_in(_: Anyone<NoLimit>, call: http.Request) -> Response {
  members.log_in_by_name(call, database)
}

fn log_out(caller: SignedIn<Text>, call: http.Request) -> Response {
  members.log_out(call, caller, database)
}
