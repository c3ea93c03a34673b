// Finding requests, and acting on them.
import error
import json { Json }
import server/http { Response, SignedIn }
import server/jobs
import server/store
import server/verbs { Verbs }
import /src/access
import /src/dispatch
import /src/mentions { Slug }
import /src/posts
import /src/state { database, PostText, RequestIndexes, State }
import ./paging { Listing, Wanted }
import ./request_view { RequestView }
import ./threads { NewPost }

pub fn add_routes(edit router: http.Router<Text>) {
  router.read("GET /me/requests", list_held)
  router.read("GET /me/asked", list_asked)
  router.read("GET /me/answered", list_answered)
  router.read("GET /teams/:team/requests", list_open)
  router.read("GET /teams/:team/unplaced", list_unplaced)
  router.read("GET /requests/:id", show)
  router.write("POST /requests/:id/accept", accept)
  router.write("POST /requests/:id/question", ask_back)
  router.write("POST /requests/:id/answer", answer)
  router.write("POST /requests/:id/decline", decline)
  router.write("POST /requests/:id/withdraw", withdraw)
  router.write("POST /requests/:id/reopen", reopen)
  router.write("POST /requests/:id/retry", retry)
  router.background(() => {
    jobs.when_due(database, state => state.requests.times(it => it.due), dispatch.expire)
  })
}

fn list_held(caller: SignedIn<Text>, call: http.Request, wanted: Wanted) -> Listing<RequestView> {
  database.read(call, state => held_page(state, caller.id, wanted))
}

pub fn held_page(state: State, person: Str, wanted: Wanted) -> Listing<RequestView> {
  list_by(state, it => it.holder, person, wanted)
}

fn list_asked(caller: SignedIn<Text>, call: http.Request, wanted: Wanted) -> Listing<RequestView> {
  database.read(call, state => asked_page(state, caller.id, wanted))
}

pub fn asked_page(state: State, person: Str, wanted: Wanted) -> Listing<RequestView> {
  list_by(state, it => it.waiting_asker, person, wanted)
}

fn list_answered(
  caller: SignedIn<Text>,
  call: http.Request,
  wanted: Wanted,
) -> Listing<RequestView> {
  now = Clock.now()
  database.read(call, state => answered_page(state, caller.id, wanted, now))
}

pub fn answered_page(
  state: State,
  person: Str,
  wanted: Wanted,
  now: Moment,
) -> Listing<RequestView> {
  ids = state.reopenable_by(person, now)
  oldest = ids.keys().min() else return Listing { items: [], next: none }
  asked = state.requests.all_with_key(it => it.asker, person).from(oldest)
  paging.listing(asked.page(wanted.from, wanted.limit, (id, row) => {
    if ids.has(id) { some(RequestView(state, id, row)) } else { none }
  }))
}

fn list_open(
  _: SignedIn<Text>,
  call: http.Request,
  team: Slug,
  wanted: Wanted,
) -> Listing<RequestView> {
  database.read(call, state => open_page(state, team, wanted))
}

pub fn open_page(state: State, team: Str, wanted: Wanted) -> Listing<RequestView> {
  if not state.teams.has(team) { fail error.not_found() }
  list_by(state, it => it.open_team, team, wanted)
}

fn list_unplaced(
  _: SignedIn<Text>,
  call: http.Request,
  team: Slug,
  wanted: Wanted,
) -> Listing<RequestView> {
  database.read(call, state => unplaced_page(state, team, wanted))
}

pub fn unplaced_page(state: State, team: Str, wanted: Wanted) -> Listing<RequestView> {
  if not state.teams.has(team) { fail error.not_found() }
  list_by(state, it => it.unplaced_team, team, wanted)
}

fn list_by(
  state: State,
  index: pure fn(RequestIndexes) -> store.Index<Text>,
  key: Str,
  wanted: Wanted,
) -> Listing<RequestView> {
  found = state.requests.all_with_key(index, key)
  paging.listing(found.page(wanted.from, wanted.limit, (id, row) => RequestView(state, id, row)))
}

fn show(_: SignedIn<Text>, call: http.Request, id: Str) -> RequestView {
  database.read(call, state => view_of(state, id))
}

pub fn view_of(state: State, id: Str) -> RequestView {
  RequestView(state, id, error.found(state.requests.get(id)))
}

fn accept(caller: SignedIn<Text>, call: http.Request, id: Str) -> Response {
  database.write(call, caller, (state, tx) => {
    access.permit_more_time(state, caller, id, tx.now)
    dispatch.accept(edit state, edit tx, id, caller.id)
    respond_with(state, id)
  })
}

fn ask_back(caller: SignedIn<Text>, call: http.Request, id: Str, new: NewPost) -> Response {
  database.write(call, caller, (state, tx) => {
    access.permit_question(state, caller, id, tx.now)
    post = posts.add(edit state, edit tx, state.request(id).thread, new.text)
    dispatch.ask_back(edit state, edit tx, id, caller.id, post)
    respond_with(state, id)
  })
}

fn answer(caller: SignedIn<Text>, call: http.Request, id: Str, new: NewPost) -> Response {
  database.write(call, caller, (state, tx) => {
    teams = access.teams_to_answer(state, caller, id)
    post = posts.add(edit state, edit tx, state.request(id).thread, new.text)
    dispatch.answer(edit state, edit tx, id, teams, caller.id, post)
    respond_with(state, id)
  })
}

data Decline is Json { to: json.RawJson? }

fn decline(caller: SignedIn<Text>, call: http.Request, id: Str, body: http.Body) -> Response {
  sent = decline_in(body.bytes)
  database.write(call, caller, (state, tx) => {
    access.permit_decline(state, caller, id)
    wanted = sent else fail error.bad_request("Send no body, or a JSON object with only `to`.")
    to = wanted.to.map(value => {
      name = error.check_field("to", json.try_decode<Text>(value.text()), "must be text")
      access.teammate_named(state, caller, id, name)
    })

    dispatch.decline(edit state, edit tx, id, caller.id, to)
    respond_with(state, id)
  })
}

// This is read by hand because a decline may have no body, and any Content-Type.
fn decline_in(body: [u8]) -> Decline? {
  if body.is_empty() { return Decline { to: none } }
  json.decode_strict<Decline>(body) catch _ { return none }
}

fn withdraw(caller: SignedIn<Text>, call: http.Request, id: Str) -> Response {
  database.write(call, caller, (state, tx) => {
    access.permit_withdrawal(state, caller, id)
    dispatch.withdraw(edit state, edit tx, id)
    respond_with(state, id)
  })
}

data NewReopening is Json { text: PostText, teams: List<Text>? }

fn reopen(caller: SignedIn<Text>, call: http.Request, id: Str, new: NewReopening) -> Response {
  database.write(call, caller, (state, tx) => {
    teams = access.teams_to_reopen(state, caller, id, new.teams, tx.now)
    posts.add_reopening(edit state, edit tx, id, teams, new.text)
    respond_with(state, id)
  })
}

fn retry(caller: SignedIn<Text>, call: http.Request, id: Str) -> Response {
  database.write(call, caller, (state, tx) => {
    access.permit_retry(state, caller, id)
    dispatch.retry(edit state, edit tx, id, caller.id)
    respond_with(state, id)
  })
}

fn respond_with(state: State, id: Str) -> Response {
  http.json_of(200, RequestView(state, id, state.request(id)))
}
