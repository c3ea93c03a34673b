// Threads and their posts.
import error
import json { Json }
import server/http { Response, SignedIn }
import server/saved_state { Tx }
import server/verbs { Verbs }
import /src/daily_limit
import /src/dispatch
import /src/mentions
import /src/promises { follows }
import /src/state { database, Post, PostText, State, Thread, Title, Topics }
import ./paging { Listing, Wanted }
import ./request_view { RequestView }

const max_teams_in_post = 10

pub fn add_routes(edit router: http.Router<Text>) {
  router.read("GET /threads", list)
  router.write("POST /threads", create)
  router.read("GET /threads/:id", show)
  router.read("GET /threads/:id/posts", list_posts)
  router.write("POST /threads/:id/posts", reply)
}

pub data ThreadView is Json { id: Text, title: Text, topics: List<Text> }

fn thread_view(id: Str, thread: Thread) -> ThreadView {
  ThreadView { id, title: thread.title, topics: thread.topics }
}

pub data PostView { id: Text, author: Text?, at: Moment, text: Text, request: RequestView? }
pub PostView is Json { writes_null = true }

fn post_view(state: State, id: Str, post: Post) -> PostView {
  request = state.requests.read(id, row => RequestView(state, id, row))
  PostView { id, author: state.name_of(post.author), at: post.at, text: post.text, request }
}

fn list(_: SignedIn<Text>, call: http.Request, wanted: Wanted) -> Listing<ThreadView> {
  database.read(call, state => threads_page(state, wanted))
}

pub fn threads_page(state: State, wanted: Wanted) -> Listing<ThreadView> {
  newest_first = state.threads.all().reversed()
  paging.listing(newest_first.page(wanted.from, wanted.limit, (id, row) => thread_view(id, row)))
}

fn show(_: SignedIn<Text>, id: Str) -> ThreadView { view_of(database.state(), id) }

pub fn view_of(state: State, id: Str) -> ThreadView {
  thread_view(id, error.found(state.threads.get(id)))
}

fn list_posts(_: SignedIn<Text>, call: http.Request, id: Str, wanted: Wanted) -> Listing<PostView> {
  database.read(call, state => posts_page(state, id, wanted))
}

pub fn posts_page(state: State, id: Str, wanted: Wanted) -> Listing<PostView> {
  if not state.threads.has(id) { fail error.not_found() }
  posts = state.posts.all().under(id)
  page = posts.page(wanted.from, wanted.limit, (key, post) => post_view(state, key.1, post))
  paging.listing(page)
}

data NewThread is Json { title: Title, topics: Topics = [], text: PostText }
data StartedThread is Json { thread: ThreadView, post: PostView }

fn create(caller: SignedIn<Text>, call: http.Request, new: NewThread) -> Response {
  database.write(call, caller, (state, tx) => {
    id = tx.new_id()
    thread = Thread { title: new.title, topics: Set.of(new.topics).keys() }
    state.threads.insert(id, thread)
    post = add_post(edit state, edit tx, id, new.text)
    http.json_of(201, StartedThread { thread: thread_view(id, thread), post })
  })
}

pub data NewPost is Json { text: PostText }

fn reply(caller: SignedIn<Text>, call: http.Request, id: Str, new: NewPost) -> Response {
  database.write(call, caller, (state, tx) => {
    if not state.threads.has(id) { fail error.not_found() }
    http.json_of(201, add_post(edit state, edit tx, id, new.text))
  })
}

pub data Reopening { request: Text, teams: List<Text> }

// Saves the caller's post, and resumes the mentions that were waiting for it. It makes a request if
// it mentions any teams apart from those that it resumes or reopens.
pub fn add_post(
  edit state: State,
  edit tx: Tx,
  thread: Str,
  text: PostText,
  reopening: Reopening? = none,
) -> PostView {
  claim follows(state, old state)

  id = tx.new_id()
  post = Post { author: tx.user_id, at: tx.now, text }
  state.posts.insert((thread, id), post)

  named = mentions.names_in(text).filter(name => state.teams.has(name))
  error.check(
    named.size <= max_teams_in_post,
    "A post may mention {max_teams_in_post} teams.",
    code: "too_many_teams",
  )

  resumed = dispatch.reply(edit state, edit tx, thread, post.author)
  reopened = reopening?.teams else []
  teams = named.filter(team => not resumed.has(team) and not reopened.has(team))
  check_daily_limit(state, post, Int(reopening is not none) + Int(not teams.is_empty()))
  prove follows(state, old state)

  if reopening is some(wanted) {
    spec before = state
    dispatch.reopen(edit state, edit tx, wanted.request, wanted.teams, id)
    proof promises.steps_join(old state, before, state)
  }

  if not teams.is_empty() {
    dispatch.ask(edit state, edit tx, thread, id, post.author, teams)
  }

  post_view(state, id, post)
}

fn check_daily_limit(state: State, post: Post, new_requests: Size) {
  if new_requests == 0 { return }
  wait = daily_limit.wait_for_room(state, post.author, new_requests, post.at) else return
  message: error.Sentence = "You may make {daily_limit.max_requests} requests in 24 hours."
  fail error.with_retry_after(error.new(429, message, code: "daily_limit"), wait)
}
