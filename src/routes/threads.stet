// Threads and their posts.
import error
import json { Json }
import server/http { Response, SignedIn }
import server/verbs { Verbs }
import /src/posts
import /src/state { database, Post, PostText, State, Thread, Title, Topics }
import ./paging { Listing, Wanted }
import ./request_view { RequestView }

pub fn add_routes(edit router: http.Router<Text>) {
  router.read("GET /threads", list)
  router.write("POST /threads", create)
  router.read("GET /threads/:id", show)
  router.read("GET /threads/:id/posts", list_posts)
  router.write("POST /threads/:id/posts", create_post)
}

pub data ThreadView is Json { id: Text, title: Text, topics: List<Text> }

fn thread_view(id: Str, thread: Thread) -> ThreadView {
  ThreadView { id, title: thread.title, topics: thread.topics }
}

pub data PostView { id: Text, author: Text?, at: Moment, text: Text, request: RequestView? }
pub PostView is Json { writes_null = true }

fn post_view(state: State, id: Str, post: Post) -> PostView {
  request = state.requests.read(id, row => RequestView(state, id, row))
  PostView { id, author: state.name_of(post.author), at: post.at, text: post.text, request }
}

fn list(_: SignedIn<Text>, call: http.Request, wanted: Wanted) -> Listing<ThreadView> {
  database.read(call, state => threads_page(state, wanted))
}

pub fn threads_page(state: State, wanted: Wanted) -> Listing<ThreadView> {
  newest_first = state.threads.all().reversed()
  paging.listing(newest_first.page(wanted.from, wanted.limit, (id, row) => thread_view(id, row)))
}

fn show(_: SignedIn<Text>, id: Str) -> ThreadView { view_of(database.state(), id) }

pub fn view_of(state: State, id: Str) -> ThreadView {
  thread_view(id, error.found(state.threads.get(id)))
}

fn list_posts(_: SignedIn<Text>, call: http.Request, id: Str, wanted: Wanted) -> Listing<PostView> {
  database.read(call, state => posts_page(state, id, wanted))
}

pub fn posts_page(state: State, id: Str, wanted: Wanted) -> Listing<PostView> {
  if not state.threads.has(id) { fail error.not_found() }
  rows = state.posts.all().under(id)
  page = rows.page(wanted.from, wanted.limit, (key, post) => post_view(state, key.1, post))
  paging.listing(page)
}

data NewThread is Json { title: Title, topics: Topics = [], text: PostText }
data StartedThread is Json { thread: ThreadView, post: PostView }

fn create(caller: SignedIn<Text>, call: http.Request, new: NewThread) -> Response {
  database.write(call, caller, (state, tx) => {
    id = tx.new_id()
    thread = Thread { title: new.title, topics: Set.of(new.topics).keys() }
    state.threads.insert(id, thread)
    post_id = posts.add(edit state, edit tx, id, new.text)
    post = new_post_view(state, id, post_id)
    http.json_of(201, StartedThread { thread: thread_view(id, thread), post })
  })
}

pub data NewPost is Json { text: PostText }

fn create_post(caller: SignedIn<Text>, call: http.Request, id: Str, new: NewPost) -> Response {
  database.write(call, caller, (state, tx) => {
    if not state.threads.has(id) { fail error.not_found() }
    post_id = posts.add(edit state, edit tx, id, new.text)
    http.json_of(201, new_post_view(state, id, post_id))
  })
}

// Shows a post that this change has just saved.
fn new_post_view(state: State, thread: Str, id: Str) -> PostView {
  state.posts.read((thread, id), post => post_view(state, id, post)) else panic("it wasn't saved")
}
