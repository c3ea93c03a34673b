// Saving a post, and what follows from one. Every route that takes a post saves it here, since any
// post may be a reply, or ask a team.
import error
import server/saved_state { Tx }
import ./daily_limit
import ./dispatch
import ./mentions
import ./promises { follows }
import ./state { Post, PostText, State }

const max_teams_in_post = 10

// Saves the caller's post, and returns its id. It makes a request if it mentions any teams apart
// from those that it resumes.
pub fn add(edit state: State, edit tx: Tx, thread: Str, text: PostText) -> Text {
  claim follows(state, old state)

  (id, teams) = save_and_resume(edit state, edit tx, thread, text)
  if not teams.is_empty() {
    check_daily_limit(state, tx.user_id, 1, tx.now)
    dispatch.ask(edit state, edit tx, thread, id, copy tx.user_id, teams)
  }

  id
}

// The same, for a post that reopens these teams' mentions in a request. It doesn't ask those again.
pub fn add_reopening(
  edit state: State,
  edit tx: Tx,
  request: Str,
  reopened: [Text],
  text: PostText,
) {
  claim follows(state, old state)

  thread = state.request(request).thread
  (id, named) = save_and_resume(edit state, edit tx, thread, text)
  teams = named.filter(team => not reopened.has(team))
  check_daily_limit(state, tx.user_id, if teams.is_empty() { 1 } else { 2 }, tx.now)

  spec before = state
  dispatch.reopen(edit state, edit tx, request, reopened, id)
  proof promises.steps_join(old state, before, state)
  if not teams.is_empty() {
    dispatch.ask(edit state, edit tx, thread, id, copy tx.user_id, teams)
  }
}

// Returns the post's id, and the teams that it mentions and doesn't resume.
fn save_and_resume(
  edit state: State,
  edit tx: Tx,
  thread: Str,
  text: PostText,
) -> (Text, List<Text>) {
  claim follows(state, old state)

  (id, author) = (tx.new_id(), copy tx.user_id)
  state.posts.insert((thread, id), Post { author, at: tx.now, text })
  named = teams_named_in(state, text)
  resumed = dispatch.resume_for_asker(edit state, edit tx, thread, author)
  (id, named.filter(team => not resumed.has(team)))
}

fn teams_named_in(state: State, text: Str) -> List<Text> {
  teams = mentions.names_in(text).filter(name => state.teams.has(name))
  error.check(
    teams.size <= max_teams_in_post,
    "A post may mention {max_teams_in_post} teams.",
    code: "too_many_teams",
  )

  teams
}

fn check_daily_limit(state: State, person: Str, new_requests: Size, now: Moment) {
  wait = daily_limit.wait_for_room(state, person, new_requests, now) else return
  message: error.Sentence = "You may make {daily_limit.max_requests} requests in 24 hours."
  fail error.with_retry_after(error.new(429, message, code: "daily_limit"), wait)
}
