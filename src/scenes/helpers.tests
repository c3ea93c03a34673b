// What the scenes in this folder share. A scene runs the real server on a simulated network, disk
// and clock, and begins on Monday 2027-03-01, just after 09:00 UTC.
//
// Begin one with `with_project`, or with `with_conversation` if it follows one request. A request
// is named by its path, such as "/requests/ID". A helper that only one subject needs is in its
// file.
import json { Json }
import server/scenarios { Reply, TestClient, anonymous, as_user, wait }
import /src/main { with_server }

// Setting up people and teams

fn enter(path: Str, name: Str) -> TestClient {
  as_user(name).with_login(anonymous().post(path, "name={name}&password={name}+password", :form))
}

pub fn sign_up(name: Str) -> TestClient { enter("/join", name) }
pub fn log_in(name: Str) -> TestClient { enter("/login", name) }

// The first of the members leads it.
pub fn add_team(admin: TestClient, team: Str, members: [Text], wait_minutes: Int = 60) {
  body = json.object().put("name", team).put("wait_minutes", wait_minutes).finish()
  expect admin.post("/teams", body).status() == 201
  for at, name in members {
    seat = if at == 0 { `{"role":"lead"}` } else { `{"role":"member"}` }
    expect admin.put("/teams/{team}/members/{name}", seat).status() == 200
  }
}

pub data Project {
  admin: TestClient,
  ann: TestClient,
  bo: TestClient,
  cy: TestClient,
  di: TestClient,
}

// Each team's name and members.
pub type Teams = List<(Text, List<Text>)>

// Ann is in no team. Bo leads compiler, Di leads layout, and Cy is in both.
const usual_teams: Teams = [("compiler", ["bo", "cy"]), ("layout", ["di", "cy"])]

pub const teams_of_one: Teams = [("compiler", ["bo"]), ("layout", ["cy"]), ("media", ["di"])]

pub fn set_up_project(teams: Teams = usual_teams, wait_minutes: Int = 60) -> Project {
  (ann, bo, cy, di) = (sign_up("ann"), sign_up("bo"), sign_up("cy"), sign_up("di"))
  admin = log_in("root")
  for (team, members) in teams { add_team(admin, team, members, wait_minutes) }
  Project { admin, ann, bo, cy, di }
}

pub fn with_project(teams: Teams = usual_teams, wait_minutes: Int = 60, scene: fn(Project)) {
  with_server(() => scene(set_up_project(teams, wait_minutes)))
}

pub const every_day = `["mon","tue","wed","thu","fri","sat","sun"]`

// A shift from midnight to midnight takes the whole day.
pub fn set_shift(
  person: TestClient,
  days: Str = every_day,
  from: Str = "00:00",
  to: Str = "00:00",
) {
  shift = "\{\"days\":{days},\"from\":\"{from}\",\"to\":\"{to}\"}"
  expect person.patch("/me", "\{\"hours\":\{\"shifts\":[{shift}]}}").status() == 200
}

// Posting

pub fn saying(text: Str) -> Text { json.object().put("text", text).finish() }

pub fn start_thread(author: TestClient, text: Str, topics: [Str] = []) -> Reply {
  body = json.object().put("title", "A question").put("topics", topics).put("text", text).finish()
  author.post("/threads", body)
}

// Starts a thread, and returns the path of the request that it makes.
pub fn ask(asker: TestClient, text: Str, topics: [Str] = []) -> Text {
  "/requests/" + start_thread(asker, text, topics).text_at("post.request.id")
}

pub fn ask_and_withdraw(asker: TestClient, times: Int) {
  for _ in 0..times {
    expect asker.post("{ask(asker, "@compiler")}/withdraw", "").status() == 200
  }
}

// Telling the time

const weekdays: List<Text> = ["Mon", "Tue", "Wed", "Thu", "Fri", "Sat", "Sun"]

// Writes a time in March to the minute, as in "Tue 2 13:00".
fn in_march(time: Str) -> Text {
  expect time.starts_with("2027-03-")
  day = time[8..10].to_int() else panic("it isn't a time")
  "{weekdays[(day - 1) % 7]} {day} {time[11..16]}"
}

// Each wait ends a second further into its minute, so that whatever is due then has happened.
pub fn wait_until(time: Str) {
  now = Clock.now()
  var ahead = 1s
  while in_march("{now + ahead}") != time { ahead += 1m }
  wait(ahead)
}

// Reading replies

data ShownMention is Json {
  status: Text,
  holder: Text?,
  accepted: Bool?,
  waiting_for: Text?,
  due: Text?,
  lapses: Text?,
}

// Its holder, or its status if it isn't held.
fn ShownMention.brief(self) -> Text {
  if @status == "held" { @holder else panic("it has no holder") } else { @status }
}

// The same, and then how long a holder has.
fn ShownMention.in_full(self) -> Text {
  var text = @brief()
  if @status != "held" { return text }
  if @accepted else panic("it doesn't say whether it's accepted") { text.add(" accepted") }
  if @due is some(due) { text.add(" due {in_march(due)}") }
  if @lapses is some(lapses) { text.add(" lapses {in_march(lapses)}") }
  expect @waiting_for == if @due is not none { "holder" } else { "asker" }
  text
}

// Reads the request that's at this path in a reply.
fn read_mentions(reply: Reply, path: Str = "") -> List<ShownMention> {
  expect reply.status() == 200
  json.decode<List<ShownMention>>(reply.json_at("{path}mentions"))
}

// Says who has each mention, as in "bo unplaced".
pub fn holders(viewer: TestClient, request: Str) -> Text {
  read_mentions(viewer.get(request)).map(mention => mention.brief()).join(" ")
}

// Gives their times too, as in "bo accepted due Tue 2 13:00, unplaced".
pub fn mentions_in(reply: Reply, path: Str = "") -> Text {
  read_mentions(reply, path).map(mention => mention.in_full()).join(", ")
}

// Gets a request's page of a team's history.
pub fn history_of(viewer: TestClient, request: Str, team: Str = "compiler") -> Reply {
  viewer.get("/teams/{team}/history/{request.trim_prefix("/requests/")}")
}

// Lists a history's events, as in "picked declined picked".
pub fn kinds_in(history: Reply) -> Text {
  List.filled_by(history.int_at("items.size"), at => history.text_at("items.{at}.kind")).join(" ")
}

// Returns the path of a person's line in one of a reply's lists.
pub fn line_of(name: Str, reply: Reply, list: Str) -> Text {
  lines = List.filled_by(reply.int_at("{list}.size"), at => "{list}.{at}")
  lines.first_where(line => reply.text_at("{line}.name") == name) else panic("they have no line")
}

// Gives a refusal's status and code, as in "409 not_holder".
pub fn refusal(reply: Reply) -> Text { "{reply.status()} {reply.text_at("error")}" }

// Following one request

// One request of Ann's, which a test follows.
pub data Conversation {
  project: Project,
  request: Text,  // its path
  posts: Text,    // the path of its thread's posts
}

// Only Bo lists wasm, which Ann asks about.
pub fn Conversation.new(project: Project, text: Str) -> Conversation {
  _ = project.bo.patch("/me", `{"topics":["wasm"]}`)
  request = ask(project.ann, text, ["wasm"])
  posts = "/threads/{project.ann.get(request).text_at("thread")}/posts"
  Conversation { project, request, posts }
}

// Bo and Cy are in compiler, Di is in layout, and a wait is four hours. Ann asks at 09:00.
pub fn with_conversation(text: Str, scene: fn(Project, Conversation)) {
  with_project([("compiler", ["bo", "cy"]), ("layout", ["di"])], 240, project => {
    scene(project, Conversation(project, text))
  })
}

pub fn Conversation.mentions(self) -> Text { mentions_in(@project.ann.get(@request)) }

pub fn Conversation.events(self, team: Str = "compiler") -> Reply {
  history_of(@project.admin, @request, team)
}

pub fn Conversation.history(self, team: Str = "compiler") -> Text { kinds_in(@events(team)) }

// Returns one number from a member's line in a team's shares.
pub fn Conversation.share(self, name: Str, field: Str, team: Str = "compiler") -> Int {
  shares = @project.admin.get("/teams/{team}/shares")
  shares.int_at("{line_of(name, shares, "members")}.{field}")
}

// Whoever holds the first mention answers it.
pub fn Conversation.answer(self) {
  name = @project.ann.get(@request).text_at("mentions.0.holder")
  holder = if name == "bo" { @project.bo } else { @project.cy }
  expect holder.post("{@request}/answer", saying("Done.")).status() == 200
}

pub fn Conversation.reopen(self, text: Str = "That didn't help.") -> Reply {
  @project.ann.post("{@request}/reopen", saying(text))
}
