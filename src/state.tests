// These tests break each rule in `State.rules` on purpose. The routes never do, so nothing else
// would notice if a rule were weakened or removed.
import ./requests { Answer, Hold }

// Bo and Cy are the compiler team.
fn starting_state() -> State {
  var state = State {}
  state.teams.put("compiler", Team { wait_minutes: 60 })
  for name in ["bo", "cy"] { add_member(edit state, name) }
  state
}

fn add_member(edit state: State, name: Str) {
  state.people.put(name, Person(name))
  state.seats.put(("compiler", name), :member)
}

// Returns the rule that stops Bo from making this edit, or "" if none does.
fn broken_by(make_edit: fn(edit State)) -> Text { broken_from(starting_state(), make_edit) }

fn broken_from(before: State, make_edit: fn(edit State)) -> Text {
  broken_at(Moment.epoch(), before, make_edit)
}

fn broken_at(now: Moment, before: State, make_edit: fn(edit State)) -> Text {
  var after = copy before, tx = saved_state.fake_tx("bo", now)
  make_edit(edit after)
  saved_state.run_rules(before, after, edit tx)
  if tx.broken_rule is some(broken) { "{broken.text()}" } else { "" }
}

test "only its owner changes a profile" {
  expect broken_by(state => state.people.put("bo", Person("b"))) == ""
  expect broken_by(state => state.people.put("cy", Person("c"))).contains("only its owner")
}

test "a seat needs a team, a person and room" {
  expect broken_by(state => state.seats.put(("net", "bo"), :lead)).contains("a seat has")
  expect broken_by(state => state.seats.put(("compiler", "di"), :lead)).contains("a seat has")

  var full = starting_state()
  for number in 2..200 { add_member(edit full, "{number}") }
  full.people.put("di", Person("di"))
  expect broken_from(full, state => state.seats.put(("compiler", "bo"), :lead)) == ""
  expect broken_from(full, state => state.seats.put(("compiler", "di"), :lead)).contains("full")
}

fn add_post(edit state: State, id: Int, author: Str, text: PostText = "Hello") {
  state.threads.put("thread", Thread { title: "A question", topics: [] })
  state.posts.put(("thread", "{id}"), Post { author, at: Moment.epoch(), text })
}

test "nobody posts as someone else, or past their quota" {
  expect broken_by(state => add_post(edit state, 0, "cy")).contains("by its author")

  long = "a".repeat(38_000)
  expect broken_by(state => for id in 0..2_500 { add_post(edit state, id, "bo", long) }) == ""
  expect broken_by(state => for id in 0..2_501 { add_post(edit state, id, "bo", long) })
    .contains("space")
}

fn give(edit state: State, id: Int, person: Str) {
  var request = Request("thread", "ann", ["compiler"])
  request.assign(["compiler"], Hold { person, since: Moment.epoch(), due: Moment.epoch() })
  state.requests.put("{id}", request)
}

test "nobody is picked beyond their limit" {
  expect broken_by(state => for id in 0..3 { give(edit state, id, "cy") }) == ""
  expect broken_by(state => for id in 0..4 { give(edit state, id, "cy") }).contains("limit")
}

test "a request can't be removed, or replaced by one that forgets a decline" {
  var before = starting_state(), request = Request("thread", "ann", ["compiler"])
  request.decline("cy")
  before.requests.put("0", request)
  expect broken_from(before, state => state.requests.remove("0")).contains("keeps")
  expect broken_from(before, state => give(edit state, 0, "cy")).contains("keeps")
}

test "a request can't gain, lose or swap a mention" {
  var before = starting_state()
  before.requests.put("0", Request("thread", "ann", ["compiler", "layout"]))
  teams = each("compiler", "compiler net", "compiler layout net").words().map(team => "{team}")
  replacement = Request("thread", "ann", teams)
  expect broken_from(before, state => state.requests.put("0", replacement)).contains("keeps")
}

test "an asker has at most 100 open requests" {
  request = Request("thread", "bo", ["compiler"])
  expect broken_by(state => for id in 0..100 { state.requests.put("{id}", request) }) == ""
  expect broken_by(state => for id in 0..101 { state.requests.put("{id}", request) })
    .contains("too many")
}

// Bo makes a new request, or else reopens his latest.
fn ask(edit state: State, now: Moment, reopens: Bool) {
  id = state.posts.size().zero_pad(6)
  state.posts.insert(("thread", id), Post { author: "bo", at: now, text: "@compiler" })
  request = Request("thread", "bo", ["compiler"])
  if reopens and latest_request(state) is some(latest) {
    state.reopenings.insert(("bo", id), now)
    state.requests.put(latest, request)
  } else {
    state.requests.insert(id, request)
  }
}

fn latest_request(state: State) -> Text? {
  copy state.requests.all().reversed().limit(1).keys().first()
}

fn answer_latest(edit state: State) {
  id = latest_request(state) else panic("there's no request")
  _ = state.requests.update(id, request => request.answer(["compiler"], Answer {
    person: "cy",
    post: id,
  }))
}

type Burst = Int where 50 <= it <= 210
type Pause = Int where 0 <= it <= 5

test "a request is refused exactly when 200 were made or reopened in the 24 hours before it" (
  bursts: [(Pause, Burst, Bool); 4],
) {
  var state = starting_state(), now = Moment.epoch(), made = List<Moment>()
  state.threads.put("thread", Thread { title: "A question", topics: [] })
  for (pause, burst, reopens) in bursts {
    now += 6h * pause
    for _ in 0..burst {
      broken = broken_at(now, state, after => ask(edit after, now, reopens))
      if made.count(at => at + 24h > now) == 200 {
        expect broken.contains("24 hours")
        break
      }

      expect broken == ""
      ask(edit state, now, reopens)
      answer_latest(edit state)
      made.push(now)
    }
  }
}

test "a request can't be reopened without being counted" {
  var before = starting_state()
  ask(edit before, Moment.epoch(), reopens: false)
  answer_latest(edit before)
  reopened = Request("thread", "bo", ["compiler"])
  expect broken_from(before, state => state.requests.put("000000", reopened)).contains("24 hours")
}

test "a holder is in the mentioned team" {
  var before = starting_state()
  before.people.put("di", Person("di"))
  give(edit before, 0, "cy")
  expect broken_from(before, state => give(edit state, 1, "di")).contains("a holder is")
  expect broken_from(before, state => state.seats.remove(("compiler", "cy"))).contains("a holder")
  expect broken_from(before, state => state.seats.remove(("compiler", "bo"))) == ""
}

test "history never changes" {
  var before = starting_state()
  event = Event { at: Moment.epoch(), request: "0", kind: :declined, person: "bo", reason: none }
  before.history.put(("compiler", "0"), Private("compiler", event))
  expect broken_from(before, state => state.history.remove(("compiler", "0"))).contains("history")

  rewritten = Private("compiler", Event { ..event, person: "cy" })
  expect broken_from(before, state => state.history.put(("compiler", "0"), rewritten))
    .contains("history")
}
