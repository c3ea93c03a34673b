// The stored data, and the rules that every change to it has to pass.
import json { Json }
import server/private_rows { Private }
import server/saved_state { Tx }
import server/store
import ./daily_limit
import ./mentions { Slug }
import ./promises { keeps_limits, keeps_requests }
import ./reasons { Reason }
import ./requests { Mention, Request }
import ./schedule { Hours }
import ./turns { Turns }

// This also bounds how many requests one change hands on when a person leaves.
pub type OpenLimit = Int where 0 <= it <= 20
pub type Topics = List<Slug> where it.size <= 20

pub data Profile is Json { hours: Hours, open_limit: OpenLimit, topics: Topics }
pub data Person { name: Text, profile: Profile }

pub fn Person.new(name: Str) -> Person {
  profile = Profile { hours: schedule.office_hours("UTC"), open_limit: 3, topics: [] }
  Person { name, profile }
}

pub data PersonIndexes { name: store.Index<Text> }

pub PersonIndexes is store.Indexes<Text, Person> {
  fn add_keys(edit self, _id: Text, person: Person) { @name.add_unique(person.name) }
}

// How many working minutes a holder has before their silence moves a request along.
pub type WaitMinutes = Int where 1 <= it <= 10_080
pub data Team { wait_minutes: WaitMinutes }

pub type Role = member | lead
pub data SeatIndexes { person: store.Index<Text> }

pub SeatIndexes is store.Indexes<(Text, Text), Role> {
  fn add_keys(edit self, key: (Text, Text), _role: Role) { @person.add(key.1) }
}

pub type Title = Text where not it.is_blank() and it.size <= 500, "must be 1 to 500 bytes"
pub data Thread { title: Title, topics: Topics }

pub type PostText = Text where not it.is_blank() and it.size <= 40_000, "must be 1 to 40,000 bytes"
pub data Post { author: Text, at: Moment, text: PostText }
pub data PostIndexes { thread_and_author: store.Index<(Text, Text)>, author: store.Index<Text> }

// Roughly what a post stores beside its text, so that the quota limits short posts too.
const post_overhead_bytes = 2_000

pub PostIndexes is store.Indexes<(Text, Text), Post> {
  fn add_keys(edit self, key: (Text, Text), post: Post) {
    @thread_and_author.add((key.0, post.author))
    @author.add_amount(post.author, post.text.size + post_overhead_bytes)
  }
}

const time_to_reopen = 24h * 14

pub data RequestIndexes {
  holder: store.Index<Text>,
  asker: store.Index<Text>,
  waiting_asker: store.Index<Text>,
  open_team: store.Index<Text>,
  unplaced_team: store.Index<Text>,
  asked_back: store.Index<(Text, Text)>,  // thread and asker
  answered: store.Index<(Text, Text)>,    // asker and latest answer
  lapsed: store.Index<(Text, Moment)>,    // asker and latest lapse
  due: store.Due,
}

pub RequestIndexes is store.Indexes<Text, Request> {
  fn add_keys(edit self, _id: Text, request: Request) {
    claim every person: Text {
      @holder.has(person) == ((old @holder).has(person) or request.is_held_by(person))
    }

    for person in request.holders() { @holder.add(person) }
    for team in request.open_teams() { @open_team.add(team) }
    for team in request.unplaced_teams() { @unplaced_team.add(team) }
    @asker.add(request.asker)
    if not request.open_teams().is_empty() { @waiting_asker.add(request.asker) }
    if request.mentions.any(mention => mention.waits_for_asker()) {
      @asked_back.add((request.thread, request.asker))
    }

    if request.latest_answer() is some(post) { @answered.add((request.asker, post)) }
    if request.latest_lapse() is some(at) { @lapsed.add((request.asker, at)) }
    @due.add(request.next_due())
  }
}

// Something that happened to one team's mention. The first two kinds have a reason.
pub type EventKind =
  | picked
  | unplaced
  | answered
  | declined
  | silent
  | left
  | withdrawn
  | retried
  | accepted
  | asked_back
  | replied
  | lapsed
  | reopened

pub data Event { at: Moment, request: Text, kind: EventKind, person: Text?, reason: Reason? }

pub data EventIndexes {
  team_and_request: store.Index<(Text, Text)>,
  tally: store.Index<(Text, Text, Text, Moment)>,  // team, person, kind and time
  suggested: store.Index<(Text, Text, Moment)>,    // team, the person who was picked, and time
}

pub EventIndexes is store.Indexes<(Text, Text), Private<Event>> {
  fn add_keys(edit self, key: (Text, Text), stored: Private<Event>) {
    event = stored.read_for_index(@tally)
    @team_and_request.add((key.0, event.request))
    person = event.person else return
    @tally.add((key.0, person, event.kind.name, event.at))
    if event.reason?.suggested_by is not none { @suggested.add((key.0, person, event.at)) }
  }
}

pub type State {
  // By the id of their account.
  pub people: store.Table<Text, Person, store.InMemory, PersonIndexes> = store.Table(),
  // By name.
  pub teams: store.Table<Text, Team> = store.Table(),
  // By team and person.
  pub seats: store.Table<(Text, Text), Role, store.InMemory, SeatIndexes> = store.Table(),
  // By id.
  pub threads: store.Table<Text, Thread> = store.Table(),
  // By thread and id.
  pub posts: store.Table<(Text, Text), Post, store.InMemory, PostIndexes> = store.Table(),
  // By the id of the post that made it.
  pub requests: store.Table<Text, Request, store.InMemory, RequestIndexes> = store.Table(),
  // When each reopening was made, by its asker and the id of its post.
  pub reopenings: store.Table<(Text, Text), Moment> = store.Table(),
  // The request that someone was picked for, by person, time and an id that keeps the keys apart.
  pub interruptions: store.Table<(Text, Moment, Text), Text> = store.Table(),
  // How many answers someone has given, by person and topic.
  pub answer_counts: store.Table<(Text, Text), Size> = store.Table(),
  // By person and team. A row outlasts its seat, so that leaving and rejoining forgets no pick.
  pub turns: store.Table<(Text, Text), Turns> = store.Table(),
  // The number of the latest pick or join, in any team.
  pub last_turn: Int = 0,
  // By team and id. Each row belongs to its team.
  pub history: store.Table<(Text, Text), Private<Event>, store.InMemory, EventIndexes> =
    store.Table(),
}

pub State is store.Tables

pub const database = saved_state.Database<State>.new()

pub fn State.person_named(self, name: Str) -> Text? { (try @people.find(it => it.name, name)).0 }

pub fn State.name_of(self, id: Str) -> Text? { @people.read(id, person => person.name) }

pub fn State.member(self, id: Str) -> Person {
  @people.get(id) else panic("each member of a team is a person")
}

pub fn State.thread_of(self, request: Request) -> Thread {
  @threads.get(request.thread) else panic("threads are never removed")
}

pub fn State.requests_held_by(self, person: Str) -> List<Text> {
  @requests.all_with_key(it => it.holder, person).keys()
}

pub fn State.held_count(self, person: Str) -> Int { @requests.count_by(it => it.holder, person) }

pub fn State.request(self, id: Str) -> Request {
  @requests.get(id) else panic("requests are never removed")
}

pub fn State.posted_at(self, thread: Str, post: Str) -> Moment {
  @posts.read((thread, post), found => found.at) else panic("posts are never removed")
}

pub fn State.can_reopen(self, thread: Str, mention: Mention, now: Moment) -> Bool {
  claim result == match mention.status {
    :answered(given) => @posts.row((thread, given.post)) is some(post) and now - post.at < 336h
    :lapsed(lapse) => now - lapse.at < 336h
    else => false
  }

  match mention.status {
    :answered(given) => now - @posted_at(thread, given.post) < time_to_reopen
    :lapsed(lapse) => now - lapse.at < time_to_reopen
    :unplaced | :held(_) | :withdrawn => false
  }
}

// Returns the ids of the requests that the asker could reopen, without visiting their older ones.
pub fn State.reopenable_by(self, asker: Str, now: Moment) -> Set<Text> {
  lapsed = @requests.all_by(it => it.lapsed).under(asker).after((asker, now - time_to_reopen))
  var ids = Set.of(lapsed.keys())

  // Only an answer's post says when it was given.
  for row in @requests.all_by(it => it.answered).under(asker).reversed() {
    request = row.value()
    if not request.mentions.any(mention => @can_reopen(request.thread, mention, now)) { break }
    ids.add(row.key())
  }

  ids
}

pub fn State.members_of(self, team: Str) -> List<Text> {
  claim every person: Text {
    result.has(person) == (@seats.row((team, person)) is not none)
  }

  @seats.all().under(team).keys().map(((_, person)) => person)
}

pub fn State.teams_of(self, person: Str) -> List<Text> {
  @seats.all_with_key(it => it.person, person).keys().map(((team, _)) => team)
}

pub fn State.answers_on(self, person: Str, topic: Str) -> Size {
  @answer_counts.get((person, topic)) else 0
}

// Someone who has no row joined before turns were counted, and hasn't been picked since.
pub fn State.turns_in(self, team: Str, person: Str) -> Turns {
  @turns.get((person, team)) else Turns {}
}

pub State is saved_state.Stored {
  keeps_members = true

  fn rules(before: State, after: State, edit tx: Tx) {
    // A new table won't compile until it's listed here, so decide then which rules it needs.
    State {
      people: _,
      teams: _,
      seats: _,
      threads: _,
      posts: _,
      requests: _,
      reopenings: _,
      interruptions: _,
      answer_counts: _,
      turns: _,
      last_turn: _,
      history: _,
    } = after

    // These three are proved too.
    kept_declines =
      tx.keeps_rule("a request keeps its mentions and its declines", none_is_lost(before, after))
    proved require kept_declines

    kept_limits = tx.keeps_rule("nobody is picked beyond their limit", within_limits(before, after))
    proved require kept_limits

    kept_history = tx.keeps_rule("history never changes", history_is_fixed(before, after))
    proved require kept_history

    guard_holders(before, after, edit tx)
    guard_askers(before, after, edit tx)
    guard_profiles(before, after, edit tx)
    guard_seats(before, after, edit tx)
    guard_posts(before, after, edit tx)
  }
}

fn guard_profiles(before: State, after: State, edit tx: Tx) {
  only_own_profile = after.people.all_changes(before.people, (id, _, _) => id == tx.user_id)
  tx.guard_rule("only its owner changes a profile", only_own_profile)
}

// Every member is weighed for each choice, while other writers wait.
const max_team_size = 200

fn guard_seats(before: State, after: State, edit tx: Tx) {
  seats_are_real = after.seats.all_changes(before.seats, ((team, person), _, role) => {
    role is none or (after.teams.has(team) and after.people.has(person))
  })

  tx.guard_rule("a seat has a team and a person", seats_are_real)

  teams_fit = after.seats.all_changes(before.seats, ((team, _), _, _) => {
    after.seats.count_under(team) <= max_team_size
  })

  tx.guard_rule("a team has at most 200 members", teams_fit, message: "The team is full.")
}

// How much of the store one person's posts may take.
const post_quota_bytes = 100_000_000

fn guard_posts(before: State, after: State, edit tx: Tx) {
  posts_are_signed = after.posts.all_changes(before.posts, ((thread, _), was, post) => {
    was is none and after.threads.has(thread) and post?.author == tx.user_id
  })

  tx.guard_rule("a post is added to a thread by its author, and never changes", posts_are_signed)

  tx.guard_rule(
    "a person's posts take at most 100 MB",
    after.posts.sum_by(it => it.author, tx.user_id) <= post_quota_bytes,
    message: "You've used up your space for posts.",
  )
}

fn history_is_fixed(before: State, after: State) -> Bool {
  after.history.all_old_rows(before.history, _ => false)
}

fn none_is_lost(before: State, after: State) -> Bool {
  claim if identical(after.requests, before.requests) or keeps_requests(after, before) { result }

  after.requests.all_changes(before.requests, (_, old_row, new_row) => {
    was = old_row else return true
    request = new_row else return false
    request.mentions.size == was.mentions.size
      and (every at, mention in was.mentions { request.mentions[at].team == mention.team })
      and request.keeps_declines_of(was)
  })
}

fn within_limits(before: State, after: State) -> Bool {
  claim if identical(after.requests, before.requests) or keeps_limits(after, before) { result }

  after.requests.all_changes(before.requests, (_, old_row, new_row) => {
    request = new_row else return true
    request.holders().all(person => {
      if old_row is some(was) and was.is_held_by(person) { return true }
      after.people.get(person) is some(holder)
        and after.held_count(person) <= holder.profile.open_limit
    })
  })
}

fn guard_holders(before: State, after: State, edit tx: Tx) {
  holders_are_members = after.requests.all_changes(before.requests, (_, _, new_row) => {
    request = new_row else return true
    request.mentions.all(mention => {
      :held(hold) = mention.status else return true
      after.seats.has((mention.team, hold.person))
    })
  })

  leavers_hold_nothing = after.seats.all_changes(before.seats, ((team, person), _, role) => {
    role is not none
      or after.requests_held_by(person)
        .all(id => not after.request(id).teams_held_by(person).has(team))
  })

  tx.guard_rule("a holder is in the mentioned team", holders_are_members and leavers_hold_nothing)
}

// How many unanswered requests one person may be waiting on.
const max_open_asks = 100

fn guard_askers(before: State, after: State, edit tx: Tx) {
  nobody_floods = after.requests.all_changes(before.requests, (_, old_row, new_row) => {
    request = new_row else return true
    if old_row is some(was) {
      if Set.of(was.open_teams()).has_all(Set.of(request.open_teams())) { return true }

      // It's been reopened, which has to be counted.
      asker = request.asker
      if after.reopenings.count_under(asker) <= before.reopenings.count_under(asker) {
        return false
      }
    }

    not daily_limit.is_exceeded(after, request.asker, tx.now)
  })

  tx.guard_rule("a person makes at most 200 requests in 24 hours", nobody_floods)

  tx.guard_rule(
    "an asker has at most 100 open requests",
    after.requests.count_by(it => it.waiting_asker, tx.user_id) <= max_open_asks,
    message: "You have too many unanswered requests.",
  )
}
