// Generated histories of a small project. After every step, the tables have to agree with the plain
// version in model.tests, and to keep the rules in NOTES.md.
import time { TimeOfDay }
import ./mentions
import ./model { City, Discussion, Member, Model }
import ./schedule { Day, Shift }
import ./state { Person, Post, Team, Thread }

const monday = Moment.from_seconds(1_803_859_200)  // 2027-03-01

type Who = ann | bo | cy | di
type Which = compiler | layout | net
type SmallLimit = Int where 0 <= it <= 3
type WaitHours = Int where 1 <= it <= 12

// Each is a thread, and also what a profile may list.
table Subject | topics: [mentions.Slug] {
  wasm        | ["wasm"]
  wasm_jit    | ["wasm", "jit"]
  jit_css     | ["jit", "css"]
  no_topic    | []
}

// The first Monday, or a Friday before one of the cities changes its clocks.
table Start | day: Int {
  calm      | 0
  new_york  | 11
  berlin    | 25
  sydney    | 32
}

data Settings { city: City, open_limit: SmallLimit, knows: Subject }

type Step =
  | asks(Who, Subject, Which, Which)
  | asks_all(Who, Subject)
  | declines(Who)
  | suggests(Who, Who)
  | accepts(Who)
  | asks_back(Who)
  | replies(Who)
  | answers(Who)
  | volunteers(Who)
  | withdraws(Who)
  | reopens(Who, Which?)
  | retries(Which)
  | joins(Who, Which)
  | leaves(Who, Which)
  | changes_profile(Who, Settings)
  | changes_wait(Which, WaitHours)
  | closes_account(Who)
  | hours_pass(u8)
  | week_passes

type World {
  state: State = State {},
  model: Model,
  // Fake transactions at the same time make the same ids, so one is shared until the time moves.
  tx: Tx,
  accounts: Map<Who, Text> = Map(),  // each person's current id
}

// The teams begin with waits of three, four and five hours.
fn World.new(start: Start, settings: [Settings; 4]) -> World {
  hour = 24 * start.day + 9
  var world = World { model: Model { hour }, tx: saved_state.fake_tx("", monday + 1h * hour) }
  for thread in Subject.all {
    world.state.threads.put(thread.name, Thread { title: "A question", topics: thread.topics })
    world.model.threads[thread.name] = Discussion { topics: thread.topics }
  }

  for team in Which.all { world.apply(:changes_wait(team, 3 + Int(team))) }
  for who in Who.all {
    world.sign_up(who)
    world.apply(:changes_profile(who, settings[Int(who)]))
  }

  world
}

// Everyone starts in two of the teams.
fn World.sign_up(edit self, who: Who) {
  id = "{who}-{@model.people.size}"
  @accounts[who] = id
  @model.people[id] = Member { open_limit: 3, teams: [] }
  @change(id, (state, _) => state.people.insert(id, Person(who.name)))
  for next in 0..2 { @apply(:joins(who, Which.all[(Int(who) + next) % 3])) }
}

// Makes a change that has already been made in the model.
fn World.change(edit self, person: Str, act: fn(edit State, edit Tx)) {
  before = copy @state
  act(edit @state, edit @tx)
  var tx = saved_state.fake_tx(person, @tx.now)
  saved_state.run_rules(before, @state, edit tx)
  expect tx.broken_rule is none

  // History is kept for good and has no quota, so a call that anyone can repeat mustn't add to it.
  if @state.requests.all().to_list() == before.requests.all().to_list() {
    expect @state.history.size() == before.history.size()
  }

  @model.settle()
  expect @state.requests.size() == @model.asks.size
  for (id, request) in @state.requests.all().to_list() {
    @check_rules(before, id, request)
    expect request.mentions.map(mention => (mention.team, in_model_terms(mention.status)))
      == @model.asks[id].mentions.map(mention => (mention.team, mention.status))
    expect request.teams_where(mention => @state.can_reopen(request.thread, mention, @tx.now))
      == @model.asks[id].reopenable_teams()
  }
}

fn in_model_terms(status: requests.Status) -> model.Status {
  match status {
    :unplaced => :unplaced
    :held(hold) => :held(hold.person)
    :answered(given) => :answered(given.person)
    :withdrawn => :withdrawn
    :lapsed(lapse) => :lapsed(lapse.person)
  }
}

fn is_holder(request: Request, person: Str) -> Bool {
  request.mentions.any(mention => mention.status is :held(hold) and hold.person == person)
}

fn World.has_room(self, person: Str, id: Str) -> Bool {
  others =
    @state.requests.all().to_list().count(((other, row)) => other != id and is_holder(row, person))
  others < @state.member(person).profile.open_limit
}

fn World.check_rules(self, before: State, id: Str, request: Request) {
  model.Ask { declined, silent, .. } = @model.asks[id]
  for mention in request.mentions {
    if mention.status is :held(hold) {
      expect not declined.has(hold.person)
      expect @has_room(hold.person, id)
        or (before.requests.get(id) is some(was) and is_holder(was, hold.person))

      event = @latest_move(mention.team, id)
      expect event.kind is :picked and event.person == hold.person
      expect event.reason is some(reason) and reason.standings[0].candidate.person == hold.person
    }

    if mention.status is not :unplaced { continue }
    for person in @state.members_of(mention.team) {
      is_barred = person == request.asker or declined.has(person) or silent.has(person)
      expect is_barred or not @has_room(person, id)
    }
  }
}

// Returns a mention's latest event, apart from those that leave it with its holder.
fn World.latest_move(self, team: Str, id: Str) -> Event {
  for row in @state.history.all().under(team).reversed() {
    event = row.value().read(private_rows.read_as(team)) else continue
    if event.request == id and event.kind is not :accepted | :asked_back | :replied { return event }
  }

  panic("a mention has no history")
}

// History never changes, so it's enough to compare it once, at the end.
fn World.check_history(self) {
  for id, asked in @model.asks {
    for mention in asked.mentions {
      rows = @state.history.all().under(mention.team).values()
      events = rows.filter_map(row => copy row.read(private_rows.read_as(mention.team)))
      expect events.filter(event => event.request == id).map(describe) == mention.events
    }
  }
}

fn describe(event: Event) -> Text {
  person = event.person else return event.kind.name
  reason = event.reason else return "{event.kind} {person}"
  if reason.went_back is some(ending) { return "{event.kind} {person} again, {ending}" }
  if reason.suggested_by is some(by) { return "{event.kind} {person}, suggested by {by}" }
  choosing.Points { hours, thread, topic, load } = reason.standings[0].points
  held_back = reason.standings
    .filter(line => line.held_back() is not none)
    .map(line => (line.candidate.person, line.lost_topics, line.lost_teams))
  "{event.kind} {person} {[hours, thread, topic, load]} {held_back.sorted()}"
}

// A hold has to be due exactly when the model has counted its last working hour.
fn World.pass_hour(edit self) {
  if @model.hour == model.last_hour { return }
  @model.pass_hour()
  @tx = saved_state.fake_tx("", monday + 1h * @model.hour)
  due = @model.asks.keys().filter(id => @model.asks[id].is_due())
  expect @state.requests.all_by(it => it.due.index).through(@tx.now).keys().sorted() == due
  for id in due {
    @model.expire(id)
    @change("", (state, tx) => expire(edit state, edit tx, id))
  }
}

fn World.add_post(edit self, author: Str, thread: Str) -> Text {
  id = @state.posts.size().zero_pad(6)
  @state.posts.insert((thread, id), Post { author, at: @tx.now, text: "Hello" })
  resumed = @model.post(thread, author)
  @change(author, (state, tx) => {
    expect resume_for_asker(edit state, edit tx, thread, author) == resumed
  })

  id
}

fn World.add_request(edit self, who: Who, thread: Subject, teams: [Which]) -> Text {
  asker = copy @accounts[who]
  (id, names) = (@add_post(asker, thread.name), teams.map(team => "{team}"))
  @model.ask(id, thread.name, asker, names)
  @change(asker, (state, tx) => ask(edit state, edit tx, thread.name, id, asker, names))
  id
}

// Declines the person's oldest request. The route would refuse a `to` who isn't their teammate.
fn World.decline_as(edit self, person: Str, to: Str?) {
  id = @state.requests_held_by(person).first() else return
  before = copy @state
  @model.decline(id, person, to)
  @change(person, (state, tx) => decline(edit state, edit tx, id, person, to))
  @check_fair_picks(before, id)
}

fn World.answer_as(edit self, person: Str, id: Str) {
  teams = @model.speaks_for(id, person)
  post = @add_post(person, @model.asks[id].thread)
  @model.answer(id, person)
  @change(person, (state, tx) => answer(edit state, edit tx, id, teams, person, post))
}

fn World.ask_back_as(edit self, person: Str, id: Str) {
  if not @model.asks[id].mentions.any(mention => mention.waits_for(person)) { return }
  post = @add_post(person, @model.asks[id].thread)
  @model.ask_back(id, person)
  @change(person, (state, tx) => ask_back(edit state, edit tx, id, person, post))
}

// Reopens the person's oldest request that can be, for just this team if one is given.
fn World.reopen_as(edit self, person: Str, only: Which?) {
  for id in @model.asks.keys().filter(id => @model.asks[id].asker == person) {
    teams = @model.asks[id].reopenable_teams().filter(team => only is none or only?.name == team)
    if teams.is_empty() { continue }
    post = @add_post(person, @model.asks[id].thread)
    before = copy @state
    @model.reopen(id, teams)
    @change(person, (state, tx) => reopen(edit state, edit tx, id, teams, post))
    return @check_fair_picks(before, id)
  }
}

// This is rule 6 of NOTES.md, and doesn't ask which mentions went back or who was suggested.
fn World.check_fair_picks(self, before: State, id: Str) {
  model.Ask { asker, declined, silent, .. } = @model.asks[id]
  for mention in @state.request(id).mentions {
    :held(hold) = mention.status else continue
    if is_holder(before.request(id), hold.person) { continue }
    for other in @state.members_of(mention.team) {
      if other == asker or declined.has(other) or silent.has(other) or not @has_room(other, id) {
        continue
      }

      expect candidates.recent_requests(before, hold.person, @tx.now)
        <= candidates.recent_requests(before, other, @tx.now) + 10
    }
  }
}

fn World.add_load(edit self, who: Who, requests: Int) {
  person = copy @accounts[who]
  for _ in 0..requests {
    @state.interruptions.insert((person, @tx.now, @tx.new_id()), "another")
    @model.people[person].picks.push(@model.hour)
  }
}

fn World.open_asks_by(self, person: Str) -> List<Text> {
  @model.asks.keys().filter(id => @model.asks[id].asker == person and @model.asks[id].is_open())
}

// It takes a change to leave the teams, one for each open request, newest first, and a last one.
fn World.close_account(edit self, person: Str) {
  if not @model.people[person].teams.is_empty() {
    @model.leave(Which.all.map(team => "{team}"), person)
    @change(person, (state, tx) => { expect remove_person(edit state, edit tx, person) })
  }

  for id in reverse @open_asks_by(person) {
    @model.withdraw(id)
    @change(person, (state, tx) => { expect remove_person(edit state, edit tx, person) })
  }

  @change(person, (state, tx) => { expect not remove_person(edit state, edit tx, person) })
  expect not @state.people.has(person)
  expect @state.interruptions.count_under(person) + @state.answer_counts.count_under(person) == 0
  expect @state.turns.count_under(person) + @state.reopenings.count_under(person) == 0
}

const night_shift = Shift {
  days: Day.all,
  from: TimeOfDay { hour: 22, minute: 0, second: 0, ms: 0 },
  to: TimeOfDay { hour: 6, minute: 0, second: 0, ms: 0 },
}

fn World.change_settings(edit self, person: Str, settings: Settings) {
  Settings { city, open_limit, knows } = settings
  var hours = schedule.office_hours(city.zone_name)
  if city.has_nights { hours.shifts = [night_shift] }
  profile = Profile { hours, open_limit, topics: knows.topics }
  @model.people[person] = Member { ..@model.people[person], city, open_limit, topics: knows.topics }
  @change(person, (state, tx) => change_profile(edit state, edit tx, person, profile))
}

fn World.apply(edit self, step: Step) {
  ids = copy @accounts
  match step {
    :asks(who, thread, first, second) =>
      _ = @add_request(who, thread, Set.of([first, second]).keys())
    :asks_all(who, thread) => _ = @add_request(who, thread, Which.all)
    :declines(who) => @decline_as(ids[who], none)
    :suggests(who, teammate) => @decline_as(ids[who], ids[teammate])
    :accepts(who) => for id in @state.requests_held_by(ids[who]) {
      @model.accept(id, ids[who])
      @change(ids[who], (state, tx) => accept(edit state, edit tx, id, ids[who]))
    }
    :asks_back(who) => for id in @state.requests_held_by(ids[who]) { @ask_back_as(ids[who], id) }
    :replies(who) => {
      id = @open_asks_by(ids[who]).last() else return
      _ = @add_post(ids[who], @model.asks[id].thread)
    }
    :answers(who) => @answer_as(ids[who], @state.requests_held_by(ids[who]).last() else return)
    :volunteers(who) => {
      others = @model.asks.keys().filter(id => not @model.asks[id].is_held_by(ids[who]))
      id = others.last_where(id => not @model.speaks_for(id, ids[who]).is_empty()) else return
      @answer_as(ids[who], id)
    }
    :withdraws(who) => for id in @open_asks_by(ids[who]) {
      @model.withdraw(id)
      @change(ids[who], (state, tx) => withdraw(edit state, edit tx, id))
    }
    :reopens(who, only) => @reopen_as(ids[who], only)
    :retries(team) => {
      id = @state.requests.all_with_key(it => it.unplaced_team, team.name).keys().first()
        else return
      @model.retry(id, "lead")
      @change("lead", (state, tx) => retry(edit state, edit tx, id, "lead"))
    }
    :joins(who, team) => {
      @model.join(team.name, ids[who])
      @change("lead", (state, tx) => join_team(edit state, edit tx, team.name, ids[who], :member))
    }
    :leaves(who, team) => {
      @model.leave([team.name], ids[who])
      @change("lead", (state, tx) => leave_teams(edit state, edit tx, [team.name], ids[who]))
    }
    :changes_profile(who, settings) => @change_settings(ids[who], settings)
    :changes_wait(team, hours) => {
      @model.wait_hours[team.name] = hours
      @change("lead", (state, _) => state.teams.put(team.name, Team { wait_minutes: 60 * hours }))
    }
    :closes_account(who) => {
      @close_account(ids[who])
      @sign_up(who)
    }
    :hours_pass(hours) => for _ in 0..hours % 64 { @pass_hour() }
    :week_passes => for _ in 0..7 * 24 { @pass_hour() }
  }
}

fn World.play(edit self, steps: [Step]) {
  for step in steps { @apply(step) }
  @check_history()
  for _, person in @accounts {
    recent = @model.asks.filter(
      (_, asked) => asked.asker == person and not asked.reopenable_teams().is_empty()
    )
    expect @state.reopenable_by(person, @tx.now) == Set.of(recent.keys())
  }
}

fn in_accra(open_limit: SmallLimit) -> Settings {
  Settings { city: :accra, open_limit, knows: :no_topic }
}

test "the rules hold after every step" (start: Start, settings: [Settings; 4], steps: [Step; 80]) {
  var world = World(start, settings)
  world.play(steps)
}

test "the rules hold when places are scarce" (steps: [Step; 80]) {
  var world = World(:calm, [in_accra(1); 4])
  world.play(steps)
}

type Load = Int where 0 <= it <= 24

test "the rules hold for a reopening, however uneven the loads are by then" (
  settings: [Settings; 4],
  asker: Who,
  earlier: [Step; 3],
  loads: [Load; 4],
  later: [Step; 3],
  only: Which?,
) {
  var world = World(:calm, settings)
  world.apply(:asks_all(asker, :wasm))
  world.play(earlier)
  for who in Who.all { world.apply(:answers(who)) }
  for who in Who.all { world.add_load(who, loads[Int(who)]) }
  world.play(later)
  world.play([:reopens(asker, only)])
}

// Ann answered for both teams, and nobody else in compiler is there. Bo could take layout.
test "getting one mention back doesn't win another from someone with over ten fewer requests" {
  var world = World(:calm, [in_accra(3), in_accra(3), in_accra(0), in_accra(0)])
  (load, next) = each((10, Who.ann), (11, Who.bo))
  id = world.add_request(:di, :wasm, [:compiler, :layout])
  world.apply(:answers(:ann))
  world.add_load(:ann, load - 1)
  world.play([:reopens(:di, none)])
  expect world.state.request(id).mentions[0].is_held_by(world.accounts[:ann])
  expect world.state.request(id).mentions[1].is_held_by(world.accounts[next])
}

test "the rules hold for suggestions, however uneven the loads are by then" (
  settings: [Settings; 4],
  joined: [(Who, Which); 3],
  asker: Who,
  earlier: [Step; 2],
  loads: [Load; 4],
  named: [Who; 3],
) {
  var world = World(:calm, settings)
  for (who, team) in joined { world.apply(:joins(who, team)) }
  id = world.add_request(asker, :wasm, Which.all)
  world.play(earlier)
  for who in Who.all { world.add_load(who, loads[Int(who)]) }
  for teammate in named {
    holder = Who.all.first_where(who => world.state.request(id).is_held_by(world.accounts[who]))
    world.play([:suggests(holder else break, teammate)])
  }
}

// Ann declines both teams' mentions, and names Di. Nobody else in compiler is there, and Bo could
// take layout.
test "getting one suggested mention doesn't win another from someone with over ten fewer requests" {
  var world = World(:calm, [in_accra(3), in_accra(3), in_accra(0), in_accra(3)])
  (load, next) = each((10, Who.di), (11, Who.bo))
  world.add_load(:di, load)
  id = world.add_request(:cy, :wasm, [:compiler, :layout])
  world.play([:suggests(:ann, :di)])
  expect world.state.request(id).mentions[0].is_held_by(world.accounts[:di])
  expect world.state.request(id).mentions[1].is_held_by(world.accounts[next])
}

// Ann ends up over her limit, so that she can't take the layout mention of a request that she
// holds.
test "the places that a leaver frees go to the oldest requests" {
  var world = World(:calm, [in_accra(3), in_accra(0), in_accra(0), in_accra(0)])
  world.play([
    :leaves(:ann, :layout),
    :asks(:di, :wasm, :layout, :layout),
    :asks(:di, :wasm, :layout, :layout),
    :asks(:di, :wasm, :compiler, :compiler),
    :asks(:di, :wasm, :compiler, :compiler),
    :asks(:di, :wasm, :compiler, :layout),
    :changes_profile(:ann, in_accra(2)),
    :joins(:ann, :layout),
    :leaves(:ann, :compiler),
  ])

  expect world.state.requests_held_by(world.accounts[:ann]) == ["000000", "000001"]
}

// A request that Ann lets run out goes to Bo, and in the same change she takes an older one. Which
// of those picks came first decides whether his topics count later.
test "a request moves on before its last holder's place is refilled" {
  var world = World(:calm, [in_accra(1); 4])
  world.play([
    :leaves(:bo, :net),
    :changes_profile(:bo, Settings { ..in_accra(1), knows: :jit_css }),
    :asks_all(:di, :wasm),
    :leaves(:ann, :layout),
    :asks_all(:di, :wasm),
    :asks_all(:di, :jit_css),
    :asks_all(:di, :wasm),
    :asks(:cy, :jit_css, :net, :compiler),
    :closes_account(:ann),
    :week_passes,
    :week_passes,
    :asks_all(:di, :jit_css),
    :week_passes,
  ])
}

// Ann lists wasm, and has been picked for compiler three times while Cy and Di were away.
fn world_with_ann_ahead() -> World {
  var world = World(:calm, [in_accra(0); 4])
  world.apply(:changes_profile(:ann, Settings { ..in_accra(3), knows: :wasm }))
  for _ in 0..3 {
    world.play([:asks(:bo, :wasm, :compiler, :compiler), :withdraws(:bo)])
  }

  world.play([:week_passes, :week_passes, :week_passes, :changes_profile(:cy, in_accra(3))])
  world
}

test "a wait for a turn starts again on joining, and nothing else wipes it out" {
  var world = world_with_ann_ahead()
  (who, leaves_first, next) =
    each((Who.cy, true, Who.ann), (Who.cy, false, Who.cy), (Who.ann, true, Who.cy))
  if leaves_first { world.apply(:leaves(who, :compiler)) }
  world.apply(:joins(who, :compiler))
  id = world.add_request(:bo, :wasm, [:compiler])
  expect world.state.request(id).holders() == [world.accounts[next]]
}

test "over a month, a teammate in another time zone still takes a fair share" {
  var world = World(:calm, [in_accra(2); 4]), counts = Map<Text, Int>()
  world.apply(:changes_profile(:di, Settings { ..in_accra(2), city: :tokyo }))
  for _ in 0..28 * 24 {
    if City.accra.is_at_work(world.model.hour) {
      id = world.add_request(:bo, :wasm, [:compiler])
      holder = copy world.state.request(id).holders()[0]
      counts.increment(holder)
      world.answer_as(holder, id)
    }

    world.pass_hour()
  }

  expect counts.values().sum() == 160
  expect counts.size == 3 and counts.all((_, count) => 45 <= count <= 60)
}

// This is rule 6 of NOTES.md from the side of those who are picked, so it doesn't look at points.
test "however people differ, nobody is picked while over ten requests ahead of a teammate" (
  start: Start,
  settings: [Settings; 4],
  asked: [(Subject, u8); 100],
  asks_all: Bool,
) {
  set_time_limit(120s)
  var with_room = settings
  for edit chosen in with_room { chosen.open_limit = 1 }
  var world = World(start, with_room)
  var picks = List<(Text, Int)>()
  teams: List<Which> = if asks_all { copy Which.all } else { [:compiler] }
  for (thread, gap) in asked {
    id = world.add_request(:bo, thread, teams)
    (request, now) = (world.state.request(id), world.model.hour)
    recent = picks.filter(((_, hour)) => now - hour <= 14 * 24).map(((person, _)) => person)
    for holder in request.holders() {
      teammates = request.teams_held_by(holder).flat_map(team => world.state.members_of(team))
      for teammate in teammates.filter(person => person != request.asker) {
        expect recent.count(person => person == holder)
          <= recent.count(person => person == teammate) + 10
      }

      picks.push((holder, now))
      world.answer_as(holder, id)
    }

    world.apply(:hours_pass(gap % 12))
  }
}

// Returns who would be picked if Bo asked the compiler team in this thread, and it had no topics.
fn World.pick_without_topics(edit self, thread: Subject) -> Text {
  var state = copy @state
  state.threads.put(thread.name, Thread { title: "A question", topics: [] })
  ask(edit state, edit @tx, thread.name, "trial", @accounts[:bo], ["compiler"])
  state.request("trial").holders()[0]
}

// This doesn't look at points either. It asks whether the same person would have been picked
// anyway.
test "however quiet a team is, topics never win a fourth request while a teammate has had none" (
  start: Start,
  settings: [Settings; 4],
  asked: [(Subject, u8, Bool); 16],
) {
  var with_room = settings
  for edit chosen in with_room { chosen.open_limit = 1 }
  var world = World(start, with_room)
  var picks = List<Text>()
  for (thread, gap, is_answered) in asked {
    anyway = world.pick_without_topics(thread)
    id = world.add_request(:bo, thread, [:compiler])
    holder = copy world.state.request(id).holders()[0]
    for teammate in world.state.members_of("compiler") {
      since = picks.reversed().split_where(person => person == teammate).first() else []
      is_as_soon = world.model.hours_away(teammate) <= world.model.hours_away(holder)
      if is_as_soon and since.count(person => person == holder) >= 3 { expect holder == anyway }
    }

    picks.push(holder)
    if is_answered { world.answer_as(holder, id) } else { world.apply(:withdraws(:bo)) }
    for _ in 0..gap { world.pass_hour() }
  }
}

type Move = accepts | asks_back | replies | moves_to(City) | waits(u8)

// What a test has seen of one hold, since it began or its asker last posted.
data Stopwatch { worked: Int = 0, since_question: Int? = none }

fn World.watch(edit self, edit watch: Stopwatch, id: Str, hours: Int) {
  holder = copy @accounts[:ann]
  for _ in 0..hours {
    if not @state.request(id).is_held_by(holder) { return }
    if watch.since_question is some(passed) {
      watch.since_question = passed + 1
    } else if @model.people[holder].city.is_at_work(@model.hour) {
      watch.worked += 1
    }

    @pass_hour()
  }
}

// These are rules 2 and 12 of NOTES.md, timed from outside. A wait is three hours.
test "a holder can't stall for ever, and isn't silent for time that the asker took" (
  start: Start,
  moves: [Move; 16],
) {
  var world = World(start, [in_accra(1), in_accra(0), in_accra(0), in_accra(0)])
  var watch = Stopwatch {}
  (id, ann) = (world.add_request(:bo, :wasm, [:compiler]), copy world.accounts[:ann])
  for move in moves {
    if not world.state.request(id).is_held_by(ann) { break }
    match move {
      :accepts => world.apply(:accepts(:ann))
      :asks_back => {
        world.apply(:asks_back(:ann))
        watch.since_question = watch.since_question else 0
      }
      :replies => {
        world.apply(:replies(:bo))
        if watch.since_question is not none { watch = Stopwatch {} }
      }
      :moves_to(city) => world.apply(:changes_profile(:ann, Settings { ..in_accra(1), city }))
      :waits(hours) =>
        world.watch(edit watch, id, if watch.since_question is none { hours % 4 } else { hours })
    }
  }

  world.watch(edit watch, id, 14 * 24)
  request = world.state.request(id)
  expect not request.is_held_by(ann) and watch.worked <= 9 and (watch.since_question else 0) <= 168
  expect request.was_ignored_by(ann) == (watch.since_question is none)
  expect watch.worked >= 3 or not request.was_ignored_by(ann)
}
