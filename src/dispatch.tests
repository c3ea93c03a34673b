// Generated histories of a small project, with the rules in NOTES.md checked after every step. The
// checks scan the tables and work out hours by hand, in place of the code's indexes and schedules.
import ./state { Person, Team, Thread }

const monday = Moment.from_seconds(1_803_859_200)  // 2027-03-01

type Who = ann | bo | cy | di
type Which = compiler | layout | net
type SmallLimit = Int where 0 <= it <= 2

// None of these changes its clocks.
table City | zone_name: Str | offset: Int {
  accra    | "UTC"          | 0
  tokyo    | "Asia/Tokyo"   | 9
  lima     | "America/Lima" | -5
}

type Step =
  | asks(Who, Which, Which)
  | declines(Who)
  | answers(Who)
  | withdraws(Who)
  | retries(Which)
  | joins(Who, Which)
  | leaves(Who, Which)
  | moves(Who, City, SmallLimit)
  | hours_pass(u8)

type World {
  state: State = State {},
  now: Moment = monday + 9h,
  // Fake transactions at the same time make the same ids, so one is shared until the time moves.
  tx: Tx,
  ids_used: Int = 0,
  declines: List<(Text, Text)> = [],  // request and person
  // hours, by request, team, holder and start
  waited: Map<(Text, Text, Text, Moment), Int> = Map(),
}

// Everyone starts in two of the teams. Each wait is three hours.
fn World.new(open_limit: SmallLimit) -> World {
  var world = World { tx: saved_state.fake_tx("", monday + 9h) }
  world.state.threads.put("thread", Thread { title: "A question", topics: ["wasm"] })
  for team in Which.all { world.state.teams.put(team.name, Team { wait_minutes: 180 }) }
  for who in Who.all {
    var person = Person(who.name)
    person.profile.open_limit = open_limit
    world.state.people.put(who.name, person)
    for next in 0..2 {
      world.state.seats.put((Which.all[(Int(who) + next) % 3].name, who.name), :member)
    }
  }

  world
}

fn World.move_clock(edit self) {
  @now += 1h
  @tx = saved_state.fake_tx("", @now)
}

fn World.change(edit self, person: Str, act: fn(edit State, edit Tx)) {
  before = copy @state
  act(edit @state, edit @tx)
  var tx = saved_state.fake_tx(person, @now)
  saved_state.run_rules(before, @state, edit tx)
  expect tx.broken_rule is none
  for (id, request) in @state.requests.all().to_list() { @check_request(before, id, request) }
}

fn holds(request: Request, person: Str) -> Bool {
  request.mentions.any(mention => mention.status is :held(hold) and hold.person == person)
}

fn World.has_room(self, person: Str, id: Str) -> Bool {
  others =
    @state.requests.all().to_list().count(((other, row)) => other != id and holds(row, person))
  others < @state.member(person).profile.open_limit
}

fn World.check_request(self, before: State, id: Str, request: Request) {
  for mention in request.mentions {
    if mention.status is :held(hold) {
      expect not @declines.has((id, hold.person))
      expect @has_room(hold.person, id)
        or (before.requests.get(id) is some(was) and holds(was, hold.person))

      event = @latest_event(mention.team, id)
      expect event.kind is :picked and event.person == hold.person
      expect event.reason is some(reason) and reason.standings[0].candidate.person == hold.person
    }

    if mention.status is not :unplaced { continue }
    for who in Who.all {
      is_barred =
        who.name == request.asker or @declines.has((id, who.name)) or request.silent.has(who.name)
      expect is_barred
        or not @state.seats.has((mention.team, who.name))
        or not @has_room(who.name, id)
    }
  }
}

fn World.latest_event(self, team: Str, id: Str) -> Event {
  for row in @state.history.all().under(team).reversed() {
    if row.value().read(private_rows.read_as(team)) is some(event) and event.request == id {
      return event
    }
  }

  panic("a mention has no history")
}

fn World.is_at_work(self, person: Str) -> Bool {
  zone_name = @state.member(person).profile.hours.zone
  city = City.all.first_where(city => city.zone_name == zone_name) else panic("an unknown city")
  hour = ((@now - monday) / 1h + city.offset).floor_mod(7 * 24)
  hour < 5 * 24 and 9 <= hour % 24 < 17
}

// A hold has to be due exactly when its holder has had it for three working hours.
fn World.pass_hour(edit self) {
  var due = List<Text>()
  for (id, request) in @state.requests.all().to_list() {
    for mention in request.mentions {
      :held(hold) = mention.status else continue
      key = (id, mention.team, hold.person, hold.since)
      if @is_at_work(hold.person) { @waited.increment(key) }
      is_due = @waited.get(key) == some(3)
      expect is_due == (hold.due <= @now + 1h)
      if is_due { due.push_unique(id) }
    }
  }

  @move_clock()
  for id in due { @change("", (state, tx) => expire(edit state, edit tx, id)) }
}

fn World.add_request(edit self, asker: Str, teams: [Text]) -> Text {
  @ids_used += 1
  id = @ids_used.zero_pad(6)
  @change(asker, (state, tx) => ask(edit state, edit tx, "thread", id, asker, teams))
  id
}

fn World.answer_as(edit self, person: Str, id: Str) {
  teams = @state.request(id).teams_held_by(person)
  @change(person, (state, tx) => answer(edit state, edit tx, id, teams, person, "post"))
}

fn World.apply(edit self, step: Step) {
  match step {
    :asks(who, first, second) => {
      teams = Which.all.filter(team => team == first or team == second).map(team => "{team}")
      _ = @add_request(who.name, teams)
    }
    :declines(who) => {
      id = @state.requests_held_by(who.name).first() else return
      @declines.push((id, who.name))
      @change(who.name, (state, tx) => decline(edit state, edit tx, id, who.name))
    }
    :answers(who) => @answer_as(who.name, @state.requests_held_by(who.name).last() else return)
    :withdraws(who) => {
      ids = @state.requests.all_with_key(it => it.waiting_asker, who.name).keys()
      for id in ids {
        @change(who.name, (state, tx) => withdraw(edit state, edit tx, id))
      }
    }
    :retries(team) => {
      id = @state.requests.all_with_key(it => it.unplaced_team, team.name).keys().first()
        else return
      @change("lead", (state, tx) => retry(edit state, edit tx, id, "lead"))
    }
    :joins(who, team) =>
      @change("lead", (state, tx) => join_team(edit state, edit tx, team.name, who.name, :member))
    :leaves(who, team) =>
      @change("lead", (state, tx) => leave_teams(edit state, edit tx, [team.name], who.name))
    :moves(who, city, open_limit) => {
      profile = Profile { hours: schedule.office_hours(city.zone_name), open_limit, topics: [] }
      @change(who.name, (state, tx) => change_profile(edit state, edit tx, who.name, profile))
    }
    :hours_pass(hours) => for _ in 0..hours % 64 { @pass_hour() }
  }
}

test "the rules hold after every step" (steps: [Step; 60]) {
  var world = World(1)
  for step in steps { world.apply(step) }
}

test "over a month, a teammate in another time zone still takes a fair share" {
  var world = World(2), counts = Map<Text, Int>()
  world.apply(:moves(:di, :tokyo, 2))
  for _ in 0..28 * 24 {
    if world.is_at_work("ann") {
      id = world.add_request("bo", ["compiler"])
      holder = copy world.state.request(id).holders()[0]
      counts.increment(holder)
      world.answer_as(holder, id)
    }

    world.move_clock()
  }

  expect counts.values().sum() == 160
  expect counts.size == 3 and counts.all((_, count) => 45 <= count <= 60)
}
