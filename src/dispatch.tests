// Generated histories of a small project. After every step, the tables have to agree with the plain
// version in model.tests, and to keep the rules in NOTES.md.
import ./model { City, Discussion, Member, Model }
import ./state { Person, Team, Thread }

const monday = Moment.from_seconds(1_803_859_200)  // 2027-03-01

type Who = ann | bo | cy | di
type Which = compiler | layout | net
type SmallLimit = Int where 0 <= it <= 2

type Step =
  | asks(Who, Which, Which)
  | declines(Who)
  | answers(Who)
  | withdraws(Who)
  | retries(Which)
  | joins(Who, Which)
  | leaves(Who, Which)
  | moves(Who, City, SmallLimit)
  | hours_pass(u8)

type World {
  state: State = State {},
  model: Model,
  // Fake transactions at the same time make the same ids, so one is shared until the time moves.
  tx: Tx,
}

// Everyone starts in two of the teams. Each wait is three hours.
fn World.new(open_limit: SmallLimit) -> World {
  var world = World { model: Model { hour: 9 }, tx: saved_state.fake_tx("", monday + 9h) }
  world.state.threads.put("thread", Thread { title: "A question", topics: ["wasm"] })
  world.model.threads["thread"] = Discussion { topics: ["wasm"] }
  for team in Which.all {
    world.state.teams.put(team.name, Team { wait_minutes: 180 })
    world.model.wait_hours[team.name] = 3
  }

  for who in Who.all {
    var person = Person(who.name)
    person.profile.open_limit = open_limit
    world.state.people.put(who.name, person)
    teams = List.filled_by(2, next => "{Which.all[(Int(who) + next) % 3]}")
    for team in teams { world.state.seats.put((team, who.name), :member) }
    world.model.people[who.name] = Member { open_limit, teams }
  }

  world
}

// Makes a change that has already been made in the model.
fn World.change(edit self, person: Str, act: fn(edit State, edit Tx)) {
  before = copy @state
  act(edit @state, edit @tx)
  var tx = saved_state.fake_tx(person, @tx.now)
  saved_state.run_rules(before, @state, edit tx)
  expect tx.broken_rule is none

  @model.settle()
  expect @state.requests.size() == @model.asks.size
  for (id, request) in @state.requests.all().to_list() {
    @check_rules(before, id, request)
    expect request.mentions.map(mention => (mention.team, in_model_terms(mention.status)))
      == @model.asks[id].mentions.map(mention => (mention.team, mention.status))
  }
}

fn in_model_terms(status: requests.Status) -> model.Status {
  match status {
    :unplaced => :unplaced
    :held(hold) => :held(hold.person)
    :answered(given) => :answered(given.person)
    :withdrawn => :withdrawn
  }
}

fn holds(request: Request, person: Str) -> Bool {
  request.mentions.any(mention => mention.status is :held(hold) and hold.person == person)
}

fn World.has_room(self, person: Str, id: Str) -> Bool {
  others =
    @state.requests.all().to_list().count(((other, row)) => other != id and holds(row, person))
  others < @state.member(person).profile.open_limit
}

fn World.check_rules(self, before: State, id: Str, request: Request) {
  model.Ask { declined, silent, .. } = @model.asks[id]
  for mention in request.mentions {
    if mention.status is :held(hold) {
      expect not declined.has(hold.person)
      expect @has_room(hold.person, id)
        or (before.requests.get(id) is some(was) and holds(was, hold.person))

      event = @latest_event(mention.team, id)
      expect event.kind is :picked and event.person == hold.person
      expect event.reason is some(reason) and reason.standings[0].candidate.person == hold.person
    }

    if mention.status is not :unplaced { continue }
    for who in Who.all {
      is_barred = who.name == request.asker or declined.has(who.name) or silent.has(who.name)
      expect is_barred
        or not @state.seats.has((mention.team, who.name))
        or not @has_room(who.name, id)
    }
  }
}

fn World.latest_event(self, team: Str, id: Str) -> Event {
  for row in @state.history.all().under(team).reversed() {
    if row.value().read(private_rows.read_as(team)) is some(event) and event.request == id {
      return event
    }
  }

  panic("a mention has no history")
}

// History never changes, so it's enough to compare it once, at the end.
fn World.check_history(self) {
  for id, asked in @model.asks {
    for mention in asked.mentions {
      rows = @state.history.all().under(mention.team).values()
      events = rows.filter_map(row => copy row.read(private_rows.read_as(mention.team)))
      expect events.filter(event => event.request == id).map(describe) == mention.events
    }
  }
}

fn describe(event: Event) -> Text {
  person = event.person else return event.kind.name
  reason = event.reason else return "{event.kind} {person}"
  choosing.Points { hours, thread, topic, load } = reason.standings[0].points
  "{event.kind} {person} {[hours, thread, topic, load]}"
}

// A hold has to be due exactly when the model has counted its last working hour.
fn World.pass_hour(edit self) {
  @model.pass_hour()
  @tx = saved_state.fake_tx("", monday + 1h * @model.hour)
  due = @model.asks.keys().filter(id => @model.asks[id].is_due())
  expect @state.requests.all_by(it => it.due.index).through(@tx.now).keys().sorted() == due
  for id in due {
    @model.expire(id)
    @change("", (state, tx) => expire(edit state, edit tx, id))
  }
}

fn World.add_request(edit self, asker: Str, teams: [Text]) -> Text {
  id = @model.asks.size.zero_pad(6)
  @model.ask(id, "thread", asker, teams)
  @change(asker, (state, tx) => ask(edit state, edit tx, "thread", id, asker, teams))
  id
}

fn World.answer_as(edit self, person: Str, id: Str) {
  teams = @model.speaks_for(id, person)
  @model.answer(id, person)
  @change(person, (state, tx) => answer(edit state, edit tx, id, teams, person, "post"))
}

fn World.apply(edit self, step: Step) {
  match step {
    :asks(who, first, second) => {
      teams = Which.all.filter(team => team == first or team == second).map(team => "{team}")
      _ = @add_request(who.name, teams)
    }
    :declines(who) => {
      id = @state.requests_held_by(who.name).first() else return
      @model.decline(id, who.name)
      @change(who.name, (state, tx) => decline(edit state, edit tx, id, who.name))
    }
    :answers(who) => @answer_as(who.name, @state.requests_held_by(who.name).last() else return)
    :withdraws(who) => {
      ids = @state.requests.all_with_key(it => it.waiting_asker, who.name).keys()
      for id in ids {
        @model.withdraw(id)
        @change(who.name, (state, tx) => withdraw(edit state, edit tx, id))
      }
    }
    :retries(team) => {
      id = @state.requests.all_with_key(it => it.unplaced_team, team.name).keys().first()
        else return
      @model.retry(id, "lead")
      @change("lead", (state, tx) => retry(edit state, edit tx, id, "lead"))
    }
    :joins(who, team) => {
      @model.people[who.name].teams.push_unique(team.name)
      @change("lead", (state, tx) => join_team(edit state, edit tx, team.name, who.name, :member))
    }
    :leaves(who, team) => {
      @model.leave(team.name, who.name)
      @change("lead", (state, tx) => leave_teams(edit state, edit tx, [team.name], who.name))
    }
    :moves(who, city, open_limit) => {
      profile = Profile { hours: schedule.office_hours(city.zone_name), open_limit, topics: [] }
      @model.people[who.name] = Member { ..@model.people[who.name], city, open_limit }
      @change(who.name, (state, tx) => change_profile(edit state, edit tx, who.name, profile))
    }
    :hours_pass(hours) => for _ in 0..hours % 64 { @pass_hour() }
  }
}

test "the rules hold after every step" (steps: [Step; 60]) {
  var world = World(1)
  for step in steps { world.apply(step) }
  world.check_history()
}

test "over a month, a teammate in another time zone still takes a fair share" {
  var world = World(2), counts = Map<Text, Int>()
  world.apply(:moves(:di, :tokyo, 2))
  for _ in 0..28 * 24 {
    if City.accra.is_at_work(world.model.hour) {
      id = world.add_request("bo", ["compiler"])
      holder = copy world.state.request(id).holders()[0]
      counts.increment(holder)
      world.answer_as(holder, id)
    }

    world.pass_hour()
  }

  expect counts.values().sum() == 160
  expect counts.size == 3 and counts.all((_, count) => 45 <= count <= 60)
}
