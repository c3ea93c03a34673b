// A slow, plain version of the service, written from README.md and NOTES.md. It shares no code with
// the real one, and has no indexes, caches or deadlines: it counts each hour as it passes, and
// after every step it looks at every request. dispatch.tests compares the two.

// Offsets are in hours, before and after the clocks change. An `hour` here, as in the rest of this
// file, counts from the start of Monday 2027-03-01 in UTC.
pub table City | zone_name: Str     | offset: Int | changes: Int | new_offset: Int | has_nights: Bool {
  accra        | "UTC"              | 0           | 0            | 0               | false
  tokyo        | "Asia/Tokyo"       | 9           | 0            | 9               | false
  lima         | "America/Lima"     | -5          | 0            | -5              | false
  berlin       | "Europe/Berlin"    | 1           | 27 * 24 + 1  | 2               | false
  new_york     | "America/New_York" | -5          | 13 * 24 + 7  | -4              | true
  sydney       | "Australia/Sydney" | 11          | 33 * 24 + 16 | 10              | true
}

// The table is right until Sydney's clocks change again, in October.
pub const last_hour = 200 * 24

// People work from 09:00 to 17:00 on weekdays, or else from 22:00 to 06:00 every night.
pub fn City.is_at_work(self, hour: Int) -> Bool {
  local = (hour + if hour < @changes { @offset } else { @new_offset }).floor_mod(7 * 24)
  if @has_nights { return local % 24 >= 22 or local % 24 < 6 }
  local < 5 * 24 and 9 <= local % 24 < 17
}

pub data Member {
  open_limit: Int,
  teams: List<Text>,
  city: City = :accra,
  topics: List<Text> = [],
  picks: List<Int> = [],             // the hour of each interruption
  answered_topics: List<Text> = [],  // each is listed once for each answer
}

pub data Discussion { topics: List<Text>, authors: List<Text> = [] }

pub type Status = unplaced | held(Text) | answered(Text) | withdrawn | lapsed(Text)

pub data Mention {
  team: Text,
  status: Status = :unplaced,
  hours_left: Int = 0,
  is_accepted: Bool = false,
  waits_for_asker: Bool = false,
  hours_closed: Int = 0,
  events: List<Text> = [],
}

fn Mention.is_open(self) -> Bool { @status is :unplaced | :held(_) }

pub fn Mention.waits_for(self, person: Str) -> Bool {
  @status == :held(person) and not @waits_for_asker
}

fn Mention.become(edit self, take status: Status, event: Str) {
  @status = status
  @hours_closed = 0
  @events.push(event)
}

pub data Ask {
  thread: Text,
  asker: Text,
  mentions: List<Mention>,
  declined: List<Text> = [],
  silent: List<Text> = [],
  just_interrupted: List<Text> = [],  // by going back or a suggestion, during that change
}

pub fn Ask.is_held_by(self, person: Str) -> Bool {
  @mentions.any(mention => mention.status == :held(person))
}

pub fn Ask.is_open(self) -> Bool { @mentions.any(mention => mention.is_open()) }

pub fn Ask.is_due(self) -> Bool {
  @mentions.any(mention => mention.status is :held(_) and mention.hours_left == 0)
}

// Someone joined a team, or was picked for it.
pub data Turn { team: Text, person: Text, is_pick: Bool }

pub data Model {
  hour: Int,
  people: Map<Text, Member> = Map(),
  wait_hours: Map<Text, Int> = Map(),  // by team
  threads: Map<Text, Discussion> = Map(),
  asks: Map<Text, Ask> = Map(),  // by id, oldest first
  turns: List<Turn> = [],        // oldest first
}

pub fn Model.ask(edit self, id: Str, thread: Str, asker: Str, teams: [Text]) {
  @asks[id] = Ask { thread, asker, mentions: teams.map(team => Mention { team }) }
}

pub fn Model.decline(edit self, id: Str, person: Str, to: Str?) {
  held = @asks[id].mentions.filter(mention => mention.status == :held(person))
  @asks[id].declined.push(person)
  for edit mention in @asks[id].mentions {
    if mention.status == :held(person) { mention.become(:unplaced, "declined {person}") }
  }

  in_tie_order = @in_tie_order(id)
  if to is some(teammate) {
    @suggest(id, person, teammate, held.map(mention => mention.team))
  }

  @place_in_order(id, in_tie_order)
  @asks[id].just_interrupted.clear()
}

fn Model.suggest(edit self, id: Str, by: Str, to: Str, declined: [Text]) {
  is_new = not @asks[id].is_held_by(to)
  var events = Map<Text, Text>()
  for team in declined {
    able = @members_of(team).filter(member => @could_take(id, member))
    is_unfair = is_new and able.any(other => @load(to) - @load(other) > 10)
    if able.has(to) and not is_unfair { events[team] = "picked {to}, suggested by {by}" }
  }

  if events.is_empty() { return }
  @hand_over(id, to, events)
  if is_new {
    @people[to].picks.push(@hour)
    @asks[id].just_interrupted.push(to)
  }
}

fn Model.wait_for(self, teams: [Text]) -> Int { teams.map(team => @wait_hours[team]).sorted()[0] }

pub fn Model.accept(edit self, id: Str, person: Str) {
  fresh =
    @asks[id].mentions.filter(mention => mention.waits_for(person) and not mention.is_accepted)
  teams = fresh.map(mention => mention.team)
  if teams.is_empty() { return }
  wait = @wait_for(teams)
  for edit mention in @asks[id].mentions {
    if not teams.has(mention.team) { continue }
    mention.is_accepted = true
    mention.hours_left += wait + wait
    mention.events.push("accepted {person}")
  }
}

pub fn Model.ask_back(edit self, id: Str, person: Str) {
  for edit mention in @asks[id].mentions {
    if not mention.waits_for(person) { continue }
    mention.waits_for_asker = true
    mention.hours_left = 168
    mention.events.push("asked_back {person}")
  }
}

// Returns the teams whose mentions the post resumes.
pub fn Model.post(edit self, thread: Str, author: Str) -> Set<Text> {
  @threads[thread].authors.push(author)
  var resumed = Set<Text>()
  for id in @asks.keys() {
    if @asks[id].thread != thread or @asks[id].asker != author { continue }
    paused =
      @asks[id].mentions.filter(mention => mention.status is :held(_) and mention.waits_for_asker)
    for at, was in copy @asks[id].mentions {
      if not paused.has(was) { continue }
      together = paused.filter(other => other.status == was.status)
      @asks[id].mentions[at] = Mention {
        team: was.team,
        status: was.status,
        hours_left: @wait_for(together.map(other => other.team)),
        events: was.events + ["replied {author}"],
      }

      resumed.add(was.team)
    }
  }

  resumed
}

// Returns the teams that the person's answer would speak for, which is none if they may not answer.
pub fn Model.speaks_for(self, id: Str, person: Str) -> List<Text> {
  ask = @asks[id]
  closed = ask.mentions.filter(mention => {
    if ask.is_held_by(person) { return mention.status == :held(person) }
    person != ask.asker and mention.is_open() and @people[person].teams.has(mention.team)
  })

  closed.map(mention => mention.team)
}

pub fn Model.answer(edit self, id: Str, person: Str) {
  teams = @speaks_for(id, person)
  @people[person].answered_topics.extend(@threads[@asks[id].thread].topics)
  for edit mention in @asks[id].mentions {
    if teams.has(mention.team) { mention.become(:answered(person), "answered {person}") }
  }
}

pub fn Model.withdraw(edit self, id: Str) {
  asker = copy @asks[id].asker
  for edit mention in @asks[id].mentions {
    if mention.is_open() { mention.become(:withdrawn, "withdrawn {asker}") }
  }
}

pub fn Ask.reopenable_teams(self) -> List<Text> {
  closed = @mentions.filter(mention => mention.status is :answered(_) | :lapsed(_))
  closed.filter(mention => mention.hours_closed < 14 * 24).map(mention => mention.team)
}

pub fn Model.reopen(edit self, id: Str, teams: [Text]) {
  before = copy @asks[id]
  for edit mention in @asks[id].mentions {
    if teams.has(mention.team) { mention.become(:unplaced, "reopened {before.asker}") }
  }

  in_tie_order = @in_tie_order(id)
  var going_back = Map<Text, Map<Text, Text>>()  // by person and team, the event
  for mention in before.mentions.filter(mention => teams.has(mention.team)) {
    (person, how) = match mention.status {
      :answered(person) => (person, "answered")
      :lapsed(person) => (person, "lapsed")
      else => panic("it can't be reopened")
    }

    able = @members_of(mention.team).filter(member => @could_take(id, member))
    if able.has(person) and able.all(other => @load(person) <= @load(other) + 10) {
      going_back.get_or_insert(person, Map())[mention.team] = "picked {person} again, {how}"
    }
  }

  // These add to people's load only when the rest have been placed.
  for person, events in going_back { @hand_over(id, person, events) }
  @asks[id].just_interrupted = going_back.keys().filter(person => not before.is_held_by(person))
  @place_in_order(id, in_tie_order)
  for person in replace(edit @asks[id].just_interrupted, []) { @people[person].picks.push(@hour) }
}

pub fn Model.retry(edit self, id: Str, person: Str) {
  if @asks[id].silent.is_empty() { return }
  @asks[id].silent.clear()
  for edit mention in @asks[id].mentions {
    if mention.status is :unplaced { mention.events.push("retried {person}") }
  }
}

pub fn Model.join(edit self, team: Str, person: Str) {
  if @people[person].teams.has(team) { return }
  @people[person].teams.push(team)
  @turns.push(Turn { team, person, is_pick: false })
}

pub fn Model.leave(edit self, teams: [Text], person: Str) {
  @people[person].teams.retain(team => not teams.has(team))
  for _, edit ask in @asks {
    for edit mention in ask.mentions {
      if teams.has(mention.team) and mention.status == :held(person) {
        mention.become(:unplaced, "left {person}")
      }
    }
  }
}

pub fn Model.pass_hour(edit self) {
  for _, edit ask in @asks {
    for edit mention in ask.mentions {
      if not mention.is_open() { mention.hours_closed += 1 }
      if mention.status is :held(person)
          and (mention.waits_for_asker or @people[person].city.is_at_work(@hour)) {
        mention.hours_left -= 1
      }
    }
  }

  @hour += 1
}

pub fn Model.expire(edit self, id: Str) {
  edit ask = @asks[id]
  for edit mention in ask.mentions {
    if mention.hours_left == 0 and copy mention.status is :held(person) {
      if mention.waits_for_asker {
        mention.become(:lapsed(person), "lapsed {person}")
      } else {
        ask.silent.push(person)
        mention.become(:unplaced, "silent {person}")
      }
    }
  }

  @place(id)
}

// Places all that can be placed, oldest first. Call it after each change.
pub fn Model.settle(edit self) {
  for id in @asks.keys() { @place(id) }
}

fn Model.in_tie_order(self, id: Str) -> List<Text> {
  @asks[id].mentions
    .filter(mention => mention.status is :unplaced)
    .flat_map(mention => @members_of(mention.team))
}

fn Model.place(edit self, id: Str) { @place_in_order(id, @in_tie_order(id)) }

fn Model.place_in_order(edit self, id: Str, in_tie_order: [Text]) {
  var lost_teams = Set<Text>()
  loop {
    able = in_tie_order.filter(person => @could_take(id, person))

    // Someone who has only one team left keeps what was last said of them.
    for person in able.filter(person => @needs(id, person).size > 1) {
      _ = lost_teams.swap_remove(person)
      if @counts_as_one_team(id, person) { lost_teams.add(person) }
    }

    @pick(id, able.min_by(person => @rank(id, person)) else break, lost_teams)
  }

  for edit mention in @asks[id].mentions {
    latest = mention.events.last() else ""
    is_news = latest != "unplaced" and not latest.starts_with("retried")
    if mention.status is :unplaced and is_news { mention.events.push("unplaced") }
  }
}

fn Model.members_of(self, team: Str) -> List<Text> {
  @people.keys().filter(person => @people[person].teams.has(team)).sorted()
}

fn Model.needs(self, id: Str, person: Str) -> List<Text> {
  unplaced = @asks[id].mentions.filter(mention => mention.status is :unplaced)
  unplaced.map(mention => mention.team).filter(team => @people[person].teams.has(team))
}

fn Model.could_take(self, id: Str, person: Str) -> Bool {
  ask = @asks[id]
  others = @asks.count((other, row) => other != id and row.is_held_by(person))
  not @needs(id, person).is_empty()
    and person != ask.asker
    and not ask.declined.has(person)
    and not ask.silent.has(person)
    and others < @people[person].open_limit
}

fn Model.load(self, person: Str) -> Int {
  @people[person].picks.count(hour => @hour - hour <= 14 * 24)
}

fn Model.counts_as_one_team(self, id: Str, person: Str) -> Bool {
  @people.keys().filter(other => @could_take(id, other)).any(other => {
    @hours_away(other) < @hours_away(person) or @load(person) - @load(other) > 10
  })
}

fn Model.is_too_busy_for_more(self, id: Str, person: Str) -> Bool {
  rivals = @needs(id, person).flat_map(team => @members_of(team))
  @asks[id].just_interrupted.has(person)
    and rivals.any(other => @could_take(id, other) and @load(person) - @load(other) > 10)
}

// README.md's four steps. The lowest wins.
fn Model.rank(self, id: Str, person: Str) -> (Int, Int, Int, Int) {
  (
    if @counts_as_one_team(id, person) { -1 } else { -@needs(id, person).size },
    if @asks[id].is_held_by(person) and not @is_too_busy_for_more(id, person) { 0 } else { 1 },
    -@points(id, person).sum(),
    @people[person].picks.max() else -1,
  )
}

pub fn Model.hours_away(self, person: Str) -> Int {
  var hours = 0
  while not @people[person].city.is_at_work(@hour + hours) { hours += 1 }
  hours
}

// How often the person has been picked for the team since the teammate was, or joined it.
fn Model.picks_since(self, team: Str, person: Str, teammate: Str) -> Int {
  var picks = 0
  for turn in @turns.filter(turn => turn.team == team) {
    if turn.person == person and turn.is_pick { picks += 1 }
    if turn.person == teammate { picks = 0 }
  }

  picks
}

fn Model.has_had_turns(self, id: Str, person: Str) -> Bool {
  @needs(id, person).any(team => @members_of(team).any(teammate => {
    @picks_since(team, person, teammate) >= 3
      and @could_take(id, teammate)
      and @hours_away(teammate) <= @hours_away(person)
  }))
}

fn Model.topic_points(self, id: Str, person: Str) -> Int {
  (member, thread) = (@people[person], @threads[@asks[id].thread])
  var points = 0
  for topic in thread.topics {
    points = max(points, 5 * member.answered_topics.count(other => other == topic))
  }

  if member.topics.any(topic => thread.topics.has(topic)) { points += 15 }
  min(points, 25)
}

// README.md's table, a row at a time.
fn Model.points(self, id: Str, person: Str) -> List<Int> {
  hours_away = @hours_away(person)
  [
    if hours_away == 0 { 50 } else { max(24 - hours_away, 0) },
    if @threads[@asks[id].thread].authors.has(person) { 25 } else { 0 },
    if @has_had_turns(id, person) { 0 } else { @topic_points(id, person) },
    -10 * @load(person),
  ]
}

// Lists the team's members who were held back, and whether that was for topics and for teams.
fn Model.held_back(self, id: Str, team: Str, lost_teams: Set<Text>) -> List<(Text, Bool, Bool)> {
  lines = @members_of(team).filter(person => @could_take(id, person)).map(person => {
    (person, @has_had_turns(id, person) and @topic_points(id, person) > 0, lost_teams.has(person))
  })

  lines.filter(line => line.1 or line.2)
}

fn Model.pick(edit self, id: Str, person: Str, lost_teams: Set<Text>) {
  teams = @needs(id, person)
  events = Map.of(teams, team => {
    (team, "picked {person} {@points(id, person)} {@held_back(id, team, lost_teams)}")
  })

  if not @asks[id].is_held_by(person) { @people[person].picks.push(@hour) }
  @hand_over(id, person, events)
}

// `events` has an entry for each team that the person takes.
fn Model.hand_over(edit self, id: Str, person: Str, events: Map<Text, Text>) {
  teams = events.keys()
  wait = @wait_for(teams)
  for team in teams { @turns.push(Turn { team, person, is_pick: true }) }
  for edit mention in @asks[id].mentions {
    if teams.has(mention.team) {
      mention.become(:held(person), events[mention.team])
      mention.hours_left = wait
      mention.is_accepted = false
      mention.waits_for_asker = false
    }
  }
}
