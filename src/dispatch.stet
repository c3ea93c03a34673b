// Every change to a request, a seat or a profile. One that leaves a mention without a holder, or
// that may let someone take one, ends by placing what it can, so that no mention waits while
// someone could take it. Accepting, asking back and resuming only change a holder's time, and place
// nothing.
import server/private_rows { Private }
import server/saved_state { Tx }
import ./candidates { has_true_room, Survey }
import ./choosing { Candidate, Preference, Suggestion }
import ./promises { follows, held, holds, is_settled, keeps_history, may_save, saves_no_request }
import ./reasons { PickKind, Reason }
import ./requests { Answer, Hold, Request }
import ./schedule { Schedule }
import ./state { Event, EventKind, Person, Profile, Role, State }
import ./turns { Turns }

// Makes the request for a new post, which shares its id.
// allow(slow-guard): the only loop in its `require` is the table's search for one key.
pub fn ask(edit state: State, edit tx: Tx, thread: Str, id: Str, asker: Str, teams: [Text]) {
  require not state.requests.has(id)
  claim follows(state, old state)
  claim state.requests.row(id) is some(saved) and is_settled(old state, id, saved)

  place(edit state, edit tx, id, Request(thread, asker, teams))
}

// `to` is the teammate that the person suggests, if they name one.
pub fn decline(edit state: State, edit tx: Tx, id: Str, person: Str, to: Str?) {
  claim follows(state, old state)
  claim state.requests.row(id) is some(saved) and saved.was_declined_by(person)

  var request = state.request(id)
  teams = request.teams_held_by(person)
  record(edit state, edit tx, id, teams, :declined, person)
  request.decline(person)
  if to is some(teammate) {
    suggestion = Suggestion { by: person, to: teammate, teams }
    place_preferring(edit state, edit tx, id, request, :suggested(suggestion))
  } else {
    place(edit state, edit tx, id, request)
  }

  offer_unplaced(edit state, edit tx, [person])
}

// Adds two waits to the holder's time. If there's nothing left to accept, this saves nothing.
pub fn accept(edit state: State, edit tx: Tx, id: Str, person: Str) {
  claim follows(state, old state)

  var request = state.request(id)
  teams = request.teams_where(mention => mention.can_be_accepted(person, tx.now))
  if teams.is_empty() { return }
  record(edit state, edit tx, id, teams, :accepted, person)
  (hours, extra) = (Schedule(state.member(person).profile.hours), 2m * shortest_wait(state, teams))
  request.accept(person, tx.now, due => hours.end_of_wait(due, extra))
  save(edit state, id, request)
}

pub fn ask_back(edit state: State, edit tx: Tx, id: Str, person: Str, post: Str) {
  claim follows(state, old state)

  var request = state.request(id)
  teams = request.teams_where(mention => mention.waits_for(person, tx.now))
  record(edit state, edit tx, id, teams, :asked_back, person)
  request.ask_back(person, post, tx.now)
  save(edit state, id, request)
}

// Call this for every post. It resumes the thread's mentions that were waiting for the post's
// author, and returns their teams.
pub fn resume_for_asker(edit state: State, edit tx: Tx, thread: Str, author: Str) -> Set<Text> {
  claim follows(state, old state)

  var resumed = Set<Text>()
  for id in state.requests.all_with_key(it => it.asked_back, (thread, author)).keys() {
    invariant follows(state, old state)

    for person in state.request(id).holders() {
      resumed.extend(resume_holder(edit state, edit tx, id, person))
    }
  }

  resumed
}

fn resume_holder(edit state: State, edit tx: Tx, id: Str, person: Str) -> List<Text> {
  claim follows(state, old state)

  var request = state.request(id)
  teams = request.teams_where(mention => mention.can_be_resumed(person, tx.now))
  if teams.is_empty() { return [] }
  record(edit state, edit tx, id, teams, :replied, request.asker)
  request.resume(person, tx.now, deadline(state, person, teams, tx.now))
  save(edit state, id, request)
  teams
}

pub fn answer(edit state: State, edit tx: Tx, id: Str, teams: [Text], person: Str, post: Str) {
  claim follows(state, old state)

  var request = state.request(id)
  holders = request.holders()
  for topic in state.thread_of(request).topics {
    state.answer_counts.put((person, topic), state.answers_on(person, topic) + 1)
  }

  record(edit state, edit tx, id, teams, :answered, person)
  request.answer(teams, Answer { person, post })
  save(edit state, id, request)
  offer_unplaced(edit state, edit tx, holders)
}

pub fn withdraw(edit state: State, edit tx: Tx, id: Str) {
  claim follows(state, old state)

  var request = state.request(id)
  holders = request.holders()
  record(edit state, edit tx, id, request.open_teams(), :withdrawn, request.asker)
  request.withdraw()
  save(edit state, id, request)
  offer_unplaced(edit state, edit tx, holders)
}

// Each mention goes back to whoever had it, if it can, and the rest are then placed as usual.
pub fn reopen(edit state: State, edit tx: Tx, id: Str, teams: [Text], post: Str) {
  claim follows(state, old state)

  var request = state.request(id)
  state.reopenings.insert((request.asker, post), tx.now)
  record(edit state, edit tx, id, teams, :reopened, request.asker)
  closed = copy request.mentions
  request.reopen(teams)
  place_preferring(edit state, edit tx, id, request, :going_back(closed))
}

// Moves a request on from each holder whose time is up, and closes the mentions whose asker didn't
// reply in time. If the server was down, the next holder still gets their whole wait.
pub fn expire(edit state: State, edit tx: Tx, id: Str) {
  claim follows(state, old state)

  var request = state.request(id)
  holders = request.holders()
  for person in holders {
    for mention in request.mentions {
      if not mention.is_held_by(person) or not mention.is_overdue(tx.now) { continue }
      kind: EventKind = if mention.waits_for_asker() { :lapsed } else { :silent }
      record(edit state, edit tx, id, [mention.team], kind, person)
    }
  }

  request.expire(tx.now)
  place(edit state, edit tx, id, request)
  offer_unplaced(edit state, edit tx, holders)
}

// If nobody has been silent, this saves nothing. It doesn't fail, since that would tell the asker
// that people had declined.
pub fn retry(edit state: State, edit tx: Tx, id: Str, person: Str) {
  claim follows(state, old state)

  var request = state.request(id)
  if not request.was_ignored() { return }
  record(edit state, edit tx, id, request.unplaced_teams(), :retried, person)
  request.forget_silence()
  place(edit state, edit tx, id, request)
}

// Each of the person's waits keeps the working time that it had left.
pub fn change_profile(edit state: State, edit tx: Tx, person: Str, profile: Profile) {
  claim follows(state, old state)

  saved = state.member(person)
  (was, becomes) = (Schedule(saved.profile.hours), Schedule(profile.hours))
  state.people.put(person, Person { ..saved, profile })
  for id in state.requests_held_by(person) {
    var request = state.request(id)
    request.move_deadlines(person, due => becomes.end_of_wait(tx.now, was.worked(tx.now, due)))
    save(edit state, id, request)
  }

  offer_unplaced(edit state, edit tx, [person])
}

pub fn join_team(edit state: State, edit tx: Tx, team: Str, person: Str, role: Role) {
  claim follows(state, old state)

  if not state.seats.has((team, person)) { count_turn(edit state, team, person, Turns.join) }
  state.seats.put((team, person), role)
  offer_unplaced(edit state, edit tx, [person])
}

pub fn leave_teams(edit state: State, edit tx: Tx, teams: [Text], person: Str) {
  claim follows(state, old state)

  for team in teams { state.seats.remove((team, person)) }

  var survey = Survey(tx.now)
  for id in state.requests_held_by(person) {
    // The prover can find these itself, but only by its longest search.
    invariant follows(state, old state) and survey.is_current(state)

    var request = state.request(id)
    left = request.teams_held_by(person).filter(team => teams.has(team))
    if left.is_empty() { continue }
    record(edit state, edit tx, id, left, :left, person)
    for team in left { request.release(team, person) }

    // Any room that the leaver now has goes to the oldest requests, which this may not be.
    members = survey.candidates_for(state, id, request).filter(member => member.person != person)
    place_among(edit state, edit tx, members, id, request)
  }

  offer_unplaced(edit state, edit tx, [person])
}

// Takes one step in clearing up after a closed account, and returns true if there's more to do.
// Leaving may hand on twenty requests and each withdrawal may refill ten places, so each gets a
// change of its own. The newest is withdrawn first, so that those places don't go to requests that
// are about to be withdrawn too.
pub fn remove_person(edit state: State, edit tx: Tx, person: Str) -> Bool {
  claim follows(state, old state)

  teams = state.teams_of(person)
  if not teams.is_empty() {
    leave_teams(edit state, edit tx, teams, person)
    return true
  }

  asked = state.requests.all_with_key(it => it.waiting_asker, person).keys()
  if asked.last() is some(newest) {
    withdraw(edit state, edit tx, newest)
    return true
  }

  _ = state.interruptions.remove_range(:under(person))
  _ = state.reopenings.remove_range(:under(person))
  _ = state.answer_counts.remove_range(:under(person))
  _ = state.turns.remove_range(:under(person))
  state.people.remove(person)
  false
}

// Places the waiting requests that one of these people may now have room for, oldest first.
fn offer_unplaced(edit state: State, edit tx: Tx, people: [Text]) {
  claim follows(state, old state)

  var survey = Survey(tx.now), last = ""
  loop {
    last = people.filter_map(person => oldest_offer(state, person, last)).min() else return
    request = state.request(last)
    place_among(edit state, edit tx, survey.candidates_for(state, last, request), last, request)
  }
}

// Returns the first request past the id `after` that has an unplaced mention the person could take.
fn oldest_offer(state: State, person: Str, after: Str) -> Text? {
  room = state.member(person).profile.open_limit - state.held_count(person)
  if room < 0 { return none }
  firsts = state.teams_of(person).filter_map(team => {
    // Someone who is full can still take another mention of a request that they hold.
    walk = if room == 0 {
      state.requests.all_with_key(it => it.holder, person)
    } else {
      state.requests.all_with_key(it => it.unplaced_team, team)
    }

    for row in walk.after(after) {
      request = row.value()
      if request.is_unplaced(team) and choosing.bar_on(person, request) is none {
        return some(copy row.key())
      }
    }

    none
  })

  firsts.min()
}

// Finds holders for as many of the request's unplaced mentions as it can, and saves it.
fn place(edit state: State, edit tx: Tx, id: Str, take request: Request) {
  proved require may_save(state, id, request)
  claim follows(state, old state)
  claim state.requests.row(id) is some(saved) and is_settled(old state, id, saved)
  claim state.requests.row(id) is some(saved) and saved.continues(old request)

  var survey = Survey(tx.now)
  place_among(edit state, edit tx, survey.candidates_for(state, id, request), id, request)
}

// Those whom the preference names take the mentions that they can, and the rest are then placed as
// usual.
fn place_preferring(
  edit state: State,
  edit tx: Tx,
  id: Str,
  take request: Request,
  preference: Preference,
) {
  proved require may_save(state, id, request)
  claim follows(state, old state)
  claim state.requests.row(id) is some(saved) and saved.continues(old request)

  var survey = Survey(tx.now)
  members = survey.candidates_preferring(state, id, request, preference)
  pick_preferred(edit state, edit tx, members, id, edit request, preference)
  place_among(edit state, edit tx, members, id, request)
}

fn pick_preferred(
  edit state: State,
  edit tx: Tx,
  members: [Candidate],
  id: Str,
  edit request: Request,
  preference: Preference,
) {
  claim saves_no_request(state, old state) and request.continues(old request)

  // It only gives the request to those who have room for it, and by a suggestion only to the person
  // who was named.
  claim every person: Text {
    if request.is_held_by(person) and not (old request).is_held_by(person) {
      (if preference is :suggested(suggestion) { person == suggestion.to })
        and any member in members {
          member.person == person and member.other_requests < member.open_limit
        }
    }
  }

  kind = PickKind.preferred(preference)
  for member in members {
    teams = member.teams_preferred(preference, request, members)
    if teams.is_empty() { continue }
    pick(edit state, edit tx, members, id, edit request, member.person, teams, kind)
  }
}

fn place_among(
  edit state: State,
  edit tx: Tx,
  members: [Candidate],
  id: Str,
  take request: Request,
) {
  proved require may_save(state, id, request)
  proved require every member in members { has_true_room(member, state, id) }
  claim follows(state, old state)
  claim state.requests.row(id) is some(saved) and saved.continues(old request)

  // It only stops when nobody is left to pick.
  claim state.requests.row(id) is some(saved)
    and (every member in members { not member.could_take(saved) })
    and every team: Text {
      if saved.is_unplaced(team) { (old request).is_unplaced(team) }
    }

  // Another mention of a request that someone holds adds nothing to their load.
  claim every key: (Text, Moment, Text) {
    if (old request).is_held_by(key.0) {
      state.interruptions.row(key) == (old state).interruptions.row(key)
    }
  }

  usual = PickKind.usual(choosing.those_losing_teams(request, members))
  while choosing.choose(request, members) is some(chosen) {
    // The prover can find this itself, but only by its longest search.
    invariant saves_no_request(state, old state)
    invariant every person: Text {
      if (old request).is_held_by(person) { request.is_held_by(person) }
    }

    teams = chosen.teams.filter(team => request.is_unplaced(team))
    pick(edit state, edit tx, members, id, edit request, chosen.person, teams, usual)
  }

  already_unplaced = state.requests.read(id, saved => saved.unplaced_teams()) else []
  for team in request.unplaced_teams() {
    if already_unplaced.has(team) { continue }
    record(edit state, edit tx, id, [team], :unplaced, none, Reason(request, members, team, usual))
  }

  save(edit state, id, request)
}

// Makes the person the holder of these unplaced mentions, and records each team's reason. That
// counts as their turn and as load.
fn pick(
  edit state: State,
  edit tx: Tx,
  members: [Candidate],
  id: Str,
  edit request: Request,
  person: Str,
  teams: [Text],
  kind: PickKind,
) {
  claim saves_no_request(state, old state) and request.continues(old request)
  claim every other: Text {
    if other != person { request.is_held_by(other) == (old request).is_held_by(other) }
  }

  claim if (old request).is_held_by(person) { request.is_held_by(person) }

  for team in teams {
    record(edit state, edit tx, id, [team], :picked, person, Reason(request, members, team, kind))
    count_turn(edit state, team, person, Turns.pick)
  }

  if not request.is_held_by(person) {
    state.interruptions.insert((person, tx.now, tx.new_id()), id)
  }

  request.assign(teams, Hold { person, since: tx.now, due: deadline(state, person, teams, tx.now) })
}

// Every edit of the requests table goes through here.
fn save(edit state: State, id: Str, take request: Request) {
  proved require may_save(state, id, request)
  claim follows(state, old state)
  claim state.requests.row(id) == old request

  // A proof only knows that the saved rows are all in the index once the code has read it.
  _ = state.requests.count_by(it => it.holder, request.asker)
  state.requests.put(id, request)

  // Only a new holder's count can have gone up.
  prove every person: Text {
    if holds(old state, id, person) { held(state, person) <= held(old state, person) }
  }

  prove every person: Text {
    if not holds(state, id, person) { held(state, person) <= held(old state, person) }
  }
}

fn count_turn(edit state: State, team: Str, person: Str, count: fn(edit Turns, Int)) {
  claim identical(state, State { ..old state, turns: state.turns, last_turn: state.last_turn })

  var turns = state.turns_in(team, person)
  state.last_turn += 1
  count(edit turns, state.last_turn)
  state.turns.put((person, team), turns)
}

// Someone who is picked for several teams at once gets the shortest of their waits.
fn deadline(state: State, person: Str, teams: [Text], now: Moment) -> Moment {
  Schedule(state.member(person).profile.hours).end_of_wait(now, 1m * shortest_wait(state, teams))
}

fn shortest_wait(state: State, teams: [Text]) -> Int {
  claim every name in teams {
    state.teams.row(name) is some(team) and result <= team.wait_minutes
  }

  claim any name in teams {
    state.teams.row(name) is some(team) and result == team.wait_minutes
  }

  waits =
    teams.map(name => (state.teams.get(name) else panic("teams are never removed")).wait_minutes)
  waits.min() else panic("a person is picked for at least one team")
}

// Adds an event to the history of each of these teams.
fn record(
  edit state: State,
  edit tx: Tx,
  request: Str,
  teams: [Text],
  kind: EventKind,
  person: Str?,
  reason: Reason? = none,
) {
  claim keeps_history(state, old state)

  event = Event { at: tx.now, request, kind, person, reason }
  for team in teams {
    state.history.insert((team, tx.new_id()), Private(team, event))
  }
}
