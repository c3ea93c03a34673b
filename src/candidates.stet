// Looks up the facts that a choice is based on.
import ./choosing { Candidate, Preference }
import ./promises { has_room, held, limit }
import ./requests { Request }
import ./schedule { Schedule }
import ./state { State }
import ./turns { Teammate }

// How far back recent load goes.
const recent_period = 24h * 14

// One change may place many requests, so this works through each profile only once. Don't keep it
// past that change, or past an edit to a profile.
pub type Survey { now: Moment, profiles: Map<Text, ProfileFacts> = Map() }
data ProfileFacts { open_limit: Size, minutes_until_work: Size, topics: Set<Text> }

pub fn Survey.new(now: Moment) -> Survey { Survey { now } }

// Whether the limits and topics that it has looked up are still right.
pub spec fn Survey.is_current(self, state: State) -> Bool {
  every person, facts in @profiles { facts.are_of(state, person) }
}

spec fn ProfileFacts.are_of(self, state: State, person: Str) -> Bool {
  state.people.row(person) is some(found)
    and @open_limit == found.profile.open_limit
    and every topic: Text {
      @topics.has(topic) == found.profile.topics.any(known => known == topic)
    }
}

fn profile_facts(state: State, person: Str, now: Moment) -> ProfileFacts {
  claim result.are_of(state, person)

  profile = state.member(person).profile
  ProfileFacts {
    open_limit: profile.open_limit,
    minutes_until_work: Schedule(profile.hours).time_until_work(now).round_up(1m) / 1m,
    topics: Set<Text>.of(profile.topics),
  }
}

// Returns each member of the teams whose mentions are unplaced, once.
pub fn Survey.candidates_for(
  edit self,
  state: State,
  id: Str,
  request: Request,
) -> List<Candidate> {
  proved require @is_current(state)
  claim @is_current(state)
  claim every member in result {
    has_true_room(member, state, id)
      and (state.threads.row(request.thread) is some(thread)
        and has_true_topics(member, state, thread.topics))
      and every team in member.teams { state.seats.row((team, member.person)) is not none }
  }

  claim lists_everyone(result, state, request)

  // `held_count` counts saved rows, and this change may have taken the request from someone since.
  saved_holders = state.requests.read(id, saved => saved.holders()) else []
  topics = state.thread_of(request).topics
  teams_by_person = members_of_any(state, request.unplaced_teams())
  members = teams_by_person.map((person, teams) => {
    @candidate(state, request.thread, topics, person, teams, saved_holders.has(person))
  })

  prove every person, teams in teams_by_person {
    any member in members { member.person == person and member.teams == teams }
  }

  with_turns(state, request, members)
}

// The same, for a request whose mentions go first to those whom a preference names.
pub fn Survey.candidates_preferring(
  edit self,
  state: State,
  id: Str,
  request: Request,
  preference: Preference,
) -> List<Candidate> {
  proved require @is_current(state)
  claim every member in result { has_true_room(member, state, id) }

  with_overloads(request, @candidates_for(state, id, request), preference)
}

// Fills in each member's `overloaded_in`, which depends on the loads of those who could take the
// request.
fn with_overloads(
  request: Request,
  members: [Candidate],
  preference: Preference,
) -> List<Candidate> {
  claim result.size == members.size and every at, member in result {
    member == Candidate { ..members[at], overloaded_in: member.overloaded_in }
  }

  members.map(member => {
    Candidate { ..member, overloaded_in: member.teams_overloaded(preference, request, members) }
  })
}

// Fills in each member's `out_of_turns_in`, which depends on which of the others could take the
// request.
fn with_turns(state: State, request: Request, take members: List<Candidate>) -> List<Candidate> {
  for team in request.unplaced_teams() {
    people = Set.of(out_of_turns_in_team(state, request, members, team))
    for edit member in members {
      if people.has(member.person) { member.out_of_turns_in.push(team) }
    }
  }

  members
}

fn out_of_turns_in_team(
  state: State,
  request: Request,
  members: [Candidate],
  team: Str,
) -> List<Text> {
  claim every person: Text {
    result.has(person) == any member in members {
      member.person == person and is_able_in(member, request, team) and any other in members {
        is_able_in(other, request, team)
          and other.minutes_until_work <= member.minutes_until_work
          and state.turns_in(team, member.person)
            .has_three_since(state.turns_in(team, other.person))
      }
    }
  }

  turns.those_out_of_turns(members.filter_map(member => {
    if not member.teams.has(team) or member.obstacle(request) is not none { return none }
    Candidate { person, minutes_until_work, .. } = member
    some(Teammate { person, minutes_until_work, turns: state.turns_in(team, person) })
  }))
}

spec fn is_able_in(member: Candidate, request: Request, team: Str) -> Bool {
  member.teams.has(team) and member.obstacle(request) is none
}

fn Survey.candidate(
  edit self,
  state: State,
  thread: Str,
  topics: [Text],
  person: Str,
  teams: [Text],
  is_saved_holder: Bool,
) -> Candidate {
  proved require @is_current(state)
  claim @is_current(state)
  claim result.person == person and result.teams == teams
  claim result.open_limit == limit(state, person)
  claim result.other_requests == min(held(state, person), 1 << 50) - Int(is_saved_holder)
  claim has_true_topics(result, state, topics)

  now = @now
  profile = @profiles.get_or_insert_by(person, () => profile_facts(state, person, now))
  Candidate {
    person,
    teams,
    other_requests: state.held_count(person) - Int(is_saved_holder),
    open_limit: profile.open_limit,
    minutes_until_work: profile.minutes_until_work,
    is_in_thread: state.posts.count_by(it => it.thread_and_author, (thread, person)) > 0,
    knows_topic: topics.any(topic => profile.topics.has(topic)),
    topic_answers: topics.map(topic => state.answers_on(person, topic)).max() else 0,
    recent_requests: recent_requests(state, person, now),
    last_picked: last_picked(state, person),
  }
}

// Whether the member seems to have room for the request exactly when they do.
pub spec fn has_true_room(member: Candidate, state: State, id: Str) -> Bool {
  (member.other_requests < member.open_limit) == has_room(state, id, member.person)
}

pub spec fn lists_everyone(members: [Candidate], state: State, request: Request) -> Bool {
  every seat: (Text, Text) {
    if request.is_unplaced(seat.0) and state.seats.row(seat) is not none {
      any member in members { member.person == seat.1 and member.teams.has(seat.0) }
    }
  }
}

// Returns which of these teams each of their members belongs to.
fn members_of_any(state: State, teams: [Text]) -> Map<Text, List<Text>> {
  claim every seat: (Text, Text) {
    lists(result, seat) == (teams.has(seat.0) and state.seats.row(seat) is not none)
  }

  var teams_by_person = Map<Text, List<Text>>()
  for done, team in teams {
    invariant every seat: (Text, Text) {
      lists(teams_by_person, seat)
        == (teams[..done].has(seat.0) and state.seats.row(seat) is not none)
    }

    members = state.members_of(team)
    spec earlier = teams_by_person
    for at, person in members {
      invariant every seat: (Text, Text) {
        lists(teams_by_person, seat)
          == (lists(earlier, seat) or (seat.0 == team and members[..at].has(seat.1)))
      }

      teams_by_person.get_or_insert(person, []).push(team)
    }
  }

  teams_by_person
}

spec fn lists(teams_by_person: Map<Text, List<Text>>, seat: (Text, Text)) -> Bool {
  teams_by_person.get(seat.1) is some(teams) and teams.has(seat.0)
}

// Any one of the thread's topics will do, and the one that they've answered most counts.
spec fn has_true_topics(member: Candidate, state: State, topics: [Text]) -> Bool {
  opaque
  person = state.people.row(member.person) else return false
  member.knows_topic == (any topic in topics { person.profile.topics.any(known => known == topic) })
    and (every topic in topics {
      member.topic_answers >= state.answers_on(member.person, topic)
    })
    and (member.topic_answers == 0 or any topic in topics {
      member.topic_answers == state.answers_on(member.person, topic)
    })
}

// This counts the requests from all of their teams, however those ended.
pub fn recent_requests(state: State, person: Str, now: Moment) -> Size {
  state.interruptions.all().under(person).from((person, now - recent_period)).count()
}

fn last_picked(state: State, person: Str) -> Moment? {
  claim every key: (Text, Moment, Text) {
    if key.0 == person and state.interruptions.row(key) is not none {
      result is some(latest) and key.1 <= latest
    }
  }

  latest = state.interruptions.all().under(person).reversed().limit(1).keys()
  (try latest.first()).1
}
