// Looks up the facts that a choice is based on.
import ./choosing { Candidate }
import ./promises { limit, may_hold }
import ./requests { Request }
import ./schedule { Schedule }
import ./state { State }

// How far back recent load goes.
const recent_period = 24h * 14

// One change may place many requests, so this works through each profile only once. Don't keep it
// past that change, or past an edit to a profile.
pub type Survey { now: Moment, profiles: Map<Text, ProfileFacts> = Map() }
data ProfileFacts { open_limit: Size, minutes_until_work: Size, topics: Set<Text> }

pub fn Survey.new(now: Moment) -> Survey { Survey { now } }

// Whether the limits that it has looked up are still right.
pub spec fn Survey.is_current(self, state: State) -> Bool {
  every person, facts in @profiles { facts.open_limit == limit(state, person) }
}

fn profile_facts(state: State, person: Str, now: Moment) -> ProfileFacts {
  claim result.open_limit == limit(state, person)

  profile = state.member(person).profile
  ProfileFacts {
    open_limit: profile.open_limit,
    minutes_until_work: Schedule(profile.hours).time_until_work(now).round_up(1m) / 1m,
    topics: Set<Text>.of(profile.topics),
  }
}

// Returns each member of the teams whose mentions are unplaced, once.
pub fn Survey.candidates_for(
  edit self,
  state: State,
  id: Str,
  request: Request,
) -> List<Candidate> {
  proved require @is_current(state)
  claim @is_current(state)
  claim every member in result {
    if member.other_requests < member.open_limit { may_hold(state, id, member.person) }
  }

  var teams_by_person = Map<Text, List<Text>>()
  for team in request.unplaced_teams() {
    for person in state.members_of(team) { teams_by_person.get_or_insert(person, []).push(team) }
  }

  // `held_count` counts saved rows, and this change may have taken the request from someone since.
  saved_holders = state.requests.read(id, saved => saved.holders()) else []
  (topics, now) = (state.thread_of(request).topics, @now)
  teams_by_person.map((person, teams) => {
    profile = @profiles.get_or_insert_by(person, () => profile_facts(state, person, now))
    Candidate {
      person,
      teams,
      other_requests: state.held_count(person) - Int(saved_holders.has(person)),
      open_limit: profile.open_limit,
      minutes_until_work: profile.minutes_until_work,
      is_in_thread: state.posts.count_by(it => it.thread_and_author, (request.thread, person)) > 0,
      knows_topic: topics.any(topic => profile.topics.has(topic)),
      topic_answers: topics.map(topic => state.answers_on(person, topic)).max() else 0,
      recent_requests: recent_requests(state, person, now),
      last_picked: last_picked(state, person),
    }
  })
}

// This counts the requests from all of their teams, however those ended.
pub fn recent_requests(state: State, person: Str, now: Moment) -> Size {
  state.interruptions.all().under(person).from((person, now - recent_period)).count()
}

fn last_picked(state: State, person: Str) -> Moment? {
  latest = state.interruptions.all().under(person).reversed().limit(1).keys()
  (try latest.first()).1
}
