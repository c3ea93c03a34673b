// What a team's leads see.
import error
import json { Json }
import server/http { SignedIn }
import server/verbs { Verbs }
import /src/access
import /src/candidates
import /src/choosing { Obstacle, Points }
import /src/mentions { Slug }
import /src/reasons { Standing }
import /src/state { database, Event, EventKind, State }
import ./paging { Listing, Wanted }

pub fn add_routes(edit router: http.Router<Text>) {
  router.read("GET /teams/:team/shares", shares)
  router.read("GET /teams/:team/history", team_history)
  router.read("GET /teams/:team/history/:id", request_history)
}

type Days = Int where 1 <= it <= 3_650
data Period is http.Query { days: Days = 30 }

pub data Shares is Json { since: Moment, picked: Int, unplaced: Int, members: List<Share> }

// The last three count all of the person's teams, which explains a small share of this one.
pub data Share {
  name: Text,
  picked: Int,
  percent: F64,
  answered: Int,
  declined: Int,
  silent: Int,
  accepted: Int,
  asked_back: Int,
  lapsed: Int,
  suggested: Int,
  recent_requests: Int,
  open_requests: Int,
  open_limit: Int,
}

fn shares(caller: SignedIn<Text>, call: http.Request, team: Slug, period: Period) -> Shares {
  now = Clock.now()
  since = now - 24h * period.days
  database.read(call, state => shares_for(state, caller, team, since, now))
}

pub fn shares_for(
  state: State,
  caller: SignedIn<Text>,
  team: Str,
  since: Moment,
  now: Moment,
) -> Shares {
  lead = access.lead_of(state, caller, team)
  people = state.members_of(lead.team)
  total = people.sum(person => lead.count_events(state, person, :picked, since))
  members = people.map(id => {
    person = state.member(id)
    picked = lead.count_events(state, id, :picked, since)
    Share {
      name: person.name,
      picked,
      percent: if total == 0 { 0.0 } else { (F64(picked) * 1000.0 / F64(total)).round() / 10.0 },
      answered: lead.count_events(state, id, :answered, since),
      declined: lead.count_events(state, id, :declined, since),
      silent: lead.count_events(state, id, :silent, since),
      accepted: lead.count_events(state, id, :accepted, since),
      asked_back: lead.count_events(state, id, :asked_back, since),
      lapsed: lead.count_events(state, id, :lapsed, since),
      suggested: lead.count_suggested(state, id, since),
      recent_requests: candidates.recent_requests(state, id, now),
      open_requests: state.held_count(id),
      open_limit: person.profile.open_limit,
    }
  })

  Shares {
    since,
    picked: total,
    unplaced: state.requests.count_by(it => it.unplaced_team, lead.team),
    members: members.sorted_by(share => (-share.picked, share.name[..])),
  }
}

pub data EventView is Json {
  at: Moment,
  request: Text,
  kind: EventKind,
  person: Text?,
  reason: Text?,
  considered: List<StandingView>?,
}

pub data StandingView {
  name: Text?,
  ruled_out: Obstacle?,
  held_back: Text?,
  teams_covered: Int,
  was_holder: Bool,
  total: Int,
  points: Points,
  minutes_until_work: Int,
  recent_requests: Int,
  other_requests: Int,
  open_limit: Int,
}

fn event_view(state: State, event: Event) -> EventView {
  EventView {
    at: event.at,
    request: event.request,
    kind: event.kind,
    person: if event.person is some(person) { state.name_of(person) } else { none },
    reason: event.reason?.summary(id => state.name_of(id)),
    considered: event.reason?.standings.map(standing => standing_view(state, standing)),
  }
}

fn standing_view(state: State, standing: Standing) -> StandingView {
  Standing { candidate, reach, was_holder, points, obstacle, .. } = standing
  StandingView {
    name: state.name_of(candidate.person),
    ruled_out: obstacle,
    held_back: standing.held_back(),
    teams_covered: reach,
    was_holder,
    total: points.total(),
    points,
    minutes_until_work: candidate.minutes_until_work,
    recent_requests: candidate.recent_requests,
    other_requests: candidate.other_requests,
    open_limit: candidate.open_limit,
  }
}

fn team_history(
  caller: SignedIn<Text>,
  call: http.Request,
  team: Slug,
  wanted: Wanted,
) -> Listing<EventView> {
  database.read(call, state => team_events(state, caller, team, wanted))
}

pub fn team_events(
  state: State,
  caller: SignedIn<Text>,
  team: Str,
  wanted: Wanted,
) -> Listing<EventView> {
  lead = access.lead_of(state, caller, team)
  newest_first = state.history.all().under(team).reversed()
  page = newest_first.page(wanted.from, wanted.limit, (_, row) => event_view(state, lead.read(row)))
  paging.listing(page)
}

fn request_history(
  caller: SignedIn<Text>,
  call: http.Request,
  team: Slug,
  id: Str,
  wanted: Wanted,
) -> Listing<EventView> {
  database.read(call, state => request_events(state, caller, team, id, wanted))
}

pub fn request_events(
  state: State,
  caller: SignedIn<Text>,
  team: Str,
  id: Str,
  wanted: Wanted,
) -> Listing<EventView> {
  lead = access.lead_of(state, caller, team)
  if not state.requests.has(id) { fail error.not_found() }
  events = state.history.all_with_key(it => it.team_and_request, (team, id))
  page = events.page(wanted.from, wanted.limit, (_, row) => event_view(state, lead.read(row)))
  paging.listing(page)
}
