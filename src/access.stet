// Who may do what. Everyone who is signed in may read and post, and the rest is decided here.
import error
import server/http { SignedIn }
import server/private_rows { Private, Reader }
import ./requests { Request }
import ./state { Event, EventKind, State }

pub const admin_role = 1

// The right to manage one team, and to read its history.
pub check Lead { pub team: Text, reader: Reader }

pub fn Lead.read(self, stored: Private<Event>) -> Event {
  stored.read(@reader) else panic("a lead is only given their own team's history")
}

pub fn Lead.count_events(self, state: State, person: Str, kind: EventKind, since: Moment) -> Size {
  events = state.history.all_by(it => it.tally).under((@team, person, kind.name))
  events.from((@team, person, kind.name, since)).count()
}

pub fn Lead.count_suggested(self, state: State, person: Str, since: Moment) -> Size {
  picks = state.history.all_by(it => it.suggested).under((@team, person))
  picks.from((@team, person, since)).count()
}

fn leads(state: State, caller: SignedIn<Text>, team: Str) -> Bool {
  caller.role >= admin_role or state.seats.get((team, caller.id)) is some(:lead)
}

pub fn lead_of(state: State, caller: SignedIn<Text>, team: Str) -> Lead {
  claim if succeeds {
    result.reader.owner == team
      and (caller.role >= admin_role or state.seats.row((team, caller.id)) is some(:lead))
  }

  claim if state.teams.has(team) and state.seats.row((team, caller.id)) is some(:lead) { succeeds }

  if not state.teams.has(team) { fail error.not_found() }
  if not leads(state, caller, team) {
    fail error.forbidden("Only the team's leads may do that.", code: "not_lead")
  }

  Lead { team, reader: private_rows.read_as(team) }
}

// Anyone may leave a team, but it takes a lead to remove someone else.
pub fn permit_removal(state: State, caller: SignedIn<Text>, team: Str, person: Str) {
  if person != caller.id { _ = lead_of(state, caller, team) }
}

// Fails unless the request is still waiting for an answer.
fn open_request(state: State, id: Str) -> Request {
  request = error.found(state.requests.get(id))
  if request.open_teams().is_empty() {
    fail error.conflict("It has been answered or withdrawn, or has lapsed.", code: "closed")
  }

  request
}

pub fn permit_decline(state: State, caller: SignedIn<Text>, id: Str) {
  claim succeeds == (state.requests.row(id) is some(request) and request.is_held_by(caller.id))

  if not open_request(state, id).is_held_by(caller.id) { fail not_holder() }
}

// Returns the id of the person whom a holder suggests. It doesn't ask whether they could be picked,
// since a refusal would then give away who had declined or stayed silent.
pub fn teammate_named(state: State, caller: SignedIn<Text>, id: Str, name: Str) -> Text {
  claim if succeeds {
    result != caller.id
      and state.requests.row(id) is some(request)
      and any mention in request.mentions {
        mention.is_held_by(caller.id) and state.seats.has((mention.team, result))
      }
  }

  teams = state.request(id).teams_held_by(caller.id)
  if state.person_named(name) is some(person)
      and person != caller.id
      and teams.any(team => state.seats.has((team, person))) {
    return person
  }

  fail error.conflict("Name someone else in a team that you hold it for.", code: "not_teammate")
}

fn not_holder() -> error.Error {
  error.conflict("You don't hold this request.", code: "not_holder")
}

// Someone whose time is up can't get more, even if the timer hasn't moved the request on yet.
pub fn permit_more_time(state: State, caller: SignedIn<Text>, id: Str, now: Moment) {
  claim succeeds
    == (state.requests.row(id) is some(request) and any mention in request.mentions {
      mention.status is :held(hold) and hold.person == caller.id and now < hold.due
    })

  mentions = error.found(state.requests.get(id)).mentions
  if not mentions.any(mention => mention.is_held_by(caller.id) and not mention.is_overdue(now)) {
    fail not_holder()
  }
}

pub fn permit_question(state: State, caller: SignedIn<Text>, id: Str, now: Moment) {
  claim succeeds
    == (state.requests.row(id) is some(request) and any mention in request.mentions {
      mention.status is :held(hold)
        and hold.person == caller.id
        and hold.question is none
        and now < hold.due
    })

  permit_more_time(state, caller, id, now)
  if not state.request(id).mentions.any(mention => mention.waits_for(caller.id, now)) {
    fail error.conflict("It's already waiting for its asker.", code: "already_asked")
  }
}

pub fn permit_withdrawal(state: State, caller: SignedIn<Text>, id: Str) {
  claim if succeeds {
    state.requests.row(id) is some(request) and request.asker == caller.id
  }

  if open_request(state, id).asker != caller.id {
    fail error.forbidden("Only its asker may withdraw a request.", code: "not_asker")
  }
}

pub fn permit_retry(state: State, caller: SignedIn<Text>, id: Str) {
  request = open_request(state, id)
  unplaced = request.unplaced_teams()
  if unplaced.is_empty() {
    fail error.conflict("None of its mentions is unplaced.", code: "placed")
  }

  if request.asker != caller.id and not unplaced.any(team => leads(state, caller, team)) {
    fail error.forbidden("Only its asker or a lead may retry a request.", code: "not_lead")
  }
}

// Returns the teams that the caller's answer would speak for. A holder answers what they were
// asked, and anyone else may volunteer for their own teams.
pub fn teams_to_answer(state: State, caller: SignedIn<Text>, id: Str) -> List<Text> {
  // Nobody closes a mention unless they hold it or are in its team, and an asker closes none.
  claim if succeeds {
    state.requests.row(id) is some(request)
      and caller.id != request.asker
      and every team in result {
        state.seats.has((team, caller.id)) or any mention in request.mentions {
          mention.team == team and mention.is_held_by(caller.id)
        }
      }
  }

  request = open_request(state, id)
  if request.is_held_by(caller.id) { return request.teams_held_by(caller.id) }
  teams = request.open_teams().filter(team => state.seats.has((team, caller.id)))
  if teams.is_empty() or caller.id == request.asker {
    fail error.forbidden("It isn't waiting for an answer from you.", code: "not_asked")
  }

  teams
}

// Returns the teams whose mentions the caller's reopening is for.
pub fn teams_to_reopen(
  state: State,
  caller: SignedIn<Text>,
  id: Str,
  listed: List<Text>?,
  now: Moment,
) -> List<Text> {
  claim if succeeds {
    state.requests.row(id) is some(request)
      and request.asker == caller.id
      and not result.is_empty()
      and every team in result {
        (if listed is some(wanted) { wanted.has(team) }) and any mention in request.mentions {
          mention.team == team and state.can_reopen(request.thread, mention, now)
        }
      }
  }

  request = error.found(state.requests.get(id))
  if request.asker != caller.id {
    fail error.forbidden("Only its asker may reopen a request.", code: "not_asker")
  }

  recent = request.teams_where(mention => state.can_reopen(request.thread, mention, now))
  wanted = listed else recent
  if wanted.is_empty() or not wanted.all(team => recent.has(team)) {
    fail error.conflict(
      "Only a mention that was answered or lapsed in the last 14 days can be reopened.",
      code: "not_reopenable",
    )
  }

  recent.filter(team => wanted.has(team))
}
