// Proves that no GET tells anyone about the reasons or shares of a team that they don't lead, and
// that a request is shown without its declines and silences. Nothing calls this code.
import error
import json
import server/http { SignedIn }
import ./access
import ./requests { Request }
import ./routes/inbox
import ./routes/paging { Wanted }
import ./routes/profiles
import ./routes/reports
import ./routes/request_view { RequestView }
import ./routes/teams
import ./routes/threads
import ./state { State }

// Every GET route that reads the State. Add a case for each new one.
pub type Get =
  | me
  | my_requests
  | my_asked
  | my_answered
  | threads
  | thread
  | posts
  | request
  | teams
  | team
  | team_requests
  | team_unplaced
  | shares
  | team_history
  | request_history

// All that a GET may be given. Each route uses some of it.
pub data Inputs { team: Text, id: Text, wanted: Wanted, since: Moment, now: Moment }

fn reply_to(state: State, caller: SignedIn<Text>, get: Get, inputs: Inputs) -> Text {
  Inputs { team, id, wanted, since, now } = inputs
  match get {
    :me => json.encode(profiles.view_of(state, caller.id))
    :my_requests => json.encode(inbox.held_page(state, caller.id, wanted))
    :my_asked => json.encode(inbox.asked_page(state, caller.id, wanted))
    :my_answered => json.encode(inbox.answered_page(state, caller.id, wanted, now))
    :threads => json.encode(threads.threads_page(state, wanted))
    :thread => json.encode(threads.view_of(state, id))
    :posts => json.encode(threads.posts_page(state, id, wanted))
    :request => json.encode(inbox.view_of(state, id))
    :teams => json.encode(teams.teams_page(state, wanted))
    :team => json.encode(teams.view_of(state, team))
    :team_requests => json.encode(inbox.open_page(state, team, wanted))
    :team_unplaced => json.encode(inbox.unplaced_page(state, team, wanted))
    :shares => json.encode(reports.shares_for(state, caller, team, since, now))
    :team_history => json.encode(reports.team_events(state, caller, team, wanted))
    :request_history => json.encode(reports.request_events(state, caller, team, id, wanted))
  }
}

type Outcome = replied(Text) | refused(error.Error)

fn outcome_of(state: State, caller: SignedIn<Text>, get: Get, inputs: Inputs) -> Outcome {
  :replied(reply_to(state, caller, get, inputs) catch refusal { return :refused(refusal) })
}

// Swapping in any other history, load, turns and experience changes no reply and no refusal, unless
// the caller asks for a report on a team that they lead.
pub fn secrets_change_no_reply(
  edit state: State,
  other: State,
  caller: SignedIn<Text>,
  get: Get,
  inputs: Inputs,
) -> ProofOnly<Bool> fails nothing {
  claim result

  // This doesn't ask access.stet who leads, or a mistake there would change the rule too.
  leads =
    caller.role >= access.admin_role or state.seats.get((inputs.team, caller.id)) is some(:lead)
  if leads and get is :shares | :team_history | :request_history { return proof_only(true) }

  before = outcome_of(state, caller, get, inputs)
  state.history = copy other.history
  state.interruptions = copy other.interruptions
  state.answer_counts = copy other.answer_counts
  state.turns = copy other.turns
  state.last_turn = other.last_turn
  after = outcome_of(state, caller, get, inputs)
  proof_only(identical(before, after))
}

// Two requests that differ only in who declined or stayed silent are shown alike.
pub proof fn declines_and_silence_are_hidden(state: State, id: Str, one: Request, other: Request) {
  require one.thread == other.thread and one.asker == other.asker and one.mentions == other.mentions

  claim identical(RequestView(state, id, one), RequestView(state, id, other))
}
