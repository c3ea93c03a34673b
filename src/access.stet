// Who may do what. Everyone who is signed in may read and post, and the rest is decided here.
import error
import server/http { SignedIn }
import ./state { State }

pub const admin_role = 1

// The right to manage one team.
pub check Lead { pub team: Text }

fn leads(state: State, caller: SignedIn<Text>, team: Str) -> Bool {
  caller.role >= admin_role or state.seats.get((team, caller.id)) is some(:lead)
}

pub fn lead_of(state: State, caller: SignedIn<Text>, team: Str) -> Lead {
  if not state.teams.has(team) { fail error.not_found() }
  if not leads(state, caller, team) {
    fail error.forbidden("Only the team's leads may do that.", code: "not_lead")
  }

  Lead { team }
}

// Anyone may leave a team, but it takes a lead to remove someone else.
pub fn permit_removal(state: State, caller: SignedIn<Text>, team: Str, person: Str) {
  if person != caller.id { _ = lead_of(state, caller, team) }
}
