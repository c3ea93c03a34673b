// Every change to who holds a request. Each public function here ends by placing whatever it has
// made possible to place, so that no mention waits while someone could take it.
import server/saved_state { Tx }
import ./candidates { candidates_for }
import ./choosing
import ./requests { Hold, Request }
import ./schedule { Schedule }
import ./state { State }

// Makes the request for a new post, which shares its id.
pub fn ask(edit state: State, edit tx: Tx, thread: Str, id: Str, teams: [Text]) {
  place(edit state, edit tx, id, Request(thread, tx.user_id, teams))
}

// Finds holders for as many of the request's unplaced mentions as it can, and saves it.
fn place(edit state: State, edit tx: Tx, id: Str, take request: Request) {
  members = candidates_for(state, request, tx.now)
  while choosing.choose(request, members) is some(chosen) {
    teams = chosen.teams.filter(team => request.is_unplaced(team))
    if not request.is_held_by(chosen.person) {
      state.interruptions.insert((chosen.person, tx.now, tx.new_id()), id)
    }

    due = deadline(state, chosen.person, teams, tx.now)
    request.assign(teams, Hold { person: chosen.person, since: tx.now, due })
  }

  state.requests.put(id, request)
}

// Someone who is picked for several teams at once gets the shortest of their waits.
fn deadline(state: State, person: Str, teams: [Text], now: Moment) -> Moment {
  waits = state.teams.get_all(teams).map(((_, team)) => team.wait_minutes)
  minutes = waits.min() else panic("a person is picked for at least one team")
  Schedule(state.member(person).profile.hours).end_of_wait(now, 1m * minutes)
}
