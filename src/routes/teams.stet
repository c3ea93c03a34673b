// Teams and their members. The admin creates a team, and its leads manage it.
import error
import json { Json }
import server/http { Response, SignedIn, Staff }
import server/verbs { Verbs }
import /src/access
import /src/dispatch
import /src/mentions { Slug }
import /src/state { database, Role, State, Team, WaitMinutes }
import ./paging { Listing, Wanted }

pub fn add_routes(edit router: http.Router<Text>) {
  router.read("GET /teams", list)
  router.write("POST /teams", create)
  router.read("GET /teams/:team", show)
  router.write("PATCH /teams/:team", change)
  router.write("PUT /teams/:team/members/:name", put_member)
  router.write("DELETE /teams/:team/members/:name", remove_member)
}

pub data MemberView { name: Text, role: Role }
pub data TeamView is Json { name: Text, wait_minutes: Int, members: List<MemberView> }

pub fn view_of(state: State, team: Str) -> TeamView {
  wait_minutes = error.found(state.teams.get(team)).wait_minutes
  members = state.seats.all()
    .under(team)
    .map(seat => MemberView { name: state.member(seat.key().1).name, role: seat.value() })
  TeamView { name: team, wait_minutes, members: members.sorted_by(member => member.name[..]) }
}

fn list(_: SignedIn<Text>, call: http.Request, wanted: Wanted) -> Listing<TeamView> {
  database.read(call, state => teams_page(state, wanted))
}

pub fn teams_page(state: State, wanted: Wanted) -> Listing<TeamView> {
  page = state.teams.all().page(wanted.from, wanted.limit, (team, _) => view_of(state, team))
  paging.listing(page)
}

fn show(_: SignedIn<Text>, call: http.Request, team: Slug) -> TeamView {
  database.read(call, state => view_of(state, team))
}

data NewTeam is Json { name: Slug, wait_minutes: WaitMinutes = 240 }

fn create(admin: Staff<Text>, call: http.Request, new: NewTeam) -> Response {
  database.write(call, admin, (state, _) => {
    if state.teams.has(new.name) { fail error.conflict("That team exists.", code: "taken") }
    state.teams.insert(new.name, Team { wait_minutes: new.wait_minutes })
    http.json_of(201, view_of(state, new.name))
  })
}

data TeamChange is Json { wait_minutes: WaitMinutes }

fn change(caller: SignedIn<Text>, call: http.Request, team: Slug, new: TeamChange) -> Response {
  database.write(call, caller, (state, _) => {
    lead = access.lead_of(state, caller, team)
    state.teams.put(lead.team, Team { wait_minutes: new.wait_minutes })
    http.json_of(200, view_of(state, team))
  })
}

data NewSeat is Json { role: Role }

fn put_member(
  caller: SignedIn<Text>,
  call: http.Request,
  team: Slug,
  name: Str,
  seat: NewSeat,
) -> Response {
  database.write(call, caller, (state, tx) => {
    lead = access.lead_of(state, caller, team)
    person = error.found(state.person_named(name))
    dispatch.join_team(edit state, edit tx, lead.team, person, seat.role)
    http.json_of(200, view_of(state, team))
  })
}

fn remove_member(caller: SignedIn<Text>, call: http.Request, team: Slug, name: Str) -> Response {
  database.write(call, caller, (state, tx) => {
    person = error.found(state.person_named(name))
    access.permit_removal(state, caller, team, person)
    if not state.seats.has((team, person)) { fail error.not_found() }
    dispatch.leave_teams(edit state, edit tx, [team], person)
    http.empty(204)
  })
}
