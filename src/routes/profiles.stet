// What each person says about themselves.
import error
import format
import json { Json }
import server/http { Response, SignedIn }
import server/verbs { Verbs }
import /src/dispatch
import /src/state { database, Profile, State }

pub fn add_routes(edit router: http.Router<Text>) {
  router.read("GET /me", show)
  router.write("PATCH /me", change)
}

pub data ProfileView is Json { name: Text, profile: format.Flat<Profile> }

fn show(caller: SignedIn<Text>) -> ProfileView { view_of(database.state(), caller.id) }

pub fn view_of(state: State, id: Str) -> ProfileView {
  person = error.found(state.people.get(id))
  ProfileView { name: person.name, profile: format.Flat(person.profile) }
}

fn change(caller: SignedIn<Text>, call: http.Request, patch: http.Patch<Profile>) -> Response {
  database.write(call, caller, (state, tx) => {
    person = error.found(state.people.get(tx.user_id))
    profile = patch.applied_to(person.profile)
    dispatch.change_profile(edit state, edit tx, caller.id, profile)
    http.json_of(200, ProfileView { name: person.name, profile: format.Flat(profile) })
  })
}
