// What each person says about themselves.
import error
import json { Json }
import server/http { SignedIn }
import server/verbs { Verbs }
import /src/state { database }

pub fn add_routes(edit router: http.Router<Text>) { router.read("GET /me", show) }

data ProfileView is Json { name: Text }

fn show(caller: SignedIn<Text>) -> ProfileView {
  ProfileView { name: error.found(database.state().people.get(caller.id)).name }
}
