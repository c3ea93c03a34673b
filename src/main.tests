// How a scene starts the server, and the two searches that call every route. The other scenes are
// in scenes/, by subject.
import server/access_test { Customer }
import server/request_search
import server/scenarios
import ./scenes/helpers { add_team, ask, log_in, saying, sign_up }

with scenarios

pub fn with_server(scene: fn()) {
  scenarios.run(main, settings: ["ADMIN_NAME=root", "ADMIN_PASSWORD=root password"], scene)
}

// Makes a team with a lead and two members, and takes some requests through each of their states.
fn set_up_team(name: Str) -> Customer {
  (lead, member, spare) = (sign_up(name), sign_up("{name}-member"), sign_up("{name}-spare"))
  (admin, asker) = (log_in("root"), sign_up("{name}-asker"))
  add_team(admin, name, [name])
  answered = ask(asker, "@{name}")
  _ = lead.post("{answered}/accept", "")
  _ = lead.post("{answered}/question", saying("Log?"))
  _ = lead.post("{answered}/answer", saying("Done."))
  _ = asker.post("{answered}/reopen", saying("No."))
  _ = lead.post("{answered}/answer", saying("Done."))
  _ = asker.post("{ask(asker, "@{name}")}/withdraw", "")
  declined = ask(asker, "@{name}")
  _ = lead.post("{declined}/decline", "")
  _ = lead.post("{declined}/retry", "")
  _ = lead.patch("/me", `{"open_limit":1}`)
  for person in [member, spare] {
    _ = lead.put("/teams/{name}/members/{person.name}", `{"role":"member"}`)
  }

  _ = ask(asker, "@{name}")
  Customer {
    people: [lead, member, asker],
    staff: [admin],
    staff_only: ["POST /teams", "DELETE /people/:name"],
    refused: [
      (member, "GET /teams/:team/history/*"),
      (member, "GET /teams/:team/shares"),
      (asker, "PUT PATCH DELETE /teams/:team/*"),
    ],
  }
}

test "each route refuses those whose role doesn't allow it" {
  set_time_limit(5m)
  access_test.run(with_server, set_up_team, [:shared("/*")])
}

test "no sequence of calls breaks a rule or gets a 500" (seed: request_search.Seed) {
  set_time_limit(5m)
  request_search.run(with_server, seed, set_up_team)
}
