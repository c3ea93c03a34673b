// What people who don't lead a team can tell about its history.
import server/scenarios { Reply, TestClient, anonymous, wait }
import server/two_worlds
import /src/main { with_server }
import ./helpers { Project, ask, holders, saying, set_up_project }

with scenarios

// Uses the routes that two_worlds can't find arguments for by itself.
fn talk_over(request: Str, asker: TestClient, holder: TestClient) {
  expect holder.post("{request}/accept", "").status() == 200
  expect holder.post("{request}/question", saying("Log?")).status() == 200
  expect holder.post("{request}/answer", saying("Done.")).status() == 200
  expect asker.post("{request}/reopen", saying("No.")).status() == 200
}

// Di leads another team, and Cy is in both, so these go beyond the proof in privacy.stet. They also
// compare the replies to writes.
test "only a team's leads can tell what its reasons say" {
  set_time_limit(5m)
  two_worlds.run(with_server, worlds => {
    Project { ann, bo, cy, di, .. } = set_up_project()
    _ = worlds.secretly_either(
      owner: bo,
      outsiders: [ann, cy, di, anonymous()],
      first: () => bo.patch("/me", `{"topics":["wasm"]}`),
      second: () => bo.patch("/me", `{"topics":["css"]}`),
    )

    // He's picked either way, with different points. After this, only the reason shows that.
    expect holders(ann, ask(ann, "@compiler", ["wasm"])) == "bo"
    _ = bo.patch("/me", `{"topics":[]}`)

    unplaced = ask(di, "@layout")
    talk_over(unplaced, di, cy)
    _ = cy.post("{unplaced}/decline", "")
    for outsider in [ann, cy, di] { _ = outsider.post("{unplaced}/retry", "") }
  })
}

test "only a team's leads can tell how long its history is" {
  set_time_limit(5m)
  two_worlds.run(with_server, worlds => {
    Project { ann, bo, cy, di, .. } = set_up_project()
    request = ask(ann, "@compiler")

    // Bo is silent and then away, so a retry is recorded, but nobody is picked.
    wait(61m)
    _ = cy.post("{request}/decline", "")
    _ = bo.patch("/me", `{"open_limit":0}`)
    _ = worlds.secretly(
      owner: bo,
      outsiders: [ann, cy, di, anonymous()],
      () => bo.post("{request}/retry", ""),
    )

    talk_over(ask(ann, "@compiler @layout"), ann, cy)
  })
}

// Ann is in no team. The other three are compiler's members, and it has no lead.
fn set_up_leaderless_team() -> Project {
  project = set_up_project([("compiler", ["bo", "cy", "di"])])
  expect project.admin.put("/teams/compiler/members/bo", `{"role":"member"}`).status() == 200
  project
}

// Returns every page that shows the request, as each of these people sees it.
fn pages_showing(request: Str, viewers: [TestClient]) -> List<Reply> {
  thread = viewers[0].get(request).text_at("thread")
  paths: List<Text> = [
    request,
    "/threads/{thread}/posts",
    "/me/requests",
    "/me/asked",
    "/me/answered",
    "/teams/compiler/requests",
    "/teams/compiler/unplaced",
  ]

  viewers.flat_map(viewer => paths.map(path => viewer.get(path)))
}

test "only the history names those who declined or stayed silent" {
  with_server(() => {
    Project { admin, ann, bo, cy, di } = set_up_leaderless_team()
    request = ask(ann, "@compiler")
    declined = bo.post("{request}/decline", "")
    expect declined.text_at("mentions.0.holder") == "cy" and not declined.contains(`"bo"`)
    wait(61m)
    expect holders(ann, request) == "di"

    var replies = pages_showing(request, [ann, bo, cy, di])
    replies.push(di.post("{request}/decline", ""))
    replies.append(pages_showing(request, [ann, bo, cy, di]))
    _ = cy.patch("/me", `{"open_limit":0}`)
    replies.push(match each(0..3) {
      0 => ann.post("{request}/retry", "")
      1 => ann.post("{request}/withdraw", "")
      else => di.post("{request}/answer", saying("Found it."))
    })

    replies.append(pages_showing(request, [ann, bo, cy, di]))
    for reply in replies {
      expect reply.status() == 200 and not reply.contains(`"bo"`) and not reply.contains(`"cy"`)
    }

    history = admin.get("/teams/compiler/history")
    expect history.contains(`"kind":"declined","person":"bo"`)
    expect history.contains(`"kind":"silent","person":"cy"`)
  })
}

test "only the history names someone who suggested a teammate" {
  with_server(() => {
    Project { admin, ann, bo, cy, di } = set_up_leaderless_team()
    request = ask(ann, "@compiler")
    declined = bo.post("{request}/decline", `{"to":"di"}`)
    for reply in [declined] + pages_showing(request, [ann, bo, cy, di]) {
      expect reply.status() == 200 and not reply.contains(`"bo"`) and not reply.contains("suggest")
    }

    expect admin.get("/teams/compiler/history").contains("bo suggested di")
  })
}

// This calls every route, and would also notice an id or a count where the tests above want a name.
test "only a team's leads can tell that anyone declined or stayed silent" {
  set_time_limit(5m)
  two_worlds.run(with_server, worlds => {
    Project { admin, ann, bo, cy, di } = set_up_leaderless_team()
    for member in [bo, cy, di] { _ = member.patch("/me", `{"open_limit":0}`) }
    asked = List.filled_by(3, _ => ask(ann, "@compiler"))
    _ = worlds.secretly(owner: admin, outsiders: [ann, di, anonymous()], () => {
      _ = bo.patch("/me", `{"open_limit":3}`)
      for request in asked { expect bo.post("{request}/decline", "").status() == 200 }
      _ = bo.patch("/me", `{"open_limit":0}`)
      _ = cy.patch("/me", `{"open_limit":3}`)
      expect cy.post("{asked[1]}/decline", "").status() == 200
      wait(61m)
      cy.patch("/me", `{"open_limit":0}`)
    })

    _ = di.patch("/me", `{"open_limit":1}`)
    expect asked.map(request => holders(ann, request)) == ["di", "unplaced", "unplaced"]

    // Nobody was silent on this one. A retry that saves something takes longer, which would put the
    // two worlds' clocks apart.
    expect di.post("{asked[1]}/retry", "").status() == 403
    expect ann.post("{asked[1]}/retry", "").status() == 200
    talk_over(asked[0], ann, di)

    // Di took this one when she answered. Bo is away in both worlds, and has declined it in one.
    expect di.post("{asked[1]}/decline", `{"to":"bo"}`).status() == 200
  })
}
