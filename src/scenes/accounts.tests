// Accounts, profiles and teams.
import server/scenarios { anonymous, kill, start, wait }
import /src/main { with_server }
import ./helpers { Project, add_team, ask, holders, log_in, refusal, sign_up, with_project }

with scenarios

test "an account survives a crash" {
  with_server(() => {
    _ = sign_up("ann")
    kill()
    start([])
    expect log_in("ann").get("/me").text_at("name") == "ann"
    expect anonymous().get("/me").status() == 401
  })
}

test "logging out ends only that session" {
  with_server(() => {
    (first, second) = (sign_up("ann"), log_in("ann"))
    expect first.post("/logout", "").status() == 204
    expect first.get("/me").status() == 401 and second.get("/me").status() == 200
  })
}

test "a profile keeps what a change leaves out, and refuses bad values" {
  with_server(() => {
    ann = sign_up("ann")
    expect ann.patch("/me", `{"hours":{"zone":"Asia/Tokyo"},"topics":["wasm"]}`).status() == 200
    for bad in [
      `{"open_limit":-1}`,
      `{"topics":["Two Words"]}`,
      `{"hours":{"zone":"Mars/Olympus"}}`,
      `{"hours":{"shifts":[]}}`,
      `{"name":"bo"}`,
    ] {
      expect ann.patch("/me", bad).status() == 400
    }

    me = ann.get("/me")
    expect me.text_at("hours.zone") == "Asia/Tokyo" and me.int_at("hours.shifts.0.days.size") == 5
    expect me.int_at("open_limit") == 3 and me.text_at("topics.0") == "wasm"
  })
}

test "the admin creates teams, leads manage their own, and anyone may leave" {
  with_server(() => {
    (admin, bo, cy) = (log_in("root"), sign_up("bo"), sign_up("cy"))
    add_team(admin, "compiler", ["bo"])
    add_team(admin, "layout", ["cy"])
    expect bo.post("/teams", `{"name":"net"}`).status() == 403
    expect admin.post("/teams", `{"name":"layout"}`).status() == 409

    expect bo.put("/teams/compiler/members/cy", `{"role":"member"}`).int_at("members.size") == 2
    expect bo.put("/teams/compiler/members/nobody", `{"role":"member"}`).status() == 404
    expect bo.patch("/teams/compiler", `{"wait_minutes":30}`).int_at("wait_minutes") == 30
    expect cy.patch("/teams/compiler", `{"wait_minutes":5}`).status() == 403
    expect cy.put("/teams/compiler/members/cy", `{"role":"lead"}`).status() == 403
    expect cy.delete("/teams/compiler/members/bo").status() == 403

    expect cy.delete("/teams/compiler/members/cy").status() == 204
    expect cy.get("/teams/compiler").json_at("members") == `[{"name":"bo","role":"lead"}]`
    next = cy.get("/teams?limit=1").text_at("next")
    expect cy.get("/teams?from={next}").text_at("items.0.name") == "layout"
  })
}

test "a closed account hands on what it held, and withdraws what it asked" {
  with_project((Project { admin, ann, cy, .. }) => {
    (held, asked) = (ask(ann, "@compiler @layout"), ask(cy, "@compiler"))
    closed = if each(true, false) { cy.delete("/me") } else { admin.delete("/people/cy") }
    expect closed.status() == 204
    wait(5s)
    expect holders(ann, held) == "bo di" and holders(ann, asked) == "withdrawn"
    thread = ann.get(asked).text_at("thread")
    expect ann.get("/threads/{thread}/posts").json_at("items.0.author") == "null"
    expect sign_up("cy").get("/me/requests").int_at("items.size") == 0
  })
}

test "a second admin can't remove the first, who can retire" {
  with_server(() => {
    root = log_in("root")
    start(["ADMIN_NAME=boss", "ADMIN_PASSWORD=boss password"])
    boss = log_in("boss")
    expect refusal(boss.delete("/people/root")) == "403 outranked"
    add_team(root, "compiler", [])

    expect root.call("DELETE", "/me", `{"password":"root password"}`).status() == 204
    expect root.get("/me").status() == 401
    add_team(boss, "layout", [])
  })
}
