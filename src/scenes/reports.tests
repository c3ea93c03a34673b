// What a team's leads see: its history, reasons and shares.
import server/scenarios { wait }
import ./helpers {
  Project, ask, history_of, holders, kinds_in, refusal, saying, teams_of_one, with_project,
}

with scenarios

test "a team's leads see what happened and why, and others don't" {
  with_project((Project { admin, ann, bo, cy, di }) => {
    request = ask(ann, "@compiler @layout")
    _ = cy.post("{request}/decline", "")
    wait(61m)

    events = history_of(bo, request)
    expect kinds_in(events) == "picked declined picked silent unplaced"
    expect events.text_at("items.0.person") == "cy"
    expect events.text_at("items.0.reason") == "Belongs to 2 of the teams that needed someone."
    expect events.text_at("items.2.considered.1.ruled_out") == "declined"
    expect events.int_at("items.2.considered.1.other_requests") == 0
    expect events.json_at("items.2.considered.1.points")
      == `{"hours":50,"thread":0,"topic":0,"load":-10}`
    expect admin.get("/teams/layout/history").text_at("items.0.reason")
      == "Nobody could take it: 1 declined, 1 stayed silent."

    for outsider in [ann, cy, di] {
      expect history_of(outsider, request).status() == 403
      expect outsider.get("/teams/compiler/history").status() == 403
    }
  })
}

test "a reason says that both teams put someone ahead of a teammate with more points" {
  with_project((Project { admin, ann, bo, .. }) => {
    _ = admin.put("/teams/compiler/members/di", `{"role":"member"}`)
    _ = bo.patch("/me", `{"topics":["wasm"]}`)
    asked = List.filled_by(2, _ => ask(ann, "@compiler @layout", ["wasm"]))
    expect asked.map(request => holders(ann, request)) == ["cy cy", "di di"]

    history = admin.get("/teams/compiler/history")
    for at, ending in [
      "had the most points: 50, against 40.",
      "tied on 50 points, and came first in a fixed order.",
    ] {
      expect history.text_at("items.{at}.considered.2.name") == "bo"
      expect history.int_at("items.{at}.considered.2.total") == 65
      expect history.text_at("items.{at}.reason")
        == "Belongs to 2 of the teams that needed someone. "
          + "Among those with as many teams that counted, {ending}"
    }

    expect admin.get("/teams/layout/history").text_at("items.0.reason")
      == "Had the most points: 50, against 40."
  })
}

test "leads see each person's share of a period" {
  with_project((Project { ann, bo, cy, .. }) => {
    _ = bo.post("{ask(ann, "@compiler")}/answer", saying("Done."))
    _ = cy.post("{ask(ann, "@compiler")}/decline", "")
    wait(48h)

    shares = bo.get("/teams/compiler/shares")
    expect shares.int_at("picked") == 3 and shares.int_at("unplaced") == 1
    expect shares.contains(`"bo","picked":2,"percent":66.7,"answered":1,"declined":0,"silent":1`)
    expect shares.contains(`"cy","picked":1,"percent":33.3,"answered":0,"declined":1,"silent":0`)
    expect bo.get("/teams/compiler/shares?days=1").int_at("picked") == 0
    expect cy.get("/teams/compiler/shares").status() == 403
  })
}

test "a lead who steps down can no longer read the history or shares" {
  with_project(teams_of_one, (Project { bo, .. }) => {
    expect bo.get("/teams/compiler/history").status() == 200
    expect bo.put("/teams/compiler/members/bo", `{"role":"member"}`).status() == 200
    for page in ["history", "shares"] {
      expect refusal(bo.get("/teams/compiler/{page}")) == "403 not_lead"
    }
  })
}
