// The rules that share requests out: load, turns, and when a second team doesn't count.
import server/scenarios { Reply, TestClient, kill, start, wait }
import /src/main { with_server }
import ./helpers {
  Project, add_team, ask, every_day, history_of, holders, line_of, log_in, saying, set_shift,
  sign_up, with_project,
}

with scenarios

test "load counts across teams, and is forgotten after two weeks" {
  with_project((Project { ann, bo, cy, di, .. }) => {
    _ = cy.post("{ask(di, "@layout", ["css"])}/answer", saying("Done."))
    (days, load, picked) = each((13, 1, "bo"), (15, 0, "cy"))
    wait(24h * days)
    expect bo.get("/teams/compiler/shares").int_at("members.1.recent_requests") == load
    expect holders(ann, ask(ann, "@compiler", ["css"])) == picked
  })
}

test "taking a second mention of the same post adds no load" {
  with_project((Project { ann, bo, cy, .. }) => {
    _ = cy.delete("/teams/compiler/members/cy")
    request = ask(ann, "@compiler @layout")
    _ = bo.put("/teams/compiler/members/cy", `{"role":"member"}`)
    _ = bo.put("/teams/compiler/members/di", `{"role":"member"}`)
    holder = bo.post("{request}/decline", "").text_at("mentions.1.holder")
    expect holders(ann, request) == "{holder} {holder}"

    shares = bo.get("/teams/compiler/shares")
    expect shares.text_at("members.1.name") == holder
    expect shares.int_at("members.1.picked") == 1
      and shares.int_at("members.1.recent_requests") == 1
  })
}

// Ann asks about wasm, and the holder answers at once. Returns the compiler team's record of the
// choice. Everyone logs in afresh, since a session lasts only 30 days.
fn ask_about_wasm_after(days: Int) -> Reply {
  wait(24h * days, jumps: 1)
  request = ask(log_in("ann"), "@compiler", ["wasm"])
  choice = history_of(log_in("root"), request)
  holder = log_in(choice.text_at("items.0.person"))
  expect holder.post("{request}/answer", saying("Done.")).status() == 200
  choice
}

// Bo and Cy work at all hours, and only Bo lists wasm.
fn with_one_expert(scene: fn(Project)) {
  with_project(project => {
    for member in [project.bo, project.cy] { set_shift(member) }
    _ = project.bo.patch("/me", `{"topics":["wasm"]}`)
    scene(project)
  })
}

test "in a quiet team, an expert's topics stop counting after three picks" {
  with_one_expert(_ => {
    choices = List.filled_by(8, number => {
      if number == 2 {
        kill()
        start([])
      }

      ask_about_wasm_after(15)
    })

    expect choices.map(choice => choice.text_at("items.0.person")).join(" ")
      == "bo bo bo cy bo bo bo cy"
    expect not choices[2].contains("held_back")

    fourth = choices[3]
    expect fourth.text_at("items.0.reason")
      == "Tied on 50 points, and had gone longest without a request."
    expect fourth.text_at("items.0.considered.1.name") == "bo"
    expect fourth.int_at("items.0.considered.1.points.topic") == 0
    expect fourth.text_at("items.0.considered.1.held_back").starts_with("No points for topics")
  })
}

test "an expert's topics still count while their teammate is away or off work" {
  with_one_expert((Project { cy, .. }) => {
    is_away = each(true, false)
    if is_away { _ = cy.patch("/me", `{"open_limit":0}`) } else { set_shift(cy, from: "20:00") }
    for points in [15, 20, 25, 25, 25] {
      choice = ask_about_wasm_after(15)
      expect choice.text_at("items.0.person") == "bo" and not choice.contains("held_back")
      expect choice.int_at("items.0.considered.0.points.topic") == points
    }

    back = log_in("cy")
    if is_away { _ = back.patch("/me", `{"open_limit":3}`) } else { set_shift(back) }
    expect ask_about_wasm_after(15).text_at("items.0.person") == "cy"
  })
}

test "twelve like members all get a share of a quiet year" {
  set_time_limit(120s)
  with_server(() => {
    _ = sign_up("ann")
    members = List.filled_by(12, number => "member-{number}")
    for name in members { set_shift(sign_up(name)) }
    add_team(log_in("root"), "compiler", members)

    var counts = Map<Text, Int>()
    for _ in 0..48 {
      counts.increment(ask_about_wasm_after(8).text_at("items.0.person"))
    }

    expect counts.values().sorted().reversed() == [6, 6, 6, 6, 5, 5, 3, 3, 3, 3, 1, 1]
  })
}

// Returns what a team's first reason says held this person back, or "" if nothing did.
fn held_back(admin: TestClient, team: Str, request: Str, person: Str) -> Text {
  events = history_of(admin, request, team)
  line = line_of(person, events, "items.0.considered")
  if events.json_at(line).contains("held_back") { events.text_at("{line}.held_back") } else { "" }
}

test "a member of both teams doesn't come before people who start work sooner" {
  with_project((Project { admin, ann, bo, cy, di }) => {
    for member in [bo, di] { set_shift(member) }
    set_shift(cy, days: `["sun"]`, from: "09:00")
    request = ask(ann, "@compiler @layout")
    expect holders(ann, request) == "bo di"
    for team in ["compiler", "layout"] {
      expect held_back(admin, team, request, "cy").starts_with("Their other teams didn't count")
      expect admin.get("/teams/{team}/history").text_at("items.0.reason")
        == "Had the most points: 50, against 0."
    }
  })
}

test "a member of both teams comes first if nobody starts work sooner" {
  with_project((Project { admin, ann, bo, cy, di }) => {
    days = each(every_day, `["tue"]`)
    for member in [bo, cy, di] { set_shift(member, days) }
    request = ask(ann, "@compiler @layout")
    expect holders(ann, request) == "cy cy" and held_back(admin, "layout", request, "cy") == ""
  })
}

test "a member of both teams comes first until they're over ten requests ahead" {
  with_project((Project { admin, ann, cy, .. }) => {
    for _ in 0..11 {
      request = ask(ann, "@compiler @layout")
      expect holders(ann, request) == "cy cy"
      _ = cy.post("{request}/answer", saying("Done."))
      wait(5m)
    }

    twelfth = ask(ann, "@compiler @layout")
    expect holders(ann, twelfth) == "bo di"
    for team in ["compiler", "layout"] { expect held_back(admin, team, twelfth, "cy") != "" }
  })
}
