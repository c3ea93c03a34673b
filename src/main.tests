// These tests run the real server on a simulated network, disk and clock. Each begins on Monday
// 2027-03-01, just after 09:00 UTC.
import json
import tasks
import server/access_test { Customer }
import server/request_search
import server/scenarios { Reply, TestClient, anonymous, kill, start, wait }
import server/two_worlds
import ./scenes/helpers {
  Conversation, Project, add_team, ask, holders, log_in, mentions_in, refusal, saying, set_shift,
  set_up_project, sign_up, wait_until, with_project,
}

with scenarios

pub fn with_server(scene: fn()) {
  scenarios.run(main, settings: ["ADMIN_NAME=root", "ADMIN_PASSWORD=root password"], scene)
}

// Bo, Cy and Di are in compiler, and Ed is in layout with these others. A wait is four hours, and
// Di works from 12:00 to 20:00. Ann asks at 09:00.
fn with_teammates(text: Str, also_in_layout: [Text] = [], scene: fn(Project, Conversation)) {
  with_project([("compiler", ["bo", "cy", "di"])], 240, project => {
    add_team(project.admin, "layout", [sign_up("ed").name] + also_in_layout, 240)
    set_shift(project.di, `["mon","tue","wed","thu","fri"]`, "12:00", "20:00")
    scene(project, Conversation(project, text))
  })
}

fn Conversation.suggest(self, holder: TestClient, name: Str) -> Reply {
  holder.post("{@request}/decline", json.object().put("to", name).finish())
}

// How many of Bo's, Cy's and Di's picks for compiler were suggested.
fn Conversation.suggested(self) -> List<Int> {
  ["bo", "cy", "di"].map(name => @share(name, "suggested"))
}

fn Conversation.last_reason(self, team: Str = "compiler") -> Text {
  events = @events(team)
  events.text_at("items.{events.int_at("items.size") - 1}.reason")
}

test "a suggested teammate is picked next, even if they're off work, and only once" {
  with_teammates("@compiler", (Project { bo, .. }, talk) => {
    expect talk.mentions() == "bo due Mon 1 13:00"
    wait_until("Mon 1 10:00")
    expect mentions_in(talk.suggest(bo, "di")) == "di due Mon 1 16:00"
    if each(false, true) {
      kill()
      start([])
    }

    expect talk.mentions() == "di due Mon 1 16:00"
    expect talk.share("di", "recent_requests") == 1 and talk.share("cy", "recent_requests") == 0
    expect talk.history() == "picked declined picked"
    expect talk.last_reason() == "bo suggested di when declining it."
    expect talk.events().text_at("items.2.considered.0.name") == "di"
    expect talk.share("bo", "declined") == 1 and talk.share("di", "picked") == 1
    expect talk.suggested() == [0, 0, 1]

    wait_until("Mon 1 16:00")
    expect talk.mentions() == "cy due Tue 2 12:00"
    expect talk.history() == "picked declined picked silent picked"
    expect talk.last_reason() == "The only member who could take it."
  })
}

test "a decline that names nobody is placed as usual" {
  with_teammates("@compiler", (Project { bo, .. }, talk) => {
    path = "{talk.request}/decline"
    wait_until("Mon 1 10:00")
    declined = bo.post(path, each("", "\{}"), each(:json, :form, :text))
    expect mentions_in(declined) == "cy due Mon 1 14:00"
    expect talk.last_reason() == "Had the most points: 50, against 22."
    expect talk.suggested() == [0, 0, 0]
  })
}

test "a decline that names no teammate is refused, and saves nothing" {
  with_teammates("@compiler", (Project { bo, cy, .. }, talk) => {
    request = talk.request
    for name in ["ed", "bo", "Di", "nobody", "di ", "", "d".repeat(200_000)[..]] {
      expect refusal(talk.suggest(bo, name)) == "409 not_teammate"
    }

    for body in [`{"to":7}`, `{"to":null}`, `{"to":["di"]}`] {
      expect bo.post("{request}/decline", body).status() == 400
      expect refusal(cy.post("{request}/decline", body)) == "409 not_holder"
    }

    for name in ["di", "nobody"] { expect refusal(talk.suggest(cy, name)) == "409 not_holder" }
    expect talk.mentions() == "bo due Mon 1 13:00" and talk.history() == "picked"

    expect bo.post("/requests/none/decline", `{"to":"nobody"}`).status() == 404
    talk.answer()
    expect refusal(talk.suggest(bo, "nobody")) == "409 closed"
  })
}

test "a mistyped suggestion is refused, and can be sent again" {
  with_teammates("@compiler", (Project { bo, cy, .. }, talk) => {
    (decliner, path) = (bo.with_header("idempotency-key", "a"), "{talk.request}/decline")
    wait_until("Mon 1 10:00")
    for body in [`{"to":"di",}`, `{"To":"di"}`, `{"to":"di","to":"cy"}`, `{"why":"busy"}`, `"di"`] {
      expect decliner.post(path, body).status() == 400
    }

    expect decliner.post(path, "to=di", :form).status() == 400
    expect refusal(cy.post(path, `{"To":"di"}`)) == "409 not_holder"
    expect talk.mentions() == "bo due Mon 1 13:00" and talk.history() == "picked"
    declined = decliner.post(path, `{"to":"di"}`, each(:json, :form, :text))
    expect mentions_in(declined) == "di due Mon 1 16:00"
  })
}

table Field | text: Str {
  to_di     | `"to":"di"`
  to_cy     | `"to" : "cy"`
  capital   | `"To":"di"`
  unknown   | `"why":"busy"`
  null      | `"to":null`
  list      | `"to":["di"]`
  unquoted  | `to:"di"`
}

type Fields = List<Field> where it.size <= 2

table Wrapping | before: Str | after: Str | is_object: Bool {
  braces       | "\{"        | "}"        | true
  spaced       | " \{ "      | " }\n"     | true
  cut_short    | "\{"        | ""         | false
  extra_comma  | "\{"        | ",}"       | false
  twice        | "\{"        | "}\{}"     | false
  in_list      | "[\{"       | "}]"       | false
  brackets     | "["         | "]"        | false
  bare         | ""          | "\n"       | false
}

test "a decline does just what its body says, or nothing" (fields: Fields) {
  with_teammates("@compiler", (Project { bo, cy, .. }, talk) => {
    is_understood = fields is [] | [:to_di] | [:to_cy]
    inside = fields.map(field => field.text).join(",")
    for wrapping in Wrapping.all.filter(it => not (it.is_object and is_understood)) {
      body = "{wrapping.before}{inside}{wrapping.after}"
      expect bo.post("{talk.request}/decline", body).status() == 400
      expect refusal(cy.post("{talk.request}/decline", body)) == "409 not_holder"
    }

    expect talk.mentions() == "bo due Mon 1 13:00" and talk.history() == "picked"
    if not is_understood { return }
    object = each(Wrapping.braces, :spaced)
    declined = bo.post("{talk.request}/decline", "{object.before}{inside}{object.after}")
    expect declined.text_at("mentions.0.holder") == if fields is [:to_di] { "di" } else { "cy" }
    expect talk.suggested().sum() == fields.size
  })
}

test "a suggestion is only for the mentions that its maker held" {
  with_teammates("@compiler @layout", (Project { admin, bo, .. }, talk) => {
    _ = admin.put("/teams/layout/members/bo", `{"role":"member"}`)
    expect refusal(talk.suggest(bo, "ed")) == "409 not_teammate"
    _ = admin.put("/teams/layout/members/di", `{"role":"member"}`)
    expect mentions_in(talk.suggest(bo, "di")) == "di due Mon 1 16:00, ed due Mon 1 13:00"
  })
}

test "a suggested teammate starts an ordinary wait, and may suggest another" {
  with_teammates("@compiler", (Project { bo, di, .. }, talk) => {
    request = talk.request
    wait_until("Mon 1 09:30")
    _ = bo.post("{request}/accept", "")
    wait_until("Mon 1 10:00")
    expect mentions_in(bo.post("{request}/question", saying("Log?"))).contains("accepted lapses")
    wait_until("Mon 1 11:00")
    expect mentions_in(talk.suggest(bo, "di")) == "di due Mon 1 16:00"
    wait_until("Mon 1 12:30")
    expect mentions_in(talk.suggest(di, "cy")) == "cy due Mon 1 16:30"
    expect talk.last_reason() == "di suggested cy when declining it."
  })
}

test "the mentions of a team that the suggested person isn't in are placed as usual" {
  with_teammates("@compiler @layout", ["bo"], (Project { ann, bo, .. }, talk) => {
    expect holders(ann, talk.request) == "bo bo"
    wait_until("Mon 1 10:00")
    expect mentions_in(talk.suggest(bo, "di")) == "di due Mon 1 16:00, ed due Mon 1 14:00"
    expect talk.last_reason() == "bo suggested di when declining it."
    expect talk.last_reason("layout") == "The only member who could take it."
    expect talk.share("ed", "suggested", "layout") == 0
  })
}

test "a suggested member of both teams gets both mentions as one request" {
  with_teammates("@compiler @layout", ["bo", "di"], (Project { bo, .. }, talk) => {
    wait_until("Mon 1 10:00")
    expect mentions_in(talk.suggest(bo, "di")) == "di due Mon 1 16:00, di due Mon 1 16:00"
    expect talk.share("di", "recent_requests") == 1
    for team in ["compiler", "layout"] {
      expect talk.last_reason(team) == "bo suggested di when declining it."
      expect talk.share("di", "suggested", team) == 1
    }
  })
}

test "a suggested pick that's answered and reopened goes back in the usual way" {
  with_teammates("@compiler", (Project { bo, di, .. }, talk) => {
    wait_until("Mon 1 10:00")
    _ = talk.suggest(bo, "di")
    wait_until("Mon 1 12:30")
    _ = di.post("{talk.request}/answer", saying("Done."))
    wait_until("Mon 1 14:00")
    expect mentions_in(talk.reopen()) == "di due Mon 1 18:00"
    expect talk.last_reason() == "It was reopened, and went back to the person who had answered it."
    expect talk.share("di", "picked") == 2 and talk.suggested() == [0, 0, 1]
  })
}

test "shares count only the period's suggested picks" {
  with_teammates("@compiler", (Project { admin, bo, .. }, talk) => {
    _ = talk.suggest(bo, "di")
    wait(25h)
    expect talk.suggested() == [0, 0, 1]
    expect not admin.get("/teams/compiler/shares?days=1").contains(`"suggested":1`)
  })
}

test "naming someone who is full, or who asked it, is an ordinary decline" {
  with_teammates("@compiler", (Project { admin, bo, di, .. }, talk) => {
    _ = admin.put("/teams/compiler/members/ann", `{"role":"member"}`)
    _ = di.patch("/me", `{"open_limit":0}`)
    expect mentions_in(talk.suggest(bo, each("ann", "di"))) == "cy due Mon 1 13:00"
    expect talk.last_reason() == "The only member who could take it."
  })
}

test "naming someone who declined it or stayed silent is an ordinary decline" {
  with_teammates("@compiler", (Project { bo, cy, .. }, talk) => {
    if each(true, false) { _ = bo.post("{talk.request}/decline", "") } else { wait(241m) }
    declined = talk.suggest(cy, "bo")
    expect declined.text_at("mentions.0.holder") == "di" and not declined.contains(`"bo"`)
    expect talk.last_reason() == "The only member who could take it."
  })
}

test "a suggestion doesn't interrupt someone who is over ten requests ahead" {
  with_teammates("@compiler", ["di"], (Project { admin, ann, bo, .. }, talk) => {
    (load, holder) = each((10, "di"), (11, "cy"))
    _ = admin.delete("/teams/layout/members/ed")
    for _ in 0..load { _ = ann.post("{ask(ann, "@layout")}/withdraw", "") }
    expect talk.suggest(bo, "di").text_at("mentions.0.holder") == holder
    expect talk.last_reason().contains("suggested") == (holder == "di")
    expect talk.suggested() == [0, 0, Int(holder == "di")]
  })
}

test "a reason stops naming a suggester who has closed their account" {
  with_teammates("@compiler", (Project { admin, bo, .. }, talk) => {
    _ = talk.suggest(bo, "di")
    _ = admin.delete("/people/bo")
    wait(5s)
    _ = sign_up("bo")
    expect talk.last_reason() == "[closed account] suggested di when declining it."
  })
}

test "when two suggestions and a new question race for a teammate's last place, one gets it" {
  with_teammates("@compiler", ["di"], (Project { admin, ann, bo, cy, di }, talk) => {
    Conversation { request, posts, .. } = talk
    second = ask(ann, "@compiler")
    _ = admin.delete("/teams/layout/members/ed")
    _ = di.patch("/me", `{"open_limit":1}`)
    calls = [
      (bo, "{request}/decline", `{"to":"di"}`),
      (cy, "{second}/decline", `{"to":"di"}`),
      (ann, posts, `{"text":"@layout"}`),
    ]

    statuses = simulate(only: [], () => {
      tasks.map(calls, ((client, path, body)) => client.post(path, body).status())
    })

    expect statuses == [200, 200, 201] and di.get("/me/requests").int_at("items.size") == 1
    both = "{holders(ann, request)} {holders(ann, second)}"
    expect ["di bo", "cy di", "cy bo"].has(both)
    expect talk.suggested() == [0, 0, Int(both.contains("di"))]
  })
}

test "whatever fails, a suggestion is saved with its decline, and picks only once" {
  with_teammates("@compiler", (Project { ann, bo, .. }, talk) => {
    decliner = bo.with_header("idempotency-key", "a")
    first = simulate(() => talk.suggest(decliner, "di"))
    holder = holders(ann, talk.request)
    expect holder == "di" or (holder == "bo" and first.end is not :status(200))
    expect talk.suggest(decliner, "di").text_at("mentions.0.holder") == "di"
    expect talk.history() == "picked declined picked" and talk.suggested() == [0, 0, 1]
  })
}

// Uses the routes that two_worlds can't find arguments for by itself.
fn talk_over(request: Str, asker: TestClient, holder: TestClient) {
  expect holder.post("{request}/accept", "").status() == 200
  expect holder.post("{request}/question", saying("Log?")).status() == 200
  expect holder.post("{request}/answer", saying("Done.")).status() == 200
  expect asker.post("{request}/reopen", saying("No.")).status() == 200
}

// Di leads another team, and Cy is in both, so these go beyond the proof in privacy.stet. They also
// compare the replies to writes.
test "only a team's leads can tell what its reasons say" {
  set_time_limit(5m)
  two_worlds.run(with_server, worlds => {
    Project { ann, bo, cy, di, .. } = set_up_project()
    _ = worlds.secretly_either(
      owner: bo,
      outsiders: [ann, cy, di, anonymous()],
      first: () => bo.patch("/me", `{"topics":["wasm"]}`),
      second: () => bo.patch("/me", `{"topics":["css"]}`),
    )

    // He's picked either way, with different points. After this, only the reason shows that.
    expect holders(ann, ask(ann, "@compiler", ["wasm"])) == "bo"
    _ = bo.patch("/me", `{"topics":[]}`)

    unplaced = ask(di, "@layout")
    talk_over(unplaced, di, cy)
    _ = cy.post("{unplaced}/decline", "")
    for outsider in [ann, cy, di] { _ = outsider.post("{unplaced}/retry", "") }
  })
}

test "only a team's leads can tell how long its history is" {
  set_time_limit(5m)
  two_worlds.run(with_server, worlds => {
    Project { ann, bo, cy, di, .. } = set_up_project()
    request = ask(ann, "@compiler")

    // Bo is silent and then away, so a retry is recorded, but nobody is picked.
    wait(61m)
    _ = cy.post("{request}/decline", "")
    _ = bo.patch("/me", `{"open_limit":0}`)
    _ = worlds.secretly(
      owner: bo,
      outsiders: [ann, cy, di, anonymous()],
      () => bo.post("{request}/retry", ""),
    )

    talk_over(ask(ann, "@compiler @layout"), ann, cy)
  })
}

// Ann is in no team. The other three are compiler's members, and it has no lead.
fn set_up_leaderless_team() -> Project {
  project = set_up_project([("compiler", ["bo", "cy", "di"])])
  expect project.admin.put("/teams/compiler/members/bo", `{"role":"member"}`).status() == 200
  project
}

// Returns every page that shows the request, as each of these people sees it.
fn pages_showing(request: Str, viewers: [TestClient]) -> List<Reply> {
  thread = viewers[0].get(request).text_at("thread")
  paths: List<Text> = [
    request,
    "/threads/{thread}/posts",
    "/me/requests",
    "/me/asked",
    "/me/answered",
    "/teams/compiler/requests",
    "/teams/compiler/unplaced",
  ]

  viewers.flat_map(viewer => paths.map(path => viewer.get(path)))
}

test "only the history names those who declined or stayed silent" {
  with_server(() => {
    Project { admin, ann, bo, cy, di } = set_up_leaderless_team()
    request = ask(ann, "@compiler")
    declined = bo.post("{request}/decline", "")
    expect declined.text_at("mentions.0.holder") == "cy" and not declined.contains(`"bo"`)
    wait(61m)
    expect holders(ann, request) == "di"

    var replies = pages_showing(request, [ann, bo, cy, di])
    replies.push(di.post("{request}/decline", ""))
    replies.append(pages_showing(request, [ann, bo, cy, di]))
    _ = cy.patch("/me", `{"open_limit":0}`)
    replies.push(match each(0..3) {
      0 => ann.post("{request}/retry", "")
      1 => ann.post("{request}/withdraw", "")
      else => di.post("{request}/answer", saying("Found it."))
    })

    replies.append(pages_showing(request, [ann, bo, cy, di]))
    for reply in replies {
      expect reply.status() == 200 and not reply.contains(`"bo"`) and not reply.contains(`"cy"`)
    }

    history = admin.get("/teams/compiler/history")
    expect history.contains(`"kind":"declined","person":"bo"`)
    expect history.contains(`"kind":"silent","person":"cy"`)
  })
}

test "only the history names someone who suggested a teammate" {
  with_server(() => {
    Project { admin, ann, bo, cy, di } = set_up_leaderless_team()
    request = ask(ann, "@compiler")
    declined = bo.post("{request}/decline", `{"to":"di"}`)
    for reply in [declined] + pages_showing(request, [ann, bo, cy, di]) {
      expect reply.status() == 200 and not reply.contains(`"bo"`) and not reply.contains("suggest")
    }

    expect admin.get("/teams/compiler/history").contains("bo suggested di")
  })
}

// This calls every route, and would also notice an id or a count where the last test wants a name.
test "only a team's leads can tell that anyone declined or stayed silent" {
  set_time_limit(5m)
  two_worlds.run(with_server, worlds => {
    Project { admin, ann, bo, cy, di } = set_up_leaderless_team()
    for member in [bo, cy, di] { _ = member.patch("/me", `{"open_limit":0}`) }
    asked = List.filled_by(3, _ => ask(ann, "@compiler"))
    _ = worlds.secretly(owner: admin, outsiders: [ann, di, anonymous()], () => {
      _ = bo.patch("/me", `{"open_limit":3}`)
      for request in asked { expect bo.post("{request}/decline", "").status() == 200 }
      _ = bo.patch("/me", `{"open_limit":0}`)
      _ = cy.patch("/me", `{"open_limit":3}`)
      expect cy.post("{asked[1]}/decline", "").status() == 200
      wait(61m)
      cy.patch("/me", `{"open_limit":0}`)
    })

    _ = di.patch("/me", `{"open_limit":1}`)
    expect asked.map(request => holders(ann, request)) == ["di", "unplaced", "unplaced"]

    // Nobody was silent on this one. A retry that saves something takes longer, which would put the
    // two worlds' clocks apart.
    expect di.post("{asked[1]}/retry", "").status() == 403
    expect ann.post("{asked[1]}/retry", "").status() == 200
    talk_over(asked[0], ann, di)

    // Di took this one when she answered. Bo is away in both worlds, and has declined it in one.
    expect di.post("{asked[1]}/decline", `{"to":"bo"}`).status() == 200
  })
}

// Makes a team with a lead and two members, and takes some requests through each of their states.
fn set_up_team(name: Str) -> Customer {
  (lead, member, spare) = (sign_up(name), sign_up("{name}-member"), sign_up("{name}-spare"))
  (admin, asker) = (log_in("root"), sign_up("{name}-asker"))
  add_team(admin, name, [name])
  answered = ask(asker, "@{name}")
  _ = lead.post("{answered}/accept", "")
  _ = lead.post("{answered}/question", saying("Log?"))
  _ = lead.post("{answered}/answer", saying("Done."))
  _ = asker.post("{answered}/reopen", saying("No."))
  _ = lead.post("{answered}/answer", saying("Done."))
  _ = asker.post("{ask(asker, "@{name}")}/withdraw", "")
  declined = ask(asker, "@{name}")
  _ = lead.post("{declined}/decline", "")
  _ = lead.post("{declined}/retry", "")
  _ = lead.patch("/me", `{"open_limit":1}`)
  for person in [member, spare] {
    _ = lead.put("/teams/{name}/members/{person.name}", `{"role":"member"}`)
  }

  _ = ask(asker, "@{name}")
  Customer {
    people: [lead, member, asker],
    staff: [admin],
    staff_only: ["POST /teams", "DELETE /people/:name"],
    refused: [
      (member, "GET /teams/:team/history/*"),
      (member, "GET /teams/:team/shares"),
      (asker, "PUT PATCH DELETE /teams/:team/*"),
    ],
  }
}

test "each route refuses those whose role doesn't allow it" {
  set_time_limit(5m)
  access_test.run(with_server, set_up_team, [:shared("/*")])
}

test "no sequence of calls breaks a rule or gets a 500" (seed: request_search.Seed) {
  set_time_limit(5m)
  request_search.run(with_server, seed, set_up_team)
}
