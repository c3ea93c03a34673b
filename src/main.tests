// These tests run the real server on a simulated network, disk and clock. Each begins on Monday
// 2027-03-01, just after 09:00 UTC.
import json
import tasks
import server/access_test { Customer }
import server/request_search
import server/scenarios { Reply, TestClient, anonymous, kill, start, wait }
import server/two_worlds
import ./scenes/helpers {
  Conversation, Project, add_team, ask, ask_and_withdraw, holders, log_in, mentions_in, refusal,
  saying, set_shift, set_up_project, sign_up, start_thread, wait_until, with_conversation,
  with_project,
}

with scenarios

pub fn with_server(scene: fn()) {
  scenarios.run(main, settings: ["ADMIN_NAME=root", "ADMIN_PASSWORD=root password"], scene)
}

test "accepting adds two waits, once" {
  with_conversation("@compiler", (Project { bo, cy, .. }, talk) => {
    request = talk.request
    expect talk.mentions() == "bo due Mon 1 13:00"
    wait_until("Mon 1 10:00")
    for _ in 0..2 {
      expect mentions_in(bo.post("{request}/accept", "")) == "bo accepted due Tue 2 13:00"
      expect talk.history() == "picked accepted" and talk.share("bo", "accepted") == 1
    }

    expect refusal(cy.post("{request}/accept", "")) == "409 not_holder"
    wait_until("Tue 2 12:59")
    expect holders(cy, request) == "bo"
    wait_until("Tue 2 13:00")
    expect holders(cy, request) == "cy" and talk.history() == "picked accepted silent picked"
    _ = cy.post("{request}/answer", saying("Done."))
    expect refusal(cy.post("{request}/accept", "")) == "409 not_holder"
  })
}

test "accepting a second mention adds nothing to the first" {
  with_conversation("@compiler @layout", (Project { admin, bo, di, .. }, talk) => {
    request = talk.request
    _ = bo.post("{request}/accept", "")
    _ = admin.put("/teams/layout/members/bo", `{"role":"member"}`)
    _ = di.post("{request}/decline", "")
    _ = admin.patch("/teams/layout", `{"wait_minutes":60}`)
    expect mentions_in(bo.post("{request}/accept", ""))
      == "bo accepted due Tue 2 13:00, bo accepted due Mon 1 15:00"
  })
}

test "a question is a post, and makes only its author's mentions wait for the asker" {
  with_conversation("@compiler @layout", (Project { ann, bo, cy, .. }, talk) => {
    Conversation { request, posts, .. } = talk
    wait_until("Mon 1 10:00")
    expect refusal(cy.post("{request}/question", saying("Log?"))) == "409 not_holder"
    asked = bo.post("{request}/question", saying("Log?"))
    expect mentions_in(asked) == "bo lapses Mon 8 10:00, di due Mon 1 13:00"
    expect refusal(bo.post("{request}/question", saying("Well?"))) == "409 already_asked"
    expect bo.post("{request}/accept", "").body == asked.body

    thread = ann.get(posts)
    expect thread.int_at("items.size") == 2
    expect thread.text_at("items.1.id") == asked.text_at("mentions.0.question")
    expect talk.history() == "picked asked_back"
  })
}

test "a mention that waits for its asker can still be closed or handed on" {
  with_conversation("@compiler", (Project { ann, bo, .. }, talk) => {
    request = talk.request
    _ = bo.post("{request}/accept", "")
    _ = bo.post("{request}/question", saying("Log?"))
    wait_until("Mon 1 11:00")
    (_, then) = match each(0..5) {
      0 => (bo.post("{request}/answer", saying("Found it.")), "answered")
      1 => (ann.post("{request}/withdraw", ""), "withdrawn")
      2 => (bo.post("{request}/decline", ""), "cy due Mon 1 15:00")
      3 => (bo.delete("/teams/compiler/members/bo"), "cy due Mon 1 15:00")
      else => (bo.patch("/me", `{"hours":{"zone":"Asia/Tokyo"}}`), "bo accepted lapses Mon 8 09:00")
    }

    expect talk.mentions() == then
  })
}

test "a question that gets no reply lapses, and its holder's place is refilled" {
  with_conversation("@compiler", (Project { ann, bo, cy, di, .. }, talk) => {
    Conversation { request, posts, .. } = talk
    _ = cy.delete("/teams/compiler/members/cy")
    _ = bo.patch("/me", `{"open_limit":1}`)
    wait_until("Mon 1 10:00")
    _ = bo.post("{request}/question", saying("Log?"))
    wait_until("Mon 1 11:00")
    second = ask(di, "@compiler")
    wait_until("Mon 8 09:59")
    expect holders(di, second) == "unplaced"

    wait_until("Mon 8 10:00")
    expect talk.mentions() == "lapsed" and mentions_in(di.get(second)) == "bo due Mon 8 14:00"
    expect ["asked_back", "lapsed", "silent"].map(field => talk.share("bo", field)) == [1, 1, 0]
    wait_until("Mon 8 11:00")
    expect ann.post(posts, saying("Sorry, here it is.")).status() == 201
    expect talk.mentions() == "lapsed" and talk.history() == "picked asked_back lapsed"
    expect mentions_in(talk.reopen()) == "unplaced"
    wait_until("Mon 8 12:00")
    _ = bo.post("{second}/answer", saying("Done."))
    expect talk.mentions() == "bo due Mon 8 16:00"
    expect talk.history() == "picked asked_back lapsed reopened unplaced picked"
  })
}

test "the asker's next post in the thread gives the holder a whole new wait" {
  with_conversation("@compiler", (Project { ann, bo, cy, .. }, talk) => {
    Conversation { request, posts, .. } = talk
    wait_until("Mon 1 10:00")
    _ = bo.post("{request}/question", saying("Log?"))
    _ = cy.post(posts, saying("Me too."))
    kill()
    start([])
    _ = start_thread(ann, "Something else")
    for list in [bo.get("/me/requests"), ann.get("/me/asked")] {
      expect mentions_in(list, "items.0.") == "bo lapses Mon 8 10:00"
    }

    wait_until("Wed 3 16:00")
    expect ann.post(posts, saying("@compiler here's the log")).json_at("request") == "null"
    expect talk.mentions() == "bo due Thu 4 12:00" and talk.share("bo", "recent_requests") == 1
    expect talk.history() == "picked asked_back replied"
    expect bo.post(posts, saying("Thanks.")).status() == 201
    wait_until("Thu 4 12:00")
    expect talk.mentions() == "cy due Thu 4 16:00" and talk.share("bo", "silent") == 1
  })
}

test "a holder may accept again after a reply" {
  with_conversation("@compiler", (Project { ann, bo, .. }, talk) => {
    Conversation { request, posts, .. } = talk
    wait_until("Mon 1 10:00")
    _ = bo.post("{request}/accept", "")
    wait_until("Tue 2 12:00")
    _ = bo.post("{request}/question", saying("Log?"))
    expect refusal(bo.post("{request}/question", saying("Well?"))) == "409 already_asked"
    expect mentions_in(bo.post("{request}/accept", "")) == "bo accepted lapses Tue 9 12:00"
    wait_until("Tue 2 14:00")
    _ = ann.post(posts, saying("Here."))
    expect talk.mentions() == "bo due Wed 3 10:00"
    expect mentions_in(bo.post("{request}/accept", "")) == "bo accepted due Thu 4 10:00"
    expect talk.history() == "picked accepted asked_back replied accepted"
  })
}

test "a reply asks only the teams that it doesn't resume" {
  with_conversation("@compiler @layout", (Project { ann, bo, .. }, talk) => {
    Conversation { request, posts, .. } = talk
    wait_until("Mon 1 10:00")
    _ = bo.post("{request}/question", saying("Log?"))
    wait_until("Mon 1 13:00")
    expect talk.mentions() == "bo lapses Mon 8 10:00, unplaced"
    expect talk.history("layout") == "picked silent unplaced"

    wait_until("Mon 1 14:00")
    post = ann.post(posts, saying("@compiler @layout any news?"))
    expect talk.mentions() == "bo due Tue 2 10:00, unplaced"
    expect post.int_at("request.mentions.size") == 1
    expect post.text_at("request.mentions.0.team") == "layout"
    expect post.text_at("request.mentions.0.holder") == "di"
  })
}

test "a post by any route resumes all of the thread's requests that wait for its author" {
  with_conversation("@compiler", (Project { admin, ann, bo, cy, di }, talk) => {
    Conversation { request, posts, .. } = talk
    _ = admin.post("/teams", `{"name":"net"}`)
    _ = admin.put("/teams/net/members/ann", `{"role":"member"}`)
    second = "/requests/" + ann.post(posts, saying("@layout")).text_at("id")
    held = "/requests/" + di.post(posts, saying("@net")).text_at("id")
    by_cy = "/requests/" + cy.post(posts, saying("@layout")).text_at("id")
    for (holder, path) in [(bo, request), (di, second), (di, by_cy)] {
      _ = holder.post("{path}/question", saying("Log?"))
    }

    wait_until("Mon 1 10:00")
    expect ann.post("{held}/{each("answer", "question")}", saying("Hm.")).status() == 200
    expect [request, second, by_cy].map(path => mentions_in(ann.get(path)))
      == ["bo due Mon 1 14:00", "di due Mon 1 14:00", "di lapses Mon 8 09:00"]
  })
}

// Returns which of Ann's two lists have the request.
fn Conversation.lists(self) -> List<Text> {
  names: List<Text> = ["asked", "answered"]
  names.filter(name => @project.ann.get("/me/{name}").contains(@request.trim_prefix("/requests/")))
}

// Cy works at all hours, and Bo answers at 10:00. Then it's 18:00.
fn with_answer_from_bo(scene: fn(Project, Conversation)) {
  with_conversation("@compiler", (project, talk) => {
    set_shift(project.cy)
    wait_until("Mon 1 10:00")
    talk.answer()
    wait_until("Mon 1 18:00")
    scene(project, talk)
  })
}

test "a reopened mention goes back to whoever answered it, even if they're off work" {
  with_answer_from_bo((Project { ann, .. }, talk) => {
    expect talk.lists() == ["answered"]
    expect mentions_in(talk.reopen("@compiler that didn't help")) == "bo due Tue 2 13:00"
    expect talk.lists() == ["asked"]
    expect ann.get(talk.posts).json_at("items.2.request") == "null"
    expect talk.share("bo", "recent_requests") == 2
    expect talk.history() == "picked answered reopened picked"
    expect talk.events().text_at("items.3.reason").contains("had answered it")
    expect talk.events().text_at("items.3.considered.0.name") == "bo"
  })
}

test "a reopened mention doesn't go back to someone who couldn't be picked now" {
  with_answer_from_bo((Project { admin, bo, .. }, talk) => {
    _ = match each(0..3) {
      0 => bo.patch("/me", `{"open_limit":0}`)
      1 => bo.delete("/teams/compiler/members/bo")
      else => admin.delete("/people/bo")
    }

    wait(5s)
    expect mentions_in(talk.reopen()) == "cy due Mon 1 22:00"
  })
}

test "a reopened mention doesn't go back to someone who is over ten requests ahead" {
  with_answer_from_bo((Project { cy, di, .. }, talk) => {
    (load, holder) = each((10, "bo"), (11, "cy"))
    _ = cy.patch("/me", `{"open_limit":0}`)
    ask_and_withdraw(di, load - 1)
    _ = cy.patch("/me", `{"open_limit":3}`)
    expect talk.reopen().text_at("mentions.0.holder") == holder
  })
}

test "each mention goes back to its own person, until 14 days after it lapsed" {
  with_conversation("@compiler @layout", (Project { admin, bo, di, .. }, talk) => {
    request = talk.request
    _ = admin.put("/teams/layout/members/bo", `{"role":"member"}`)
    for holder in [bo, di] { _ = holder.post("{request}/question", saying("Log?")) }
    kill()
    wait_until("Wed 10 09:00")
    start([])
    if each(true, false) {
      wait_until("Mon 22 08:59")
      expect talk.lists() == ["answered"]
      expect mentions_in(talk.reopen()) == "bo due Mon 22 13:00, di due Mon 22 13:00"
      expect talk.events().text_at("items.4.reason").contains("held it when it lapsed")
    } else {
      wait_until("Mon 22 09:00")
      expect talk.lists().is_empty()
      expect refusal(talk.reopen()) == "409 not_reopenable"
    }
  })
}

test "a mention that goes back doesn't share its wait with one that's then placed as usual" {
  with_conversation("@compiler @layout", (Project { admin, bo, di, .. }, talk) => {
    request = talk.request
    for holder in [bo, di] { _ = holder.post("{request}/answer", saying("Done.")) }
    _ = admin.patch("/teams/layout", `{"wait_minutes":30}`)
    _ = admin.put("/teams/layout/members/bo", `{"role":"member"}`)
    _ = di.patch("/me", `{"open_limit":0}`)
    wait_until("Mon 1 10:00")
    expect mentions_in(talk.reopen()) == "bo due Mon 1 14:00, bo due Mon 1 10:30"
  })
}

test "reopening doesn't give a request back to someone who declined it" {
  with_conversation("@compiler", (Project { bo, .. }, talk) => {
    request = talk.request
    wait_until("Mon 1 10:00")
    _ = bo.post("{request}/question", saying("Log?"))
    wait_until("Mon 1 11:00")
    expect mentions_in(bo.post("{request}/decline", "")) == "cy due Mon 1 15:00"
    wait_until("Mon 1 12:00")
    expect mentions_in(bo.post("{request}/answer", saying("Found it."))) == "answered"

    // A scene can't act at 13:00 exactly, and from a moment later the wait would run into Tuesday.
    wait_until("Mon 1 12:59")
    expect mentions_in(talk.reopen()) == "cy due Mon 1 16:59"
    expect talk.share("cy", "recent_requests") == 2
  })
}

test "only its asker reopens a request, and only what was answered in the last 14 days" {
  with_conversation("@compiler @layout", (Project { ann, bo, cy, di, .. }, talk) => {
    Conversation { request, posts, .. } = talk
    wait_until("Mon 1 09:30")
    expect refusal(talk.reopen()) == "409 not_reopenable"
    wait_until("Mon 1 10:00")
    for holder in [bo, di] { _ = holder.post("{request}/answer", saying("Done.")) }
    expect refusal(cy.post("{request}/reopen", saying("No."))) == "403 not_asker"
    for body in [`{"text":"No.","teams":["layout","net"]}`, `{"text":"No.","teams":[]}`] {
      expect refusal(ann.post("{request}/reopen", body)) == "409 not_reopenable"
    }

    expect ann.get(posts).int_at("items.size") == 3
    just_layout = `{"text":"No.","teams":["layout"]}`
    expect mentions_in(ann.post("{request}/reopen", just_layout)) == "answered, di due Mon 1 14:00"
    expect talk.lists() == ["asked", "answered"]
    _ = ann.post("{request}/withdraw", "")
    expect refusal(ann.post("{request}/reopen", just_layout)) == "409 not_reopenable"

    if each(true, false) {
      wait_until("Mon 15 09:59")
      expect talk.lists() == ["answered"]
      expect mentions_in(talk.reopen()) == "bo due Mon 15 13:59, withdrawn"
    } else {
      wait_until("Mon 15 10:00")
      expect talk.lists().is_empty()
      expect refusal(talk.reopen()) == "409 not_reopenable"
    }
  })
}

test "what can be reopened is listed oldest first, and its pages outlast a reopening" {
  with_project((Project { ann, bo, cy, di, .. }) => {
    _ = cy.patch("/me", `{"open_limit":0}`)
    _ = bo.patch("/me", `{"open_limit":9}`)
    asked = [ann, ann, di, ann, ann].map(asker => ask(asker, "@compiler"))
    for at in [4, 2, 0, 3] { _ = bo.post("{asked[at]}/answer", saying("Done.")) }

    first = ann.get("/me/answered?limit=2")
    expect asked[0].ends_with(first.text_at("items.0.id"))
      and asked[3].ends_with(first.text_at("items.1.id"))
    for at in [0, 3] { _ = ann.post("{asked[at]}/reopen", saying("No.")) }
    second = ann.get("/me/answered?limit=2&from={first.text_at("next")}")
    expect second.int_at("items.size") == 1 and asked[4].ends_with(second.text_at("items.0.id"))
    expect second.json_at("next") == "null"
  })
}

test "a reopening is a reply too, and asks only the other teams that it names" {
  with_conversation("@compiler @layout", (Project { admin, ann, bo, di, .. }, talk) => {
    Conversation { request, posts, .. } = talk
    add_team(admin, "net", [])
    _ = bo.post("{request}/question", saying("Log?"))
    _ = di.post("{request}/answer", saying("Done."))
    wait_until("Mon 1 10:00")
    expect mentions_in(talk.reopen("@compiler @layout @net"))
      == "bo due Mon 1 14:00, di due Mon 1 14:00"
    expect ann.get(posts).json_at("items.3.request.mentions")
      == `[{"team":"net","status":"unplaced"}]`
  })
}

test "when a holder's calls race with the asker's reply, each takes effect once" {
  with_conversation("@compiler", (Project { ann, bo, .. }, talk) => {
    Conversation { request, posts, .. } = talk
    calls = [(bo, "{request}/question"), (bo, "{request}/accept"), (ann, posts)]
    _ = simulate(
      only: [],
      () => tasks.map(calls, ((client, path)) => client.post(path, saying("Hm."))),
    )
    expect [
      ("picked accepted asked_back", "bo accepted lapses Mon 8 09:00"),
      ("picked asked_back", "bo lapses Mon 8 09:00"),
      ("picked accepted asked_back replied", "bo due Mon 1 13:00"),
      ("picked asked_back replied", "bo due Mon 1 13:00"),
      ("picked asked_back replied accepted", "bo accepted due Tue 2 13:00"),
    ].any(((history, mentions)) => talk.history() == history and talk.mentions() == mentions)
  })
}

test "when two reopenings and a new question race for the last place, one gets it" {
  with_conversation("@compiler", (Project { ann, bo, cy, di, .. }, talk) => {
    Conversation { request, posts, .. } = talk
    talk.answer()
    _ = bo.patch("/me", `{"open_limit":1}`)
    _ = cy.patch("/me", `{"open_limit":0}`)
    calls = [(ann, "{request}/reopen"), (ann, "{request}/reopen"), (di, posts)]
    statuses = simulate(only: [], () => {
      tasks.map(calls, ((client, path)) => client.post(path, saying("@compiler")).status())
    })

    expect statuses.sorted() == [200, 201, 409] and ann.get(posts).int_at("items.size") == 4
    expect bo.get("/me/requests").int_at("items.size") == 1
    expect ann.get("/teams/compiler/unplaced").int_at("items.size") == 1
  })
}

test "whatever fails, a repeated reopening posts and picks only once" {
  with_conversation("@compiler", (Project { ann, .. }, talk) => {
    talk.answer()
    (asker, path) = (ann.with_header("idempotency-key", "a"), "{talk.request}/reopen")
    first = simulate(() => asker.post(path, saying("No.")))
    if first.end is :status(200) { expect talk.lists() == ["asked"] }
    expect asker.post(path, saying("No.")).status() == 200
    expect talk.history() == "picked answered reopened picked"
    expect ann.get(talk.posts).int_at("items.size") == 3
  })
}

// Bo, Cy and Di are in compiler, and Ed is in layout with these others. A wait is four hours, and
// Di works from 12:00 to 20:00. Ann asks at 09:00.
fn with_teammates(text: Str, also_in_layout: [Text] = [], scene: fn(Project, Conversation)) {
  with_project([("compiler", ["bo", "cy", "di"])], 240, project => {
    add_team(project.admin, "layout", [sign_up("ed").name] + also_in_layout, 240)
    set_shift(project.di, `["mon","tue","wed","thu","fri"]`, "12:00", "20:00")
    scene(project, Conversation(project, text))
  })
}

fn Conversation.suggest(self, holder: TestClient, name: Str) -> Reply {
  holder.post("{@request}/decline", json.object().put("to", name).finish())
}

// How many of Bo's, Cy's and Di's picks for compiler were suggested.
fn Conversation.suggested(self) -> List<Int> {
  ["bo", "cy", "di"].map(name => @share(name, "suggested"))
}

fn Conversation.last_reason(self, team: Str = "compiler") -> Text {
  events = @events(team)
  events.text_at("items.{events.int_at("items.size") - 1}.reason")
}

test "a suggested teammate is picked next, even if they're off work, and only once" {
  with_teammates("@compiler", (Project { bo, .. }, talk) => {
    expect talk.mentions() == "bo due Mon 1 13:00"
    wait_until("Mon 1 10:00")
    expect mentions_in(talk.suggest(bo, "di")) == "di due Mon 1 16:00"
    if each(false, true) {
      kill()
      start([])
    }

    expect talk.mentions() == "di due Mon 1 16:00"
    expect talk.share("di", "recent_requests") == 1 and talk.share("cy", "recent_requests") == 0
    expect talk.history() == "picked declined picked"
    expect talk.last_reason() == "bo suggested di when declining it."
    expect talk.events().text_at("items.2.considered.0.name") == "di"
    expect talk.share("bo", "declined") == 1 and talk.share("di", "picked") == 1
    expect talk.suggested() == [0, 0, 1]

    wait_until("Mon 1 16:00")
    expect talk.mentions() == "cy due Tue 2 12:00"
    expect talk.history() == "picked declined picked silent picked"
    expect talk.last_reason() == "The only member who could take it."
  })
}

test "a decline that names nobody is placed as usual" {
  with_teammates("@compiler", (Project { bo, .. }, talk) => {
    path = "{talk.request}/decline"
    wait_until("Mon 1 10:00")
    declined = bo.post(path, each("", "\{}"), each(:json, :form, :text))
    expect mentions_in(declined) == "cy due Mon 1 14:00"
    expect talk.last_reason() == "Had the most points: 50, against 22."
    expect talk.suggested() == [0, 0, 0]
  })
}

test "a decline that names no teammate is refused, and saves nothing" {
  with_teammates("@compiler", (Project { bo, cy, .. }, talk) => {
    request = talk.request
    for name in ["ed", "bo", "Di", "nobody", "di ", "", "d".repeat(200_000)[..]] {
      expect refusal(talk.suggest(bo, name)) == "409 not_teammate"
    }

    for body in [`{"to":7}`, `{"to":null}`, `{"to":["di"]}`] {
      expect bo.post("{request}/decline", body).status() == 400
      expect refusal(cy.post("{request}/decline", body)) == "409 not_holder"
    }

    for name in ["di", "nobody"] { expect refusal(talk.suggest(cy, name)) == "409 not_holder" }
    expect talk.mentions() == "bo due Mon 1 13:00" and talk.history() == "picked"

    expect bo.post("/requests/none/decline", `{"to":"nobody"}`).status() == 404
    talk.answer()
    expect refusal(talk.suggest(bo, "nobody")) == "409 closed"
  })
}

test "a mistyped suggestion is refused, and can be sent again" {
  with_teammates("@compiler", (Project { bo, cy, .. }, talk) => {
    (decliner, path) = (bo.with_header("idempotency-key", "a"), "{talk.request}/decline")
    wait_until("Mon 1 10:00")
    for body in [`{"to":"di",}`, `{"To":"di"}`, `{"to":"di","to":"cy"}`, `{"why":"busy"}`, `"di"`] {
      expect decliner.post(path, body).status() == 400
    }

    expect decliner.post(path, "to=di", :form).status() == 400
    expect refusal(cy.post(path, `{"To":"di"}`)) == "409 not_holder"
    expect talk.mentions() == "bo due Mon 1 13:00" and talk.history() == "picked"
    declined = decliner.post(path, `{"to":"di"}`, each(:json, :form, :text))
    expect mentions_in(declined) == "di due Mon 1 16:00"
  })
}

table Field | text: Str {
  to_di     | `"to":"di"`
  to_cy     | `"to" : "cy"`
  capital   | `"To":"di"`
  unknown   | `"why":"busy"`
  null      | `"to":null`
  list      | `"to":["di"]`
  unquoted  | `to:"di"`
}

type Fields = List<Field> where it.size <= 2

table Wrapping | before: Str | after: Str | is_object: Bool {
  braces       | "\{"        | "}"        | true
  spaced       | " \{ "      | " }\n"     | true
  cut_short    | "\{"        | ""         | false
  extra_comma  | "\{"        | ",}"       | false
  twice        | "\{"        | "}\{}"     | false
  in_list      | "[\{"       | "}]"       | false
  brackets     | "["         | "]"        | false
  bare         | ""          | "\n"       | false
}

test "a decline does just what its body says, or nothing" (fields: Fields) {
  with_teammates("@compiler", (Project { bo, cy, .. }, talk) => {
    is_understood = fields is [] | [:to_di] | [:to_cy]
    inside = fields.map(field => field.text).join(",")
    for wrapping in Wrapping.all.filter(it => not (it.is_object and is_understood)) {
      body = "{wrapping.before}{inside}{wrapping.after}"
      expect bo.post("{talk.request}/decline", body).status() == 400
      expect refusal(cy.post("{talk.request}/decline", body)) == "409 not_holder"
    }

    expect talk.mentions() == "bo due Mon 1 13:00" and talk.history() == "picked"
    if not is_understood { return }
    object = each(Wrapping.braces, :spaced)
    declined = bo.post("{talk.request}/decline", "{object.before}{inside}{object.after}")
    expect declined.text_at("mentions.0.holder") == if fields is [:to_di] { "di" } else { "cy" }
    expect talk.suggested().sum() == fields.size
  })
}

test "a suggestion is only for the mentions that its maker held" {
  with_teammates("@compiler @layout", (Project { admin, bo, .. }, talk) => {
    _ = admin.put("/teams/layout/members/bo", `{"role":"member"}`)
    expect refusal(talk.suggest(bo, "ed")) == "409 not_teammate"
    _ = admin.put("/teams/layout/members/di", `{"role":"member"}`)
    expect mentions_in(talk.suggest(bo, "di")) == "di due Mon 1 16:00, ed due Mon 1 13:00"
  })
}

test "a suggested teammate starts an ordinary wait, and may suggest another" {
  with_teammates("@compiler", (Project { bo, di, .. }, talk) => {
    request = talk.request
    wait_until("Mon 1 09:30")
    _ = bo.post("{request}/accept", "")
    wait_until("Mon 1 10:00")
    expect mentions_in(bo.post("{request}/question", saying("Log?"))).contains("accepted lapses")
    wait_until("Mon 1 11:00")
    expect mentions_in(talk.suggest(bo, "di")) == "di due Mon 1 16:00"
    wait_until("Mon 1 12:30")
    expect mentions_in(talk.suggest(di, "cy")) == "cy due Mon 1 16:30"
    expect talk.last_reason() == "di suggested cy when declining it."
  })
}

test "the mentions of a team that the suggested person isn't in are placed as usual" {
  with_teammates("@compiler @layout", ["bo"], (Project { ann, bo, .. }, talk) => {
    expect holders(ann, talk.request) == "bo bo"
    wait_until("Mon 1 10:00")
    expect mentions_in(talk.suggest(bo, "di")) == "di due Mon 1 16:00, ed due Mon 1 14:00"
    expect talk.last_reason() == "bo suggested di when declining it."
    expect talk.last_reason("layout") == "The only member who could take it."
    expect talk.share("ed", "suggested", "layout") == 0
  })
}

test "a suggested member of both teams gets both mentions as one request" {
  with_teammates("@compiler @layout", ["bo", "di"], (Project { bo, .. }, talk) => {
    wait_until("Mon 1 10:00")
    expect mentions_in(talk.suggest(bo, "di")) == "di due Mon 1 16:00, di due Mon 1 16:00"
    expect talk.share("di", "recent_requests") == 1
    for team in ["compiler", "layout"] {
      expect talk.last_reason(team) == "bo suggested di when declining it."
      expect talk.share("di", "suggested", team) == 1
    }
  })
}

test "a suggested pick that's answered and reopened goes back in the usual way" {
  with_teammates("@compiler", (Project { bo, di, .. }, talk) => {
    wait_until("Mon 1 10:00")
    _ = talk.suggest(bo, "di")
    wait_until("Mon 1 12:30")
    _ = di.post("{talk.request}/answer", saying("Done."))
    wait_until("Mon 1 14:00")
    expect mentions_in(talk.reopen()) == "di due Mon 1 18:00"
    expect talk.last_reason() == "It was reopened, and went back to the person who had answered it."
    expect talk.share("di", "picked") == 2 and talk.suggested() == [0, 0, 1]
  })
}

test "shares count only the period's suggested picks" {
  with_teammates("@compiler", (Project { admin, bo, .. }, talk) => {
    _ = talk.suggest(bo, "di")
    wait(25h)
    expect talk.suggested() == [0, 0, 1]
    expect not admin.get("/teams/compiler/shares?days=1").contains(`"suggested":1`)
  })
}

test "naming someone who is full, or who asked it, is an ordinary decline" {
  with_teammates("@compiler", (Project { admin, bo, di, .. }, talk) => {
    _ = admin.put("/teams/compiler/members/ann", `{"role":"member"}`)
    _ = di.patch("/me", `{"open_limit":0}`)
    expect mentions_in(talk.suggest(bo, each("ann", "di"))) == "cy due Mon 1 13:00"
    expect talk.last_reason() == "The only member who could take it."
  })
}

test "naming someone who declined it or stayed silent is an ordinary decline" {
  with_teammates("@compiler", (Project { bo, cy, .. }, talk) => {
    if each(true, false) { _ = bo.post("{talk.request}/decline", "") } else { wait(241m) }
    declined = talk.suggest(cy, "bo")
    expect declined.text_at("mentions.0.holder") == "di" and not declined.contains(`"bo"`)
    expect talk.last_reason() == "The only member who could take it."
  })
}

test "a suggestion doesn't interrupt someone who is over ten requests ahead" {
  with_teammates("@compiler", ["di"], (Project { admin, ann, bo, .. }, talk) => {
    (load, holder) = each((10, "di"), (11, "cy"))
    _ = admin.delete("/teams/layout/members/ed")
    for _ in 0..load { _ = ann.post("{ask(ann, "@layout")}/withdraw", "") }
    expect talk.suggest(bo, "di").text_at("mentions.0.holder") == holder
    expect talk.last_reason().contains("suggested") == (holder == "di")
    expect talk.suggested() == [0, 0, Int(holder == "di")]
  })
}

test "a reason stops naming a suggester who has closed their account" {
  with_teammates("@compiler", (Project { admin, bo, .. }, talk) => {
    _ = talk.suggest(bo, "di")
    _ = admin.delete("/people/bo")
    wait(5s)
    _ = sign_up("bo")
    expect talk.last_reason() == "[closed account] suggested di when declining it."
  })
}

test "when two suggestions and a new question race for a teammate's last place, one gets it" {
  with_teammates("@compiler", ["di"], (Project { admin, ann, bo, cy, di }, talk) => {
    Conversation { request, posts, .. } = talk
    second = ask(ann, "@compiler")
    _ = admin.delete("/teams/layout/members/ed")
    _ = di.patch("/me", `{"open_limit":1}`)
    calls = [
      (bo, "{request}/decline", `{"to":"di"}`),
      (cy, "{second}/decline", `{"to":"di"}`),
      (ann, posts, `{"text":"@layout"}`),
    ]

    statuses = simulate(only: [], () => {
      tasks.map(calls, ((client, path, body)) => client.post(path, body).status())
    })

    expect statuses == [200, 200, 201] and di.get("/me/requests").int_at("items.size") == 1
    both = "{holders(ann, request)} {holders(ann, second)}"
    expect ["di bo", "cy di", "cy bo"].has(both)
    expect talk.suggested() == [0, 0, Int(both.contains("di"))]
  })
}

test "whatever fails, a suggestion is saved with its decline, and picks only once" {
  with_teammates("@compiler", (Project { ann, bo, .. }, talk) => {
    decliner = bo.with_header("idempotency-key", "a")
    first = simulate(() => talk.suggest(decliner, "di"))
    holder = holders(ann, talk.request)
    expect holder == "di" or (holder == "bo" and first.end is not :status(200))
    expect talk.suggest(decliner, "di").text_at("mentions.0.holder") == "di"
    expect talk.history() == "picked declined picked" and talk.suggested() == [0, 0, 1]
  })
}

// Uses the routes that two_worlds can't find arguments for by itself.
fn talk_over(request: Str, asker: TestClient, holder: TestClient) {
  expect holder.post("{request}/accept", "").status() == 200
  expect holder.post("{request}/question", saying("Log?")).status() == 200
  expect holder.post("{request}/answer", saying("Done.")).status() == 200
  expect asker.post("{request}/reopen", saying("No.")).status() == 200
}

// Di leads another team, and Cy is in both, so these go beyond the proof in privacy.stet. They also
// compare the replies to writes.
test "only a team's leads can tell what its reasons say" {
  set_time_limit(5m)
  two_worlds.run(with_server, worlds => {
    Project { ann, bo, cy, di, .. } = set_up_project()
    _ = worlds.secretly_either(
      owner: bo,
      outsiders: [ann, cy, di, anonymous()],
      first: () => bo.patch("/me", `{"topics":["wasm"]}`),
      second: () => bo.patch("/me", `{"topics":["css"]}`),
    )

    // He's picked either way, with different points. After this, only the reason shows that.
    expect holders(ann, ask(ann, "@compiler", ["wasm"])) == "bo"
    _ = bo.patch("/me", `{"topics":[]}`)

    unplaced = ask(di, "@layout")
    talk_over(unplaced, di, cy)
    _ = cy.post("{unplaced}/decline", "")
    for outsider in [ann, cy, di] { _ = outsider.post("{unplaced}/retry", "") }
  })
}

test "only a team's leads can tell how long its history is" {
  set_time_limit(5m)
  two_worlds.run(with_server, worlds => {
    Project { ann, bo, cy, di, .. } = set_up_project()
    request = ask(ann, "@compiler")

    // Bo is silent and then away, so a retry is recorded, but nobody is picked.
    wait(61m)
    _ = cy.post("{request}/decline", "")
    _ = bo.patch("/me", `{"open_limit":0}`)
    _ = worlds.secretly(
      owner: bo,
      outsiders: [ann, cy, di, anonymous()],
      () => bo.post("{request}/retry", ""),
    )

    talk_over(ask(ann, "@compiler @layout"), ann, cy)
  })
}

// Ann is in no team. The other three are compiler's members, and it has no lead.
fn set_up_leaderless_team() -> Project {
  project = set_up_project([("compiler", ["bo", "cy", "di"])])
  expect project.admin.put("/teams/compiler/members/bo", `{"role":"member"}`).status() == 200
  project
}

// Returns every page that shows the request, as each of these people sees it.
fn pages_showing(request: Str, viewers: [TestClient]) -> List<Reply> {
  thread = viewers[0].get(request).text_at("thread")
  paths: List<Text> = [
    request,
    "/threads/{thread}/posts",
    "/me/requests",
    "/me/asked",
    "/me/answered",
    "/teams/compiler/requests",
    "/teams/compiler/unplaced",
  ]

  viewers.flat_map(viewer => paths.map(path => viewer.get(path)))
}

test "only the history names those who declined or stayed silent" {
  with_server(() => {
    Project { admin, ann, bo, cy, di } = set_up_leaderless_team()
    request = ask(ann, "@compiler")
    declined = bo.post("{request}/decline", "")
    expect declined.text_at("mentions.0.holder") == "cy" and not declined.contains(`"bo"`)
    wait(61m)
    expect holders(ann, request) == "di"

    var replies = pages_showing(request, [ann, bo, cy, di])
    replies.push(di.post("{request}/decline", ""))
    replies.append(pages_showing(request, [ann, bo, cy, di]))
    _ = cy.patch("/me", `{"open_limit":0}`)
    replies.push(match each(0..3) {
      0 => ann.post("{request}/retry", "")
      1 => ann.post("{request}/withdraw", "")
      else => di.post("{request}/answer", saying("Found it."))
    })

    replies.append(pages_showing(request, [ann, bo, cy, di]))
    for reply in replies {
      expect reply.status() == 200 and not reply.contains(`"bo"`) and not reply.contains(`"cy"`)
    }

    history = admin.get("/teams/compiler/history")
    expect history.contains(`"kind":"declined","person":"bo"`)
    expect history.contains(`"kind":"silent","person":"cy"`)
  })
}

test "only the history names someone who suggested a teammate" {
  with_server(() => {
    Project { admin, ann, bo, cy, di } = set_up_leaderless_team()
    request = ask(ann, "@compiler")
    declined = bo.post("{request}/decline", `{"to":"di"}`)
    for reply in [declined] + pages_showing(request, [ann, bo, cy, di]) {
      expect reply.status() == 200 and not reply.contains(`"bo"`) and not reply.contains("suggest")
    }

    expect admin.get("/teams/compiler/history").contains("bo suggested di")
  })
}

// This calls every route, and would also notice an id or a count where the last test wants a name.
test "only a team's leads can tell that anyone declined or stayed silent" {
  set_time_limit(5m)
  two_worlds.run(with_server, worlds => {
    Project { admin, ann, bo, cy, di } = set_up_leaderless_team()
    for member in [bo, cy, di] { _ = member.patch("/me", `{"open_limit":0}`) }
    asked = List.filled_by(3, _ => ask(ann, "@compiler"))
    _ = worlds.secretly(owner: admin, outsiders: [ann, di, anonymous()], () => {
      _ = bo.patch("/me", `{"open_limit":3}`)
      for request in asked { expect bo.post("{request}/decline", "").status() == 200 }
      _ = bo.patch("/me", `{"open_limit":0}`)
      _ = cy.patch("/me", `{"open_limit":3}`)
      expect cy.post("{asked[1]}/decline", "").status() == 200
      wait(61m)
      cy.patch("/me", `{"open_limit":0}`)
    })

    _ = di.patch("/me", `{"open_limit":1}`)
    expect asked.map(request => holders(ann, request)) == ["di", "unplaced", "unplaced"]

    // Nobody was silent on this one. A retry that saves something takes longer, which would put the
    // two worlds' clocks apart.
    expect di.post("{asked[1]}/retry", "").status() == 403
    expect ann.post("{asked[1]}/retry", "").status() == 200
    talk_over(asked[0], ann, di)

    // Di took this one when she answered. Bo is away in both worlds, and has declined it in one.
    expect di.post("{asked[1]}/decline", `{"to":"bo"}`).status() == 200
  })
}

// Makes a team with a lead and two members, and takes some requests through each of their states.
fn set_up_team(name: Str) -> Customer {
  (lead, member, spare) = (sign_up(name), sign_up("{name}-member"), sign_up("{name}-spare"))
  (admin, asker) = (log_in("root"), sign_up("{name}-asker"))
  add_team(admin, name, [name])
  answered = ask(asker, "@{name}")
  _ = lead.post("{answered}/accept", "")
  _ = lead.post("{answered}/question", saying("Log?"))
  _ = lead.post("{answered}/answer", saying("Done."))
  _ = asker.post("{answered}/reopen", saying("No."))
  _ = lead.post("{answered}/answer", saying("Done."))
  _ = asker.post("{ask(asker, "@{name}")}/withdraw", "")
  declined = ask(asker, "@{name}")
  _ = lead.post("{declined}/decline", "")
  _ = lead.post("{declined}/retry", "")
  _ = lead.patch("/me", `{"open_limit":1}`)
  for person in [member, spare] {
    _ = lead.put("/teams/{name}/members/{person.name}", `{"role":"member"}`)
  }

  _ = ask(asker, "@{name}")
  Customer {
    people: [lead, member, asker],
    staff: [admin],
    staff_only: ["POST /teams", "DELETE /people/:name"],
    refused: [
      (member, "GET /teams/:team/history/*"),
      (member, "GET /teams/:team/shares"),
      (asker, "PUT PATCH DELETE /teams/:team/*"),
    ],
  }
}

test "each route refuses those whose role doesn't allow it" {
  set_time_limit(5m)
  access_test.run(with_server, set_up_team, [:shared("/*")])
}

test "no sequence of calls breaks a rule or gets a 500" (seed: request_search.Seed) {
  set_time_limit(5m)
  request_search.run(with_server, seed, set_up_team)
}
