// Suggesting a teammate while declining, and reading a decline's body.
import json
import tasks
import server/scenarios { Reply, TestClient, kill, start, wait }
import ./helpers {
  Conversation, Project, add_team, ask, holders, mentions_in, refusal, saying, set_shift, sign_up,
  wait_until, with_project,
}

with scenarios

// Bo, Cy and Di are in compiler, and Ed is in layout with these others. A wait is four hours, and
// Di works from 12:00 to 20:00. Ann asks at 09:00.
fn with_teammates(text: Str, also_in_layout: [Text] = [], scene: fn(Project, Conversation)) {
  with_project([("compiler", ["bo", "cy", "di"])], 240, project => {
    add_team(project.admin, "layout", [sign_up("ed").name] + also_in_layout, 240)
    set_shift(project.di, `["mon","tue","wed","thu","fri"]`, "12:00", "20:00")
    scene(project, Conversation(project, text))
  })
}

fn Conversation.suggest(self, holder: TestClient, name: Str) -> Reply {
  holder.post("{@request}/decline", json.object().put("to", name).finish())
}

// How many of Bo's, Cy's and Di's picks for compiler were suggested.
fn Conversation.suggested(self) -> List<Int> {
  ["bo", "cy", "di"].map(name => @share(name, "suggested"))
}

fn Conversation.last_reason(self, team: Str = "compiler") -> Text {
  events = @events(team)
  events.text_at("items.{events.int_at("items.size") - 1}.reason")
}

test "a suggested teammate is picked next, even if they're off work, and only once" {
  with_teammates("@compiler", (Project { bo, .. }, talk) => {
    expect talk.mentions() == "bo due Mon 1 13:00"
    wait_until("Mon 1 10:00")
    expect mentions_in(talk.suggest(bo, "di")) == "di due Mon 1 16:00"
    if each(false, true) {
      kill()
      start([])
    }

    expect talk.mentions() == "di due Mon 1 16:00"
    expect talk.share("di", "recent_requests") == 1 and talk.share("cy", "recent_requests") == 0
    expect talk.history() == "picked declined picked"
    expect talk.last_reason() == "bo suggested di when declining it."
    expect talk.events().text_at("items.2.considered.0.name") == "di"
    expect talk.share("bo", "declined") == 1 and talk.share("di", "picked") == 1
    expect talk.suggested() == [0, 0, 1]

    wait_until("Mon 1 16:00")
    expect talk.mentions() == "cy due Tue 2 12:00"
    expect talk.history() == "picked declined picked silent picked"
    expect talk.last_reason() == "The only member who could take it."
  })
}

test "a decline that names nobody is placed as usual" {
  with_teammates("@compiler", (Project { bo, .. }, talk) => {
    path = "{talk.request}/decline"
    wait_until("Mon 1 10:00")
    declined = bo.post(path, each("", "\{}"), each(:json, :form, :text))
    expect mentions_in(declined) == "cy due Mon 1 14:00"
    expect talk.last_reason() == "Had the most points: 50, against 22."
    expect talk.suggested() == [0, 0, 0]
  })
}

test "a decline that names no teammate is refused, and saves nothing" {
  with_teammates("@compiler", (Project { bo, cy, .. }, talk) => {
    request = talk.request
    for name in ["ed", "bo", "Di", "nobody", "di ", "", "d".repeat(200_000)[..]] {
      expect refusal(talk.suggest(bo, name)) == "409 not_teammate"
    }

    for body in [`{"to":7}`, `{"to":null}`, `{"to":["di"]}`] {
      expect bo.post("{request}/decline", body).status() == 400
      expect refusal(cy.post("{request}/decline", body)) == "409 not_holder"
    }

    for name in ["di", "nobody"] { expect refusal(talk.suggest(cy, name)) == "409 not_holder" }
    expect talk.mentions() == "bo due Mon 1 13:00" and talk.history() == "picked"

    expect bo.post("/requests/none/decline", `{"to":"nobody"}`).status() == 404
    talk.answer()
    expect refusal(talk.suggest(bo, "nobody")) == "409 closed"
  })
}

test "a mistyped suggestion is refused, and can be sent again" {
  with_teammates("@compiler", (Project { bo, cy, .. }, talk) => {
    (decliner, path) = (bo.with_header("idempotency-key", "a"), "{talk.request}/decline")
    wait_until("Mon 1 10:00")
    for body in [`{"to":"di",}`, `{"To":"di"}`, `{"to":"di","to":"cy"}`, `{"why":"busy"}`, `"di"`] {
      expect decliner.post(path, body).status() == 400
    }

    expect decliner.post(path, "to=di", :form).status() == 400
    expect refusal(cy.post(path, `{"To":"di"}`)) == "409 not_holder"
    expect talk.mentions() == "bo due Mon 1 13:00" and talk.history() == "picked"
    declined = decliner.post(path, `{"to":"di"}`, each(:json, :form, :text))
    expect mentions_in(declined) == "di due Mon 1 16:00"
  })
}

table Field | text: Str {
  to_di     | `"to":"di"`
  to_cy     | `"to" : "cy"`
  capital   | `"To":"di"`
  unknown   | `"why":"busy"`
  null      | `"to":null`
  list      | `"to":["di"]`
  unquoted  | `to:"di"`
}

type Fields = List<Field> where it.size <= 2

table Wrapping | before: Str | after: Str | is_object: Bool {
  braces       | "\{"        | "}"        | true
  spaced       | " \{ "      | " }\n"     | true
  cut_short    | "\{"        | ""         | false
  extra_comma  | "\{"        | ",}"       | false
  twice        | "\{"        | "}\{}"     | false
  in_list      | "[\{"       | "}]"       | false
  brackets     | "["         | "]"        | false
  bare         | ""          | "\n"       | false
}

test "a decline does just what its body says, or nothing" (fields: Fields) {
  with_teammates("@compiler", (Project { bo, cy, .. }, talk) => {
    is_understood = fields is [] | [:to_di] | [:to_cy]
    inside = fields.map(field => field.text).join(",")
    for wrapping in Wrapping.all.filter(it => not (it.is_object and is_understood)) {
      body = "{wrapping.before}{inside}{wrapping.after}"
      expect bo.post("{talk.request}/decline", body).status() == 400
      expect refusal(cy.post("{talk.request}/decline", body)) == "409 not_holder"
    }

    expect talk.mentions() == "bo due Mon 1 13:00" and talk.history() == "picked"
    if not is_understood { return }
    object = each(Wrapping.braces, :spaced)
    declined = bo.post("{talk.request}/decline", "{object.before}{inside}{object.after}")
    expect declined.text_at("mentions.0.holder") == if fields is [:to_di] { "di" } else { "cy" }
    expect talk.suggested().sum() == fields.size
  })
}

test "a suggestion is only for the mentions that its maker held" {
  with_teammates("@compiler @layout", (Project { admin, bo, .. }, talk) => {
    _ = admin.put("/teams/layout/members/bo", `{"role":"member"}`)
    expect refusal(talk.suggest(bo, "ed")) == "409 not_teammate"
    _ = admin.put("/teams/layout/members/di", `{"role":"member"}`)
    expect mentions_in(talk.suggest(bo, "di")) == "di due Mon 1 16:00, ed due Mon 1 13:00"
  })
}

test "a suggested teammate starts an ordinary wait, and may suggest another" {
  with_teammates("@compiler", (Project { bo, di, .. }, talk) => {
    request = talk.request
    wait_until("Mon 1 09:30")
    _ = bo.post("{request}/accept", "")
    wait_until("Mon 1 10:00")
    expect mentions_in(bo.post("{request}/question", saying("Log?"))).contains("accepted lapses")
    wait_until("Mon 1 11:00")
    expect mentions_in(talk.suggest(bo, "di")) == "di due Mon 1 16:00"
    wait_until("Mon 1 12:30")
    expect mentions_in(talk.suggest(di, "cy")) == "cy due Mon 1 16:30"
    expect talk.last_reason() == "di suggested cy when declining it."
  })
}

test "the mentions of a team that the suggested person isn't in are placed as usual" {
  with_teammates("@compiler @layout", ["bo"], (Project { ann, bo, .. }, talk) => {
    expect holders(ann, talk.request) == "bo bo"
    wait_until("Mon 1 10:00")
    expect mentions_in(talk.suggest(bo, "di")) == "di due Mon 1 16:00, ed due Mon 1 14:00"
    expect talk.last_reason() == "bo suggested di when declining it."
    expect talk.last_reason("layout") == "The only member who could take it."
    expect talk.share("ed", "suggested", "layout") == 0
  })
}

test "a suggested member of both teams gets both mentions as one request" {
  with_teammates("@compiler @layout", ["bo", "di"], (Project { bo, .. }, talk) => {
    wait_until("Mon 1 10:00")
    expect mentions_in(talk.suggest(bo, "di")) == "di due Mon 1 16:00, di due Mon 1 16:00"
    expect talk.share("di", "recent_requests") == 1
    for team in ["compiler", "layout"] {
      expect talk.last_reason(team) == "bo suggested di when declining it."
      expect talk.share("di", "suggested", team) == 1
    }
  })
}

test "a suggested pick that's answered and reopened goes back in the usual way" {
  with_teammates("@compiler", (Project { bo, di, .. }, talk) => {
    wait_until("Mon 1 10:00")
    _ = talk.suggest(bo, "di")
    wait_until("Mon 1 12:30")
    _ = di.post("{talk.request}/answer", saying("Done."))
    wait_until("Mon 1 14:00")
    expect mentions_in(talk.reopen()) == "di due Mon 1 18:00"
    expect talk.last_reason() == "It was reopened, and went back to the person who had answered it."
    expect talk.share("di", "picked") == 2 and talk.suggested() == [0, 0, 1]
  })
}

test "shares count only the period's suggested picks" {
  with_teammates("@compiler", (Project { admin, bo, .. }, talk) => {
    _ = talk.suggest(bo, "di")
    wait(25h)
    expect talk.suggested() == [0, 0, 1]
    expect not admin.get("/teams/compiler/shares?days=1").contains(`"suggested":1`)
  })
}

test "naming someone who is full, or who asked it, is an ordinary decline" {
  with_teammates("@compiler", (Project { admin, bo, di, .. }, talk) => {
    _ = admin.put("/teams/compiler/members/ann", `{"role":"member"}`)
    _ = di.patch("/me", `{"open_limit":0}`)
    expect mentions_in(talk.suggest(bo, each("ann", "di"))) == "cy due Mon 1 13:00"
    expect talk.last_reason() == "The only member who could take it."
  })
}

test "naming someone who declined it or stayed silent is an ordinary decline" {
  with_teammates("@compiler", (Project { bo, cy, .. }, talk) => {
    if each(true, false) { _ = bo.post("{talk.request}/decline", "") } else { wait(241m) }
    declined = talk.suggest(cy, "bo")
    expect declined.text_at("mentions.0.holder") == "di" and not declined.contains(`"bo"`)
    expect talk.last_reason() == "The only member who could take it."
  })
}

test "a suggestion doesn't interrupt someone who is over ten requests ahead" {
  with_teammates("@compiler", ["di"], (Project { admin, ann, bo, .. }, talk) => {
    (load, holder) = each((10, "di"), (11, "cy"))
    _ = admin.delete("/teams/layout/members/ed")
    for _ in 0..load { _ = ann.post("{ask(ann, "@layout")}/withdraw", "") }
    expect talk.suggest(bo, "di").text_at("mentions.0.holder") == holder
    expect talk.last_reason().contains("suggested") == (holder == "di")
    expect talk.suggested() == [0, 0, Int(holder == "di")]
  })
}

test "a reason stops naming a suggester who has closed their account" {
  with_teammates("@compiler", (Project { admin, bo, .. }, talk) => {
    _ = talk.suggest(bo, "di")
    _ = admin.delete("/people/bo")
    wait(5s)
    _ = sign_up("bo")
    expect talk.last_reason() == "[closed account] suggested di when declining it."
  })
}

test "when two suggestions and a new question race for a teammate's last place, one gets it" {
  with_teammates("@compiler", ["di"], (Project { admin, ann, bo, cy, di }, talk) => {
    Conversation { request, posts, .. } = talk
    second = ask(ann, "@compiler")
    _ = admin.delete("/teams/layout/members/ed")
    _ = di.patch("/me", `{"open_limit":1}`)
    calls = [
      (bo, "{request}/decline", `{"to":"di"}`),
      (cy, "{second}/decline", `{"to":"di"}`),
      (ann, posts, `{"text":"@layout"}`),
    ]

    statuses = simulate(only: [], () => {
      tasks.map(calls, ((client, path, body)) => client.post(path, body).status())
    })

    expect statuses == [200, 200, 201] and di.get("/me/requests").int_at("items.size") == 1
    both = "{holders(ann, request)} {holders(ann, second)}"
    expect ["di bo", "cy di", "cy bo"].has(both)
    expect talk.suggested() == [0, 0, Int(both.contains("di"))]
  })
}

test "whatever fails, a suggestion is saved with its decline, and picks only once" {
  with_teammates("@compiler", (Project { ann, bo, .. }, talk) => {
    decliner = bo.with_header("idempotency-key", "a")
    first = simulate(() => talk.suggest(decliner, "di"))
    holder = holders(ann, talk.request)
    expect holder == "di" or (holder == "bo" and first.end is not :status(200))
    expect talk.suggest(decliner, "di").text_at("mentions.0.holder") == "di"
    expect talk.history() == "picked declined picked" and talk.suggested() == [0, 0, 1]
  })
}
