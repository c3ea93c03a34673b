// Reopening a mention that was answered or lapsed.
import tasks
import server/scenarios { kill, start, wait }
import ./helpers {
  Conversation, Project, add_team, ask, ask_and_withdraw, mentions_in, refusal, saying, set_shift,
  wait_until, with_conversation, with_project,
}

with scenarios

// Returns which of Ann's two lists have the request.
fn Conversation.lists(self) -> List<Text> {
  names: List<Text> = ["asked", "answered"]
  names.filter(name => @project.ann.get("/me/{name}").contains(@request.trim_prefix("/requests/")))
}

// Cy works at all hours, and Bo answers at 10:00. Then it's 18:00.
fn with_answer_from_bo(scene: fn(Project, Conversation)) {
  with_conversation("@compiler", (project, talk) => {
    set_shift(project.cy)
    wait_until("Mon 1 10:00")
    talk.answer()
    wait_until("Mon 1 18:00")
    scene(project, talk)
  })
}

test "a reopened mention goes back to whoever answered it, even if they're off work" {
  with_answer_from_bo((Project { ann, .. }, talk) => {
    expect talk.lists() == ["answered"]
    expect mentions_in(talk.reopen("@compiler that didn't help")) == "bo due Tue 2 13:00"
    expect talk.lists() == ["asked"]
    expect ann.get(talk.posts).json_at("items.2.request") == "null"
    expect talk.share("bo", "recent_requests") == 2
    expect talk.history() == "picked answered reopened picked"
    expect talk.events().text_at("items.3.reason").contains("had answered it")
    expect talk.events().text_at("items.3.considered.0.name") == "bo"
  })
}

test "a reopened mention doesn't go back to someone who couldn't be picked now" {
  with_answer_from_bo((Project { admin, bo, .. }, talk) => {
    _ = match each(0..3) {
      0 => bo.patch("/me", `{"open_limit":0}`)
      1 => bo.delete("/teams/compiler/members/bo")
      else => admin.delete("/people/bo")
    }

    wait(5s)
    expect mentions_in(talk.reopen()) == "cy due Mon 1 22:00"
  })
}

test "a reopened mention doesn't go back to someone who is over ten requests ahead" {
  with_answer_from_bo((Project { cy, di, .. }, talk) => {
    (load, holder) = each((10, "bo"), (11, "cy"))
    _ = cy.patch("/me", `{"open_limit":0}`)
    ask_and_withdraw(di, load - 1)
    _ = cy.patch("/me", `{"open_limit":3}`)
    expect talk.reopen().text_at("mentions.0.holder") == holder
  })
}

test "each mention goes back to its own person, until 14 days after it lapsed" {
  with_conversation("@compiler @layout", (Project { admin, bo, di, .. }, talk) => {
    request = talk.request
    _ = admin.put("/teams/layout/members/bo", `{"role":"member"}`)
    for holder in [bo, di] { _ = holder.post("{request}/question", saying("Log?")) }
    kill()
    wait_until("Wed 10 09:00")
    start([])
    if each(true, false) {
      wait_until("Mon 22 08:59")
      expect talk.lists() == ["answered"]
      expect mentions_in(talk.reopen()) == "bo due Mon 22 13:00, di due Mon 22 13:00"
      expect talk.events().text_at("items.4.reason").contains("held it when it lapsed")
    } else {
      wait_until("Mon 22 09:00")
      expect talk.lists().is_empty()
      expect refusal(talk.reopen()) == "409 not_reopenable"
    }
  })
}

test "a mention that goes back doesn't share its wait with one that's then placed as usual" {
  with_conversation("@compiler @layout", (Project { admin, bo, di, .. }, talk) => {
    request = talk.request
    for holder in [bo, di] { _ = holder.post("{request}/answer", saying("Done.")) }
    _ = admin.patch("/teams/layout", `{"wait_minutes":30}`)
    _ = admin.put("/teams/layout/members/bo", `{"role":"member"}`)
    _ = di.patch("/me", `{"open_limit":0}`)
    wait_until("Mon 1 10:00")
    expect mentions_in(talk.reopen()) == "bo due Mon 1 14:00, bo due Mon 1 10:30"
  })
}

test "reopening doesn't give a request back to someone who declined it" {
  with_conversation("@compiler", (Project { bo, .. }, talk) => {
    request = talk.request
    wait_until("Mon 1 10:00")
    _ = bo.post("{request}/question", saying("Log?"))
    wait_until("Mon 1 11:00")
    expect mentions_in(bo.post("{request}/decline", "")) == "cy due Mon 1 15:00"
    wait_until("Mon 1 12:00")
    expect mentions_in(bo.post("{request}/answer", saying("Found it."))) == "answered"

    // A scene can't act at 13:00 exactly, and from a moment later the wait would run into Tuesday.
    wait_until("Mon 1 12:59")
    expect mentions_in(talk.reopen()) == "cy due Mon 1 16:59"
    expect talk.share("cy", "recent_requests") == 2
  })
}

test "only its asker reopens a request, and only what was answered in the last 14 days" {
  with_conversation("@compiler @layout", (Project { ann, bo, cy, di, .. }, talk) => {
    Conversation { request, posts, .. } = talk
    wait_until("Mon 1 09:30")
    expect refusal(talk.reopen()) == "409 not_reopenable"
    wait_until("Mon 1 10:00")
    for holder in [bo, di] { _ = holder.post("{request}/answer", saying("Done.")) }
    expect refusal(cy.post("{request}/reopen", saying("No."))) == "403 not_asker"
    for body in [`{"text":"No.","teams":["layout","net"]}`, `{"text":"No.","teams":[]}`] {
      expect refusal(ann.post("{request}/reopen", body)) == "409 not_reopenable"
    }

    expect ann.get(posts).int_at("items.size") == 3
    just_layout = `{"text":"No.","teams":["layout"]}`
    expect mentions_in(ann.post("{request}/reopen", just_layout)) == "answered, di due Mon 1 14:00"
    expect talk.lists() == ["asked", "answered"]
    _ = ann.post("{request}/withdraw", "")
    expect refusal(ann.post("{request}/reopen", just_layout)) == "409 not_reopenable"

    if each(true, false) {
      wait_until("Mon 15 09:59")
      expect talk.lists() == ["answered"]
      expect mentions_in(talk.reopen()) == "bo due Mon 15 13:59, withdrawn"
    } else {
      wait_until("Mon 15 10:00")
      expect talk.lists().is_empty()
      expect refusal(talk.reopen()) == "409 not_reopenable"
    }
  })
}

test "what can be reopened is listed oldest first, and its pages outlast a reopening" {
  with_project((Project { ann, bo, cy, di, .. }) => {
    _ = cy.patch("/me", `{"open_limit":0}`)
    _ = bo.patch("/me", `{"open_limit":9}`)
    asked = [ann, ann, di, ann, ann].map(asker => ask(asker, "@compiler"))
    for at in [4, 2, 0, 3] { _ = bo.post("{asked[at]}/answer", saying("Done.")) }

    first = ann.get("/me/answered?limit=2")
    expect asked[0].ends_with(first.text_at("items.0.id"))
      and asked[3].ends_with(first.text_at("items.1.id"))
    for at in [0, 3] { _ = ann.post("{asked[at]}/reopen", saying("No.")) }
    second = ann.get("/me/answered?limit=2&from={first.text_at("next")}")
    expect second.int_at("items.size") == 1 and asked[4].ends_with(second.text_at("items.0.id"))
    expect second.json_at("next") == "null"
  })
}

test "a reopening is a reply too, and asks only the other teams that it names" {
  with_conversation("@compiler @layout", (Project { admin, ann, bo, di, .. }, talk) => {
    Conversation { request, posts, .. } = talk
    add_team(admin, "net", [])
    _ = bo.post("{request}/question", saying("Log?"))
    _ = di.post("{request}/answer", saying("Done."))
    wait_until("Mon 1 10:00")
    expect mentions_in(talk.reopen("@compiler @layout @net"))
      == "bo due Mon 1 14:00, di due Mon 1 14:00"
    expect ann.get(posts).json_at("items.3.request.mentions")
      == `[{"team":"net","status":"unplaced"}]`
  })
}

test "when two reopenings and a new question race for the last place, one gets it" {
  with_conversation("@compiler", (Project { ann, bo, cy, di, .. }, talk) => {
    Conversation { request, posts, .. } = talk
    talk.answer()
    _ = bo.patch("/me", `{"open_limit":1}`)
    _ = cy.patch("/me", `{"open_limit":0}`)
    calls = [(ann, "{request}/reopen"), (ann, "{request}/reopen"), (di, posts)]
    statuses = simulate(only: [], () => {
      tasks.map(calls, ((client, path)) => client.post(path, saying("@compiler")).status())
    })

    expect statuses.sorted() == [200, 201, 409] and ann.get(posts).int_at("items.size") == 4
    expect bo.get("/me/requests").int_at("items.size") == 1
    expect ann.get("/teams/compiler/unplaced").int_at("items.size") == 1
  })
}

test "whatever fails, a repeated reopening posts and picks only once" {
  with_conversation("@compiler", (Project { ann, .. }, talk) => {
    talk.answer()
    (asker, path) = (ann.with_header("idempotency-key", "a"), "{talk.request}/reopen")
    first = simulate(() => asker.post(path, saying("No.")))
    if first.end is :status(200) { expect talk.lists() == ["asked"] }
    expect asker.post(path, saying("No.")).status() == 200
    expect talk.history() == "picked answered reopened picked"
    expect ann.get(talk.posts).int_at("items.size") == 3
  })
}
