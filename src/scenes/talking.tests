// Accepting, asking back, replying and lapsing.
import tasks
import server/scenarios { kill, start }
import ./helpers {
  Conversation, Project, add_team, ask, holders, mentions_in, refusal, saying, start_thread,
  teams_of_one, wait_until, with_conversation, with_project,
}

with scenarios

test "accepting adds two waits, once" {
  with_conversation("@compiler", (Project { bo, cy, .. }, talk) => {
    request = talk.request
    expect talk.mentions() == "bo due Mon 1 13:00"
    wait_until("Mon 1 10:00")
    for _ in 0..2 {
      expect mentions_in(bo.post("{request}/accept", "")) == "bo accepted due Tue 2 13:00"
      expect talk.history() == "picked accepted" and talk.share("bo", "accepted") == 1
    }

    expect refusal(cy.post("{request}/accept", "")) == "409 not_holder"
    wait_until("Tue 2 12:59")
    expect holders(cy, request) == "bo"
    wait_until("Tue 2 13:00")
    expect holders(cy, request) == "cy" and talk.history() == "picked accepted silent picked"
    _ = cy.post("{request}/answer", saying("Done."))
    expect refusal(cy.post("{request}/accept", "")) == "409 not_holder"
  })
}

test "accepting a second mention adds nothing to the first" {
  with_conversation("@compiler @layout", (Project { admin, bo, di, .. }, talk) => {
    request = talk.request
    _ = bo.post("{request}/accept", "")
    _ = admin.put("/teams/layout/members/bo", `{"role":"member"}`)
    _ = di.post("{request}/decline", "")
    _ = admin.patch("/teams/layout", `{"wait_minutes":60}`)
    expect mentions_in(bo.post("{request}/accept", ""))
      == "bo accepted due Tue 2 13:00, bo accepted due Mon 1 15:00"
  })
}

test "a question is a post, and makes only its author's mentions wait for the asker" {
  with_conversation("@compiler @layout", (Project { ann, bo, cy, .. }, talk) => {
    Conversation { request, posts, .. } = talk
    wait_until("Mon 1 10:00")
    expect refusal(cy.post("{request}/question", saying("Log?"))) == "409 not_holder"
    asked = bo.post("{request}/question", saying("Log?"))
    expect mentions_in(asked) == "bo lapses Mon 8 10:00, di due Mon 1 13:00"
    expect refusal(bo.post("{request}/question", saying("Well?"))) == "409 already_asked"
    expect bo.post("{request}/accept", "").body == asked.body

    thread = ann.get(posts)
    expect thread.int_at("items.size") == 2
    expect thread.text_at("items.1.id") == asked.text_at("mentions.0.question")
    expect talk.history() == "picked asked_back"
  })
}

test "a question that mentions a team makes a request of its own" {
  with_project(teams_of_one, project => {
    Project { ann, bo, cy, .. } = project
    talk = Conversation(project, "@compiler")
    asked = bo.post("{talk.request}/question", saying("@layout is this yours?"))
    expect mentions_in(asked) == "bo lapses Mon 8 09:00"
    posts = ann.get(talk.posts)
    second = "/requests/" + posts.text_at("items.1.request.id")
    expect posts.text_at("items.1.request.asker") == "bo" and holders(ann, second) == "cy"

    expect mentions_in(cy.post("{second}/answer", saying("No."))) == "answered"
    expect ann.get(talk.request).json_at("mentions") == asked.json_at("mentions")
  })
}

test "a mention that waits for its asker can still be closed or handed on" {
  with_conversation("@compiler", (Project { ann, bo, .. }, talk) => {
    request = talk.request
    _ = bo.post("{request}/accept", "")
    _ = bo.post("{request}/question", saying("Log?"))
    wait_until("Mon 1 11:00")
    (_, then) = match each(0..5) {
      0 => (bo.post("{request}/answer", saying("Found it.")), "answered")
      1 => (ann.post("{request}/withdraw", ""), "withdrawn")
      2 => (bo.post("{request}/decline", ""), "cy due Mon 1 15:00")
      3 => (bo.delete("/teams/compiler/members/bo"), "cy due Mon 1 15:00")
      else => (bo.patch("/me", `{"hours":{"zone":"Asia/Tokyo"}}`), "bo accepted lapses Mon 8 09:00")
    }

    expect talk.mentions() == then
  })
}

test "a question that gets no reply lapses, and its holder's place is refilled" {
  with_conversation("@compiler", (Project { ann, bo, cy, di, .. }, talk) => {
    Conversation { request, posts, .. } = talk
    _ = cy.delete("/teams/compiler/members/cy")
    _ = bo.patch("/me", `{"open_limit":1}`)
    wait_until("Mon 1 10:00")
    _ = bo.post("{request}/question", saying("Log?"))
    wait_until("Mon 1 11:00")
    second = ask(di, "@compiler")
    wait_until("Mon 8 09:59")
    expect holders(di, second) == "unplaced"

    wait_until("Mon 8 10:00")
    expect talk.mentions() == "lapsed" and mentions_in(di.get(second)) == "bo due Mon 8 14:00"
    expect ["asked_back", "lapsed", "silent"].map(field => talk.share("bo", field)) == [1, 1, 0]
    wait_until("Mon 8 11:00")
    expect ann.post(posts, saying("Sorry, here it is.")).status() == 201
    expect talk.mentions() == "lapsed" and talk.history() == "picked asked_back lapsed"
    expect mentions_in(talk.reopen()) == "unplaced"
    wait_until("Mon 8 12:00")
    _ = bo.post("{second}/answer", saying("Done."))
    expect talk.mentions() == "bo due Mon 8 16:00"
    expect talk.history() == "picked asked_back lapsed reopened unplaced picked"
  })
}

test "a holder's second mention can run out while their first waits for the asker" {
  with_project(teams_of_one, project => {
    Project { admin, ann, bo, cy, .. } = project
    _ = admin.patch("/teams/layout", `{"wait_minutes":1}`)
    talk = Conversation(project, "@compiler @layout")
    asked = bo.post("{talk.request}/question", saying("Log?"))
    _ = admin.put("/teams/layout/members/bo", `{"role":"member"}`)
    declined = cy.post("{talk.request}/decline", "")
    expect mentions_in(declined) == "bo lapses Mon 8 09:00, bo due Mon 1 09:01"

    wait_until("Mon 1 09:01")
    expect talk.mentions() == "bo lapses Mon 8 09:00, unplaced"
    expect talk.history("layout") == "picked declined picked silent unplaced"
    expect ann.get(talk.request).json_at("mentions.0") == asked.json_at("mentions.0")
  })
}

test "the asker's next post in the thread gives the holder a whole new wait" {
  with_conversation("@compiler", (Project { ann, bo, cy, .. }, talk) => {
    Conversation { request, posts, .. } = talk
    wait_until("Mon 1 10:00")
    _ = bo.post("{request}/question", saying("Log?"))
    _ = cy.post(posts, saying("Me too."))
    kill()
    start([])
    _ = start_thread(ann, "Something else")
    for list in [bo.get("/me/requests"), ann.get("/me/asked")] {
      expect mentions_in(list, "items.0.") == "bo lapses Mon 8 10:00"
    }

    wait_until("Wed 3 16:00")
    expect ann.post(posts, saying("@compiler here's the log")).json_at("request") == "null"
    expect talk.mentions() == "bo due Thu 4 12:00" and talk.share("bo", "recent_requests") == 1
    expect talk.history() == "picked asked_back replied"
    expect bo.post(posts, saying("Thanks.")).status() == 201
    wait_until("Thu 4 12:00")
    expect talk.mentions() == "cy due Thu 4 16:00" and talk.share("bo", "silent") == 1
  })
}

test "a holder may accept again after a reply" {
  with_conversation("@compiler", (Project { ann, bo, .. }, talk) => {
    Conversation { request, posts, .. } = talk
    wait_until("Mon 1 10:00")
    _ = bo.post("{request}/accept", "")
    wait_until("Tue 2 12:00")
    _ = bo.post("{request}/question", saying("Log?"))
    expect refusal(bo.post("{request}/question", saying("Well?"))) == "409 already_asked"
    expect mentions_in(bo.post("{request}/accept", "")) == "bo accepted lapses Tue 9 12:00"
    wait_until("Tue 2 14:00")
    _ = ann.post(posts, saying("Here."))
    expect talk.mentions() == "bo due Wed 3 10:00"
    expect mentions_in(bo.post("{request}/accept", "")) == "bo accepted due Thu 4 10:00"
    expect talk.history() == "picked accepted asked_back replied accepted"
  })
}

test "a reply asks only the teams that it doesn't resume" {
  with_conversation("@compiler @layout", (Project { ann, bo, .. }, talk) => {
    Conversation { request, posts, .. } = talk
    wait_until("Mon 1 10:00")
    _ = bo.post("{request}/question", saying("Log?"))
    wait_until("Mon 1 13:00")
    expect talk.mentions() == "bo lapses Mon 8 10:00, unplaced"
    expect talk.history("layout") == "picked silent unplaced"

    wait_until("Mon 1 14:00")
    post = ann.post(posts, saying("@compiler @layout any news?"))
    expect talk.mentions() == "bo due Tue 2 10:00, unplaced"
    expect post.int_at("request.mentions.size") == 1
    expect post.text_at("request.mentions.0.team") == "layout"
    expect post.text_at("request.mentions.0.holder") == "di"
  })
}

test "a reply's ten teams include the one that it resumes" {
  with_project(teams_of_one, project => {
    Project { admin, ann, bo, .. } = project
    for number in 0..10 { add_team(admin, "t{number}", []) }
    others = List.filled_by(10, number => " @t{number}")
    talk = Conversation(project, "@compiler")
    _ = bo.post("{talk.request}/question", saying("Log?"))

    refused = ann.post(talk.posts, saying("@compiler" + others.join("")))
    expect refusal(refused) == "400 too_many_teams" and talk.mentions() == "bo lapses Mon 8 09:00"
    post = ann.post(talk.posts, saying("@compiler" + others[..9].join("")))
    expect post.status() == 201 and post.int_at("request.mentions.size") == 9
    expect talk.mentions() == "bo due Mon 1 10:00"
  })
}

test "a post by any route resumes all of the thread's requests that wait for its author" {
  with_conversation("@compiler", (Project { admin, ann, bo, cy, di }, talk) => {
    Conversation { request, posts, .. } = talk
    _ = admin.post("/teams", `{"name":"net"}`)
    _ = admin.put("/teams/net/members/ann", `{"role":"member"}`)
    second = "/requests/" + ann.post(posts, saying("@layout")).text_at("id")
    held = "/requests/" + di.post(posts, saying("@net")).text_at("id")
    by_cy = "/requests/" + cy.post(posts, saying("@layout")).text_at("id")
    for (holder, path) in [(bo, request), (di, second), (di, by_cy)] {
      _ = holder.post("{path}/question", saying("Log?"))
    }

    wait_until("Mon 1 10:00")
    expect ann.post("{held}/{each("answer", "question")}", saying("Hm.")).status() == 200
    expect [request, second, by_cy].map(path => mentions_in(ann.get(path)))
      == ["bo due Mon 1 14:00", "di due Mon 1 14:00", "di lapses Mon 8 09:00"]
  })
}

test "when a holder's calls race with the asker's reply, each takes effect once" {
  with_conversation("@compiler", (Project { ann, bo, .. }, talk) => {
    Conversation { request, posts, .. } = talk
    calls = [(bo, "{request}/question"), (bo, "{request}/accept"), (ann, posts)]
    _ = simulate(
      only: [],
      () => tasks.map(calls, ((client, path)) => client.post(path, saying("Hm."))),
    )
    expect [
      ("picked accepted asked_back", "bo accepted lapses Mon 8 09:00"),
      ("picked asked_back", "bo lapses Mon 8 09:00"),
      ("picked accepted asked_back replied", "bo due Mon 1 13:00"),
      ("picked asked_back replied", "bo due Mon 1 13:00"),
      ("picked asked_back replied accepted", "bo accepted due Tue 2 13:00"),
    ].any(((history, mentions)) => talk.history() == history and talk.mentions() == mentions)
  })
}
