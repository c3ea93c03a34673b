// How a request leaves its holder: by an answer, a decline, silence or their leaving the team.
import tasks
import server/scenarios { kill, start, wait }
import ./helpers { Project, ask, holders, mentions_in, saying, start_thread, with_project }

with scenarios

test "an answer is a post, and speaks only for its author's teams" {
  with_project((Project { admin, ann, bo, cy, .. }) => {
    request = ask(ann, "@compiler @layout")
    expect admin.post("{request}/answer", saying("No idea.")).status() == 403
    expect bo.post("{request}/answer", saying("Not ours.")).status() == 200
    expect holders(ann, request) == "answered cy"

    answered = cy.post("{request}/answer", saying("Ours."))
    posts = ann.get("/threads/{answered.text_at("thread")}/posts")
    expect posts.text_at("items.2.id") == answered.text_at("mentions.1.answer")
    expect posts.text_at("items.0.request.mentions.0.answered_by") == "bo"
    expect cy.post("{request}/answer", saying("Again.")).status() == 409
    expect bo.post("{ask(bo, "@compiler")}/answer", saying("Mine.")).status() == 403
  })
}

test "a decline moves the request along, and it never comes back" {
  with_project((Project { ann, bo, cy, di, .. }) => {
    request = ask(ann, "@compiler @layout")
    expect bo.post("{request}/decline", "").text_at("error") == "not_holder"
    for (decliner, then) in [(cy, "bo di"), (bo, "unplaced di"), (di, "unplaced unplaced")] {
      expect decliner.post("{request}/decline", "").status() == 200
      expect holders(ann, request) == then
    }

    // They may still change their mind.
    expect cy.post("{request}/answer", saying("Found it.")).status() == 200
    expect holders(ann, request) == "answered answered"
  })
}

test "silence moves a request along after an hour of the holder's working time" {
  with_project((Project { ann, .. }) => {
    wait(7h + 30m)
    request = ask(ann, "@compiler")
    expect mentions_in(ann.get(request)) == "bo due Tue 2 09:30"
    wait(16h + 59m)
    expect holders(ann, request) == "bo"
    wait(2m)
    expect holders(ann, request) == "cy"
    wait(1h)
    expect holders(ann, request) == "unplaced"
  })
}

test "someone who is picked for two teams gets the shorter wait" {
  with_project((Project { admin, ann, .. }) => {
    _ = admin.patch("/teams/{each("compiler", "layout")}", `{"wait_minutes":180}`)
    request = ask(ann, "@compiler @layout")
    expect mentions_in(ann.get(request)) == "cy due Mon 1 10:00, cy due Mon 1 10:00"
  })
}

test "new hours keep the working time that a wait had left" {
  with_project((Project { ann, bo, .. }) => {
    request = ask(ann, "@compiler")
    wait(19m + 30s)
    _ = bo.patch("/me", `{"hours":{"zone":"America/New_York"}}`)
    expect mentions_in(ann.get(request)) == "bo due Mon 1 14:40"
    wait(5h)
    expect holders(ann, request) == "bo"
  })
}

test "a deadline that passes while the server is down costs the next holder nothing" {
  with_project((Project { ann, .. }) => {
    request = ask(ann, "@compiler")
    kill()
    wait(5h)
    start([])
    wait(5s)
    expect mentions_in(ann.get(request)) == "cy due Mon 1 15:00"
  })
}

test "a retry asks those who were silent, and not those who declined" {
  with_project((Project { ann, bo, di, .. }) => {
    request = ask(ann, "@compiler")
    _ = bo.post("{request}/decline", "")
    expect ann.post("{request}/retry", "").status() == 409
    for retrier in [ann, bo] {
      wait(61m)
      expect di.post("{request}/retry", "").status() == 403
      expect retrier.post("{request}/retry", "").text_at("mentions.0.holder") == "cy"
    }
  })
}

test "repeating a retry stores nothing more" {
  with_project((Project { ann, bo, cy, .. }) => {
    request = ask(ann, "@compiler")
    wait(121m)
    for member in [bo, cy] { _ = member.patch("/me", `{"open_limit":0}`) }
    for _ in 0..5 { expect ann.post("{request}/retry", "").status() == 200 }

    // Two picks and two silences, and then it's unplaced and retried.
    expect bo.get("/teams/compiler/history").int_at("items.size") == 6
    _ = cy.patch("/me", `{"open_limit":1}`)
    expect holders(ann, request) == "cy"
  })
}

test "a leaver hands on that team's mentions, and a newcomer takes unplaced ones" {
  with_project((Project { ann, bo, cy, .. }) => {
    request = ask(ann, "@compiler @layout")
    _ = cy.delete("/teams/compiler/members/cy")
    expect holders(ann, request) == "bo cy"
    _ = bo.post("{request}/decline", "")
    _ = bo.put("/teams/compiler/members/di", `{"role":"member"}`)
    expect holders(ann, request) == "di cy"
  })
}

test "when an answer, a decline and a withdrawal race, the request is closed once" {
  with_project((Project { ann, bo, cy, .. }) => {
    request = ask(ann, "@compiler")
    calls = [(cy, "answer", `{"text":"Done."}`), (ann, "withdraw", ""), (bo, "decline", "")]
    statuses = simulate(only: [], () => {
      tasks.map(calls, ((client, action, body)) => client.post("{request}/{action}", body).status())
    })

    expect statuses[..2].sorted() == [200, 409]
    expect holders(ann, request) == if statuses[0] == 200 { "answered" } else { "withdrawn" }
    for holder in [bo, cy] { expect holder.get("/me/requests").int_at("items.size") == 0 }
  })
}

test "whatever fails, an acknowledged decline is kept, and a repeated post asks only once" {
  with_project((Project { ann, bo, di, .. }) => {
    request = ask(ann, "@compiler")
    (asker, decliner) =
      (ann.with_header("idempotency-key", "a"), bo.with_header("idempotency-key", "b"))
    declined = simulate(() => {
      reply = decliner.post("{request}/decline", "")
      _ = start_thread(asker, "@layout")
      reply
    })

    if declined.end is :status(200) { expect holders(ann, request) == "cy" }
    expect decliner.post("{request}/decline", "").status() == 200
    expect start_thread(asker, "@layout").status() == 201
    expect holders(ann, request) == "cy"
    expect bo.get("/teams/compiler/history").int_at("items.size") == 3
    expect di.get("/teams/layout/history").int_at("items.size") == 1
  })
}
