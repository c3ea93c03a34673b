// Who is picked for a new request, and who gets a place that's free.
import tasks
import server/scenarios
import ./helpers { Project, ask, holders, saying, start_thread, with_project }

with scenarios

test "mentions take turns among a team until everyone is at their limit" {
  with_project((Project { ann, bo, .. }) => {
    asked = List.filled_by(7, _ => ask(ann, "@compiler, why?"))
    expect asked.map(request => holders(ann, request)).join(" ") == "bo cy bo cy bo cy unplaced"
    expect bo.get("/me/requests").int_at("items.size") == 3
    expect ann.get("/me/asked").int_at("items.size") == 7
    expect ann.get("/teams/compiler/requests").int_at("items.size") == 7
    expect asked[6].ends_with(ann.get("/teams/compiler/unplaced").text_at("items.0.id"))
  })
}

test "a member of both teams gets both mentions as one request, until they're full" {
  with_project((Project { ann, cy, .. }) => {
    for _ in 0..3 {
      expect holders(ann, ask(ann, "@compiler @layout")) == "cy cy"
    }

    expect cy.get("/me/requests").int_at("items.size") == 3
    expect holders(ann, ask(ann, "@compiler @layout")) == "bo di"
  })
}

test "hours, a part in the thread and a topic each decide a choice" {
  with_project((Project { ann, bo, cy, .. }) => {
    thread = start_thread(ann, "It crashes.", ["wasm"]).text_at("thread.id")
    _ = match each(0..3) {
      0 => bo.patch("/me", `{"hours":{"zone":"America/New_York"}}`)
      1 => cy.post("/threads/{thread}/posts", saying("For me too."))
      else => cy.patch("/me", `{"topics":["wasm"]}`)
    }

    asked = ann.post("/threads/{thread}/posts", saying("@compiler?"))
    expect asked.text_at("request.mentions.0.holder") == "cy"
  })
}

test "an answer counts as experience of its topic" {
  with_project((Project { ann, bo, cy, .. }) => {
    _ = bo.post("{ask(ann, "@compiler", ["jit"])}/answer", saying("Done."))
    _ = cy.post("{ask(ann, "@compiler", ["wasm"])}/answer", saying("Done."))
    expect holders(ann, ask(ann, "@compiler", ["wasm"])) == "cy"
  })
}

test "a freed place goes to the oldest unplaced request" {
  with_project((Project { ann, bo, .. }) => {
    asked = List.filled_by(8, _ => ask(ann, "@compiler"))
    expect bo.post("{asked[0]}/withdraw", "").status() == 403
    freed = match each(0..3) {
      0 => bo.post("{asked[0]}/answer", saying("Done."))
      1 => bo.post("{asked[0]}/decline", "")
      else => ann.post("{asked[0]}/withdraw", "")
    }

    expect freed.status() == 200
    expect holders(ann, asked[6]) == "bo" and holders(ann, asked[7]) == "unplaced"
  })
}

test "a higher limit takes on unplaced requests, and a lower one only stops new ones" {
  with_project((Project { ann, bo, .. }) => {
    asked = List.filled_by(8, _ => ask(ann, "@compiler"))
    _ = bo.patch("/me", `{"open_limit":4}`)
    expect holders(ann, asked[6]) == "bo"
    expect bo.patch("/me", `{"open_limit":1}`).status() == 200
    _ = bo.post("{asked[0]}/answer", saying("Done."))
    expect bo.get("/me/requests").int_at("items.size") == 3
    expect holders(ann, asked[7]) == "unplaced"
  })
}

test "people who ask at the same time don't push anyone past their limit" {
  with_project((Project { ann, bo, cy, di, .. }) => {
    _ = simulate(
      only: [],
      () => tasks.map([ann, di, ann, di, ann, di, ann], asker => ask(asker, "@compiler")),
    )
    for holder in [bo, cy] { expect holder.get("/me/requests").int_at("items.size") == 3 }
    expect ann.get("/teams/compiler/unplaced").int_at("items.size") == 1
  })
}

test "when two people race for a team's last place, one gets it" {
  with_project((Project { ann, bo, cy, di, .. }) => {
    _ = bo.patch("/me", `{"open_limit":1}`)
    _ = cy.patch("/me", `{"open_limit":0}`)
    asked = simulate(only: [], () => tasks.map([ann, di], asker => ask(asker, "@compiler")))
    expect asked.map(request => holders(ann, request)).sorted() == ["bo", "unplaced"]
  })
}
