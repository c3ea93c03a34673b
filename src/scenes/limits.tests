// The limits on how much one person may ask, and on the size of a call.
import json
import tasks
import server/scenarios { Reply, kill, start, wait }
import ./helpers {
  Conversation, Project, ask, ask_and_withdraw, holders, mentions_in, refusal, saying, start_thread,
  teams_of_one, wait_until, with_conversation, with_project,
}

with scenarios

fn is_over_daily_limit(reply: Reply) -> Bool { refusal(reply) == "429 daily_limit" }

test "a person may make 200 requests in 24 hours, however they ended" {
  set_time_limit(120s)
  with_project((Project { admin, ann, bo, .. }) => {
    wait(3h)
    ask_and_withdraw(ann, 200)
    thread = ann.get("/threads").text_at("items.0.id")
    pages = ["/threads", "/threads/{thread}/posts", "/teams/compiler/history"]
    shown = pages.map(page => admin.get(page).body)

    expect is_over_daily_limit(start_thread(ann, "@compiler"))
    kill()
    start([])
    expect is_over_daily_limit(start_thread(ann, "@compiler"))
    expect is_over_daily_limit(ann.post("/threads/{thread}/posts", saying("@layout")))
    expect pages.map(page => admin.get(page).body) == shown

    expect ann.post("/threads/{thread}/posts", saying("thanks")).status() == 201
    expect start_thread(bo, "@compiler").status() == 201
    wait(23h + 59m)
    refused = start_thread(ann, "@compiler")
    expect is_over_daily_limit(refused)
    expect refused.header("retry-after").to_int() is some(seconds) and 45 <= seconds <= 60
    wait(2m)
    expect start_thread(ann, "@compiler").status() == 201
  })
}

test "an answer that would go over the daily limit is refused, and closes nothing" {
  set_time_limit(120s)
  with_project((Project { ann, di, .. }) => {
    ask_and_withdraw(di, 200)
    request = ask(ann, "@layout")
    expect is_over_daily_limit(di.post("{request}/answer", saying("One for @compiler.")))
    expect holders(ann, request) == "di"
    expect di.post("{request}/answer", saying("Not ours.")).status() == 200
  })
}

test "each reopening counts toward the daily limit, and a reply doesn't" {
  set_time_limit(120s)
  with_conversation("@compiler", (Project { ann, bo, cy, .. }, talk) => {
    Conversation { request, posts, .. } = talk
    for number in 1..=199 {
      talk.answer()
      if number == 199 { expect is_over_daily_limit(talk.reopen("@layout too")) }
      expect talk.reopen().status() == 200
    }

    holder = if holders(ann, request) == "bo" { bo } else { cy }
    expect mentions_in(holder.post("{request}/question", saying("Log?"))).contains("lapses")
    expect ann.post(posts, saying("@compiler yes")).status() == 201
    expect talk.mentions().contains("due")
    talk.answer()
    expect is_over_daily_limit(talk.reopen())
    kill()
    start([])
    expect is_over_daily_limit(talk.reopen())
      and is_over_daily_limit(start_thread(ann, "@compiler"))
    expect talk.mentions() == "answered"
    wait_until("Tue 2 09:01")
    expect talk.reopen().status() == 200
  })
}

test "when two posts race for the day's last request, one gets it" {
  set_time_limit(120s)
  with_project((Project { ann, .. }) => {
    ask_and_withdraw(ann, 199)
    statuses = tasks.map(["@compiler", "@layout"], text => start_thread(ann, text).status())
    expect statuses.sorted() == [201, 429]
  })
}

test "someone who is waiting on 100 requests can't reopen another" {
  set_time_limit(120s)
  with_conversation("@compiler", (Project { ann, .. }, talk) => {
    talk.answer()
    asked = List.filled_by(100, _ => ask(ann, "@layout"))
    refused = talk.reopen()
    expect refused.status() == 409 and refused.contains("too many unanswered")
    _ = ann.post("{asked[0]}/withdraw", "")
    expect talk.reopen().status() == 200
  })
}

test "a title's and a post's sizes are in bytes" {
  with_project(teams_of_one, (Project { ann, .. }) => {
    for (in_title, in_text, status) in [("", "", 201), ("a", "", 400), ("", "a", 400)] {
      (title, text) = ("é".repeat(250) + in_title, "é".repeat(20_000) + in_text)
      body = json.object().put("title", title).put("text", text).finish()
      expect ann.post("/threads", body).status() == status
    }
  })
}

test "a page has 1 to 200 items, and shares are of 1 to 3,650 days" {
  with_project(teams_of_one, (Project { ann, bo, .. }) => {
    expect [0, 1, 200, 201].map(limit => ann.get("/threads?limit={limit}").status())
      == [400, 200, 200, 400]
    expect [0, 1, 3650, 3651].map(days => bo.get("/teams/compiler/shares?days={days}").status())
      == [400, 200, 200, 400]
  })
}
