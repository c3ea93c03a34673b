// Threads and posts, and which teams they ask.
import server/scenarios
import /src/main { with_server }
import ./helpers {
  Project, add_team, ask, holders, log_in, saying, sign_up, start_thread, teams_of_one,
  with_project,
}

with scenarios

test "threads are listed newest first, and their posts oldest first" {
  with_server(() => {
    (ann, bo) = (sign_up("ann"), sign_up("bo"))
    thread = start_thread(ann, "Why?", ["wasm", "wasm"]).text_at("thread.id")
    _ = start_thread(bo, "Something else")
    expect bo.post("/threads/{thread}/posts", saying("Because.")).status() == 201
    expect bo.post("/threads/{thread}/posts", saying(" ")).status() == 400
    expect bo.post("/threads/none/posts", saying("Hello")).status() == 404

    expect bo.get("/threads").text_at("items.1.id") == thread
    expect bo.get("/threads/{thread}").json_at("topics") == `["wasm"]`
    posts = ann.get("/threads/{thread}/posts")
    expect posts.int_at("items.size") == 2
    expect posts.text_at("items.0.text") == "Why?" and posts.text_at("items.1.author") == "bo"
  })
}

test "a post asks only real teams, at most ten, and never its own author" {
  with_project((Project { admin, bo, .. }) => {
    expect start_thread(bo, "@cy @nobody `@compiler`").json_at("post.request") == "null"
    expect holders(bo, ask(bo, "@compiler")) == "cy"

    for number in 0..11 { add_team(admin, "t{number}", []) }
    expect start_thread(bo, List.filled_by(11, number => "@t{number}").join(" ")).status() == 400
    expect bo.get("/threads").int_at("items.size") == 2
  })
}

test "pasted code interrupts nobody" {
  with_server(() => {
    (admin, ann) = (log_in("root"), sign_up("ann"))
    for team in ["types", "media", "layout"] { add_team(admin, team, []) }
    expect start_thread(ann, "npm i @types/node").json_at("post.request") == "null"
    for (text, team) in [
      ("cc @types/ thanks", "types"),
      ("~~~css\n@media print \{}\n~~~\n@layout why?", "layout"),
    ] {
      asked = ann.get(ask(ann, text))
      expect asked.int_at("mentions.size") == 1 and asked.text_at("mentions.0.team") == team
    }
  })
}

test "a mention in a title asks nobody" {
  with_project(teams_of_one, (Project { ann, .. }) => {
    started = ann.post("/threads", `{"title":"@compiler why?","text":"See the title."}`)
    expect started.status() == 201 and started.json_at("post.request") == "null"
  })
}

test "some text asks a team without meaning to, and a few names before a slash stop it" {
  with_project(teams_of_one, (Project { ann, .. }) => {
    for (text, team) in [
      ("@_compiler", "compiler"),
      ("@compiler.bsky.social", "compiler"),
      ("@compiler@mastodon.social", "compiler"),
      ("\\@compiler", "compiler"),
      ("<code>@compiler</code>", "compiler"),
      ("https://x.example/?q=@compiler", "compiler"),
      ("```\n@media print\n\na \{}```", "media"),
    ] {
      asked = ann.get(ask(ann, text))
      expect asked.int_at("mentions.size") == 1 and asked.text_at("mentions.0.team") == team
    }

    for text in ["@ann.b/@compiler", "@josé/@compiler"] {
      expect start_thread(ann, text).json_at("post.request") == "null"
    }
  })
}
