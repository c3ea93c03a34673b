// Runs the built server at its limits: ten full teams, and the largest posts, profiles and inbox.
import exec
import json { Json }
import settings
import unix
import web

data Joined is Json { token: Text }
data Shift is Json { days: List<Text>, from: Text, to: Text }
data Mention { holder: Text? }
data Request { id: Text, thread: Text, mentions: List<Mention> }
data Requests is Json { items: List<Request> }

const password = "a long password"
const teams: List<Text> = List.filled_by(10, number => "team-{number}")
const topics: List<Text> = List.filled_by(20, number => "topic-{number}".pad_end(40, 'x'))
const team_size = 200
const open_limit = 20

// Starts the server, and waits until it says that it's ready.
fn start() -> exec.Child {
  program = settings.program("PROGRAM") else panic("PROGRAM isn't set")
  options = exec.Start {
    output: :pipe,
    error: :inherit,
    overrides: exec.any_environment(),
    settings: [
      exec.EnvVar { name: "ADMIN_NAME", value: "root" },
      exec.EnvVar { name: "ADMIN_PASSWORD", value: "a long password" },
    ],
  }

  :started(server) = exec.start(program, options) else panic("the server didn't start")
  if Exec.stream(server, :output)?.next() is none { panic("the server didn't start") }
  server
}

fn enter(path: Url, name: Str) -> web.Client {
  url = settings.url("URL") else panic("URL isn't set")
  var client = web.Client { site: web.site(url) }
  login = json.object().put("name", name).put("password", password).finish()
  client.auth = web.bearer_from_secret(client.post_json<Joined>(path, login).token, url)
  client
}

fn send(client: web.Client, method: Str, path: Url, body: json.Whole) {
  _ = client.request(path, web.Request { method, body: :json(body) })
}

fn largest_profile() -> Text {
  days: List<Text> = ["mon", "tue", "wed", "thu", "fri", "sat", "sun"]
  shifts = List.filled_by(28, number => {
    (from, to) = ("09:{(2 * number).zero_pad(2)}", "09:{(2 * number + 1).zero_pad(2)}")
    Shift { days, from, to }
  })

  hours = json.object().put("zone", "Europe/London").put("shifts", shifts)
  json.object().object("hours", hours).put("topics", topics).put("open_limit", 0).finish()
}

// Takes the holder's first request through a whole conversation, with the largest posts.
fn talk_over(asker: web.Client, holder: web.Client, text: Str) {
  request = copy holder.get_json<Requests>("/me/requests").items[0]
  post = json.object().put("text", text).finish()
  send(holder, "POST", "/requests/{request.id}/accept", "\{}")
  send(holder, "POST", "/requests/{request.id}/question", `{"text":"Log?"}`)
  send(asker, "POST", "/threads/{request.thread}/posts", post)
  send(holder, "POST", "/requests/{request.id}/answer", `{"text":"Done."}`)
  if asker.get_json<Requests>("/me/answered").items.size != 1 { panic("it wasn't answered") }
  send(asker, "POST", "/requests/{request.id}/reopen", post)
  if holder.get_json<Requests>("/me/requests").items[0] != request { panic("it didn't go back") }
}

// The holder names a teammate, who gets all of the request's mentions that the holder had.
fn suggest(holder: web.Client, name: Str, teammate: web.Client) {
  id = copy holder.get_json<Requests>("/me/requests").items[0].id
  send(holder, "POST", "/requests/{id}/decline", json.object().put("to", name).finish())
  held = teammate.get_json<Requests>("/me/requests").items
  if not held.any(it => it.id == id and it.mentions.all(mention => mention.holder == name)) {
    panic("the suggested teammate didn't get it")
  }
}

// These are the largest posts that would be slow if reading one took a search for each line, marker
// or backtick.
fn post_tangles(author: web.Client) {
  deep_list = "- ".repeat(10_000)
  for text in [
    "```a\n".repeat(8_000),
    "\\``".repeat(13_333),
    "{deep_list}a" + "\nb".repeat(9_999),
    "{deep_list}a" + " -".repeat(9_999),
    "> {deep_list}a" + "\n>".repeat(9_998),
  ] {
    send(author, "POST", "/threads", json.object().put("title", "t").put("text", text).finish())
  }
}

fn main() {
  var server = start()
  admin = enter("/login", "root")
  people = List.filled_by(team_size, number => enter("/join", "person-{number}"))
  for person in people { send(person, "PATCH", "/me", largest_profile()) }
  for team in teams {
    send(
      admin,
      "POST",
      "/teams",
      json.object().put("name", team).put("wait_minutes", 10_080).finish(),
    )
    for number in 0..team_size {
      send(admin, "PUT", "/teams/{team}/members/person-{number}", `{"role":"member"}`)
    }
  }

  text = teams.map(team => "@{team} ").join("").pad_end(40_000, '.')
  thread =
    json.object().put("title", "t".repeat(500)).put("topics", topics).put("text", text).finish()
  for _ in 0..open_limit { send(admin, "POST", "/threads", thread) }

  // One person takes every request in a single change, and then hands them all on.
  for person in people {
    send(person, "PATCH", "/me", json.object().put("open_limit", open_limit).finish())
  }

  if people[0].get_json<Requests>("/me/requests").items.size != open_limit {
    panic("the unplaced requests weren't placed")
  }

  _ = admin.request("/teams/team-0/members/person-0", web.Request { method: "DELETE" })
  handed_on = admin.get_json<Requests>("/me/asked")
  holders = Set.of(handed_on.items.filter_map(request => request.mentions[0].holder))
  if holders.size != open_limit { panic("the requests weren't spread over the team") }

  first_holder = handed_on.items[0].mentions[0].holder else panic("it wasn't handed on")
  holder = enter("/login", first_holder)
  talk_over(admin, holder, text)

  // A new request goes to one person for all ten teams, who names someone that's busier.
  send(admin, "POST", "/threads", thread)
  waiting = admin.get_json<Requests>("/me/asked").items
  picked = waiting.last()?.mentions[0].holder else panic("it wasn't placed")
  suggest(enter("/login", picked), first_holder, holder)

  post_tangles(admin)

  asked = admin.get_json<Requests>("/me/asked")
  _ = exec.stop(server, :kill, 0s)
  server = start()
  if admin.get_json<Requests>("/me/asked") != asked { panic("the holders weren't saved") }
  _ = admin.get("/teams/team-0/shares")
  _ = admin.get("/teams/team-0/history?limit=200")

  // On Windows, :term is a kill.
  stopped = exec.stop(server, :term, 10s)
  if stopped is not :exited(0) and Process.system() is not :windows {
    panic("the server didn't stop cleanly")
  }
}
