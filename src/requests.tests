const start = Moment.epoch()

fn hold_for(person: Str, wait: Duration) -> Hold {
  Hold { person, since: start, due: start + wait }
}

// Bo holds the first two mentions for an hour, and Cy holds the third for two hours.
fn shared_request() -> Request {
  var request = Request("thread", "ann", ["compiler", "layout", "net"])
  request.assign(["compiler", "layout"], hold_for("bo", 1h))
  request.assign(["layout", "net"], hold_for("cy", 2h))
  request
}

fn Request.summary(self) -> Text {
  words = @mentions.map(mention => match mention.status {
    :unplaced => "unplaced"
    :held(hold) => hold.person
    :answered(given) => "answered:{given.person}"
    :withdrawn => "withdrawn"
    :lapsed(lapse) => "lapsed:{lapse.person}"
  })

  words.join(" ")
}

test "a mention that's held isn't given to a second person" {
  expect shared_request().summary() == "bo bo cy"
}

test "a decline frees all that the person holds, and is never forgotten" {
  var request = shared_request()
  request.decline("bo")
  request.forget_silence()
  expect request.summary() == "unplaced unplaced cy" and request.declined == ["bo"]
}

test "a hold ends exactly when it's due" {
  var request = shared_request()
  request.move_deadlines("bo", due => due + 30m)
  request.expire(start + 90m - 1ms)
  expect request.summary() == "bo bo cy"
  request.expire(start + 90m)
  expect request.summary() == "unplaced unplaced cy" and request.silent == ["bo"]
}

test "a hold can be accepted once, and only before it's due" {
  var request = shared_request()
  request.accept("cy", start + 2h, due => due + 4h)
  for _ in 0..2 { request.accept("bo", start + 1h - 1ms, due => due + 2h) }
  request.expire(start + 3h - 1ms)
  expect request.summary() == "bo bo unplaced"
  request.expire(start + 3h)
  expect request.summary() == "unplaced unplaced unplaced"
}

test "a question lapses after exactly 168 hours, whatever its holder does" {
  var request = shared_request()
  request.ask_back("bo", "1", start)
  request.ask_back("cy", "2", start + 2h)
  request.ask_back("bo", "3", start + 1h)
  request.accept("bo", start + 1h, due => due + 2h)
  request.move_deadlines("bo", due => due + 30m)
  request.expire(start + 168h - 1ms)
  expect request.summary() == "bo bo unplaced"
  request.expire(start + 168h)
  expect request.summary() == "lapsed:bo lapsed:bo unplaced" and request.silent == ["cy"]
}

test "a reply resumes only what waits for it and hasn't lapsed" {
  var request = shared_request()
  request.ask_back("bo", "1", start)
  (waiting, due) = (copy request, start + 200h)
  request.resume("cy", start, due)
  request.resume("bo", start + 168h, due)
  expect request == waiting
  request.resume("bo", start + 168h - 1ms, due)
  expect request.mentions[..2].all(mention => mention.status == :held(hold_for("bo", 200h)))
}

test "leaving one team frees only that team's mention" {
  var request = shared_request()
  request.release("layout", "bo")
  request.release("net", "bo")
  expect request.summary() == "bo unplaced cy"
}

test "an answer outlasts a later answer and a withdrawal" {
  var request = shared_request()
  request.answer(["net"], Answer { person: "cy", post: "1" })
  request.answer(["layout", "net"], Answer { person: "di", post: "2" })
  request.withdraw()
  expect request.summary() == "withdrawn answered:di answered:cy"
}
