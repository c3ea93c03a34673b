import ./requests { Hold }

// A member of compiler who is at work and has room.
pub fn member(person: Str) -> Candidate {
  Candidate { person, teams: ["compiler"], other_requests: 0, open_limit: 3 }
}

fn two_mentions() -> Request { Request("thread", "ann", ["compiler", "layout"]) }

// Bo wins a tie, since he comes first.
fn winner(bo: Candidate, cy: Candidate) -> Text {
  choose(two_mentions(), [bo, cy])?.person else "nobody"
}

test "each factor can decide a choice" {
  (bo, cy) = (member("bo"), member("cy"))
  expect winner(bo, cy) == "bo"
  expect winner(Candidate { ..bo, minutes_until_work: 1 }, cy) == "cy"
  expect winner(bo, Candidate { ..cy, is_in_thread: true }) == "cy"
  expect winner(bo, Candidate { ..cy, knows_topic: true }) == "cy"
  expect winner(bo, Candidate { ..cy, topic_answers: 1 }) == "cy"
  expect winner(Candidate { ..bo, recent_requests: 1 }, cy) == "cy"
  expect winner(Candidate { ..bo, last_picked: Moment.epoch() + 1s }, cy) == "cy"
}

test "when nobody is at work, whoever starts first is picked" {
  bo = Candidate { ..member("bo"), minutes_until_work: 600 }
  expect winner(bo, Candidate { ..member("cy"), minutes_until_work: 90 }) == "cy"
}

test "a member of both teams comes first, unless they're full, later or far busier" {
  cy = Candidate { ..member("cy"), teams: ["compiler", "layout"], recent_requests: 10 }
  expect winner(member("bo"), cy) == "cy"
  expect winner(member("bo"), Candidate { ..cy, recent_requests: 11 }) == "bo"
  expect winner(member("bo"), Candidate { ..cy, minutes_until_work: 1 }) == "bo"
  expect winner(member("ann"), Candidate { ..cy, minutes_until_work: 1 }) == "cy"
  expect winner(member("bo"), Candidate { ..cy, other_requests: 3 }) == "bo"
}

test "someone who holds the request already comes before a new interruption" {
  var request = two_mentions()
  request.assign(["layout"], Hold { person: "cy", since: Moment.epoch(), due: Moment.epoch() })
  cy = Candidate { ..member("cy"), recent_requests: 50 }
  expect choose(request, [member("bo"), cy]) == cy
}

test "the asker and someone with a limit of 0 are never picked" {
  expect winner(member("ann"), Candidate { ..member("cy"), open_limit: 0 }) == "nobody"
  expect choose(two_mentions(), []) is none
}
