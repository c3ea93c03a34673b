import ./mentions { Slug }
import ./state { Person, Thread }

const now = Moment.from_seconds(1_803_891_600)  // Monday 2027-03-01, at 09:00 UTC

// Bo is the whole compiler team, and the thread has two topics.
fn state_with_bo() -> State {
  var state = State {}
  state.threads.put("thread", Thread { title: "A question", topics: ["jit", "wasm"] })
  state.people.put("bo", Person("bo"))
  state.seats.put(("compiler", "bo"), :member)
  state
}

fn facts_about_bo(state: State) -> Candidate {
  var survey = Survey(now)
  survey.candidates_for(state, "request", Request("thread", "ann", ["compiler"]))[0]
}

test "listing any one of a thread's topics is enough" {
  var state = state_with_bo()
  (topic, is_known) = each((Slug("jit"), true), (Slug("wasm"), true), (Slug("css"), false))
  _ = state.people.update("bo", bo => { bo.profile.topics = [topic] })
  expect facts_about_bo(state).knows_topic == is_known
}

test "experience is of the thread's topic that someone has answered most" {
  var state = state_with_bo()
  (jit, wasm) = each((1, 3), (3, 1))
  state.answer_counts.put(("bo", "jit"), jit)
  state.answer_counts.put(("bo", "wasm"), wasm)
  state.answer_counts.put(("bo", "css"), 9)
  expect facts_about_bo(state).topic_answers == 3
}

test "load is the last fourteen days' picks, and a tie goes by the latest" {
  var state = state_with_bo()
  expect facts_about_bo(state).last_picked is none
  for age in [336h + 1ms, 336h, 1h] { state.interruptions.put(("bo", now - age, "id"), "request") }
  state.interruptions.put(("bob", now, "id"), "request")

  facts = facts_about_bo(state)
  expect facts.recent_requests == 2 and facts.last_picked == now - 1h
}
