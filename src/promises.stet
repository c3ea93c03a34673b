// The terms in which dispatch.stet's claims are written. Each of its functions proves that the new
// state `follows` the old one, which is enough for the proved rules in state.stet.
import ./requests { Request }
import ./state { State }

pub spec fn follows(after: State, before: State) -> Bool {
  keeps_requests(after, before) and keeps_history(after, before) and keeps_limits(after, before)
}

pub proof fn steps_join(first: State, second: State, third: State) {
  require follows(second, first) and follows(third, second)
  require identical(third.people, second.people)
  claim follows(third, first)
}

pub spec fn keeps_requests(after: State, before: State) -> Bool {
  every id: Text {
    if before.requests.row(id) is some(was) {
      after.requests.row(id) is some(request) and request.continues(was)
    }
  }
}

pub spec fn keeps_history(after: State, before: State) -> Bool {
  every key: (Text, Text) {
    if before.history.row(key) is some(was) { identical(after.history.row(key), some(was)) }
  }
}

// Whether nobody's requests or limit have changed, as while a request is being placed.
pub spec fn saves_no_request(after: State, before: State) -> Bool {
  identical(after.requests, before.requests)
    and identical(after.people, before.people)
    and keeps_history(after, before)
}

// The second half lets two steps be joined: a later one can't undo what an earlier one kept.
pub spec fn keeps_limits(after: State, before: State) -> Bool {
  (every id: Text {
    every person: Text {
      if holds(after, id, person) and not holds(before, id, person) {
        after.people.row(person) is not none and held(after, person) <= limit(after, person)
      }
    }
  })
    and every person: Text {
      held(after, person) <= max(held(before, person), limit(after, person))
    }
}

pub spec fn holds(state: State, id: Str, person: Str) -> Bool {
  state.requests.row(id) is some(request) and request.is_held_by(person)
}

// How many requests the person holds.
pub spec fn held(state: State, person: Str) -> Int {
  state.requests.rows_with(it => it.holder, person).size()
}

pub spec fn limit(state: State, person: Str) -> Int {
  if state.people.row(person) is some(found) { found.profile.open_limit } else { 0 }
}

// Whether the person is under their limit, not counting this request.
pub spec fn has_room(state: State, id: Str, person: Str) -> Bool {
  held(state, person) - Int(holds(state, id, person)) < limit(state, person)
}

// Whether saving this person as a holder of the request would keep their limit.
pub spec fn may_hold(state: State, id: Str, person: Str) -> Bool {
  holds(state, id, person) or held(state, person) < limit(state, person)
}

// Whether each of the request's unplaced mentions has nobody in its team who could take it.
pub spec fn is_settled(state: State, id: Str, request: Request) -> Bool {
  every seat: (Text, Text) {
    if request.is_unplaced(seat.0) and state.seats.row(seat) is not none {
      seat.1 == request.asker
        or request.was_declined_by(seat.1)
        or request.was_ignored_by(seat.1)
        or not has_room(state, id, seat.1)
    }
  }
}

pub spec fn may_save(state: State, id: Str, request: Request) -> Bool {
  (if state.requests.row(id) is some(saved) { request.continues(saved) }) and every person: Text {
    if request.is_held_by(person) { may_hold(state, id, person) }
  }
}
