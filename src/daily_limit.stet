// The limit on how many requests one person may make or reopen in any 24 hours, however they ended.
import ./state { State }

pub const max_requests = 200

// Returns how long the person has to wait before they may make this many more, or none if they may
// make them now.
pub fn wait_for_room(state: State, person: Str, more: Size, now: Moment) -> Duration? {
  // This many of their latest may still count, so it's the one before those that has to be old.
  may_count = max_requests - more
  made = try made_before_latest(state, person, may_count)
  if now - made < 24h { made + 24h - now } else { none }
}

// Whether the requests that are already saved are too many.
pub fn is_exceeded(state: State, person: Str, now: Moment) -> Bool {
  wait_for_room(state, person, more: 0, now) is not none
}

// Skips this many of the person's latest requests and reopenings, and returns when they made the
// one before those.
fn made_before_latest(state: State, person: Str, skipped: Size) -> Moment? {
  needed = skipped + 1
  asked = state.requests.all_with_key(it => it.asker, person).reversed().limit(needed).keys()
  reopened = state.reopenings.all().under(person).reversed().limit(needed).map(row => row.key().1)

  // These are the ids of posts, which sort by time. A post that did both is listed twice.
  oldest_first = (asked + reopened).sorted()
  id = try oldest_first.get(oldest_first.size - needed)
  state.reopenings.get((person, id)) else state.posted_at(state.request(id).thread, id)
}
