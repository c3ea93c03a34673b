// How requests are found, and the rules for changing them. A Request's own type is in
// ../requests.stet.
part of state

pub data RequestIndexes {
  holder: store.Index<Text>,
  asker: store.Index<Text>,
  waiting_asker: store.Index<Text>,
  open_team: store.Index<Text>,
  unplaced_team: store.Index<Text>,
  asked_back: store.Index<(Text, Text)>,  // thread and asker
  answered: store.Index<(Text, Text)>,    // asker and latest answer
  lapsed: store.Index<(Text, Moment)>,    // asker and latest lapse
  due: store.Due,
}

pub RequestIndexes is store.Indexes<Text, Request> {
  fn add_keys(edit self, _id: Text, request: Request) {
    claim every person: Text {
      @holder.has(person) == ((old @holder).has(person) or request.is_held_by(person))
    }

    for person in request.holders() { @holder.add(person) }
    for team in request.open_teams() { @open_team.add(team) }
    for team in request.unplaced_teams() { @unplaced_team.add(team) }
    @asker.add(request.asker)
    if not request.open_teams().is_empty() { @waiting_asker.add(request.asker) }
    if request.mentions.any(mention => mention.waits_for_asker()) {
      @asked_back.add((request.thread, request.asker))
    }

    if request.latest_answer() is some(post) { @answered.add((request.asker, post)) }
    if request.latest_lapse() is some(at) { @lapsed.add((request.asker, at)) }
    @due.add(request.next_due())
  }
}

pub fn State.request(self, id: Str) -> Request {
  @requests.get(id) else panic("requests are never removed")
}

pub fn State.requests_held_by(self, person: Str) -> List<Text> {
  @requests.all_with_key(it => it.holder, person).keys()
}

pub fn State.held_count(self, person: Str) -> Int { @requests.count_by(it => it.holder, person) }

const time_to_reopen = 24h * 14

pub fn State.can_reopen(self, thread: Str, mention: Mention, now: Moment) -> Bool {
  claim result == match mention.status {
    :answered(given) => @posts.row((thread, given.post)) is some(post) and now - post.at < 336h
    :lapsed(lapse) => now - lapse.at < 336h
    else => false
  }

  match mention.status {
    :answered(given) => now - @posted_at(thread, given.post) < time_to_reopen
    :lapsed(lapse) => now - lapse.at < time_to_reopen
    :unplaced | :held(_) | :withdrawn => false
  }
}

// Returns the ids of the requests that the asker could reopen, without visiting their older ones.
pub fn State.reopenable_by(self, asker: Str, now: Moment) -> Set<Text> {
  lapsed = @requests.all_by(it => it.lapsed).under(asker).after((asker, now - time_to_reopen))
  var ids = Set.of(lapsed.keys())

  // Only an answer's post says when it was given.
  for row in @requests.all_by(it => it.answered).under(asker).reversed() {
    request = row.value()
    if not request.mentions.any(mention => @can_reopen(request.thread, mention, now)) { break }
    ids.add(row.key())
  }

  ids
}

fn none_is_lost(before: State, after: State) -> Bool {
  claim if identical(after.requests, before.requests) or keeps_requests(after, before) { result }

  after.requests.all_changes(before.requests, (_, old_row, new_row) => {
    was = old_row else return true
    request = new_row else return false
    request.mentions.size == was.mentions.size
      and (every at, mention in was.mentions { request.mentions[at].team == mention.team })
      and request.keeps_declines_of(was)
  })
}

fn within_limits(before: State, after: State) -> Bool {
  claim if identical(after.requests, before.requests) or keeps_limits(after, before) { result }

  after.requests.all_changes(before.requests, (_, old_row, new_row) => {
    request = new_row else return true
    request.holders().all(person => {
      if old_row is some(was) and was.is_held_by(person) { return true }
      after.people.get(person) is some(holder)
        and after.held_count(person) <= holder.profile.open_limit
    })
  })
}

fn guard_holders(before: State, after: State, edit tx: Tx) {
  holders_are_members = after.requests.all_changes(before.requests, (_, _, new_row) => {
    request = new_row else return true
    request.mentions.all(mention => {
      :held(hold) = mention.status else return true
      after.seats.has((mention.team, hold.person))
    })
  })

  leavers_hold_nothing = after.seats.all_changes(before.seats, ((team, person), _, role) => {
    role is not none
      or after.requests_held_by(person)
        .all(id => not after.request(id).teams_held_by(person).has(team))
  })

  tx.guard_rule("a holder is in the mentioned team", holders_are_members and leavers_hold_nothing)
}

// How many unanswered requests one person may be waiting on.
const max_open_asks = 100

fn guard_askers(before: State, after: State, edit tx: Tx) {
  nobody_floods = after.requests.all_changes(before.requests, (_, old_row, new_row) => {
    request = new_row else return true
    if old_row is some(was) {
      if Set.of(was.open_teams()).has_all(Set.of(request.open_teams())) { return true }

      // It's been reopened, which has to be counted.
      asker = request.asker
      if after.reopenings.count_under(asker) <= before.reopenings.count_under(asker) {
        return false
      }
    }

    not daily_limit.is_exceeded(after, request.asker, tx.now)
  })

  tx.guard_rule("a person makes at most 200 requests in 24 hours", nobody_floods)

  tx.guard_rule(
    "an asker has at most 100 open requests",
    after.requests.count_by(it => it.waiting_asker, tx.user_id) <= max_open_asks,
    message: "You have too many unanswered requests.",
  )
}
