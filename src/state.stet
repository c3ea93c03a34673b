// The stored tables, and the list of rules that every change to them has to pass. Each part has one
// subject's rows, indexes, lookups and rules.
part state/people, state/teams, state/threads, state/requests, state/history

import json { Json }
import server/private_rows { Private }
import server/saved_state { Tx }
import server/store
import ./daily_limit
import ./mentions { Slug }
import ./promises { keeps_limits, keeps_requests }
import ./reasons { Reason }
import ./requests { Mention, Request }
import ./schedule { Hours }
import ./turns { Turns }

pub type State {
  // By the id of their account.
  pub people: store.Table<Text, Person, store.InMemory, PersonIndexes> = store.Table(),
  // By name.
  pub teams: store.Table<Text, Team> = store.Table(),
  // By team and person.
  pub seats: store.Table<(Text, Text), Role, store.InMemory, SeatIndexes> = store.Table(),
  // By id.
  pub threads: store.Table<Text, Thread> = store.Table(),
  // By thread and id.
  pub posts: store.Table<(Text, Text), Post, store.InMemory, PostIndexes> = store.Table(),
  // By the id of the post that made it.
  pub requests: store.Table<Text, Request, store.InMemory, RequestIndexes> = store.Table(),
  // When each reopening was made, by its asker and the id of its post.
  pub reopenings: store.Table<(Text, Text), Moment> = store.Table(),
  // The request that someone was picked for, by person, time and an id that keeps the keys apart.
  pub interruptions: store.Table<(Text, Moment, Text), Text> = store.Table(),
  // How many answers someone has given, by person and topic.
  pub answer_counts: store.Table<(Text, Text), Size> = store.Table(),
  // By person and team. A row outlasts its seat, so that leaving and rejoining forgets no pick.
  pub turns: store.Table<(Text, Text), Turns> = store.Table(),
  // The number of the latest pick or join, in any team.
  pub last_turn: Int = 0,
  // By team and id. Each row belongs to its team.
  pub history: store.Table<(Text, Text), Private<Event>, store.InMemory, EventIndexes> =
    store.Table(),
}

pub State is store.Tables

pub const database = saved_state.Database<State>.new()

pub State is saved_state.Stored {
  keeps_members = true

  fn rules(before: State, after: State, edit tx: Tx) {
    // A new table won't compile until it's listed here, so decide then which rules it needs.
    State {
      people: _,
      teams: _,
      seats: _,
      threads: _,
      posts: _,
      requests: _,
      reopenings: _,
      interruptions: _,
      answer_counts: _,
      turns: _,
      last_turn: _,
      history: _,
    } = after

    // These three are proved too.
    kept_declines =
      tx.keeps_rule("a request keeps its mentions and its declines", none_is_lost(before, after))
    proved require kept_declines

    kept_limits = tx.keeps_rule("nobody is picked beyond their limit", within_limits(before, after))
    proved require kept_limits

    kept_history = tx.keeps_rule("history never changes", history_is_fixed(before, after))
    proved require kept_history

    guard_holders(before, after, edit tx)
    guard_askers(before, after, edit tx)
    guard_profiles(before, after, edit tx)
    guard_seats(before, after, edit tx)
    guard_posts(before, after, edit tx)
  }
}
