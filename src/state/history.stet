// Each team's record of what happened to its mentions.
part of state

// Something that happened to one team's mention. The first two kinds have a reason.
pub type EventKind =
  | picked
  | unplaced
  | answered
  | declined
  | silent
  | left
  | withdrawn
  | retried
  | accepted
  | asked_back
  | replied
  | lapsed
  | reopened

pub data Event { at: Moment, request: Text, kind: EventKind, person: Text?, reason: Reason? }

pub data EventIndexes {
  team_and_request: store.Index<(Text, Text)>,
  tally: store.Index<(Text, Text, Text, Moment)>,  // team, person, kind and time
  suggested: store.Index<(Text, Text, Moment)>,    // team, the person who was picked, and time
}

pub EventIndexes is store.Indexes<(Text, Text), Private<Event>> {
  fn add_keys(edit self, key: (Text, Text), stored: Private<Event>) {
    event = stored.read_for_index(@tally)
    @team_and_request.add((key.0, event.request))
    person = event.person else return
    @tally.add((key.0, person, event.kind.name, event.at))
    if event.reason?.suggested_by is not none { @suggested.add((key.0, person, event.at)) }
  }
}

fn history_is_fixed(before: State, after: State) -> Bool {
  after.history.all_old_rows(before.history, _ => false)
}
