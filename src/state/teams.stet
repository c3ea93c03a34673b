// Teams, and who has a seat in each.
part of state

// How many working minutes a holder has before their silence moves a request along.
pub type WaitMinutes = Int where 1 <= it <= 10_080
pub data Team { wait_minutes: WaitMinutes }

pub type Role = member | lead
pub data SeatIndexes { person: store.Index<Text> }

pub SeatIndexes is store.Indexes<(Text, Text), Role> {
  fn add_keys(edit self, key: (Text, Text), _role: Role) { @person.add(key.1) }
}

pub fn State.members_of(self, team: Str) -> List<Text> {
  claim every person: Text {
    result.has(person) == (@seats.row((team, person)) is not none)
  }

  @seats.all().under(team).keys().map(((_, person)) => person)
}

pub fn State.teams_of(self, person: Str) -> List<Text> {
  @seats.all_with_key(it => it.person, person).keys().map(((team, _)) => team)
}

// Someone who has no row joined before turns were counted, and hasn't been picked since.
pub fn State.turns_in(self, team: Str, person: Str) -> Turns {
  @turns.get((person, team)) else Turns {}
}

// Every member is weighed for each choice, while other writers wait.
const max_team_size = 200

fn guard_seats(before: State, after: State, edit tx: Tx) {
  seats_are_real = after.seats.all_changes(before.seats, ((team, person), _, role) => {
    role is none or (after.teams.has(team) and after.people.has(person))
  })

  tx.guard_rule("a seat has a team and a person", seats_are_real)

  teams_fit = after.seats.all_changes(before.seats, ((team, _), _, _) => {
    after.seats.count_under(team) <= max_team_size
  })

  tx.guard_rule("a team has at most 200 members", teams_fit, message: "The team is full.")
}
