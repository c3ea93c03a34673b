// The stored data, and the rules that every change to it has to pass.
import json { Json }
import server/saved_state { Tx }
import server/store
import ./mentions { Slug }
import ./schedule { Hours }

pub type OpenLimit = Int where 0 <= it <= 50
pub type Topics = List<Slug> where it.size <= 20

pub data Profile is Json { hours: Hours, open_limit: OpenLimit, topics: Topics }
pub data Person { name: Text, profile: Profile }

pub fn Person.new(name: Str) -> Person {
  profile = Profile { hours: schedule.office_hours("UTC"), open_limit: 3, topics: [] }
  Person { name, profile }
}

pub data PersonIndexes { name: store.Index<Text> }

pub PersonIndexes is store.Indexes<Text, Person> {
  fn add_keys(edit self, _id: Text, person: Person) { @name.add_unique(person.name) }
}

// How many working minutes a holder has before their silence moves a request along.
pub type WaitMinutes = Int where 1 <= it <= 10_080
pub data Team { wait_minutes: WaitMinutes }

pub type Role = member | lead
pub data SeatIndexes { person: store.Index<Text> }

pub SeatIndexes is store.Indexes<(Text, Text), Role> {
  fn add_keys(edit self, key: (Text, Text), _role: Role) { @person.add(key.1) }
}

pub type State {
  // By the id of their account.
  pub people: store.Table<Text, Person, store.InMemory, PersonIndexes> = store.Table(),
  // By name.
  pub teams: store.Table<Text, Team> = store.Table(),
  // By team and person.
  pub seats: store.Table<(Text, Text), Role, store.InMemory, SeatIndexes> = store.Table(),
}

pub State is store.Tables

pub const database = saved_state.Database<State>.new()

pub fn State.person_named(self, name: Str) -> Text? { (try @people.find(it => it.name, name)).0 }

pub fn State.member(self, id: Str) -> Person {
  @people.get(id) else panic("each member of a team is a person")
}

pub State is saved_state.Stored {
  keeps_members = true

  fn rules(before: State, after: State, edit tx: Tx) {
    // A new table won't compile until it's listed here.
    State { people, teams, seats } = after

    only_own_profile = people.all_changes(before.people, (id, _, _) => id == tx.user_id)
    tx.guard_rule("only its owner changes a profile", only_own_profile)

    seats_are_real = seats.all_changes(before.seats, ((team, person), _, role) => {
      role is none or (teams.has(team) and people.has(person))
    })

    tx.guard_rule("a seat has a team and a person", seats_are_real)

    // Every member is weighed for each choice, while other writers wait.
    teams_fit = seats.all_changes(before.seats, ((team, _), _, _) => seats.count_under(team) <= 200)
    tx.guard_rule("a team has at most 200 members", teams_fit, message: "The team is full.")
  }
}
