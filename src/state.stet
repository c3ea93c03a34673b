// The stored data, and the rules that every change to it has to pass.
import json { Json }
import server/saved_state { Tx }
import server/store
import ./mentions { Slug }
import ./schedule { Hours }

pub type OpenLimit = Int where 0 <= it <= 50
pub type Topics = List<Slug> where it.size <= 20

pub data Profile is Json { hours: Hours, open_limit: OpenLimit, topics: Topics }
pub data Person { name: Text, profile: Profile }

pub fn Person.new(name: Str) -> Person {
  profile = Profile { hours: schedule.office_hours("UTC"), open_limit: 3, topics: [] }
  Person { name, profile }
}

pub type State {
  pub people: store.Table<Text, Person> = store.Table(),  // by their account's id
}

pub State is store.Tables

pub const database = saved_state.Database<State>.new()

pub State is saved_state.Stored {
  keeps_members = true

  fn rules(before: State, after: State, edit tx: Tx) {
    // A new table won't compile until it's listed here.
    State { people } = after

    only_own_profile = people.all_changes(before.people, (id, _, _) => id == tx.user_id)
    tx.guard_rule("only its owner changes a profile", only_own_profile)
  }
}
