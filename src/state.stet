// The stored data, and the rules that every change to it has to pass.
import server/saved_state { Tx }
import server/store

pub data Person { name: Text }

pub type State {
  pub people: store.Table<Text, Person> = store.Table(),  // by their account's id
}

pub State is store.Tables

pub const database = saved_state.Database<State>.new()

pub State is saved_state.Stored {
  keeps_members = true

  fn rules(before: State, after: State, edit tx: Tx) {
    // A new table won't compile until it's listed here.
    State { people } = after

    only_own_profile = people.all_changes(before.people, (id, _, _) => id == tx.user_id)
    tx.guard_rule("only its owner changes a profile", only_own_profile)
  }
}
