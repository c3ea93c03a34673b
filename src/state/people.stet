// People, and what is known about them.
part of state

// This also bounds how many requests one change hands on when a person leaves.
pub type OpenLimit = Int where 0 <= it <= 20
pub type Topics = List<Slug> where it.size <= 20

pub data Profile is Json { hours: Hours, open_limit: OpenLimit, topics: Topics }
pub data Person { name: Text, profile: Profile }

pub fn Person.new(name: Str) -> Person {
  profile = Profile { hours: schedule.office_hours("UTC"), open_limit: 3, topics: [] }
  Person { name, profile }
}

pub data PersonIndexes { name: store.Index<Text> }

pub PersonIndexes is store.Indexes<Text, Person> {
  fn add_keys(edit self, _id: Text, person: Person) { @name.add_unique(person.name) }
}

pub fn State.person_named(self, name: Str) -> Text? { (try @people.find(it => it.name, name)).0 }

pub fn State.name_of(self, id: Str) -> Text? { @people.read(id, person => person.name) }

pub fn State.member(self, id: Str) -> Person {
  @people.get(id) else panic("each member of a team is a person")
}

pub fn State.answers_on(self, person: Str, topic: Str) -> Size {
  @answer_counts.get((person, topic)) else 0
}

fn guard_profiles(before: State, after: State, edit tx: Tx) {
  only_own_profile = after.people.all_changes(before.people, (id, _, _) => id == tx.user_id)
  tx.guard_rule("only its owner changes a profile", only_own_profile)
}
