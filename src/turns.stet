// Who has had their turns in a team. Unlike load, these are never forgotten, so they keep a quiet
// team shared too.

// After this many picks, someone's topics stop counting against a teammate who has had none.
const turns_each = 3

// One person's place in one team. Picks and joins are numbered in the order that they happen, since
// one change may make several at the same moment.
pub data Turns {
  waiting_since: Int = 0,  // their latest pick or join
  latest_picks: List<Int> = [],
}

pub fn Turns.join(edit self, number: Int) { @waiting_since = number }

pub fn Turns.pick(edit self, number: Int) {
  @waiting_since = number
  @latest_picks = @latest_picks.last_items(turns_each - 1) + [number]
}

// A member who could take a team's mention.
pub data Teammate { person: Text, minutes_until_work: Size, turns: Turns }

// Returns those who have had all their turns while a teammate who starts as soon has been waiting.
pub fn those_ahead(teammates: [Teammate]) -> List<Text> {
  ahead = teammates.filter(member => {
    picks = member.turns.latest_picks
    if picks.size < turns_each { return false }
    teammates.any(other => {
      other.turns.waiting_since < picks[picks.size - turns_each]
        and other.minutes_until_work <= member.minutes_until_work
    })
  })

  ahead.map(member => member.person)
}
