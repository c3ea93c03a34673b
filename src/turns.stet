// Who has had their turns in a team. Unlike load, these are never forgotten, so they keep a quiet
// team shared too.

// After this many picks, someone's topics stop counting against a teammate who has had none.
const turns_each = 3

// One person's place in one team. Picks and joins are numbered in the order that they happen, since
// one change may make several at the same moment.
pub data Turns {
  waiting_since: Int = 0,  // their latest pick or join
  latest_picks: List<Int> = [],
}

pub fn Turns.join(edit self, number: Int) { @waiting_since = number }

pub fn Turns.pick(edit self, number: Int) {
  @waiting_since = number
  @latest_picks = @latest_picks.last_items(turns_each - 1) + [number]
}

// Whether their third-latest pick came after the teammate's latest pick or join.
pub spec fn Turns.has_three_since(self, teammate: Turns) -> Bool {
  @latest_picks.size >= 3 and @latest_picks[@latest_picks.size - 3] > teammate.waiting_since
}

// A member who could take a team's mention.
pub data Teammate { person: Text, minutes_until_work: Size, turns: Turns }

// Returns those who have had all their turns while a teammate who starts as soon has been waiting.
pub fn those_out_of_turns(teammates: [Teammate]) -> List<Text> {
  claim every person: Text {
    result.has(person) == any member in teammates {
      member.person == person and any other in teammates {
        member.turns.has_three_since(other.turns)
          and other.minutes_until_work <= member.minutes_until_work
      }
    }
  }

  found = teammates.filter(member => {
    picks = member.turns.latest_picks
    if picks.size < turns_each { return false }
    teammates.any(other => {
      other.turns.waiting_since < picks[picks.size - turns_each]
        and other.minutes_until_work <= member.minutes_until_work
    })
  })

  found.map(member => member.person)
}
