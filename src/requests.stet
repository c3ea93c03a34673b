// The life of a request. A post that mentions teams makes one request, with a mention for each
// team. Someone who holds several of its mentions still holds only one request.
import server/store

// `due` is when the holder's silence moves the mention along.
pub data Hold { person: Text, since: Moment, due: Moment }
pub data Answer { person: Text, post: Text }

// A mention has one status, so it can't have two holders, or be neither held nor unplaced.
pub type Status = unplaced | held(Hold) | answered(Answer) | withdrawn
pub data Mention { team: Text, status: Status = :unplaced }

pub fn Mention.is_open(self) -> Bool { @status is :unplaced | :held(_) }

pub fn Mention.is_held_by(self, person: Str) -> Bool {
  @status is :held(hold) and hold.person == person
}

pub type Request {
  pub readonly thread: Text,
  pub readonly asker: Text,
  pub readonly mentions: List<Mention>,
  pub readonly declined: List<Text> = [],
  pub readonly silent: List<Text> = [],
}
  // Neither the asker nor anyone who has declined it ever holds it.
  // allow(slow-guard): a post mentions ten teams at most.
  claim every mention in @mentions {
    if mention.status is :held(hold) { hold.person != @asker and not @declined.has(hold.person) }
  }

pub Request is store.Row

pub fn Request.new(thread: Str, asker: Str, teams: [Text]) -> Request {
  claim every team in teams { result.is_unplaced(team) }

  Request { thread, asker, mentions: teams.map(team => Mention { team }) }
}

pub fn Request.is_unplaced(self, team: Str) -> Bool {
  @mentions.any(mention => mention.team == team and mention.status is :unplaced)
}

pub fn Request.is_held_by(self, person: Str) -> Bool {
  @mentions.any(mention => mention.is_held_by(person))
}

pub fn Request.teams_where(self, is_wanted: fn(Mention) -> Bool) -> List<Text> {
  @mentions.filter(is_wanted).map(mention => mention.team)
}

pub fn Request.unplaced_teams(self) -> List<Text> {
  @teams_where(mention => mention.status is :unplaced)
}

pub fn Request.open_teams(self) -> List<Text> { @teams_where(mention => mention.is_open()) }

pub fn Request.teams_held_by(self, person: Str) -> List<Text> {
  @teams_where(mention => mention.is_held_by(person))
}

// Each is listed once.
pub fn Request.holders(self) -> List<Text> {
  var people = List<Text>()
  for mention in @mentions {
    if mention.status is :held(hold) { people.push_unique(hold.person) }
  }

  people
}

pub fn Request.next_due(self) -> Moment? {
  @mentions.filter_map(mention => if mention.status is :held(hold) { hold.due } else { none }).min()
}

// Gives the holder each unplaced mention of these teams.
pub fn Request.assign(edit self, teams: [Text], hold: Hold) {
  require hold.person != @asker and not @declined.has(hold.person)
  claim every team in teams { not @is_unplaced(team) }
  claim @keeps_all_but(old self, mention => mention.status is :unplaced)

  for edit mention in @mentions {
    if mention.status is :unplaced and teams.has(mention.team) { mention.status = :held(hold) }
  }
}

// A decline is for the whole request, including the mentions that the person didn't hold.
pub fn Request.decline(edit self, person: Str) {
  claim @declined.has(person)
  claim @keeps_all_but(old self, mention => mention.is_held_by(person))

  for edit mention in @mentions {
    if mention.is_held_by(person) { mention.status = :unplaced }
  }

  @declined.push_unique(person)
}

// Takes each mention whose time is up from its holder.
pub fn Request.expire(edit self, now: Moment) {
  claim every mention in @mentions { not mention.is_overdue(now) }
  claim @keeps_all_but(old self, mention => mention.status is :held(hold) and hold.due <= now)

  for edit mention in @mentions {
    if mention.is_overdue(now) and mention.status is :held(hold) {
      @silent.push_unique(hold.person)
      mention.status = :unplaced
    }
  }
}

pub fn Mention.is_overdue(self, now: Moment) -> Bool { @status is :held(hold) and hold.due <= now }

// Lets those who stayed silent be picked again.
pub fn Request.forget_silence(edit self) { @silent.clear() }

// Takes a mention from a holder who has left its team.
pub fn Request.release(edit self, team: Str, person: Str) {
  for edit mention in @mentions {
    if mention.team == team and mention.is_held_by(person) { mention.status = :unplaced }
  }
}

pub fn Request.answer(edit self, teams: [Text], given: Answer) {
  claim @keeps_all_but(old self, mention => mention.is_open() and teams.has(mention.team))

  for edit mention in @mentions {
    if mention.is_open() and teams.has(mention.team) { mention.status = :answered(given) }
  }
}

pub fn Request.withdraw(edit self) {
  for edit mention in @mentions {
    if mention.is_open() { mention.status = :withdrawn }
  }
}

pub fn Request.move_deadlines(edit self, person: Str, new_due: fn(Moment) -> Moment) {
  for edit mention in @mentions {
    if mention.status is :held(hold) and hold.person == person {
      mention.status = :held(Hold { ..hold, due: new_due(hold.due) })
    }
  }
}

spec fn Request.keeps_all_but(self, before: Request, may_change: fn(Mention) -> Bool) -> Bool {
  @mentions.size == before.mentions.size
    and every at, mention in before.mentions { may_change(mention) or @mentions[at] == mention }
}
