// The life of a request. A post that mentions teams makes one request, with a mention for each
// team. Someone who holds several of its mentions still holds only one request.
import server/store

// How long an asker has to reply to a question, whatever anyone's working hours are.
const time_to_reply = 168h

pub data Hold {
  person: Text,
  since: Moment,
  due: Moment,  // when the holder counts as silent, or if there's a question, when that lapses
  is_accepted: Bool = false,
  question: Text? = none,  // the id of the holder's post, while the asker hasn't replied to it
}

pub data Answer { person: Text, post: Text }
pub data Lapse { person: Text, at: Moment }

// A mention has one status, so it can't have two holders, or be neither held nor unplaced.
pub type Status = unplaced | held(Hold) | answered(Answer) | withdrawn | lapsed(Lapse)
pub data Mention { team: Text, status: Status = :unplaced }

pub fn Mention.is_open(self) -> Bool { @status is :unplaced | :held(_) }

pub fn Mention.is_held_by(self, person: Str) -> Bool {
  @status is :held(hold) and hold.person == person
}

// Whoever answered it, or held it when it lapsed.
pub fn Mention.closed_with(self) -> Text? {
  match @status {
    :answered(given) => given.person
    :lapsed(lapse) => lapse.person
    :unplaced | :held(_) | :withdrawn => none
  }
}

// The timer may run late, so whatever gives a holder more time has to look at the clock itself.
pub fn Mention.waits_for(self, person: Str, now: Moment) -> Bool {
  @status is :held(hold) and hold.person == person and hold.question is none and now < hold.due
}

pub fn Mention.waits_for_asker(self) -> Bool {
  @status is :held(hold) and hold.question is not none
}

pub fn Mention.can_be_resumed(self, person: Str, now: Moment) -> Bool {
  @status is :held(hold) and hold.person == person and hold.question is not none and now < hold.due
}

pub fn Mention.can_be_accepted(self, person: Str, now: Moment) -> Bool {
  @waits_for(person, now) and @status is :held(hold) and not hold.is_accepted
}

pub type Request {
  pub readonly thread: Text,
  pub readonly asker: Text,
  pub readonly mentions: List<Mention>,
  // No reply may show these two, so they're private, and package.stet says who may ask about them.
  declined: List<Text> = [],
  silent: List<Text> = [],
}
  // Neither the asker nor anyone who has declined it ever holds it.
  // allow(slow-guard): a post mentions ten teams at most.
  claim every mention in @mentions {
    if mention.status is :held(hold) { hold.person != @asker and not @declined.has(hold.person) }
  }
  claim every method { @continues(old self) }

pub Request is store.Row

pub fn Request.new(thread: Str, asker: Str, teams: [Text]) -> Request {
  claim every team in teams { result.is_unplaced(team) }
  claim every mention in result.mentions { mention.status is :unplaced and teams.has(mention.team) }
  claim result.asker == asker and result.declined.is_empty() and result.silent.is_empty()

  Request { thread, asker, mentions: teams.map(team => Mention { team }) }
}

pub fn Request.is_unplaced(self, team: Str) -> Bool {
  @mentions.any(mention => mention.team == team and mention.status is :unplaced)
}

pub fn Request.is_held_by(self, person: Str) -> Bool {
  @mentions.any(mention => mention.is_held_by(person))
}

// Other modules' claims are written in terms of these two, so each has a claim of its own.
pub fn Request.was_declined_by(self, person: Str) -> Bool {
  claim result == any other in @declined { other == person }

  @declined.has(person)
}

pub fn Request.was_ignored_by(self, person: Str) -> Bool {
  claim result == any other in @silent { other == person }

  @silent.has(person)
}

pub fn Request.was_ignored(self) -> Bool { not @silent.is_empty() }

pub fn Request.keeps_declines_of(self, before: Request) -> Bool {
  before.declined.all(person => @declined.has(person))
}

pub fn Request.teams_where(self, is_wanted: fn(Mention) -> Bool) -> List<Text> {
  @mentions.filter(is_wanted).map(mention => mention.team)
}

pub fn Request.unplaced_teams(self) -> List<Text> {
  @teams_where(mention => mention.status is :unplaced)
}

pub fn Request.open_teams(self) -> List<Text> { @teams_where(mention => mention.is_open()) }

pub fn Request.teams_held_by(self, person: Str) -> List<Text> {
  @teams_where(mention => mention.is_held_by(person))
}

// Each is listed once.
pub fn Request.holders(self) -> List<Text> {
  claim every person: Text { result.has(person) == @is_held_by(person) }

  var people = List<Text>()
  for mention in @mentions {
    if mention.status is :held(hold) { people.push_unique(hold.person) }
  }

  people
}

pub fn Request.next_due(self) -> Moment? {
  // The timer is set for no later than any hold is due.
  claim every mention in @mentions {
    if mention.status is :held(hold) { result is some(due) and due <= hold.due }
  }

  @mentions.filter_map(mention => if mention.status is :held(hold) { hold.due } else { none }).min()
}

// The id of a post. Those sort by time.
pub fn Request.latest_answer(self) -> Text? {
  @mentions
    .filter_map(mention => if mention.status is :answered(given) {
      some(copy given.post)
    } else {
      none
    })
    .max()
}

pub fn Request.latest_lapse(self) -> Moment? {
  @mentions
    .filter_map(mention => if mention.status is :lapsed(lapse) { lapse.at } else { none })
    .max()
}

// Gives the holder each unplaced mention of these teams.
pub fn Request.assign(edit self, teams: [Text], hold: Hold) {
  require hold.person != @asker and not @declined.has(hold.person)
  claim every team in teams { not @is_unplaced(team) }
  claim @changes_just(old self, it => it.status is :unplaced and teams.has(it.team), :held(hold))
  claim @bars_the_same(old self)

  for edit mention in @mentions {
    if mention.status is :unplaced and teams.has(mention.team) { mention.status = :held(hold) }
  }
}

// A decline is for the whole request, including the mentions that the person didn't hold.
pub fn Request.decline(edit self, person: Str) {
  claim every other: Text {
    @declined.has(other) == (other == person or (old @declined).has(other))
  }

  claim @changes_just(old self, it => it.status is :held(hold) and hold.person == person, :unplaced)
  claim @silent == old @silent

  for edit mention in @mentions {
    if mention.is_held_by(person) { mention.status = :unplaced }
  }

  @declined.push_unique(person)
}

// Gives the person more time for each mention that they haven't accepted yet.
pub fn Request.accept(edit self, person: Str, now: Moment, extend: pure fn(Moment) -> Moment) {
  claim every at, mention in old @mentions {
    if mention.status is :held(hold)
        and hold.person == person
        and hold.question is none
        and now < hold.due
        and not hold.is_accepted {
      @mentions[at].status == :held(Hold { ..hold, due: extend(hold.due), is_accepted: true })
    } else {
      @mentions[at].status == mention.status
    }
  }

  claim @bars_the_same(old self)

  for edit mention in @mentions {
    if mention.can_be_accepted(person, now) and mention.status is :held(hold) {
      mention.status = :held(Hold { ..hold, due: extend(hold.due), is_accepted: true })
    }
  }
}

// Has the person's mentions wait for the asker. One that already does isn't given any longer.
pub fn Request.ask_back(edit self, person: Str, post: Str, now: Moment) {
  claim every at, mention in old @mentions {
    if mention.status is :held(hold)
        and hold.person == person
        and hold.question is none
        and now < hold.due {
      @mentions[at].status is :held(paused)
        and paused.question == post
        and paused == Hold { ..hold, due: now + 168h, question: paused.question }
    } else {
      @mentions[at].status == mention.status
    }
  }

  claim @bars_the_same(old self)

  for edit mention in @mentions {
    if mention.waits_for(person, now) and mention.status is :held(hold) {
      mention.status = :held(Hold { ..hold, due: now + time_to_reply, question: post })
    }
  }
}

// Gives the person a new wait for each of their mentions that was waiting for the asker.
pub fn Request.resume(edit self, person: Str, now: Moment, due: Moment) {
  claim every at, mention in old @mentions {
    if mention.status is :held(hold)
        and hold.person == person
        and hold.question is not none
        and now < hold.due {
      @mentions[at].status == :held(Hold { ..hold, due, is_accepted: false, question: none })
    } else {
      @mentions[at].status == mention.status
    }
  }

  claim @bars_the_same(old self)

  for edit mention in @mentions {
    if mention.can_be_resumed(person, now) and mention.status is :held(hold) {
      mention.status = :held(Hold { ..hold, due, is_accepted: false, question: none })
    }
  }
}

// Takes each mention whose time is up from its holder. It lapses if it was waiting for the asker.
pub fn Request.expire(edit self, now: Moment) {
  claim every mention in @mentions { not mention.is_overdue(now) }
  claim every at, mention in old @mentions {
    @mentions[at].status == match mention.status {
      :held(hold) if hold.due <= now and hold.question is none => :unplaced
      :held(hold) if hold.due <= now => :lapsed(Lapse { person: hold.person, at: hold.due })
      else => mention.status
    }
  }

  claim @declined == old @declined

  // Those who were being waited for are recorded as silent, and nobody else is.
  claim every person: Text {
    @silent.has(person) == ((old @silent).has(person) or is_late(old @mentions, person, now))
  }

  for edit mention in @mentions {
    :held(hold) = mention.status else continue
    if now < hold.due { continue }
    if hold.question is none {
      @silent.push_unique(hold.person)
      mention.status = :unplaced
    } else {
      mention.status = :lapsed(Lapse { person: hold.person, at: hold.due })
    }
  }
}

pub fn Mention.is_overdue(self, now: Moment) -> Bool { @status is :held(hold) and hold.due <= now }

// Lets those who stayed silent be picked again.
pub fn Request.forget_silence(edit self) {
  claim @silent.is_empty() and @declined == old @declined and @mentions == old @mentions

  @silent.clear()
}

// Takes a mention from a holder who has left its team.
pub fn Request.release(edit self, team: Str, person: Str) {
  claim @changes_just(
    old self,
    it => it.team == team and it.status is :held(hold) and hold.person == person,
    :unplaced,
  )
  claim @bars_the_same(old self)

  for edit mention in @mentions {
    if mention.team == team and mention.is_held_by(person) { mention.status = :unplaced }
  }
}

pub fn Request.answer(edit self, teams: [Text], given: Answer) {
  claim @changes_just(
    old self,
    it => it.status is :unplaced | :held(_) and teams.has(it.team),
    :answered(given),
  )
  claim @bars_the_same(old self)

  for edit mention in @mentions {
    if mention.is_open() and teams.has(mention.team) { mention.status = :answered(given) }
  }
}

pub fn Request.withdraw(edit self) {
  claim @changes_just(old self, it => it.status is :unplaced | :held(_), :withdrawn)
  claim @bars_the_same(old self)

  for edit mention in @mentions {
    if mention.is_open() { mention.status = :withdrawn }
  }
}

pub fn Request.reopen(edit self, teams: [Text]) {
  claim @changes_just(
    old self,
    it => it.status is :answered(_) | :lapsed(_) and teams.has(it.team),
    :unplaced,
  )
  claim @bars_the_same(old self)

  for edit mention in @mentions {
    if mention.status is :answered(_) | :lapsed(_) and teams.has(mention.team) {
      mention.status = :unplaced
    }
  }
}

// A question lapses at the same time whatever happens, so those aren't moved.
pub fn Request.move_deadlines(edit self, person: Str, new_due: pure fn(Moment) -> Moment) {
  claim every at, mention in old @mentions {
    if mention.status is :held(hold) and hold.person == person and hold.question is none {
      @mentions[at].status == :held(Hold { ..hold, due: new_due(hold.due) })
    } else {
      @mentions[at].status == mention.status
    }
  }

  claim @bars_the_same(old self)

  for edit mention in @mentions {
    if mention.status is :held(hold) and hold.person == person and hold.question is none {
      mention.status = :held(Hold { ..hold, due: new_due(hold.due) })
    }
  }
}

// Whether this is the same question to the same teams, with no decline forgotten.
pub spec fn Request.continues(self, before: Request) -> Bool {
  @thread == before.thread
    and @asker == before.asker
    and @mentions.size == before.mentions.size
    and (every at, mention in before.mentions { @mentions[at].team == mention.team })
    and every person in before.declined { @declined.has(person) }
}

// Whether the mentions that pass the test now have this status, and the others have kept theirs.
spec fn Request.changes_just(
  self,
  before: Request,
  applies: fn(Mention) -> Bool,
  to: Status,
) -> Bool {
  @mentions.size == before.mentions.size and every at, mention in before.mentions {
    @mentions[at].status == if applies(mention) { to } else { mention.status }
  }
}

spec fn Request.bars_the_same(self, before: Request) -> Bool {
  @declined == before.declined and @silent == before.silent
}

spec fn is_late(mentions: [Mention], person: Str, now: Moment) -> Bool {
  any mention in mentions {
    mention.status is :held(hold)
      and hold.person == person
      and hold.question is none
      and hold.due <= now
  }
}
