// Who is picked for a request. Beside the points for load, three rules keep shares fair:
// - Turns. Someone who is out of turns in a team gets no points for topics (`loses_topics`).
// - Several teams. Those count as one for someone who starts later than a rival, or who is
//   overloaded beside one (`loses_teams`).
// - Preferences. Neither a reopening nor a suggestion interrupts someone who is overloaded beside a
//   teammate (`teams_preferred`), or lets one mention win them another (`counts_as_holder`).
import json { Json }
import server/store
import ./requests { Mention, Request }

// Someone is overloaded beside anyone who has had over this many fewer recent requests.
const max_load_gap = 10

// What each recent request takes off a person's points.
const points_per_request = 10

// What's known about a member of a mentioned team at the time of a choice. candidates.stet fills
// all of it in.
pub data Candidate {
  person: Text,
  teams: List<Text>,     // those of the mentioned teams that they belong to
  other_requests: Size,  // how many they hold, apart from this one
  open_limit: Size,
  minutes_until_work: Size = 0,
  is_in_thread: Bool = false,
  knows_topic: Bool = false,
  topic_answers: Size = 0,
  recent_requests: Size = 0,
  last_picked: Moment? = none,
  // The teams in which they've been picked three times while a teammate waited (turns.stet).
  out_of_turns_in: List<Text> = [],
  // The teams in which they're overloaded, if it's a Preference that's interrupting them.
  overloaded_in: List<Text> = [],
}

// Reasons save their candidates, so these two keep the names that they were first stored under.
pub Candidate is store.Row {
  out_of_turns_in as "ahead_in"
  overloaded_in as "far_ahead_in"
}

pub data Points is Json { hours: Int, thread: Int, topic: Int, load: Int }

pub fn Points.total(self) -> Int { @hours + @thread + @topic + @load }

// Suitability is worth 100 points at most, while load has no limit. That's what keeps an expert
// from getting every request.
pub fn Candidate.points(self, request: Request) -> Points {
  Points {
    hours: if @minutes_until_work == 0 { 50 } else { max(24 - @minutes_until_work / 60, 0) },
    thread: if @is_in_thread { 25 } else { 0 },
    topic: if @loses_topics(request) { 0 } else { @topic_points() },
    load: -points_per_request * @recent_requests,
  }
}

fn Candidate.topic_points(self) -> Int {
  min(5 * @topic_answers + if @knows_topic { 15 } else { 0 }, 25)
}

// Whether they have points for topics that don't count, as it's a teammate's turn.
pub fn Candidate.loses_topics(self, request: Request) -> Bool {
  @topic_points() > 0 and @out_of_turns_in.any(team => request.is_unplaced(team))
}

pub type Obstacle = asker | declined | silent | at_limit

// Returns why the candidate can't be picked, or none if they can.
pub fn Candidate.obstacle(self, request: Request) -> Obstacle? {
  if bar_on(@person, request) is some(bar) { return bar }
  if @other_requests >= @open_limit { :at_limit } else { none }
}

// Returns what rules a person out of this request, however much room they have.
pub fn bar_on(person: Str, request: Request) -> Obstacle? {
  if person == request.asker { return :asker }
  if request.was_declined_by(person) { return :declined }
  if request.was_ignored_by(person) { return :silent }
  none
}

// How many of the request's unplaced mentions the candidate would take.
pub fn Candidate.reach(self, request: Request) -> Size {
  @teams.count(team => request.is_unplaced(team))
}

fn Candidate.is_able(self, request: Request) -> Bool {
  @obstacle(request) is none and @reach(request) > 0
}

// The best that's found among those who could take any of a request's unplaced mentions.
pub data Rivals { soonest_start: Size, lightest_load: Size }

pub fn Rivals.new(request: Request, candidates: [Candidate]) -> Rivals {
  claim every other in candidates {
    if other.could_take(request) {
      result.soonest_start <= other.minutes_until_work
        and result.lightest_load <= other.recent_requests
    }
  }

  claim result.soonest_start == Size.largest() or any other in candidates {
    other.could_take(request) and other.minutes_until_work == result.soonest_start
  }

  claim result.lightest_load == Size.largest() or any other in candidates {
    other.could_take(request) and other.recent_requests == result.lightest_load
  }

  var rivals = Rivals { soonest_start: Size.largest(), lightest_load: Size.largest() }
  for candidate in candidates {
    if not candidate.is_able(request) { continue }
    rivals.soonest_start = min(rivals.soonest_start, candidate.minutes_until_work)
    rivals.lightest_load = min(rivals.lightest_load, candidate.recent_requests)
  }

  rivals
}

fn Candidate.is_overloaded_beside(self, other_load: Size) -> Bool {
  @recent_requests - max_load_gap > other_load
}

// Whether they could take it for several teams, but are compared as if they were in one.
pub fn Candidate.loses_teams(self, request: Request, rivals: Rivals) -> Bool {
  (@minutes_until_work > rivals.soonest_start or @is_overloaded_beside(rivals.lightest_load))
    and @reach(request) > 1
    and @obstacle(request) is none
}

// Returns the people whose other teams wouldn't count in the next choice.
pub fn those_losing_teams(request: Request, candidates: [Candidate]) -> Set<Text> {
  rivals = Rivals(request, candidates)
  losers = candidates.filter(candidate => candidate.loses_teams(request, rivals))
  Set.of(losers.map(candidate => candidate.person))
}

// How many teams count for someone in the first step of a choice.
pub fn teams_that_count(reach: Size, loses_teams: Bool) -> Size {
  if loses_teams { 1 } else { reach }
}

// Getting one mention by a Preference mustn't win someone another in a team where they're
// overloaded.
pub fn Candidate.counts_as_holder(self, request: Request) -> Bool {
  claim result
    == (request.is_held_by(@person)
      and every team in @overloaded_in { not request.is_unplaced(team) })

  request.is_held_by(@person) and not @overloaded_in.any(team => request.is_unplaced(team))
}

// The lowest rank wins. The first two parts keep down the number of people who are interrupted.
pub fn Candidate.rank(self, request: Request, rivals: Rivals) -> (Int, Bool, Int, Moment) {
  (
    -teams_that_count(@reach(request), @loses_teams(request, rivals)),
    not @counts_as_holder(request),
    -@points(request).total(),
    @last_picked else Moment.epoch(),
  )
}

pub spec fn Candidate.could_take(self, request: Request) -> Bool {
  @other_requests < @open_limit
    and @person != request.asker
    and not request.was_declined_by(@person)
    and not request.was_ignored_by(@person)
    and any team in @teams { request.is_unplaced(team) }
}

// The first of README.md's steps. Like the other spec functions here, it spells out its own
// numbers, so that a slip in the code can't change the claims too.
spec fn Candidate.teams_counted(self, request: Request, candidates: [Candidate]) -> Int {
  is_held_back = any other in candidates {
    other.could_take(request)
      and (other.minutes_until_work < @minutes_until_work
        or other.recent_requests + 10 < @recent_requests)
  }

  if is_held_back { 1 } else { @reach(request) }
}

spec fn Candidate.suits_as_well_as(self, other: Candidate, request: Request) -> Bool {
  @minutes_until_work <= other.minutes_until_work
    and (@is_in_thread or not other.is_in_thread)
    and @topic_score(request) >= other.topic_score(request)
}

spec fn Candidate.comes_before(self, other: Candidate, request: Request) -> Bool {
  if @counts_as_holder(request) != other.counts_as_holder(request) {
    return @counts_as_holder(request)
  }

  if @score(request) != other.score(request) { return @score(request) > other.score(request) }
  other.last_picked is some(theirs) and (@last_picked else Moment.epoch()) < theirs
}

// README.md's table of points.
spec fn Candidate.score(self, request: Request) -> Int {
  hours = if @minutes_until_work > 0 { 24 - min(@minutes_until_work / 60, 24) } else { 50 }
  hours + 25 * Int(@is_in_thread) + @topic_score(request) - 10 * @recent_requests
}

spec fn Candidate.topic_score(self, request: Request) -> Int {
  if (any team in @out_of_turns_in { request.is_unplaced(team) }) { return 0 }
  min(15 * Int(@knows_topic) + 5 * @topic_answers, 25)
}

// Returns who should take the next of the request's unplaced mentions.
pub fn choose(request: Request, candidates: [Candidate]) -> Candidate? {
  claim (result is not none) == any candidate in candidates { candidate.could_take(request) }
  claim if result is some(chosen) { candidates.has(chosen) and chosen.could_take(request) }

  // Nobody has more teams that count. Among those with as many, README.md's other three steps
  // decide.
  claim if result is some(chosen) {
    every other in candidates {
      if other.could_take(request) {
        other.teams_counted(request, candidates) < chosen.teams_counted(request, candidates)
          or (other.teams_counted(request, candidates) == chosen.teams_counted(request, candidates)
            and not other.comes_before(chosen, request))
      }
    }
  }

  // However many teams are mentioned, nobody is newly interrupted ahead of someone who has had over
  // ten fewer requests, or who starts sooner and has more points.
  claim if result is some(chosen) and not chosen.counts_as_holder(request) {
    every other in candidates {
      if other.could_take(request) {
        chosen.recent_requests <= other.recent_requests + 10
          and (chosen.minutes_until_work <= other.minutes_until_work
            or chosen.score(request) >= other.score(request))
      }
    }
  }

  // Unless it saves an interruption, nobody is picked ahead of someone who has had any fewer
  // requests and suits it just as well.
  claim if result is some(chosen) and not chosen.counts_as_holder(request) {
    every other in candidates {
      if other.could_take(request)
          and other.reach(request) >= chosen.reach(request)
          and other.suits_as_well_as(chosen, request) {
        chosen.recent_requests <= other.recent_requests
      }
    }
  }

  rivals = Rivals(request, candidates)
  candidates
    .filter(candidate => candidate.is_able(request))
    .min_by(candidate => candidate.rank(request, rivals))
}

// Whether they're overloaded beside someone who could take this team's mention.
fn Candidate.is_overloaded_in(self, team: Str, request: Request, candidates: [Candidate]) -> Bool {
  candidates.any(other => {
    @is_overloaded_beside(other.recent_requests)
      and other.teams.has(team)
      and other.obstacle(request) is none
  })
}

// A holder has declined these teams' mentions, and said who should have them.
pub data Suggestion { by: Text, to: Text, teams: List<Text> }

// Why some mentions may go to particular people, before the rest are placed by the usual choice.
pub type Preference =
  | going_back(closed: List<Mention>)  // the mentions as they were before a reopening
  | suggested(Suggestion)

// Returns the teams whose mentions the candidate gets by the preference.
pub fn Candidate.teams_preferred(
  self,
  preference: Preference,
  request: Request,
  candidates: [Candidate],
) -> List<Text> {
  match preference {
    :going_back(closed) => @teams_going_back(closed, request, candidates)
    :suggested(suggestion) => @teams_suggested(suggestion, request, candidates)
  }
}

// Returns the teams whose reopened mentions go back to the candidate.
fn Candidate.teams_going_back(
  self,
  closed: [Mention],
  request: Request,
  candidates: [Candidate],
) -> List<Text> {
  claim every team: Text {
    result.has(team)
      == (request.is_unplaced(team)
        and @could_take(request)
        and @teams.has(team)
        and (any mention in closed {
          mention.team == team and match mention.status {
            :answered(given) => given.person == @person
            :lapsed(lapse) => lapse.person == @person
            else => false
          }
        })
        and every other in candidates {
          if other.could_take(request) and other.teams.has(team) {
            @recent_requests <= other.recent_requests + 10
          }
        })
  }

  // Nothing goes back to someone who is full or has declined it.
  claim result.is_empty()
    or (@other_requests < @open_limit and not request.was_declined_by(@person))

  @teams.filter(team => {
    closed.any(mention => mention.team == team and mention.closed_with() == @person)
      and request.is_unplaced(team)
      and @obstacle(request) is none
      and not @is_overloaded_in(team, request, candidates)
  })
}

// Returns the teams whose mentions the candidate gets by the suggestion. It overrides points and
// hours, but nothing that rules someone out, and not the bound on how uneven loads may get.
fn Candidate.teams_suggested(
  self,
  suggestion: Suggestion,
  request: Request,
  candidates: [Candidate],
) -> List<Text> {
  claim every team: Text {
    result.has(team)
      == (@person == suggestion.to
        and suggestion.teams.has(team)
        and request.is_unplaced(team)
        and @could_take(request)
        and @teams.has(team)
        and (request.is_held_by(@person) or every other in candidates {
          if other.could_take(request) and other.teams.has(team) {
            @recent_requests <= other.recent_requests + 10
          }
        }))
  }

  // Naming someone gives them nothing if they're full, have declined it or let it run out.
  claim result.is_empty()
    or (@other_requests < @open_limit
      and not request.was_declined_by(@person)
      and not request.was_ignored_by(@person))

  if @person != suggestion.to or @obstacle(request) is not none { return [] }
  @teams.filter(team => {
    suggestion.teams.has(team)
      and request.is_unplaced(team)
      and (request.is_held_by(@person) or not @is_overloaded_in(team, request, candidates))
  })
}

// Returns the candidate's `overloaded_in`, which is empty unless the preference newly interrupts
// them.
pub fn Candidate.teams_overloaded(
  self,
  preference: Preference,
  request: Request,
  candidates: [Candidate],
) -> List<Text> {
  if request.is_held_by(@person) or @teams_preferred(preference, request, candidates).is_empty() {
    return []
  }

  @teams.filter(team => @is_overloaded_in(team, request, candidates))
}
