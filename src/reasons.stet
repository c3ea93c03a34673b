// The reason for a choice, as it's saved for one team's leads.
import ./choosing { Candidate, Obstacle, Points, Preference, Rivals }
import ./requests { Request }

const max_standings = 20

// The points are saved, so that old choices still make sense if the weights change.
pub data Standing {
  candidate: Candidate,
  reach: Size,
  was_holder: Bool,
  points: Points,
  obstacle: Obstacle?,
  lost_topics: Bool = false,
  lost_teams: Bool = false,
}

pub type Ending = answered | lapsed

pub data Reason {
  standings: List<Standing>,         // best first, and then those who were ruled out
  ruled_out: List<(Obstacle, Int)>,  // counts the whole team, even past `max_standings`
  went_back: Ending? = none,         // how a reopened mention had ended, if it went back
  suggested_by: Text? = none,        // the holder who named the chosen person as they declined
}

// How the chosen person was found. `lost_earlier` is those whose teams didn't count when the
// request's other mentions were placed just now. They may have only this team left, but its leads
// should still see why they didn't take them all.
pub type PickKind = usual(lost_earlier: Set<Text>) | preferred(Preference)

// Call this before the request is given to the chosen person.
pub fn Reason.new(request: Request, candidates: [Candidate], team: Str, kind: PickKind) -> Reason {
  match kind {
    :usual(lost_earlier) => compare(request, candidates, team, none, lost_earlier)
    :preferred(:going_back(closed)) => {
      was = closed.first_where(mention => mention.team == team) else panic("it wasn't reopened")
      went_back: Ending = if was.status is :lapsed(_) { :lapsed } else { :answered }
      Reason { ..compare(request, candidates, team, was.closed_with(), Set()), went_back }
    }
    :preferred(:suggested(suggestion)) => Reason {
      ..compare(request, candidates, team, suggestion.to, Set()),
      suggested_by: suggestion.by,
    }
  }
}

// Lists a team's members in the order of the usual choice, apart from anyone who is `put_first`.
fn compare(
  request: Request,
  candidates: [Candidate],
  team: Str,
  put_first: Str?,
  lost_earlier: Set<Text>,
) -> Reason {
  rivals = Rivals(request, candidates)
  var members = candidates.filter(candidate => candidate.teams.has(team))
  members.sort_by(member => {
    (put_first != member.person, member.obstacle(request) is not none, member.rank(request, rivals))
  })

  standings = members.first_items(max_standings).map(member => Standing {
    candidate: member,
    reach: member.reach(request),
    was_holder: member.counts_as_holder(request),
    points: member.points(request),
    obstacle: member.obstacle(request),
    lost_topics: member.loses_topics(request),
    lost_teams: member.loses_teams(request, rivals)
      or (member.reach(request) == 1 and lost_earlier.has(member.person)),
  })

  obstacles = members.filter_map(member => member.obstacle(request))
  counts = Obstacle.all.map(kind => (kind, obstacles.count(obstacle => obstacle == kind)))
  Reason { standings, ruled_out: counts.filter(((_, count)) => count > 0) }
}

// Says which rules about sharing held this person back, if any did. It names nobody, since the
// teammate may be in a team that the reader doesn't lead.
pub fn Standing.held_back(self) -> Text? {
  var notes = List<Text>()
  if @lost_topics {
    notes.push(
      "No points for topics: picked three times while a teammate who could take it as "
        + "soon had none."
    )
  }

  if @lost_teams {
    notes.push(
      "Their other teams didn't count: someone who could take one of its mentions starts "
        + "work sooner, or has had over ten fewer requests."
    )
  }

  if notes.is_empty() { none } else { notes.join(" ") }
}

fn Standing.teams_counted(self) -> Size { choosing.teams_that_count(@reach, @lost_teams) }

// Says what set the chosen person apart from the others, or why nobody was chosen. Names
// aren't saved, since they go when an account is closed.
pub fn Reason.summary(self, name_of: pure fn(Str) -> Text?) -> Text {
  if @suggested_by is some(decliner) {
    names =
      [decliner, @standings[0].candidate.person].map(id => name_of(id) else "[closed account]")
    return "{names[0]} suggested {names[1]} when declining it."
  }

  if @went_back is some(ending) { return why_it_went_back(ending) }
  able = @standings.filter(standing => standing.obstacle is none)
  match able {
    [] if @ruled_out.is_empty() => "The team has no members."
    [] => {
      counts = @ruled_out.map(((obstacle, count)) => "{count} {phrase_for(obstacle)}")
      "Nobody could take it: {counts.join(", ")}."
    }
    [_] => "The only member who could take it."
    [chosen, ..] => advantages_of(chosen, able[1..])
  }
}

// Follows the steps of a choice, each of which compares only those who were level after the last.
fn advantages_of(chosen: Standing, others: [Standing]) -> Text {
  var sentences = List<Text>(), level_on = List<Text>()
  in_as_many = others.filter(other => other.teams_counted() == chosen.teams_counted())
  if in_as_many.size < others.size {
    sentences.push("Belongs to {chosen.reach} of the teams that needed someone.")
    level_on.push("with as many teams that counted")
  }

  level = in_as_many.filter(other => other.was_holder == chosen.was_holder)
  if level.size < in_as_many.size {
    sentences.push("Already held it for another team.")
    level_on.push("who held it")
  }

  if level.first() is some(next) {
    outcome = on_points(chosen, next)
    if level_on.is_empty() { return "{outcome[..1].upper_ascii()}{outcome[1..]}." }
    sentences.push("Among those {level_on.join(" and ")}, {outcome}.")
  }

  sentences.join(" ")
}

fn on_points(chosen: Standing, next: Standing) -> Text {
  (points, next_points) = (chosen.points.total(), next.points.total())
  if points > next_points {
    return "had the most points: {points}, against {next_points}"
  }

  if chosen.candidate.last_picked == next.candidate.last_picked {
    return "tied on {points} points, and came first in a fixed order"
  }

  "tied on {points} points, and had gone longest without a request"
}

table phrase_for(obstacle: Obstacle) -> Str {
  :asker    => "asked it"
  :declined => "declined"
  :silent   => "stayed silent"
  :at_limit => "at their limit"
}

table why_it_went_back(ending: Ending) -> Str {
  :answered => "It was reopened, and went back to the person who had answered it."
  :lapsed   => "It was reopened, and went back to the person who held it when it lapsed."
}
