import ./choosing { member, Suggestion }
import ./requests { Answer, Hold, Mention }

// Ann asks three teams, and Di holds the last mention.
fn reason_among(candidates: [Candidate]) -> Reason {
  var request = Request("thread", "ann", ["compiler", "layout", "net"])
  request.assign(["net"], Hold { person: "di", since: Moment.epoch(), due: Moment.epoch() })
  Reason(request, candidates, "compiler", :usual(Set()))
}

// A person's name is their id, and Ed has closed his account.
fn Reason.text(self) -> Text {
  @summary(id => if id == "ed" { none } else { id })
}

fn against_bo(rival: Candidate) -> Text { reason_among([member("bo"), rival]).text() }

test "a summary names what decided the choice" {
  cy = member("cy")
  expect against_bo(member("ann")) == "The only member who could take it."
  expect against_bo(Candidate { ..cy, teams: ["compiler", "layout"] }).starts_with("Belongs to 2")
  expect against_bo(member("di")) == "Already held it for another team."
  expect against_bo(Candidate { ..cy, is_in_thread: true }).ends_with("75, against 50.")
  expect against_bo(Candidate { ..cy, last_picked: Moment.epoch() + 1s }).contains("longest")
  expect against_bo(cy).contains("fixed order")
  expect reason_among([]).text() == "The team has no members."
}

test "a summary gives each step that put the chosen person ahead of someone" {
  in_both = ["cy", "di"].map(name => Candidate { ..member(name), teams: ["compiler", "layout"] })
  expect reason_among(in_both + [member("bo")]).text()
    == "Belongs to 2 of the teams that needed someone. Already held it for another team."
}

test "a summary doesn't credit teams that didn't count" {
  bo = Candidate { ..member("bo"), minutes_until_work: 60 }
  cy = Candidate {
    ..member("cy"),
    teams: ["compiler", "layout"],
    minutes_until_work: 120,
    is_in_thread: true,
    knows_topic: true,
    out_of_turns_in: ["layout"],
  }

  reason = reason_among([bo, cy])
  expect reason.text() == "Had the most points: 47, against 23."
  expect reason.standings[0].held_back() is some(note)
    and note.contains("for topics")
    and note.contains("other teams")
  expect reason.standings[1].held_back() is none
}

// There are few of each, so that people are often level.
type TeamCount = Int where 1 <= it <= 3

table Load | requests: Size {
  idle     | 0
  light    | 1
  heavy    | 11
}

data Entrant {
  teams: TeamCount,
  load: Load,
  is_holder: Bool,
  is_expert: Bool,
  is_off_work: Bool,
  is_full: Bool,
  was_picked: Bool,
}

type Entrants = List<Entrant> where it.size <= 6

// Returns the first team's reason for the usual choice, or none if nobody could take it.
fn reason_for(entrants: [Entrant]) -> Reason? {
  teams: List<Text> = ["compiler", "layout", "net"]
  var request = Request("thread", "ann", teams + List.filled_by(entrants.size, at => "held-{at}"))
  var candidates = List<Candidate>()
  for at, entrant in entrants {
    hold = Hold { person: "{at}", since: Moment.epoch(), due: Moment.epoch() }
    if entrant.is_holder { request.assign(["held-{at}"], hold) }
    candidates.push(Candidate {
      ..member("{at}"),
      teams: teams[..entrant.teams],
      recent_requests: entrant.load.requests,
      is_in_thread: entrant.is_expert,
      knows_topic: entrant.is_expert,
      minutes_until_work: Int(entrant.is_off_work),
      other_requests: 3 * Int(entrant.is_full),
      last_picked: if entrant.was_picked { Moment.epoch() + 1s } else { none },
    })
  }

  chosen = try choosing.choose(request, candidates)
  reason = Reason(request, candidates, "compiler", :usual(Set()))
  expect reason.standings[0].candidate == chosen
  reason
}

test "a summary agrees with its own list" (entrants: Entrants) {
  reason = reason_for(entrants) else return
  text = reason.text().lower_ascii()
  chosen = reason.standings[0]

  // Each thing that the summary says accounts for some of these, and none may be left over.
  var others = reason.standings[1..].filter(other => other.obstacle is none)
  expect text.contains("only member") == others.is_empty()

  could_take = others.size
  others.retain(
    other => other.reach >= chosen.reach and not other.lost_teams
      or chosen.reach == 1
      or chosen.lost_teams
  )
  expect text.contains("belongs to {chosen.reach} of") == (others.size < could_take)

  level_on_teams = others.size
  others.retain(other => other.was_holder or not chosen.was_holder)
  expect text.contains("already held it") == (others.size < level_on_teams)
  expect text.contains("as many teams") == (others.size > 0 and level_on_teams < could_take)
  expect text.contains("who held it") == (0 < others.size < level_on_teams)
  expect text.contains("among those") == (0 < others.size < could_take)

  expect text.contains("points") == not others.is_empty()
  (points, best) =
    (chosen.points.total(), others.map(other => other.points.total()).max() else return)
  expect points >= best
  expect text.contains("most points: {points}, against {best}.") == (points > best)
  expect text.contains("tied on {points} points") == (points == best)

  others.retain(other => other.points.total() == points)
  is_complete_tie = others.any(other => other.candidate.last_picked == chosen.candidate.last_picked)
  expect text.contains("fixed order") == is_complete_tie
  expect text.contains("gone longest") == (points == best and not is_complete_tie)
}

test "someone whose mention goes back is listed first, however many suit it better" {
  better = List.filled_by(30, number => member("{number}"))
  bo = Candidate { ..member("bo"), minutes_until_work: 600 }
  was = Mention { team: "compiler", status: :answered(Answer { person: "bo", post: "1" }) }
  request = Request("thread", "ann", ["compiler"])
  reason = Reason(request, better + [bo], "compiler", :preferred(:going_back([was])))
  expect reason.standings[0].candidate == bo and reason.text().contains("had answered it")
}

test "someone who was suggested is listed first, and the summary says by whom" {
  (by, shown) = each(("cy", "cy"), ("ed", "[closed account]"))
  better = List.filled_by(30, number => member("{number}"))
  bo = Candidate { ..member("bo"), minutes_until_work: 600 }
  suggestion = Suggestion { by, to: "bo", teams: ["compiler"] }
  request = Request("thread", "ann", ["compiler"])
  reason = Reason(request, better + [bo], "compiler", :preferred(:suggested(suggestion)))
  expect reason.standings[0].candidate == bo
  expect reason.text() == "{shown} suggested bo when declining it."
}

test "a large team is counted in full, though only some are listed" {
  full = List.filled_by(30, number => Candidate { ..member("{number}"), other_requests: 3 })
  reason = reason_among(full + [member("ann")])
  expect reason.text() == "Nobody could take it: 1 asked it, 30 at their limit."
  expect reason.standings.size == 20
  expect reason_among(full + [member("bo")]).standings[0].candidate.person == "bo"
}
