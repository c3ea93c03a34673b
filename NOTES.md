# Notes

## Open questions
- Is a block closed if its writer put the closing backticks at the end of its last line of code?
  CommonMark says no, and it would then hide nothing. For now it's read as inline code, and hides
  its names, unless its paragraph ends before that.
- Should `@ann.b/@compiler` and `@josé/@compiler` ask compiler? People may have such names. For now
  they don't, since an `@name` has only ASCII letters, digits, `-` and `_`.

## Rules that must always hold
1. Each unanswered team mention has exactly one current holder, or is shown as unplaced.
2. A holder's waiting time counts only their working hours.
3. Nobody is picked beyond their open-request limit.
4. Nobody is picked again for a request that they declined.
5. No mention stays unplaced while a member of its team could take it.
6. Nobody is newly interrupted ahead of someone who could take the same mention and has had over ten
   fewer requests in 14 days, however many teams are mentioned.
7. Every choice has a recorded reason, which only the team's leads and the admin can read.
8. A team's history grows only when a request changes.
9. However quiet a team is, topic experience never wins someone a fourth request while a teammate
   who could take it as soon has had none.
10. Nobody makes more than 200 requests in any 24 hours, counting each reopening as one.
11. No reply lists who declined or stayed silent, except to that team's leads and the admin.
12. Nobody is recorded as silent for time that a mention spent waiting for its asker.
13. Unless its asker posts again, nobody keeps a mention beyond three waits and then 168 hours.
14. Reopening obeys every rule about limits, declines and fair shares.
15. A decline that names nobody is placed by the usual rules alone.
16. A refused decline saves nothing, and its caller still holds what they held.
17. A team's leads can tell which picks were suggested, and by whom.
18. A mention that Markdown shows outside code is never lost because of code elsewhere in the post.
19. A decline whose body can't be understood changes nothing.
20. A reason's sentence never contradicts its own list.

## Other rules
- One server is one project's open forum: anyone who can reach it may sign up, read every thread and
  mention any team.
- Everyone sees who holds a request, so someone who keeps watching can count a team's picks and
  guess who declined.
- Lowering a limit takes nothing away. The person keeps what they hold, and isn't picked until
  they're under the new limit.
- For now, a lead can't move a request that's held. They can remove its holder from the team, or have
  someone else answer.
- For now, once a whole team has declined or stayed silent, the mention is shown as unplaced. Those
  who were silent aren't asked again until the asker or a lead retries it.
- An ordinary post by a holder closes nothing, and doesn't stop the wait.
- A holder's answer closes the mentions that they hold. Anyone else's closes those of all their
  teams, even if they'd declined. An asker can't answer their own request.
- A decline is for the whole post, whichever of its mentions the person held. A later post is a new
  request, even in the same thread. So a team's reasons show its leads that a member declined or
  stayed silent, even if that member held the post for another team.
- A retry forgets who was silent for the whole post, even in teams that the caller doesn't lead. If
  nobody has been silent since the last one, it succeeds and records nothing.
- Mentions of one post that someone holds together count once toward their limit and load, and once
  in each team's shares. Being picked for it again after it has left their inbox counts again.
  Someone who is picked for several at once gets the shortest of those teams' waits. But mentions
  that go back on a reopening share a wait only with each other, and one that the same person then
  gets by the usual rules has its own.
- A pick counts as load however it ends. Leads are picked like other members.
- Toward the three picks that cost someone their topic points, every pick for the team counts,
  however old it is and however it ended, even if they already held the post or have since left and
  rejoined. A change of role isn't joining. Picks from before this rule's release don't count.
- After a decline or silence, the request moves on first, and then its last holder's place is
  refilled. Those picks count as turns in that order, which is the one that the history shows.
- A complete tie goes to a member of the team that's mentioned first, and then by account id.
- The time until someone starts work is rounded up to a minute before its whole hours are counted.
- An `open_limit` of 0 is how to be away.
- Changing your hours keeps the working time that each wait had left. Changing a team's wait
  applies only to later picks, acceptances and replies.
- Waits go on while the server is down, but the next holder's starts only when they're picked. So do
  a question's 168 hours, and the 14 days for reopening count from when those ended.
- Once a mention's time is up, it's too late to accept it, ask back or reply, even in the moment
  before it's shown as moved on or lapsed.
- Accepting, asking back and replying each affect only the mentions that they can. One that's already
  accepted gains no more time, and one that already waits keeps its question and its `lapses`. The
  wait is the shortest among those of the holder's mentions in that request that are affected.
- A held mention shows `accepted: false` until it's accepted, and stays accepted while it waits for
  the asker. A reply doesn't change its `since`.
- Accepting or asking back on a closed request gets `not_holder`, and not `closed`.
- A holder's question asks any teams that it mentions, as an answer does.
- In history, `replied` and `reopened` name the asker, and `lapsed` names the holder.
- Reopening with an empty `teams` list reopens nothing, so it gets `not_reopenable`.
- Whether a mention goes back is decided for each by itself, from the loads before the reopening.
  The rest are placed by those loads too, and before any new request that the same post makes.
- Someone who is newly interrupted by getting a mention back counts as a holder for the rest, unless
  a teammate who could take one of those has had over ten fewer requests. Then they're compared as if
  they didn't hold the request, so that mention goes to someone else.
- A mention that can't go back at once is like any other from then on, and has an ordinary reason.
- A decline that names a teammate who can't be picked succeeds, and is placed as usual, with an
  ordinary reason. The caller isn't told why, since that could give away who declined or stayed silent.
- Whether a suggested teammate is too far ahead is decided for each mention by itself, and getting
  one doesn't win them another that they're too far ahead for. Someone who already held the request
  isn't newly interrupted, so their load doesn't stand in the way.
- A decline's body gets 400 if its `to` is null, or if it's only white space. Someone who doesn't hold
  the request is refused before that.
- Only a pick's reason says who suggested it, so the person who is picked isn't told. A closed
  account's name is left out of it.
- Shifts follow the local clock and can't overlap. One ends on the next day unless `to` is after `from`.
- A mention ignores case. It doesn't count in a `>` quote, in code or straight after a letter, a
  digit, `-` or `/`. Underscores before the `@` are passed over, and what's before them decides. A
  `/` hides nothing if it's straight after another `@name` that would count if it were a team's, even
  one that no team could have, such as `@ann_b`. A name is plain text if it isn't a team's, or if `/`
  and a letter or digit follow it at once, as in `@types/node`. Letters are those of any alphabet
  that has capitals, so a mention needs no spaces in Chinese or Japanese.
- Fenced blocks and inline code begin and end where CommonMark puts them, with these exceptions:
  - A fence or backtick that's never closed hides nothing, even if the block ends with its list item.
    The lines after such a fence are ordinary text, which may have code and quotes of its own. Its own
    backticks pair only with as many at the end of a line of text, in the same paragraph.
  - Code that's only indented is ordinary text too.
  - A quote is only the lines that start with `>`, after any indentation and list markers. In a line
    that runs on from one, a name is hidden only if it's in code both with the quote and without it.
  - HTML and links get no special reading.
- Team and topic names are up to 40 lower-case letters, digits and hyphens. A person's name in a path
  has to match exactly.
- Posts can't be edited or deleted, and nor can threads. Teams can't be renamed or deleted.
- Closing an account hands on what it held and withdraws what it asked, moments later. Its posts and
  history stay, without a name, and anyone may then take the name. The admin may close theirs too,
  and it then takes a restart with a new `ADMIN_NAME` to get another.
- Shares are among a team's current members. A reason lists the best 20, and counts all who were
  ruled out. So in a larger team, someone who was held back may have no line.
- A line says that someone was held back only if they lost topic points or a second team. If that
  split a post's mentions, each of their teams' reasons says so, even the one that was placed last.
- The daily limit counts a post once, however many teams it mentions, and stops counting it when it's
  exactly 24 hours old. It applies to the admin too, and is for each account. A reopening that asks
  other teams too counts twice, and is refused whole unless there's room for both.
- Sizes: 200 members in a team, 10 teams and 40,000 bytes in a post, 500 bytes in a title, 20 topics,
  28 shifts, an `open_limit` of 20 and a wait of 10,080 minutes. Each person may be waiting on 100
  requests, and may store 100 MB of posts. A post's 10 teams include those that it resumes or reopens
  by name.
