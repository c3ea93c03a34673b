# Notes

## Rules that must always hold
These hold however someone is picked: by the usual steps, on a reopening or by a suggestion.

1. Each unanswered team mention has exactly one current holder, or is shown as unplaced.
2. A holder's waiting time counts only their working hours, and none of the time that the mention
   spent waiting for its asker.
3. Nobody is picked beyond their open-request limit.
4. Nobody is picked again for a request that they declined.
5. No mention stays unplaced while a member of its team could take it.
6. Nobody is newly interrupted ahead of someone who could take the same mention and has had over ten
   fewer requests in 14 days, however many teams are mentioned.
7. However quiet a team is, topic experience never wins someone a fourth request while a teammate
   who could take it as soon has had none.
8. Every choice has a recorded reason. It says who suggested the pick, if anyone did, and its sentence
   never contradicts its own list.
9. Only a team's leads and the admin can read its reasons, or get a reply that lists who declined or
   stayed silent.
10. A team's history grows only when a request changes.
11. Nobody makes more than 200 requests in any 24 hours, counting each reopening as one.
12. Unless its asker posts again, nobody keeps a mention beyond three waits and then 168 hours.
13. A decline that's refused, or whose body can't be understood, saves nothing. Its caller still
    holds what they held.
14. A mention that Markdown shows outside code is never lost because of code elsewhere in the post.

## Other rules

### Reading a post
- A mention ignores case. It doesn't count straight after a letter, a digit, `-` or `/`. Underscores
  before the `@` are passed over, and what's before them decides. A `/` hides nothing if it's straight
  after another `@name` that would count if it were a team's, even one that no team could have, such
  as `@ann_b`.
- A name is plain text if it isn't a team's, or if `/` and a letter or digit follow it at once.
- The letters around a name are those of any alphabet that has capitals, so a mention needs no spaces
  in Chinese or Japanese.
- A fence that's ended only by its list item is never closed. The lines after a fence that's never
  closed are ordinary text, which may have code and quotes of its own.
- Backticks at the end of a block's last line don't close the block, but are read as inline code. So
  they hide its names, unless its paragraph ends before them, as it does at a blank line. The
  backticks of such a fence at the left margin pair only with as many at the end of a line of text.
  If it's indented or in a list, they pair with the next run of as many, anywhere in the paragraph.
- A quote is only the lines that start with `>`, after any indentation and list markers. In a line
  that runs on from one, a name is hidden only if it's in code both with the quote and without it.
- HTML and links get no special reading.

### Picking
- Leads are picked like other members, and a pick counts as load however it ends.
- An `open_limit` of 0 is how to be away. Lowering a limit takes nothing away: the person keeps what
  they hold, and isn't picked until they're under the new limit.
- Mentions of one post that someone holds together count once toward their limit and load, and once
  in each team's shares. Being picked for it again after it has left their inbox counts again.
- Toward the three picks that cost someone their topic points, every pick for the team counts,
  however old it is and however it ended, even if they already held the post or have since left and
  rejoined. A change of role isn't joining. Picks from before this rule's release don't count.
- After a decline or silence, the request moves on first, and then its last holder's place is
  refilled. Those picks count as turns in that order, which is the one that the history shows.
- A complete tie goes to a member of the team that's mentioned first, and then by account id.
- The time until someone starts work is rounded up to a minute before its whole hours are counted.

### Waits
- Shifts follow the local clock and can't overlap. One ends on the next day unless `to` is after `from`.
- Someone who is picked for several mentions at once gets the shortest of those teams' waits. But
  mentions that go back on a reopening share a wait only with each other, and one that the same
  person then gets by the usual steps has its own.
- Changing your hours keeps the working time that each wait had left. Changing a team's wait
  applies only to later picks, acceptances and replies.
- If a wait ends while the server is down, the next holder's starts only when they're picked. A
  question's 168 hours run while it's down too, and the 14 days for reopening count from their end.
- Once a mention's time is up, it's too late to accept it, ask back or reply, even in the moment
  before it's shown as moved on or lapsed.

### Acting on a request
- An ordinary post by a holder closes nothing, and doesn't stop the wait.
- A holder's answer closes the mentions that they hold. Anyone else's closes those of all their
  teams, even if they'd declined.
- An answer or a question asks any teams that it mentions.
- A decline is for the whole post, whichever of its mentions the person held. A later post is a new
  request, even in the same thread.
- A decline gets 400 if its `to` is null, or if its body is only white space. Someone who doesn't hold
  the request is refused before that.
- A retry forgets who was silent for the whole post, even in teams that the caller doesn't lead. If
  nobody has been silent since the last one, it succeeds and records nothing.
- Accepting, asking back and replying each affect only the mentions that they can. The wait is the
  shortest among those of the holder's mentions in that request that are affected.
- A held mention shows `accepted: false` until it's accepted, and stays accepted while it waits for
  the asker. A reply doesn't change its `since`.
- Accepting or asking back on a closed request gets `not_holder`, and not `closed`.

### Reopening and suggesting
- Reopening with an empty `teams` list reopens nothing, so it gets `not_reopenable`.
- Whether a mention goes back, or to a suggested teammate, is decided for each by itself, from the
  loads before that change. The rest are placed by those loads too, and before any new request that
  the same post makes.
- A mention that can't go back or to the suggested teammate at once is like any other from then on,
  and has an ordinary reason.
- Someone who is newly interrupted in either way counts as a holder for the rest, unless a teammate
  who could take one of those has had over ten fewer requests. Then they're compared as if they didn't
  hold the request, so that mention goes to someone else.

### What people see
- Everyone sees who holds a request, so someone who keeps watching can count a team's picks and
  guess who declined.
- A team's reasons show its leads that a member declined or stayed silent, even if that member held
  the post for another team.
- Only a pick's reason says who suggested it, so the person who is picked isn't told. A closed
  account's name is left out of it.
- In history, `replied` and `reopened` name the asker, and `lapsed` names the holder.
- Shares are among a team's current members. A reason lists the best 20, and counts all who were
  ruled out. So in a larger team, someone who was held back may have no line.
- A line says that someone was held back only if they lost topic points or a second team. If that
  split a post's mentions, each of their teams' reasons says so, even the one that was placed last.

### Names, accounts and sizes
- Team and topic names are up to 40 lower-case letters, digits and hyphens. A person's name in a path
  has to match exactly.
- Posts can't be edited or deleted, and nor can threads. Teams can't be renamed or deleted.
- Closing an account hands on what it held and withdraws what it asked, moments later. Its posts and
  history stay, without a name, and anyone may then take the name. The admin may close theirs too,
  and it then takes a restart with a new `ADMIN_NAME` to get another.
- The daily limit counts a post once, however many teams it mentions, and stops counting it when it's
  exactly 24 hours old. It applies to the admin too, and is for each account. A reopening that asks
  other teams too counts twice, and is refused whole unless there's room for both.
- Sizes: 200 members in a team, 10 teams and 40,000 bytes in a post, 500 bytes in a title, 20 topics,
  28 shifts, an `open_limit` of 20 and a wait of 10,080 minutes. Each person may be waiting on 100
  requests, and may store 100 MB of posts. A post's 10 teams include those that it resumes or reopens
  by name.
