# Reviews

Everything in the two reviews of 2027-01-08 has since been fixed, made a rule in NOTES.md or listed
under Limits in README.md.

## 2027-01-08, at 94f0473

### What was tried
All of it was on the built server, over HTTP.
- About 50 odd posts, with the doubtful ones compared with a Markdown renderer. Odd names, page
  cursors and decline bodies, a repeated decline, and a name taken again as its account closes.
- 4,000 random calls from six callers at once, then a kill, a restart and three minutes of silence.
  Inboxes, shares, reasons and unplaced mentions stayed consistent.
- Ten teams of 200, with 1,991 different members and the largest profiles. No timed call took over
  0.15 s.
- Due times over clock changes in seven zones, against a separate calculation.
- Data from two older builds, which opens unchanged. A second server on the same data is refused.
- A data file cut short. The store either refuses it, or logs a torn end and starts from what's left.

Lapsing after 168 hours and the 14-day windows were only read, not run.

### Bugs, worst first
In each, everyone is at work, and ann asks and is in no team.

**1. Indented tildes in pasted code hide a mention, so nobody is asked.** Compilers underline errors
in this way. With a team named compiler, ann posts:

```text
I get this:

    let a: number = name;
                    ~~~~

@compiler why? It's the same here:

    let b: number = name;
                    ~~~~
```

- Right: compiler is asked. In Markdown those tildes are indented code and not fences, and NOTES.md
  says that code that's only indented is read as ordinary text.
- Seen: 201 with `"request": null`. The mention is neither held nor shown as unplaced (rule 1).

Such a line also ends a real block early. With a team named media too, this should ask only
compiler, and it asks both:

```text
~~~
let a = foo;
        ~~~
@media print {}
~~~
@compiler why?
```

**2. Backticks don't always pair up as in Markdown,** which NOTES.md says that they do. A backtick
after a backslash opens no code, and code can't run on from a heading into the next line.

```text
Why is \` an error, @compiler? It breaks `foo`.
```
```text
# Stray ` in a template
@compiler why does `foo` fail?
```

- Right: each of those two posts asks compiler.
- Seen: each gets 201 with `"request": null`.

```text
Is \` allowed in `@media print`?
```

- Right: nobody is asked, since `@media` is in code.
- Seen: a member of media is interrupted.

**3. A reason can say "Had the most points" of someone who didn't.** bo, cy and di are in compiler,
cy and di are in layout too, and only bo lists wasm. ann asks `@compiler @layout` on wasm, twice. cy
and then di get it, which is right. Read compiler's history.

- Right: the reasons say that belonging to both teams put them ahead of bo, or at least that the
  points are only compared among those in both. SPEC.md promises leads the reason for every choice.
- Seen: the second says "Had the most points: 50, against 40.", while its own `considered` has bo on
  65, not ruled out or held back. The first says "Tied on 50 points, and came first in a fixed
  order.", also with bo on 65. Neither sentence mentions teams, which is why bo was passed over.

### For the owner to decide
NOTES.md allows the first five. Each was tried, and could hurt a user.
- **A mistyped suggestion is a plain decline, which can't be undone.** `{"to":"di",}`, `{"To":"di"}`,
  `{"to":"di","to":"cy"}` and the form `to=di` each got 200, and cy was picked on points. `/join`
  takes a form, so that one is an easy slip. Should a body that tries to name someone get 400?
- **Naming a teammate who can't be picked gets 200, and interrupts someone else.** Nothing tells the
  caller why, and the history doesn't show that anyone was named. This is the open question in NOTES.md.
- **A holder can keep a request for years.** One who changed their hours to a minute a week moved a
  240-minute wait to August 2031, with a teammate free. No rule is broken, since waits are working
  time. But nobody is alerted, and a lead can't move it without removing them from the team.
- **An outage counts as the holder's silence.** With the server down for the whole of a wait, the
  only member was recorded as `silent`, and the mention stayed unplaced until its asker retried it.
- **Some natural ways to write a mention ask nobody.** `@compiler/@layout` asks only compiler, and
  `_@compiler_`, in italics, asks no team.
- **Some other names ask a team.** `@_compiler`, `@compiler.bsky.social` and
  `@compiler@mastodon.social` each ask compiler. NOTES.md doesn't say whether they should.

## 2027-01-08, at 203c4dc

The code is the same as in the review above, so its findings stand. This one looked elsewhere.

### What was tried
All of it was on the built server, over HTTP, with the server's clock shifted from outside.
- 24 random histories of 900 steps, up to five months long and with restarts, against a separate
  model of README.md and NOTES.md. Holders, due times, inbox pages and shares all agreed. That model
  gives a reopened mention its own wait, as the program does, so bug 2 was found by hand.
- The edges of the 168-hour lapse, the 14 days for reopening and the daily limit's `Retry-After`.
  A due time 580 years away, the clock set back an hour, and a 200-way tie.
- Idempotency keys over a restart and between callers, the limits of 100 requests and 100 MB, odd
  zones and shifts, 191 accounts closed around two kills, and README.md's example.
- A disk that refuses writes, and a data folder that's a link or is replaced while in use. Nothing
  that had been acknowledged was lost.
- About 50 more odd posts. "Right" below is by CommonMark's rules, which I applied by hand.

### Bugs, worst first
In each, everyone is at work, and ann asks and is in no team.

**1. Fences of backticks in and around lists are paired wrongly, so a mention asks nobody.** These
are new inputs, akin to the first two bugs above. Each line below is a post's `text`, as JSON.

````text
"1.\t```\n\tmake\n\t```\n\n@compiler why do I get this?\n\n```\nerror\n```"
"- ```\n  make\n- @compiler why do I get this?\n\n```\nerror\n```"
"```md\n1. Add:\n    ```css\n    a {}\n    ```\n```\n@compiler why do I get this?\n```\nerror\n```"
````

- Right: each asks compiler, since NOTES.md says that backticks pair up as in Markdown. A tab may
  follow a list's marker, a block that isn't closed ends with its list item, and a fence that's
  indented four spaces further than its block closes nothing.
- Seen: each gets 201 with `"request": null`, so the mention is neither held nor unplaced (rule 1).
  The first works if it's written with spaces.

It goes the other way too. This should ask nobody, and it interrupts a member of media:

````text
"1.\t```css\n\ta {}\n\n\t@media print {}\n\t```"
````

**2. A reopening can give someone two mentions at once, with different waits.** This one is small.
bo is in compiler, whose wait is 240, and ed is in layout, whose wait is 30. ann asks
`@compiler @layout`, and each answers. bo then joins layout, and ed sets his limit to 0. At 10:00 ann
reopens it, and that one call gives bo both mentions.

- Right: both are due at 10:30. NOTES.md says that someone who is picked for several at once gets the
  shortest of those teams' waits, and a new post to the same teams does give bo that.
- Seen: layout is due at 10:30, and compiler at 14:00. At 10:30 bo is recorded as silent, and keeps
  compiler. If each is meant to have its own wait, NOTES.md should say so.

### For the owner to decide
Each was tried, and could hurt a user.
- **One admin can't remove another, and nobody can change a password.** After a restart with a new
  `ADMIN_NAME`, that admin's `DELETE /people/root` gets 403 `outranked`, and root keeps every right.
  A restart with a new `ADMIN_PASSWORD` leaves the old one working, and the new one gets 401. So an
  admin who leaves the project stays one until someone with their password calls `DELETE /me`.
- **A lead can find out whether an outsider declined for another team.** bo is only in compiler, and
  declines `@compiler @media`. cy leads only media, and is refused compiler's history. She adds bo to
  media, which needs no consent, and declines too. Her team's next reason lists bo as `declined`.
  NOTES.md allows that of a member, but a lead can make anyone a member, which weakens rule 11.
- **A holder can be recorded as silent while they're waiting for the asker.** bo holds compiler and
  has asked back. ed declines the post's layout mention, and it goes to bo with a running wait,
  though his question has had no reply. When that ends he's silent for the whole post. He later
  answers, and ann's reopening doesn't go back to him. With nobody else in compiler, it's unplaced.
- **A mention in a thread's title asks nobody.** The title `@compiler why is it slow?` with the text
  `See the title.` gets 201 and no request.
- **More text that isn't meant as a mention interrupts a team.** Each of these asks media:
  `<!-- Mention @media if it is CSS -->`, `<code>@media print</code>`, the same in `<pre>`, `\@media`,
  `https://example.com/search?q=@media`, and a `>` quote that wraps onto a line with no `>`.
- **`/healthz` says `ok` while nothing can be saved.** With the data folder replaced, each new thread
  got 503 and the health check still got 200, so a monitor wouldn't notice.
