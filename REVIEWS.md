# Reviews

## 2027-01-08, at 94f0473

### What was tried
All of it was on the built server, over HTTP.
- About 50 odd posts, with the doubtful ones compared with a Markdown renderer. Odd names, page
  cursors and decline bodies, a repeated decline, and a name taken again as its account closes.
- 4,000 random calls from six callers at once, then a kill, a restart and three minutes of silence.
  Inboxes, shares, reasons and unplaced mentions stayed consistent.
- Ten teams of 200, with 1,991 different members and the largest profiles. No timed call took over
  0.15 s.
- Due times over clock changes in seven zones, against a separate calculation.
- Data from two older builds, which opens unchanged. A second server on the same data is refused.
- A data file cut short. The store either refuses it, or logs a torn end and starts from what's left.

Lapsing after 168 hours and the 14-day windows were only read, not run.

### Bugs, worst first
In each, everyone is at work, and ann asks and is in no team.

**1. Indented tildes in pasted code hide a mention, so nobody is asked.** Compilers underline errors
in this way. With a team named compiler, ann posts:

```text
I get this:

    let a: number = name;
                    ~~~~

@compiler why? It's the same here:

    let b: number = name;
                    ~~~~
```

- Right: compiler is asked. In Markdown those tildes are indented code and not fences, and NOTES.md
  says that code that's only indented is read as ordinary text.
- Seen: 201 with `"request": null`. The mention is neither held nor shown as unplaced (rule 1).

Such a line also ends a real block early. With a team named media too, this should ask only
compiler, and it asks both:

```text
~~~
let a = foo;
        ~~~
@media print {}
~~~
@compiler why?
```

**2. Backticks don't always pair up as in Markdown,** which NOTES.md says that they do. A backtick
after a backslash opens no code, and code can't run on from a heading into the next line.

```text
Why is \` an error, @compiler? It breaks `foo`.
```
```text
# Stray ` in a template
@compiler why does `foo` fail?
```

- Right: each of those two posts asks compiler.
- Seen: each gets 201 with `"request": null`.

```text
Is \` allowed in `@media print`?
```

- Right: nobody is asked, since `@media` is in code.
- Seen: a member of media is interrupted.

**3. A reason can say "Had the most points" of someone who didn't.** bo, cy and di are in compiler,
cy and di are in layout too, and only bo lists wasm. ann asks `@compiler @layout` on wasm, twice. cy
and then di get it, which is right. Read compiler's history.

- Right: the reasons say that belonging to both teams put them ahead of bo, or at least that the
  points are only compared among those in both. SPEC.md promises leads the reason for every choice.
- Seen: the second says "Had the most points: 50, against 40.", while its own `considered` has bo on
  65, not ruled out or held back. The first says "Tied on 50 points, and came first in a fixed
  order.", also with bo on 65. Neither sentence mentions teams, which is why bo was passed over.

### For the owner to decide
NOTES.md allows the first five. Each was tried, and could hurt a user.
- **A mistyped suggestion is a plain decline, which can't be undone.** `{"to":"di",}`, `{"To":"di"}`,
  `{"to":"di","to":"cy"}` and the form `to=di` each got 200, and cy was picked on points. `/join`
  takes a form, so that one is an easy slip. Should a body that tries to name someone get 400?
- **Naming a teammate who can't be picked gets 200, and interrupts someone else.** Nothing tells the
  caller why, and the history doesn't show that anyone was named. This is the open question in NOTES.md.
- **A holder can keep a request for years.** One who changed their hours to a minute a week moved a
  240-minute wait to August 2031, with a teammate free. No rule is broken, since waits are working
  time. But nobody is alerted, and a lead can't move it without removing them from the team.
- **An outage counts as the holder's silence.** With the server down for the whole of a wait, the
  only member was recorded as `silent`, and the mention stayed unplaced until its asker retried it.
- **Some natural ways to write a mention ask nobody.** `@compiler/@layout` asks only compiler, and
  `_@compiler_`, in italics, asks no team.
- **Some other names ask a team.** `@_compiler`, `@compiler.bsky.social` and
  `@compiler@mastodon.social` each ask compiler. NOTES.md doesn't say whether they should.
