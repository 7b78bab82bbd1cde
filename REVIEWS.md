# Reviews

## 2027-01-08, at 4fabf16
I found no wrong answer and no panic, and two cases of minutes of work where milliseconds would do.

**Tried,** from callers that I didn't commit:
- 250,000 small drawn networks against a table of all gaps, with ties, self-rules, limits near the
  ends of an Int, revisions, clashes, and clearing with several allowances and search limits.
- 6,000 runs of scenes around hubs, in both forms, for gaps, duplicate and redundant constraints, dead
  events that could have gone, and the limits on growth. In 2,400 more, a clearing was compared with
  erasing the stale rules by hand.
- Times for 15 shapes, and for seasons with six kinds of pencil. The ticket's season is quick enough.
  Memory was the same after 100 and 20,000 nights of clearing.

### Bugs
**1. Clearing one stale rule that nothing depends on takes over two minutes and 1.6 GB.**
```stet
var plan = cues.Network.new(), e = List<cues.Event>()
for _ in 0..4681 { e.push(plan.add_event()) }
for i in 1..4681 { plan.between(e[(i - 1) / 8], e[i], 1, 10) }  // A tree, 8 ways and 4 deep.
x = plan.add_event()
_ = plan.pencil(e[0], x, least: 3)  // No other rule names x.
plan = plan.collect(e[585..], clear_stale: true)  // Holds the leaves.
```
It should take milliseconds, since erasing that rule and then collecting gives the same events and
constraints in 11 ms. It took 139 s and 1.6 GB. A tree that goes 10 ways (11,111 events) had taken
4.3 GB when I stopped it after 280 s. A random tree of 60,000 events, with a tenth held and one
tight stale rule, took 192 s, where a plain collection takes 57 ms. The README warns that clearing can
be slow, but its cases have 100 rules or more, or a dead event that's tied to very many held ones.
Here there's one rule, like P in the ticket's case 1, and no event has more than nine neighbors.

**2. Each `clash` or `reasons` takes up to minutes if later scenes are longer than earlier ones.**
```stet
var plan = cues.Network.new(), c = List<cues.Event>()
for _ in 0..20 { c.push(plan.add_event()) }
for i in 0..19 { plan.at_least(c[i], c[i + 1], 1) }
for t in 0..16_000 {  // Each scene is ten steps from one cue to the next.
  var last = c[t % 19]
  for _ in 0..10 {
    step = plan.add_event()
    plan.at_least(last, step, t / 19 + 1)
    last = step
  }
  plan.at_least(last, c[t % 19 + 1], 0)
}
p = plan.pencil(c[0], c[19], most: 5)
_ = plan.clash()                        // 34 s
plan.change(p, 1, none)
_ = plan.reasons(c[0], c[19])           // 38 s
plan.erase(p)
plan.at_most(c[0], c[19], 172_800_000)  // 38 s. Two days in milliseconds outgrows the tables.
```
That's a season's 160,000 events, not yet collected, and giving all its rules takes 12 ms. Each of
the three calls should take tens of milliseconds: with the scenes in falling order, as
`(16_000 - t) / 19 + 1`, they take 16 to 24 ms. The README also says that outgrowing the tables takes
"some tens of milliseconds". The answers are right, but with 32,000 scenes one `clash` took 172 s.
NOTES.md lets rules be slow to add in some orders, but here they were quick, and every explanation
is slow.

### For the owner to decide
- **A rule that you later erase can cost you a stale one for good.** Pencil X at least 3 after A, ink
  B at least 2 after X, and ink C at least 10 after A. Clearing with A, B and C held keeps that rule,
  so B is at least 5 after A. Now also pencil C at most 7 after A by mistake, clear, and erase the
  mistake: nothing limits B any more, and there was no warning. One night with an unrelated clash
  clears every stale rule. The same happens if the other rule is B at least 6 after A. NOTES.md and the
  ticket allow it, but the README said that an erased rule is as if never given, "whatever was
  collected since".
- **Not every stale rule is cleared, though the ticket asks for that** (NOTES.md's open question). In
  bench/stale.stet, 842 of 2,000 `near` rules stay and 1,555 `far` ones, and a gap takes 50 to 70 µs.
  So with tight rules, the pile-up that the ticket is about remains.
- **Clearing can run out of memory where the README says.** One tight rule on a dead event that's
  tied to 1,000 held ones took 100 MB, and with 2,000 it took 390 MB. `max_growth` doesn't limit that.
- **A handle from a copy silently means another rule.** Copy a plan, and pencil one rule in each.
  Erasing the copy's handle in the original erases the original's rule. That can hurt a planner that
  keeps copies for undo.
