# Reviews

## 2027-01-08, at 4fabf16
I found no wrong answer and no panic, and two cases of minutes of work where milliseconds would do.

**Tried,** from callers that I didn't commit:
- 250,000 small drawn networks against a table of all gaps, with ties, self-rules, limits near the
  ends of an Int, revisions, clashes, and clearing with several allowances and search limits.
- 6,000 runs of scenes around hubs, in both forms, for gaps, duplicate and redundant constraints, dead
  events that could have gone, and the limits on growth. In 2,400 more, a clearing was compared with
  erasing the stale rules by hand.
- Times for 15 shapes, and for seasons with six kinds of pencil. The ticket's season is quick enough.
  Memory was the same after 100 and 20,000 nights of clearing.

### Bugs
**1. Clearing one stale rule that nothing depends on takes over two minutes and 1.6 GB.**
```stet
var plan = cues.Network.new(), e = List<cues.Event>()
for _ in 0..4681 { e.push(plan.add_event()) }
for i in 1..4681 { plan.between(e[(i - 1) / 8], e[i], 1, 10) }  // A tree, 8 ways and 4 deep.
x = plan.add_event()
_ = plan.pencil(e[0], x, least: 3)  // No other rule names x.
plan = plan.collect(e[585..], clear_stale: true)  // Holds the leaves.
```
It should take milliseconds, since erasing that rule and then collecting gives the same events and
constraints in 11 ms. It took 139 s and 1.6 GB. A tree that goes 10 ways (11,111 events) had taken
4.3 GB when I stopped it after 280 s. A random tree of 60,000 events, with a tenth held and one
tight stale rule, took 192 s, where a plain collection takes 57 ms. The README warns that clearing can
be slow, but its cases have 100 rules or more, or a dead event that's tied to very many held ones.
Here there's one rule, like P in the ticket's case 1, and no event has more than nine neighbors.

**2. Each `clash` or `reasons` takes up to minutes if later scenes are longer than earlier ones.**
```stet
var plan = cues.Network.new(), c = List<cues.Event>()
for _ in 0..20 { c.push(plan.add_event()) }
for i in 0..19 { plan.at_least(c[i], c[i + 1], 1) }
for t in 0..16_000 {  // Each scene is ten steps from one cue to the next.
  var last = c[t % 19]
  for _ in 0..10 {
    step = plan.add_event()
    plan.at_least(last, step, t / 19 + 1)
    last = step
  }
  plan.at_least(last, c[t % 19 + 1], 0)
}
p = plan.pencil(c[0], c[19], most: 5)
_ = plan.clash()                        // 34 s
plan.change(p, 1, none)
_ = plan.reasons(c[0], c[19])           // 38 s
plan.erase(p)
plan.at_most(c[0], c[19], 172_800_000)  // 38 s. Two days in milliseconds outgrows the tables.
```
That's a season's 160,000 events, not yet collected, and giving all its rules takes 12 ms. Each of
the three calls should take tens of milliseconds: with the scenes in falling order, as
`(16_000 - t) / 19 + 1`, they take 16 to 24 ms. The README also says that outgrowing the tables takes
"some tens of milliseconds". The answers are right, but with 32,000 scenes one `clash` took 172 s.
NOTES.md lets rules be slow to add in some orders, but here they were quick, and every explanation
is slow.

### For the owner to decide
- **A rule that you later erase can cost you a stale one for good.** Pencil X at least 3 after A, ink
  B at least 2 after X, and ink C at least 10 after A. Clearing with A, B and C held keeps that rule,
  so B is at least 5 after A. Now also pencil C at most 7 after A by mistake, clear, and erase the
  mistake: nothing limits B any more, and there was no warning. One night with an unrelated clash
  clears every stale rule. The same happens if the other rule is B at least 6 after A. NOTES.md and the
  ticket allow it, but the README said that an erased rule is as if never given, "whatever was
  collected since".
- **Not every stale rule is cleared, though the ticket asks for that** (NOTES.md's open question). In
  bench/stale.stet, 842 of 2,000 `near` rules stay and 1,555 `far` ones, and a gap takes 50 to 70 µs.
  So with tight rules, the pile-up that the ticket is about remains.
- **Clearing can run out of memory where the README says.** One tight rule on a dead event that's
  tied to 1,000 held ones took 100 MB, and with 2,000 it took 390 MB. `max_growth` doesn't limit that.
- **A handle from a copy silently means another rule.** Copy a plan, and pencil one rule in each.
  Erasing the copy's handle in the original erases the original's rule. That can hurt a planner that
  keeps copies for undo.

## 2027-01-08, at 0172313
I looked where the review above didn't. I found no wrong gap and no panic, one collection that keeps a
million redundant constraints, and three more cases of a minute or more of work where a second would do.

**Tried,** from callers that I didn't commit:
- 47,000 runs of four nights at the edges of the tables: scenes of up to 129 events that touch up to 40
  hubs, up to 1,025 hubs, limits on both sides of 2²⁷, exact ties, new rules on old scenes, and pencil.
  I checked gaps, duplicates, growth and h × (h − 1). With no limit on searches, no result of up to 700
  constraints had a redundant one, or shrank when it was collected again.
- The README's examples through `stet add`, handles as keys, and a refused collection that's caught.
- Times, changing one thing at a time: how many events are held, when a rule is given, and whether
  it's pencilled first.

### Bugs
**1. Trying each rule in pencil before inking it takes minutes.**
```stet
var plan = cues.Network.new()
var last = plan.add_event()
for _ in 0..80_000 {
  step = plan.add_event()
  rule = plan.pencil(last, step, least: 4)
  if plan.is_possible() { plan.ink(rule) } else { plan.erase(rule) }
  last = step
}
```
This is the plain way to refuse a rule that would spoil the plan, and it should take well under a
second. It took 193 s, and 22 s for 40,000 rules. Those 40,000 take 13 ms if one rule with no limits is
left in pencil beforehand, and 8 ms in ink. Collecting each night doesn't cure it: with each rule of
bench/season.stet pencilled and then inked, giving the rules takes 19 s in place of 0.1 s. The README
says that a change, an erasure or a collection makes the second copy again, but warns of no such cost
for `pencil` or `ink`.

**2. A default collection can tie every held event to every other, and later ones leave it so.**
```stet
var plan = cues.Network.new(), e = List<cues.Event>()
for i in 0..400_000 {  // Four lines of work that keep in step.
  e.push(plan.add_event())
  if i % 4 > 0 { plan.between(e[i - 1], e[i], -5, 5) }
  if i >= 4 { plan.between(e[i - 4], e[i], 10, 20) }
}
plan = plan.collect(List.filled_by(1100, i => e[i * 363]))
```
SPEC.md says that redundant results are discarded, and that the network stays quick to check. About
7,000 constraints would do, since collecting the result with no `search_limit` leaves 7,134, and a gap
then takes 0.1 ms. The call took 40 s and left **1,208,900**, which is all 1,100 × 1,099 pairs. Two more
default collections discarded none, and a gap takes 3 to 8 ms. Holding *more* events (1,300, each
307th) takes 1.3 s and leaves 8,920. At a season's 160,000 events, evenly spaced, holding 500 leaves 1,139
constraints, 520 leave 269,880, 600 leave 359,400, and 800 leave 3,420. The README allows that a large
network "may leave a redundant constraint", but here over 99% of them are redundant. The only dense
result that it warns of takes a raised `max_growth`.

**3. Clearing stale rules that only repeat inked ones takes 98 s.**
```stet
var plan = cues.Network.new(), e = List<cues.Event>()
for i in 0..360_000 {  // A grid, 600 by 600.
  e.push(plan.add_event())
  if i % 600 > 0 { plan.between(e[i - 1], e[i], -5, 5) }
  if i >= 600 { plan.between(e[i - 600], e[i], 10, 20) }
}
for j in 0..500 {
  i = 600 + j * 102_947 % 359_400
  _ = plan.pencil(e[i - 600], e[i], 10, 20)
}
plan = plan.collect([e[0], e[359_999]], clear_stale: true)
```
The README says that "stale rules that the other rules imply cost little else" than a copy. Inking them
and then collecting also leaves two events and two constraints, in 0.6 s. On a grid of 160,000 events,
100 such rules take 8 s and 300 take 27 s, against 0.3 s. Unlike in the first review's bug 1, no rule
here is tighter than the ink.

**4. One rule between two busy held events makes a collection 900 times slower.**
```stet
minute = 60_000_000  // In microseconds.
var plan = cues.Network.new()
(up, down) = (plan.add_event(), plan.add_event())
for i in 0..500_000 {
  if i == 250_000 { plan.at_most(up, down, 100 * minute) }
  step = plan.add_event()
  plan.between(up, step, minute, 60 * minute)
  plan.between(step, down, minute, 60 * minute)
}
plan = plan.collect([up, down])
```
It should take 71 ms, as it does when that one rule is given first. It took 63 s, and 7 s for 160,000
events, again with the rule halfway. Giving the rules was quick in both orders, and no dead event has
more than two neighbors. A network like it in milliseconds, which uses the tables, wasn't slow.

### For the owner to decide
- **A small result isn't always a clean one.** "The defaults miss nothing in a network of up to 500
  constraints" goes by the size before the collection. Of 39,000 larger networks that came down to 500
  or fewer, 129 kept a redundant constraint, one of them among just 108. A second collection shrank
  them further. That's harmless, unless a caller counts on one collection being enough.
