# cues
A Stet package that keeps events and the timing rules between them, such as "at least four seconds
after", and collects the events that you no longer hold. Every limit that passed through a collected
event is kept, so the network gets smaller and its answers stay the same. A rule that may have to
be revised can be given in pencil.

Add it with `stet add PATH/TO/cues opera/cues`.

```stet
import opera/cues

fn main() {
  var plan = cues.Network.new()
  blackout = plan.add_event()
  scene_change = plan.add_event()
  lights_up = plan.add_event()
  plan.at_least(blackout, scene_change, 4)
  plan.between(scene_change, lights_up, 20, 30)

  plan = plan.collect([blackout, lights_up])  // This forgets scene_change.
  if plan.gap(blackout, lights_up).least is some(least) { Console.print("{least}") }  // 24

  plan.at_most(blackout, lights_up, 23)
  Console.print("{plan.is_possible()}")  // false
}
```

Times are Ints, in any unit that you choose. demo/main.stet plans a week of rehearsals. To run it:
`stet build demo/main.stet -o tmp/demo && tmp/demo`.

| Call | What it does |
|-|-|
| `add_event()` | Adds an event, and returns its handle. |
| `at_least(a, b, n)`, `at_most(a, b, n)`, `between(a, b, least, most)` | Limits how long after `a` event `b` is. The limits are inclusive, and may be negative. |
| `pencil(a, b, least = none, most = none)` | Gives a rule in pencil, and returns its handle. The rules above are in ink. |
| `change(rule, least, most)`, `erase(rule)`, `ink(rule)` | Replaces both limits of a pencilled rule, takes it back, or makes it permanent. |
| `pencilled_rules()` | Lists the pencilled rules, oldest first, with their handles, events and limits. |
| `is_possible()` | Says, in constant time, whether any schedule keeps to all the rules. |
| `gap(a, b)` | Returns the least and greatest time from `a` to `b`. An end with no limit is none. |
| `clash()`, `reasons(a, b)` | Say which pencilled rules make the plan impossible, or set each end of a gap. |
| `collect(held, max_growth = 0, search_limit = 1000, clear_stale = false)` | Returns the smaller network. The events that remain keep their handles. |
| `has(event)`, `events()`, `constraints()`, `constraint_count()` | Show what the network has now. |

A call that names a collected event fails with `UnknownEvent`, and `has` is false for it. In an
impossible network, `gap`, `reasons` and `constraints` fail with `Impossible`, and `constraint_count`
is 0, whether ink or pencil made it so. Use an event or a rule's handle only with the network that
made it, or with what that network was collected into: a handle from another network isn't detected.
So don't use one that you got from a copy with the original, which gives the same id to its own next
event or rule.

## Rules in pencil
An inked rule can't be taken back, so give a doubtful one in pencil. It counts in every answer, and
once it's changed or erased, every gap is as if it had never been given, whatever was collected since.
The exception is a collection that clears stale pencil, since the rules that it cleared don't come back.

```stet
import opera/cues

fn main() {
  var plan = cues.Network.new()
  blackout = plan.add_event()
  lights_up = plan.add_event()
  plan.between(blackout, lights_up, 24, 40)
  hurry = plan.pencil(blackout, lights_up, most: 23)

  if plan.clash() is some(:in_pencil(faults, shortfall)) {
    Console.print("{faults[0].limit} is short by {shortfall}")  // most is short by 1
  }

  plan.change(hurry, least: none, most: 26)
  Console.print("{plan.reasons(blackout, lights_up).greatest[0].handle == hurry}")  // true
  plan.erase(hurry)
}
```

- **`clash()`** is none if the plan is possible, and `:in_ink` if the inked rules are impossible by
  themselves. Otherwise it's `:in_pencil(faults, shortfall)`. Each fault has a rule, and the limit of
  it that's at fault: `:least` or `:most`. Those rules are impossible together with the ink, and none
  can be left out. Lowering any one such least, or raising any one such most, by the shortfall settles
  that clash. There may be another behind it.
- **`reasons(a, b)`** has a list of rules for the `least` gap, and one for the `greatest`. Each gives
  that very limit together with the ink, and none of its rules can be left out. It's empty if ink
  alone gives the limit, or the end has none.

Both name rules oldest first. A pencilled least above its most fails with `LeastAboveMost`, and the
handle of a rule that was erased, inked or cleared fails with `UnknownRule`. A refused call changes
nothing.

## Clearing stale pencil
A pencilled rule holds its events for as long as it's there. It's *stale* in a collection if one or
both of them aren't in `held`, and `plan.collect(held, clear_stale: true)` erases such rules first.
Their events are then dead like any other, and go in that same collection if the allowance lets them.
A rule whose two events you hold is never cleared, and `pencilled_rules()` lists what's left.

**A stale rule stays if the held events depend on it,** since no collection changes a gap between
them, or makes an impossible plan possible. Say that X is pencilled at least 3 after A, and B is inked
at least 2 after X. If you hold A and B, that rule stays, with X, because it's why B is at least 5
after A. Likewise, the stale rules of one clash stay if the plan would be possible without them. No
rule stays that could be left out, and each is judged again at the next clearing. To be rid of one,
`erase` it, or `ink` it to keep its limits. Gaps to events that you don't hold may widen in a clearing.

**A clearing goes by the plan as it is then, so settle any clash first.** An impossible plan has no gaps
to keep, and loses every stale rule that its clash doesn't need. And if B is also pencilled at least 6
after A in the example, the rule on X is cleared. Erasing the 6 later doesn't bring the 5 back.

## What a collection removes
An event is dead unless it's in `held`, or a pencilled rule names it. It's removed by joining each
constraint that comes into it with each that leaves it, and constraints that others imply are
discarded. Pencilled rules are all kept unless you clear them, and the constraints in this section are
the inked ones alone. `constraints` and `constraint_count` take in both kinds, with the tightest for
each pair and direction.

- **`max_growth`** is how many constraints one removal may add, beyond those that go with it. A dead
  event that would add more stays until a later collection can remove it. With 0 the network never
  grows, and with `Size.largest()` every dead event goes. Dead events that are too costly one at a
  time are also tried together, so however long rehearsals run, a collection that holds h events
  leaves at most h × (h − 1) constraints. The events that pencilled rules name count toward h.
- **`search_limit`** is how many constraints may be looked at to show that one is redundant. The
  defaults miss nothing in a network that has up to 500 constraints before the collection. In a
  larger one they may leave a redundant constraint or a dead event that a longer search would remove.
  No gap ever changes.

**Many redundant constraints may still be left** in two cases. A higher `search_limit` discards them,
but takes longer.
- Searches give up at an event that has some hundreds of constraints, so those are mostly kept.
- That can tie every held event to every other, when over 500 of them surround one tangle of dead
  events with even more constraints than that would take. A tangle is tied at random, or through a
  busy dead event. Lines of work and grids are taken apart piece by piece instead.

## Speed
A network that's many small scenes around a few long-lived events is answered from tables, and any
other by searching a graph. It changes between the two by itself, and every gap is the same in both.

**Scenes.** bench/season.stet plans 20 days of 8,000 events around 500 cues, and asks for 400 gaps
each day. These are from `stet build bench/season.stet -o tmp/season && tmp/season 20`.

| For one season | From tables | Before there were tables |
|-|-:|-:|
| 350,000 rules, with the planner's own work | 96 ms | 110 ms |
| 4,000 gaps before the collections | 10 ms | 2,790 ms |
| 20 collections | 46 ms | 680 ms |
| 4,000 gaps after them | 1.3 ms | 300 ms |
| In all | 0.15 s and 3.5 MB | 3.9 s and 5.8 MB |

The tables are used once a network has some hundreds of events in scenes, for as long as:
- Each scene has up to about 100 events, which were added one after another, and its rules are given
  before the next scene's.
- No more than 1,024 events are hubs. Those are the ones that scenes are tied to, and any that get a
  new rule after their scene has ended. Their table takes 4 bytes for each pair.
- Limits and gaps are within 2²⁷, which is 37 hours in milliseconds. **So count in seconds or
  milliseconds if you can.** In microseconds the season is searched, and takes 1.8 s.

A network that outgrows the tables pays once to go back, and each clash or reason pays as much for a
graph of its own. That's about 30 ms for 160,000 events, in whatever order their scenes were given.

**Pencil.** While any rule is in pencil, the network keeps a second copy of its constraints, with
the pencilled ones added. So it takes about twice the memory, and an inked rule is added twice. A
change, an erasure or a collection makes that copy again, which takes about as long as giving all the
pencilled rules did. bench/pencil.stet plans the same season with 200 rules in pencil. These are the
slowest calls in `stet build bench/pencil.stet -o tmp/pencil && tmp/pencil 1000`:

| `pencil` | `change` or `erase` | `clash` or `reasons`, naming up to 200 rules | `collect` | `gap` |
|-:|-:|-:|-:|-:|
| 1 ms | 5 ms | 10 ms | 5 ms | 10 µs |

It's slower where each pencilled rule moves a long chain. With 5,000 of them along 10,000 events, a
change takes 0.7 s and an explanation up to 3 s. With 200 along a million, those are 4 s and 15 s.

**You can try each rule in pencil, and ink it if the plan is still possible.** A chain of 80,000 rules
takes 15 ms that way, and the season less than twice as long as in ink. For that, the second copy
outlasts the last rule that you ink, until a collection, or until the network has grown by about a
quarter with no rule in pencil. A rule that you erase instead costs one new copy.

**Clearing.** bench/stale.stet pencils 100 rules a day on the season's temporary events, holds the 500
cues, and clears each night. These are from `stet build bench/stale.stet -o tmp/stale && tmp/stale
KIND 1000`:

| Kind of rule | The slowest night | Left in pencil, of 2,000 | Events left | One `gap` at the end |
|-|-:|-:|-:|-:|
| `repeated`: the same as an inked one | 1 ms | 0 | 500 | under 1 µs |
| `near`: far tighter than the ink, between nearby events | 0.4 s | 842 | 1,947 | 50 µs |
| `far`: the same, between events anywhere in the show | 4 s | 1,555 | 2,753 | 80 µs |

A stale rule costs next to nothing if it repeats an inked one, or a few inked ones plainly imply it.
Clearing 500 of those from a grid of 160,000 events takes 0.3 s, collection and all. The rest are
judged in a collected copy, which takes that much more time and memory:
- A few rules add little, however many held events are around them. One rule in a tree with 4,096
  held leaves takes 20 ms and under 15 MB, and 1,000 take 2 s.
- **The copy holds the events of all those rules,** even ones that turn out not to be needed. With
  500 of them across that grid, it takes 10 s.
- Many rules are judged together, by joining away the dead events around them, whatever `max_growth`
  is. Along a chain of 10,000 events, 1,000 tight rules take 0.2 s, and 5,000 take 5 s. Along a million
  events, 200 take 0.7 s. Among 5,000 events tied at random, with 500 held, 100 take 20 s.

**Lines of work.** bench/lines.stet collects lines that keep in step, holding evenly spaced events. On
four lines of 400,000 events in all, that takes 0.5 to 1.5 s with up to 10,000 held. Holding 1,100
leaves 7,134 constraints, which is the fewest that would do between them.

**Other shapes.** These are from `stet build bench/main.stet -o tmp/bench && tmp/bench 5000`, with
5,000 events in each network. Adding all of a network's rules took 1 to 3 ms.

| Shape | Held | Constraints | Collecting | One `gap`, before and after |
|-|-:|-:|-:|-:|
| A chain | 50 | 9,998 → 98 | 1 ms | 110 → 1 µs |
| A chain, all tied to its first event | 500 | 19,994 → 1,199 | 1 ms | 3 → under 1 µs |
| Each event tied to two recent ones | 250 | 19,176 → 1,974 | 45 ms | 500 → 29 µs |
| A grid | 100 | 19,716 → 4,759 | 75 ms | 460 → 27 µs |
| Random ties | 25 | 19,984 → 529 | 13 ms | 80 → 2 µs |
| Random ties, with `max_growth: 20` | 500 | 19,984 → 16,795 | 4 s | 120 → 53 µs |

With the defaults, a chain of a million events is collected in 0.3 s, and the worst of these shapes
takes 13 s at 100,000. These are slower:
- A raised `max_growth` where many held events are tied at random, since the result is dense. A
  lower `search_limit` is then quicker, and leaves more.
- A dead event that's tied to thousands of held ones, if its joins are redundant. Each join gets its
  own search, which takes 1 s for 4,000 events and 17 s for 16,000. `search_limit: 0` skips that.
- A rule between two held events that each have very many others, given partway through those. With
  500,000 events between the two, collecting can take a minute. Give that rule first.
- Rules that keep moving a long chain, as when it's planned backward within a window, or each of its
  links is tightened in turn. Adding them takes 2 to 3 s for 16,000 events, and grows as the square.

## What's proved, and what's tested
These are proved for every call that returns, whether the network is answered from tables or by
searching. "The rules" are all that were ever inked, even about events that have since been collected,
and those that are in pencil now.

Answers:
- `is_possible` is true exactly when some schedule keeps to the rules.
- `gap` is exactly the range that the rules allow. Nothing is rounded, and an end is none only if
  nothing limits it.
- The list from `constraints` allows the network's events just the times that the rules do.
- A clash or a reason is true. It names rules that are in pencil, oldest first, and none that it could
  do without. A clash's limits at fault and its shortfall are exact.

Collecting:
- No collection changes `is_possible`, or the gap between two held events. Without `clear_stale`,
  that goes for any two events that remain. A cleared rule no longer counts, though, so it won't keep
  a gap or a clash if you later erase or loosen another rule.
- A collection keeps every held event, and never brings an event back.
- It keeps every pencilled rule, or with `clear_stale`, at least those whose two events are held. A
  rule that's kept has the same handle, limits and order, and its events stay.

Revisions, handles and refusals:
- Pencilling, changing, erasing and inking each affect just their one rule, and leave the others as
  they were, in order.
- A network never reuses the id of a collected event, or the handle of a rule that was erased, inked
  or cleared. That doesn't cover handles from a copy of it, as when you go back to one that you saved.
- A new rule, a revision or a collection is refused exactly when it names an event that the network
  doesn't have, names a rule that isn't in pencil, or would pencil a least above its most. `gap` and
  `reasons` are refused exactly for such an event, or when the plan is impossible.
- A refused rule or revision changes nothing.
- Inking a rule adds just the limits that giving it in ink would, so the gaps are the same.

**`max_growth` is only partly proved.** The steps that remove one dead event are proved to add no more
inked constraints than they're allowed. For dead events that go together, that's checked on every call,
by counting before anything is changed. That each step is allowed just your `max_growth` is only
tested. A whole collection gains no more than `max_growth` inked constraints for each event that it
removes, which is proved for a network that's searched, and only tested for one that uses tables.

It's also proved that giving or revising a rule, asking for a gap, a clash or reasons, and collecting
all come to an end. How long they take, and how much memory, isn't proved.

Tested, on generated networks in both forms, against a plain table of all gaps that never forgets an
event:
- `is_possible` and every gap agree with that table, through repeated rounds of rules and collections.
- Each removal and each whole collection keep to `max_growth`, and at most h × (h − 1) constraints
  are left.
- In small networks, no constraint that's left is redundant, and a dead event is left only if it
  would add too much. **That a collection removes anything at all is only tested.**
- `constraints` lists each pair at most once in each direction, and `constraint_count` is how many
  it lists. The proofs about `max_growth` rely on that count.
- Through drawn runs of pencilling, revising and collecting, gaps, clashes and reasons agree with
  that table. A collection leaves the same events, and as many inked constraints, as in a network that
  was given only the ink and holds the pencilled rules' events.
- A clearing leaves just the rules that the table does, when it erases each stale one in turn, newest
  first, unless that changes a held gap or makes the plan possible. **That any stale rule is cleared is
  only tested,** and so is that a refused collection leaves the caller's network as it was.
- On days of several hundred events in scenes, a sample of gaps agrees with a plain list of the
  rules, also when a rule or a collection outgrows the tables.
- Planning a chain from its start, within one long window, takes work in proportion to its rules.
- A whole season's gaps are the same as before there were tables (test/season.sh).
- After a season with 200 rules in pencil, erasing them leaves every gap between cues as it is in
  that season without them (test/pencil.sh).
- In a season that's cleared each night, a sample of the gaps between cues doesn't change, and no rule
  that repeats an inked one is left in the morning (test/stale.sh).
- On drawn lines of work with up to 10,000 events held, at most three times the fewest constraints
  are left (test/lines.sh).
- Trying rules in pencil, explaining scenes in any order, and clearing from trees and grids keep to
  limits of a second or two (test/waits.sh).
- On networks of 3,000 events, a sample of gaps is the same before and after (test/sizes.sh).

That memory doesn't grow with the rules that were collected, erased or cleared was only measured by
hand.

**That no call panics is only tested.** Most indexes and sums are checked at run time, so `stet add`
tells you of 13 calls of `panic` and about 240 guards. It also lists 8 loops, whose ends take
`stet prove` to show. A number that's too large for the tables sends the network back to its graph,
where limits are added up in 128 bits. So a gap is exact even when it doesn't fit in an Int.

The claims are in cues.stet. core/rules.stet, core/pencil.stet, core/clash.stet and core/stale.stet
define their words, and core/proofs/ has the proofs.
