# cues
This Stet package keeps events and the timing rules between them, such as "at least four seconds
after". It's for a planner that makes thousands of temporary events. When you collect those, every
limit that passed through them is kept, so the network gets smaller and its answers stay the same.

## Using it
Add the package to your program with `stet add PATH/TO/cues opera/cues`. Put this in src/main.stet,
and run it with `stet run src/main.stet`.

```stet
import opera/cues

fn main() {
  var plan = cues.Network.new()
  blackout = plan.add_event()
  scene_change = plan.add_event()
  lights_up = plan.add_event()
  plan.at_least(blackout, scene_change, 4)
  plan.between(scene_change, lights_up, 20, 30)

  plan = plan.collect([blackout, lights_up])  // This forgets scene_change.
  if plan.gap(blackout, lights_up).least is some(least) { Console.print("{least}") }  // 24

  hurry = plan.pencil(blackout, lights_up, most: 23)
  Console.print("{plan.is_possible()}")  // false
  plan.erase(hurry)
  Console.print("{plan.is_possible()}")  // true
}
```

Times are Ints in any unit. Limits are inclusive, and may be negative. A rule is in *ink*, and there
for good, unless you give it in *pencil*. One that contradicts the others is accepted, and makes the
plan impossible. cues.stet describes each call, and `stet run demo/main.stet` plans a whole week.

| Call | What it does |
|-|-|
| `at_least`, `at_most`, `between` | They limit how long after one event another is, in ink. |
| `pencil`, `change`, `erase`, `ink` | They give a rule in pencil, replace both of its limits, take it back or make it permanent. |
| `is_possible`, `gap` | They say whether any schedule keeps to the rules, and how far apart two events can be. |
| `clash`, `reasons` | They name the pencilled rules that make the plan impossible, or that set a gap. |
| `has`, `events`, `pencilled_rules`, `constraints`, `constraint_count` | They show what the network has now. |

A handle from another network isn't detected, even one from a copy, so don't mix them.

## Collecting
`collect(held)` removes the *dead* events, which aren't in `held` or named by a pencilled rule. It
joins their constraints, and discards those that others imply. It has three options:
- **`max_growth`** is how many inked constraints one removal may add, beyond those that go with it.
  A dead event that would add more stays. The default is 0, and `Size.largest()` removes them all.
- **`search_limit`** is how many constraints may be looked at to show that one is redundant. The
  default of 1,000 misses nothing in a network that starts with up to 500. A larger network may keep
  redundant constraints or dead events, and a higher limit removes more, but takes longer.
- **`clear_stale`** first erases the *stale* pencilled rules, which name an event that isn't in
  `held`. It spares any that a gap between held events needs, or that keep the plan impossible.

Settle any clash before you clear, since an impossible plan loses every stale rule that its clash
doesn't need. A cleared rule doesn't come back if you later erase the rule that made it needless,
and gaps to events that you don't hold may widen.

## Limits and slow cases
A network of small scenes around long-lived events is answered from tables, and any other by
searching. The answers are the same, but the tables are about ten times quicker: a season of 160,000
events takes 0.15 s. They're used once there are some hundreds of events in scenes, for as long as:
- Each scene has up to about 100 events, added in a row, and gets its rules before the next scene does.
- At most 1,024 events have scenes tied to them, or get a rule after their own scene has ended.
- Limits and gaps are within 2²⁷, which is 37 hours in milliseconds, so avoid microseconds.

**Collecting** keeps most redundant constraints at an event that has hundreds. If over 500 held events
surround dead ones that are tied at random, or through one busy event, they may all end up tied to
each other. These cases are slow:
- A raised `max_growth` can take minutes if many held events are tied at random. A lower
  `search_limit` is quicker.
- A dead event that's tied to 16,000 held ones takes 17 s if its joins are redundant.
  `search_limit: 0` skips that.
- A rule between two held events with 500,000 others between them can cost a minute, unless you give
  that rule first.

**Adding rules** takes time that grows as the square if they keep moving a long chain, as when you
plan it backward within a window, or tighten each link in turn. 16,000 events take 3 s.

**Pencil** doubles the memory, since the network keeps a second copy. Each change, erasure or
collection makes that copy again, and each clash or reason makes another. Where each pencilled rule
moves a long chain, those calls take seconds. Trying a rule in pencil and then inking it is quick.

**Clearing** is quick for stale rules that the ink plainly implies. The rest are judged in a collected
copy, whatever `max_growth` is, which can take much time and memory:
- 500 of them across a grid of 160,000 events take 10 s, even if none is needed.
- 5,000 along a chain take 5 s, and 100 among 5,000 events that are tied at random take 20 s.
- 2,000 tight ones on one dead event that's tied to 6,000 held ones take 8 s.
- Tight rules that held gaps need pile up from night to night, and each clearing judges them again.

## What's proved, and what's only tested
These are proved for every call that returns. "The rules" are all that were ever inked, even about
collected events, and those that are in pencil now.
- `is_possible`, `gap` and `constraints` say exactly what the rules allow. Nothing is rounded.
- A clash or a reason is true, and names no rule that it could do without. A clash's limits at fault
  and its shortfall are exact.
- No collection changes `is_possible`, or the gap between two held events. Without `clear_stale`,
  that goes for any two events that remain.
- A collection keeps every held event, and never brings one back. It keeps every pencilled rule, or
  with `clear_stale`, at least those whose two events are held.
- Pencilling, changing, erasing and inking each affect just their one rule. Inking a rule adds just
  the limits that giving it in ink would.
- A network never reuses the handle of an event or a rule.
- A rule, a revision or a collection is refused exactly when it names an event or a pencilled rule
  that the network doesn't have, or would pencil a least above its most. `gap` and `reasons` are
  refused exactly for such an event, or an impossible plan.
- A refused rule or revision changes nothing.

It's also proved that giving or revising a rule, asking for a gap, a clash or reasons, and collecting
all come to an end.

`max_growth` is partly proved. The step that removes one dead event keeps to the allowance that it's
given, and for events that go together, that's checked on every call. A whole collection gains no
more than `max_growth` for each event that it removes, which is proved only for a searched network.

These are only tested, mostly on generated networks against a plain model:
- Dead events, redundant constraints and needless stale rules really do go.
- Each removal is given just your `max_growth`, and a collection from tables keeps to it in all.
- `constraint_count` is how many constraints are listed, which the proofs about growth rely on.
- A refused collection leaves your network as it was.
- No call panics. Most indexes and sums are checked at run time.

Nothing is proved about time or memory. The scripts in test/ run the large cases in bench/, and some
have time limits. Memory was only measured by hand. To check everything, run `stet prove --thorough`,
and then `stet test --thorough --scripts`.
