# cues
A Stet package that keeps events and the timing rules between them, such as "at least four seconds
after", and collects the events that you no longer hold. Every limit that passed through a collected
event is kept, so the network gets smaller and its answers stay the same.

Add it with `stet add PATH/TO/cues opera/cues`.

```stet
import opera/cues

fn main() {
  var plan = cues.Network.new()
  blackout = plan.add_event()
  scene_change = plan.add_event()
  lights_up = plan.add_event()
  plan.at_least(blackout, scene_change, 4)
  plan.between(scene_change, lights_up, 20, 30)

  plan = plan.collect([blackout, lights_up])  // This forgets scene_change.
  if plan.gap(blackout, lights_up).least is some(least) { Console.print("{least}") }  // 24

  plan.at_most(blackout, lights_up, 23)
  Console.print("{plan.is_possible()}")  // false
}
```

Times are Ints, in any unit that you choose. demo/main.stet plans a week of rehearsals. To run it:
`stet build demo/main.stet -o tmp/demo && tmp/demo`.

| Call | What it does |
|-|-|
| `add_event()` | Adds an event, and returns its handle. |
| `at_least(a, b, n)`, `at_most(a, b, n)`, `between(a, b, least, most)` | Limits how long after `a` event `b` is. The limits are inclusive, and may be negative. |
| `is_possible()` | Says, in constant time, whether any schedule keeps to all the rules. |
| `gap(a, b)` | Returns the least and greatest time from `a` to `b`. An end with no limit is none. |
| `collect(held, max_growth = 0, search_limit = 1000)` | Returns the smaller network. The events that remain keep their handles. |
| `has(event)`, `events()`, `constraints()`, `constraint_count()` | Show what the network has now. |

A call that names a collected event fails with `UnknownEvent`, and `has` is false for it. In an
impossible network, `gap` and `constraints` fail with `Impossible`. Rules can't be taken back, so try
a doubtful one on a copy of the network. Use an event only with the network that made it, or with
what that network was collected into: a handle from another network isn't detected.

## What a collection removes
An event that isn't in `held` is dead. It's removed by joining each constraint that comes into it
with each that leaves it, and constraints that others imply are discarded.

- **`max_growth`** is how many constraints one removal may add, beyond those that go with it. A dead
  event that would add more stays until a later collection can remove it. With 0 the network never
  grows, and with `Size.largest()` every dead event goes. Dead events that are too costly one at a
  time are also tried together, so however long rehearsals run, a collection that holds h events
  leaves at most h × (h − 1) constraints.
- **`search_limit`** is how many constraints may be looked at to show that one is redundant. The
  defaults miss nothing in a network of up to 500 constraints. In a larger one they may leave a
  redundant constraint or a dead event that a longer search would remove. No gap ever changes.

## Speed
These are from `stet build bench/main.stet -o tmp/bench && tmp/bench 5000`, with 5,000 events in
each network. Adding all of a network's rules took about 1 ms.

| Shape | Held | Constraints | Collecting | One `gap`, before and after |
|-|-:|-:|-:|-:|
| A chain | 50 | 9,998 → 98 | under 1 ms | 190 → 2 µs |
| A chain, all tied to its first event | 500 | 19,994 → 1,199 | 1 ms | 7 → under 1 µs |
| Each event tied to two recent ones | 250 | 19,176 → 2,059 | 130 ms | 760 → 45 µs |
| A grid | 100 | 19,716 → 5,001 | 130 ms | 670 → 44 µs |
| Random ties | 25 | 19,984 → 529 | 20 ms | 110 → 3 µs |
| Random ties, with `max_growth: 20` | 500 | 19,984 → 17,141 | 8 to 10 s | 130 → 85 µs |

With the defaults, a chain of a million events is collected in 0.3 s, and the worst of these shapes
takes 20 s at 100,000. The slow case is a raised `max_growth` where many held events are tied at
random, since the result is dense. A lower `search_limit` is then quicker, and leaves more.

## What's proved, and what's tested
Proved, for calls that return:
- A collection never changes what `is_possible` says, and no later call makes it true again. That it
  gives the right answer in the first place is only tested.
- A new event never gets the id of an earlier one, even one that was collected.
- A rule or a collection is refused exactly when `has` is false for an event that it names, and a
  refused rule changes nothing.

Tested, on generated networks, against a plain table of all gaps that never forgets an event:
- `is_possible` and every gap agree with that table, through repeated rounds of rules and collections.
- Held events are kept, and the number of constraints keeps to both of the limits above.
- In small networks, no constraint that's left is redundant, and a dead event is left only if it
  would add too much.
- On networks of 3,000 events, a sample of gaps is the same before and after (test/sizes.sh).

Indexes and sums are checked at run time. Limits are added up in 128 bits, so a gap is exact even
when it doesn't fit in an Int.
