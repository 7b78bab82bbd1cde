# Notes

## Open questions
- **What does "add more constraints than the caller allows" count?** It's taken as net growth for
  each removal: the constraints that it would add, less those that go with the event. So an
  allowance of 0 means that the network never grows. The other reading counts only the new ones.
- **May dead events go together, if each alone would add too much?** It's taken that they may, when
  the whole removal keeps to one allowance. Otherwise an abandoned mesh would stay forever.
- **Should an event from another network be refused?** It's taken for the event that has the same
  id here. That includes a copy: add an event to a trial copy and another to the original, and a
  rule about the first lands on the second. To refuse it, each event would need a random tag, for
  which callers would have to grant a port.
- **May a collection give up on a dead event that's slow to judge?** It doesn't. Each join is
  searched, so a dead event that's tied to 16,000 held ones takes 17 s if its joins are redundant.
  A cap would keep collections quick, but would leave a dead event that the spec says should go.
- **Must rules be quick to add in any order?** It's taken that they needn't be, if they keep moving
  the events that are already planned. Planning a chain backward within a window, or tightening each
  of its links, takes 2 to 3 s at 16,000 events, and four times that for twice as many. Those two
  could be tuned for, but not every order can.

## Rules that must always hold
1. The least and greatest gap between two events that I hold is exactly the same after a collection.
2. An impossible schedule stays impossible, and a possible one stays possible.
3. An event that I hold is never removed, and a removed one is never mistaken for another.
4. No removal adds more constraints than I allow. The dead event stays instead.
5. Collecting really cleans up: dead events that can go do go, and so do redundant constraints.
6. The answers are those that my rules imply, with nothing rounded, however large the numbers are.

## Other rules
- A rule that contradicts the others is accepted, and makes the network impossible. So does a
  `between` whose least is more than its most.
- An impossible network keeps no constraints, so collecting it removes every dead event.
- A dead event that was left in place works like any other, and may be held again.
- `held` may be in any order, have repeats or be empty.
- Two events have at most one constraint in each direction, so a `between` counts as two.
- Which dead events stay depends on the order that they're tried in, which isn't promised. Nor is
  the order in which one event's constraints are listed.
- In a network that's answered from tables, a constraint that a tighter path beats may be discarded
  even when `search_limit` is 0, since that takes no search.
- A redundant constraint that's looser than 2⁹⁰ is discarded whatever `search_limit` is, since such
  constraints could otherwise add up until they overflowed.
