# Notes

## Open questions
None.

## Rules that must always hold
1. The least and greatest gap between two events that I hold is exactly the same after a collection,
   even one that clears stale pencil.
2. Any collection leaves an impossible schedule impossible, and a possible one possible. Only my
   erasing or changing a pencilled rule makes one possible again, and never if the inked rules
   contradict each other by themselves.
3. An event that I hold, or that a rule still in pencil names, is never removed, and a removed one is
   never mistaken for another.
4. No removal adds more inked constraints than I allow. The dead event stays instead.
5. Collecting really cleans up: dead events that can go do go, and so do redundant constraints. Both
   go by the inked rules alone. Every pencilled rule is kept, unless I ask to clear stale pencil.
6. Every gap, and whether the plan is possible, is exactly what the inked rules and the present
   pencilled ones imply, whatever was changed, erased or collected before. Nothing is rounded, however
   large the numbers are.
7. A clash or a reason is true, and names no rule that it could do without.
8. The handle of a rule that was erased, inked or cleared is refused, and never comes to mean another
   rule. A refused call changes nothing.
9. Memory doesn't grow with the rules that were collected, erased or cleared.
10. A pencilled rule whose two events I hold is never cleared. It keeps its handle, its limits and
    its place. Any other is stale, and is cleared when I ask, unless rule 1 or 2 needs it.
11. Pencilling a rule and inking it gives the same gaps as giving it in ink.

## Other rules
- A rule that contradicts the others is accepted, and makes the network impossible. So does a
  `between` whose least is more than its most, though such a rule is refused in pencil.
- A network whose inked rules are impossible keeps no constraints, so collecting it removes every
  dead event. Its pencilled rules can still be given, listed, changed, erased and inked.
- While pencilled rules make the plan impossible, the count of constraints is 0 and their list is
  refused. The inked ones are still kept, and count again once the plan is possible.
- A pencilled rule may have no limit at all, and still holds its events until it's cleared. A change
  replaces both limits.
- Where either of two stale rules would keep a gap or a clash, the older one stays.
- An impossible plan has no gaps to keep, so clearing leaves only the stale rules of one clash, and
  none if the other rules clash without them.
- A call that could be refused for its event or handle, and for its limits too, is refused for the
  event or handle.
- The allowance is net growth for each removal: the constraints that it would add, less those that
  go with the event. Dead events may go together, when the whole removal keeps to one allowance.
- An event's or a rule's handle from another network isn't detected, even one from a copy.
- A collection doesn't give up on a dead event that's slow to judge, and rules needn't be quick to
  add in every order. But a clash, a reason or outgrowing the tables is quick in any order of scenes.
- A dead event that was left in place works like any other, and may be held again.
- `held` may be in any order, have repeats or be empty.
- Two events have at most one constraint in each direction, so a `between` counts as two. It's the
  tightest of their inked and pencilled limits.
- Which dead events stay depends on the order that they're tried in, which isn't promised. Nor is
  the order in which one event's constraints are listed.
- On lines of work that keep in step, with up to 10,000 evenly spaced events held, a default
  collection leaves at most three times the fewest constraints that would do.
- In a network that's answered from tables, a constraint that a tighter path beats may be discarded
  even when `search_limit` is 0, since that takes no search.
- A redundant constraint that's looser than 2⁹⁰ is discarded whatever `search_limit` is, since such
  constraints could otherwise add up until they overflowed.
