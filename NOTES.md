# Notes

## Rules that must always hold
1. No collection changes the least or greatest gap between two events that I hold, or whether the
   plan is possible, even if it clears stale pencil.
2. Every gap, and whether the plan is possible, is exactly what the inked rules and the present
   pencilled ones imply. It doesn't matter what was changed, erased or collected before, or whether
   an inked rule was pencilled first. Nothing is rounded, however large the numbers are.
3. Only my erasing or changing a pencilled rule makes an impossible plan possible again, and never if
   the inked rules contradict each other by themselves.
4. An event that I hold, or that a rule still in pencil names, is never removed.
5. No removal adds more inked constraints than I allow. The dead event stays instead.
6. Collecting really cleans up: dead events that can go do go, and so do redundant constraints. Both
   go by the inked rules alone.
7. A collection keeps each pencilled rule, with its handle, its limits and its place, unless I ask to
   clear stale pencil. Then it clears just the rules that name an event that I don't hold, and that
   rule 1 doesn't need.
8. A clash or a reason is true, and names no rule that it could do without.
9. The handle of a removed event, or of a rule that was erased, inked or cleared, is refused, and
   never comes to mean another. A refused call changes nothing.
10. Memory doesn't grow with the rules that were collected, erased or cleared.

## Other rules
- A `between` whose least is more than its most is accepted, and makes the network impossible, though
  such a rule is refused in pencil.
- A network whose inked rules are impossible keeps no constraints, so collecting it removes every
  dead event. Its pencilled rules can still be given, listed, changed, erased and inked.
- An impossible plan counts 0 constraints, and refuses to list them. If pencilled rules made it so,
  the inked ones are still kept, and count again once the plan is possible.
- Events and pencilled rules are listed oldest first, and so are the rules of a clash or a reason.
- `is_possible` takes constant time.
- A pencilled rule may have no limit at all, and still holds its events until it's cleared.
- Where either of two stale rules would keep a gap or a clash, the older one stays.
- An impossible plan has no gaps to keep, so clearing leaves only the stale rules of one clash, and
  none if the other rules clash without them.
- A call that could be refused for its event or handle, and for its limits too, is refused for the
  event or handle.
- A clash, a reason or outgrowing the tables is quick in any order of scenes.
- Dead events that are too costly one at a time may go together, within one allowance. So a
  collection that holds h events, counting those that pencilled rules name, leaves at most
  h × (h − 1) constraints.
- The second copy outlasts the last rule that I ink, until a collection, or until the network has
  grown by about a quarter with no rule in pencil.
- A dead event that was left in place works like any other, and may be held again.
- `held` may be in any order, have repeats or be empty.
- Two events have at most one constraint in each direction, so a `between` counts as two. It's the
  tightest of their inked and pencilled limits.
- Which dead events stay depends on the order that they're tried in, which isn't promised. Nor is
  the order in which one event's constraints are listed.
- On lines of work that keep in step, with up to 10,000 evenly spaced events held, a default
  collection leaves at most three times the fewest constraints that would do.
- In a network that's answered from tables, a constraint that a tighter path beats may be discarded
  even when `search_limit` is 0, since that takes no search.
- A redundant constraint that's looser than 2⁹⁰ is discarded whatever `search_limit` is, since such
  constraints could otherwise add up until they overflowed.
