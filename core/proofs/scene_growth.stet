// How many links a scene gains when one of its nodes is removed.

part of scene_collector

spec fn SceneCollector.link_count(self) -> Int {
  range_list(0, max_slots).sum(from => @row_count(from))
}

spec fn SceneCollector.row_count(self, from: Int) -> Int {
  range_list(0, max_slots).sum(to => Int(@limit(from, to) is not none))
}

spec fn SceneCollector.is_new(self, from: Int, slot: Slot, to: Int, joins: Joins) -> Bool {
  0 <= from < max_slots
    and 0 <= to < max_slots
    and @limit(slot, to) is not none
    and @limit(from, to) is none
    and @is_wanted(Slot(from), slot, Slot(to), joins)
}

spec fn SceneCollector.added_from(self, from: Int, slot: Slot, joins: Joins) -> Int {
  opaque
  range_list(0, max_slots).sum(to => Int(@is_new(from, slot, to, joins)))
}

// How many of a node's joins from the given sources would be new links.
spec fn SceneCollector.added(self, slot: Slot, joins: Joins, sources: Slots<words>) -> Int {
  opaque
  range_list(0, max_slots)
    .sum(from => if sources.holds(from) { @added_from(from, slot, joins) } else { 0 })
}

proof fn nothing_is_added<words>(now: SceneCollector<words>, slot: Slot, joins: Joins) {
  claim every sources: Slots<words> {
    (any from: Slot { sources.holds(from) }) or now.added(slot, joins, sources) == 0
  }
}

// `new` has the ends of the joins from one source that would be new links.
proof fn row_is_counted<words>(
  now: SceneCollector<words>,
  slot: Slot,
  joins: Joins,
  from: Slot,
  new: Slots<words>,
) {
  require every to: Slot { new.holds(to) == now.is_new(from, slot, to, joins) }
  claim every more: Slots<words> {
    every fewer: Slots<words> {
      if more.holds(from)
          and (every other: Slot { fewer.holds(other) == (more.holds(other) and other != from) }) {
        now.added(slot, joins, more) == now.added(slot, joins, fewer) + new.count()
      }
    }
  }

  prove every more: Slots<words> {
    every fewer: Slots<words> {
      if more.holds(from)
          and (every other: Slot { fewer.holds(other) == (more.holds(other) and other != from) }) {
        now.added(slot, joins, more) == now.added(slot, joins, fewer) + new.count()
      }
    }
  } by {
    sum_differs_at(
      range_list(0, max_slots),
      from,
      other => if more.holds(other) { now.added_from(other, slot, joins) } else { 0 },
      other => if fewer.holds(other) { now.added_from(other, slot, joins) } else { 0 },
    )
  }
}

proof fn joins_are_no_more_than_pairs<words>(now: SceneCollector<words>, slot: Slot) {
  (sources, targets) = (now.incoming[slot], now.outgoing[slot])
  claim now.added(slot, :all, sources) <= sources.count() * targets.count()

  prove every from in 0..max_slots { now.added_from(from, slot, :all) <= targets.count() }

  sum_is_within(
    range_list(0, max_slots),
    from => sources.holds(from),
    from => now.added_from(from, slot, :all),
    targets.count(),
  )
}

proof fn sum_is_within(all: [Int], is_chosen: fn(Int) -> Bool, size: fn(Int) -> Int, most: Int) {
  require every item in all { size(item) <= most }
  claim all.sum(item => if is_chosen(item) { size(item) } else { 0 }) <= all.count(is_chosen) * most

  if all.size > 0 { sum_is_within(all[..all.size - 1], is_chosen, size, most) }
}

proof fn growth_is_counted<words>(
  before: SceneCollector<words>,
  after: SceneCollector<words>,
  slot: Slot,
  joins: Joins,
) {
  (sources, targets, all) = (before.incoming[slot], before.outgoing[slot], range_list(0, max_slots))

  require before.is_tidy(), slot < before.task.size, after.has_joined(before, slot, joins)

  claim after.link_count()
    == before.link_count() + before.added(slot, joins, sources) - sources.count() - targets.count()

  unfold sources.count()
  unfold targets.count()
  prove every from in 0..max_slots {
    after.row_count(from)
      == before.row_count(from)
        + (if sources.holds(from) { before.added_from(from, slot, joins) } else { 0 })
        - Int(sources.holds(from))
        - if from == slot { targets.count() } else { 0 }
  } by {
    row_growth_is_counted(before, after, slot, joins, Slot(from))
  }

  sum_differs_at(all, slot, from => if from == slot { targets.count() } else { 0 }, _ => 0)
}

proof fn row_growth_is_counted<words>(
  before: SceneCollector<words>,
  after: SceneCollector<words>,
  slot: Slot,
  joins: Joins,
  from: Slot,
) {
  (sources, targets, all) = (before.incoming[slot], before.outgoing[slot], range_list(0, max_slots))

  require before.is_tidy(), slot < before.task.size, after.has_joined(before, slot, joins)

  claim after.row_count(from)
    == if from == slot {
      0
    } else if sources.holds(from) {
      before.row_count(from) + before.added_from(from, slot, joins) - 1
    } else {
      before.row_count(from)
    }

  claim before.row_count(slot) == targets.count()

  unfold targets.count()
  unfold before.added_from(from, slot, joins)
  prove every to in 0..max_slots {
    after.limit(from, to) == before.joined_limit(from, slot, Slot(to), joins)
  }

  if from != slot and sources.holds(from) {
    sum_differs_at(
      all,
      slot,
      to => Int(after.limit(from, to) is not none),
      to => Int(before.limit(from, to) is not none) + Int(before.is_new(from, slot, to, joins)),
    )
  }
}
