// The private steps of a network's calls, which go between its handles and its engines' nodes.

part of cues

fn Network.inked_count(self) -> Size { @engines.inked?.edge_count() else 0 }

// Returns the pencilled rules that are the reason why `to` is no more than `most` after `from`.
fn Network.reason(self, from: Node, to: Node, most: Weight?) -> List<PencilledRule> {
  proved require from < @members.size and to < @members.size
  proved require is_most(@all_rules(), @members[from].id, @members[to].id, most)
  claim @has_in_order(result)
    and is_reason(@rules, by_id(result), @members[from].id, @members[to].id, most)

  inked = @engines.inked else panic("the ink is possible if there's a gap")
  spans = @spans(@pencilled)
  proof most_is_by_nodes(self, inked, spans, from, to, most)
  culprits = find_reason(inked, spans, from, to, most)
  rules = culprits.map(culprit => @pencilled[culprit.at])
  proof reason_is_by_ids(self, inked, spans_of(culprits), by_id(rules), from, to, most)
  rules
}

// Replaces all of the pencilled rules, and starts again from the inked ones.
fn Network.set_pencilled(edit self, take pencilled: List<PencilledRule>) {
  proved require are_oldest_first(pencilled), are_between(pencilled, @members)
  proved require every rule in pencilled { rule.handle.id < @next_handle }
  claim @pencilled == pencilled and @next_handle == old @next_handle and @has_same_ink(old self)

  spans = @spans(pencilled)
  @engines.set_pencil(spans)
  proof spans_are_combined(
    @engines.inked,
    @engines.combined(),
    @members,
    @rules,
    spans,
    by_id(pencilled),
  )
  @pencilled = pencilled
  @pencilled.shrink_to_fit()  // It may have had room for many rules that have since been inked.
}

fn Network.spans(self, pencilled: [PencilledRule]) -> List<Span> {
  claim are_named(result, ids(@members), by_id(pencilled))

  pencilled.map(rule => @span(rule))
}

fn Network.span(self, rule: PencilledRule) -> Span {
  claim is_named(result, ids(@members), rule.by_id())

  earlier = @find(rule.earlier) else panic("a pencilled rule's events are held")
  later = @find(rule.later) else panic("a pencilled rule's events are held")
  Span { earlier, later, least: rule.least, most: rule.most }
}

fn Network.position(self, handle: RuleHandle) -> Size {
  claim succeeds == @is_in_pencil(handle)
  claim if succeeds {
    result < @pencilled.size and @pencilled[result].handle == handle
  }

  at = @pencilled.partition_point(rule => rule.handle.id < handle.id)
  if @pencilled.get(at)?.handle != handle { fail UnknownRule { handle } }
  at
}

// Adds an edge in ink.
fn Network.constrain(edit self, edge: Edge) {
  proved require edge.from < @members.size and edge.to < @members.size
  spec rule = Edge { ..edge, from: (old @members)[edge.from].id, to: (old @members)[edge.to].id }
  claim @has_added(old self, [rule])
  claim (old self).is_possible() or not @is_possible()

  @engines.constrain(edge)
  proof edge_is_inked(old self, @engines, edge, rule)
  @rules = proof_only(@rules + [rule])
}

fn Network.node(self, event: Event) -> Node { @find(event) else fail UnknownEvent { event } }

fn Network.find(self, event: Event) -> Node? {
  claim if result is some(at) { @members.get(at) == event } else { not @members.has(event) }

  // The newest events have consecutive ids, so they're found without a search.
  guess = @members.size - (@next_id - event.id)
  if 0 <= guess < @members.size and @members[guess] == event { return guess }

  // So are the oldest, for as long as none of them has been collected.
  if event.id < @members.size and @members[event.id] == event { return event.id }

  at = @members.partition_point(member => member.id < event.id)
  if at < @members.size and @members[at] == event { at } else { none }
}
