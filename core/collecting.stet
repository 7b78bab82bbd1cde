// The steps of `Network.collect`. stale.stet says how a clearing goes.

part of cues

// Collects the inked rules, and puts some of the pencilled rules in place of all of them.
fn Network.collect_with(
  take self,
  take pencilled: List<PencilledRule>,
  held: [Event],
  max_growth: Size,
  search_limit: Size,
) -> Network fails UnknownEvent {
  proved require @has_in_order(pencilled)
  claim fails == held.any(event => not (old self).has(event))
  claim if succeeds {
    result.next_id == old @next_id
      and result.next_handle == old @next_handle
      and result.rules == old @rules
      and result.pencilled == pencilled
      and held.all(event => result.has(event))
      and every event in result.members { (old self).has(event) }
  }

  claim if succeeds and (old self).is_searched() {
    result.inked_count() - (old self).inked_count()
      <= max_growth * ((old self).events().size - result.events().size)
  }

  var is_held = @mark(held)
  spec is_held_by_caller = is_held
  spans = @spans(pencilled)
  for at, span in spans {
    invariant numbering.is_subset(is_held_by_caller, is_held)
    invariant every done in spans[..at] { is_held[done.earlier] and is_held[done.later] }

    is_held[span.earlier] = true
    is_held[span.later] = true
  }

  spec before = self
  Network { members, next_id, engines, next_handle, rules, .. } = take self
  (smaller, is_kept): (Engine?, List<Bool>) = match engines.into_inked() {
    some(possible) => possible.collect(is_held, max_growth, search_limit)
    // There are no constraints to join, so every dead event can go.
    none => (none, is_held)
  }

  kept = kept_nodes(is_kept)
  remaining = kept.map(node => members[node])
  proof if before.engines.inked is some(larger) and smaller is some(after) {
    history.nodes_are_collected(
      larger.rules(),
      after.rules(),
      ids(members),
      rules,
      is_kept,
      kept,
      ids(remaining),
    )
  }

  var collected = Network {
    members: remaining,
    next_id,
    engines: Engines.new(smaller),
    next_handle,
    rules,
  }

  prove every at, rule in pencilled {
    collected.members[new_number(is_kept, spans[at].earlier)] == rule.earlier
      and collected.members[new_number(is_kept, spans[at].later)] == rule.later
  }

  collected.set_pencilled(pencilled)

  prove every event in held {
    before.find(event) is some(node)
      and is_kept[node]
      and collected.members[new_number(is_kept, node)] == event
  }

  collected
}

// Returns whether each node is one of these events.
fn Network.mark(self, events: [Event]) -> List<Bool> {
  claim fails == events.any(event => not @has(event))
  claim if succeeds {
    result.size == @members.size
      and every event in events { @find(event) is some(node) and result[node] }
  }

  var is_marked = List.filled(@members.size, false)
  for event in events { is_marked[@node(event)] = true }

  is_marked
}

// Returns the pencilled rules that are left once stale pencil is cleared.
fn Network.without_stale(self, held: [Event], search_limit: Size) -> List<PencilledRule> {
  claim fails == held.any(event => not @has(event))
  claim if succeeds { @can_leave(result, held) }

  // Stale rules are judged in a collected copy, which has the same gaps and is quicker to search.
  // It's slower to make for each rule whose events it has to keep, so the plain cases go first.
  doubtful = @candidates(held)
  if doubtful.is_empty() { return doubtful }

  trial = (copy self).collect_with(doubtful, held, 0, search_limit)
  trial.survivors(held, search_limit)
}

// Returns the pencilled rules, less the stale ones that the ink plainly implies.
fn Network.candidates(self, held: [Event]) -> List<PencilledRule> {
  claim fails == held.any(event => not @has(event))
  claim if succeeds { @can_leave(result, held) }

  (spans, is_held) = (@spans(@pencilled), @mark(held))
  stays = stale.candidates(@engines.inked, spans, is_held)
  left = @chosen_rules(stays)
  proof chosen_can_be_left(self, spans, held, is_held, stays, left)
  left
}

// Returns the pencilled rules, less all of the stale ones that the held events don't need.
fn Network.survivors(self, held: [Event], search_limit: Size) -> List<PencilledRule> {
  claim fails == held.any(event => not @has(event))
  claim if succeeds { @can_leave(result, held) }

  (spans, is_held) = (@spans(@pencilled), @mark(held))
  stays = stale.survivors(@engines.inked, spans, is_held, search_limit)
  left = @chosen_rules(stays)
  proof chosen_can_be_left(self, spans, held, is_held, stays, left)
  left
}

fn Network.chosen_rules(self, is_chosen: [Bool]) -> List<PencilledRule> {
  proved require is_chosen.size == @pencilled.size
  claim @has_in_order(result)
  claim every at, rule in @pencilled { not is_chosen[at] or result.has(rule) }

  kept_nodes(is_chosen).map(at => @pencilled[at])
}
