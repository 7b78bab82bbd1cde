// Why the culprits that are found are a clash or a reason, and all fall short by the same amount.

part of clash

spec fn contradict(rules: [Edge], spans: [Span]) -> Bool {
  every timing: Timing {
    not (keeps_all(timing, rules) and keeps_spans(timing, spans))
  }
}

spec fn breaks(timing: Timing, span: Span, limit: Limit) -> Bool {
  gap = timing.gap(span.earlier, span.later)
  match limit {
    :least => span.least is some(least) and gap < least
    :most => span.most is some(most) and gap > most
  }
}

// Whether a timing keeps to the rules, and to all of the culprits but one.
spec fn spares(timing: Timing, rules: [Edge], culprits: [Culprit], spared: Culprit) -> Bool {
  keeps_all(timing, rules)
    and every culprit in culprits { culprit.at == spared.at or keeps_span(timing, culprit.span) }
}

// Whether the other culprits can all be kept, by breaking this one's limit.
spec fn is_needed(rules: [Edge], culprits: [Culprit], culprit: Culprit) -> Bool {
  opaque
  any timing: Timing {
    spares(timing, rules, culprits, culprit) and breaks(timing, culprit.span, culprit.limit)
  }
}

spec fn are_culprits(rules: [Edge], culprits: [Culprit]) -> Bool {
  contradict(rules, spans_of(culprits))
    and every culprit in culprits { is_needed(rules, culprits, culprit) }
}

spec fn are_in_order(culprits: [Culprit]) -> Bool {
  every j in 0..culprits.size {
    every i in 0..j { culprits[i].at < culprits[j].at }
  }
}

proof fn lone_span_is_culprit(rules: [Edge], culprit: Culprit, timing: Timing) {
  require contradict(rules, [culprit.span]), keeps_all(timing, rules)
  require keeps_span(timing, culprit.span) or breaks(timing, culprit.span, culprit.limit)
  claim are_culprits(rules, [culprit])
}

proof fn halves_contradict(rules: [Edge], spans: [Span], first: Size, middle: Size, end: Size) {
  require first <= middle <= end <= spans.size, contradict(rules, spans[first..end])
  claim contradict(with_spans(rules, spans[first..middle]), spans[middle..end])
}

proof fn older_half_contradicts(rules: [Edge], older: [Span], newer: [Culprit]) {
  require are_culprits(with_spans(rules, older), newer)
  claim contradict(with_spans(rules, spans_of(newer)), older)
}

proof fn halves_are_culprits(
  rules: [Edge],
  spans: [Span],
  first: Size,
  middle: Size,
  older: [Culprit],
  newer: [Culprit],
) {
  require first <= middle <= spans.size, are_drawn_from(older, spans), are_drawn_from(newer, spans)
  require every culprit in older { first <= culprit.at < middle }
  require every culprit in newer { middle <= culprit.at }
  require are_culprits(with_spans(rules, spans[first..middle]), newer)
  require are_culprits(with_spans(rules, spans_of(newer)), older)
  claim are_culprits(rules, older + newer) and are_drawn_from(older + newer, spans)

  prove spans_of(older + newer) == spans_of(older) + spans_of(newer)
  prove every culprit in older { is_needed(rules, older + newer, culprit) } by {
    still_needed(with_spans(rules, spans_of(newer)), older, rules, older + newer, culprit)
  }

  // These were needed beside all of the older half, so they are beside a part of it.
  prove every culprit in newer { is_needed(rules, older + newer, culprit) } by {
    prove every other in older { spans[first..middle][other.at - first] == other.span }
    still_needed(with_spans(rules, spans[first..middle]), newer, rules, older + newer, culprit)
  }
}

proof fn still_needed(
  strict: [Edge],
  some_culprits: [Culprit],
  rules: [Edge],
  culprits: [Culprit],
  culprit: Culprit,
) {
  require is_needed(strict, some_culprits, culprit)
  require every timing: Timing {
    if spares(timing, strict, some_culprits, culprit) { spares(timing, rules, culprits, culprit) }
  }

  claim is_needed(rules, culprits, culprit)
}

// Returns the rules with all of the culprits but one.
spec fn with_others(rules: [Edge], culprits: [Culprit], at: Int) -> [Edge] {
  require 0 <= at < culprits.size

  with_spans(rules, spans_of(culprits).without(at))
}

proof fn others_can_be_met(rules: [Edge], culprits: [Culprit], at: Int) {
  require are_in_order(culprits), 0 <= at < culprits.size, is_needed(rules, culprits, culprits[at])
  claim can_be_met(with_others(rules, culprits, at))
}

proof fn culprits_clash(rules: [Edge], culprits: [Culprit]) {
  require are_in_order(culprits), are_culprits(rules, culprits)
  claim is_clash(rules, spans_of(culprits))

  prove every at in 0..culprits.size { can_be_met(with_others(rules, culprits, at)) } by {
    others_can_be_met(rules, culprits, at)
  }
}

// Moves one timing toward another, so that a span's gap changes by as much as it can, up to `step`.
// No other gap changes by more, or goes past what it is in the other timing.
spec fn toward(start: Timing, goal: Timing, span: Span, step: Int) -> Timing {
  opaque

  require step >= 0

  claim every from: Node {
    every to: Node {
      min(start.gap(from, to), goal.gap(from, to)) <= result.gap(from, to)
        and result.gap(from, to) <= max(start.gap(from, to), goal.gap(from, to))
        and -step <= result.gap(from, to) - start.gap(from, to) <= step
    }
  }

  claim result.gap(span.earlier, span.later) == max(
    start.gap(span.earlier, span.later) - step,
    min(goal.gap(span.earlier, span.later), start.gap(span.earlier, span.later) + step),
  )

  shift =
    max(start.at(span.earlier) - goal.at(span.earlier), start.at(span.later) - goal.at(span.later))
  blend(start, step, blend(start, 0, goal, shift, true), 0, false)
}

// Whether a timing is within an amount of keeping to a span.
spec fn stretches(timing: Timing, span: Span, amount: Int) -> Bool {
  gap = timing.gap(span.earlier, span.later)
  (if span.least is some(least) { least - amount <= gap })
    and if span.most is some(most) { gap <= most + amount }
}

spec fn can_stretch(rules: [Edge], culprits: [Culprit], culprit: Culprit, amount: Int) -> Bool {
  opaque
  any timing: Timing {
    spares(timing, rules, culprits, culprit) and stretches(timing, culprit.span, amount)
  }
}

// If stretching one culprit settles the clash, so does stretching another as far.
proof fn stretch_is_passed_on(rules: [Edge], culprits: [Culprit], i: Int, j: Int, amount: Int) {
  require are_in_order(culprits), 0 <= i < culprits.size, 0 <= j < culprits.size, amount >= 0
  require can_stretch(rules, culprits, culprits[i], amount), is_needed(rules, culprits, culprits[j])
  claim can_stretch(rules, culprits, culprits[j], amount)

  if i == j { return }
  (a, b) = (culprits[i], culprits[j])
  prove every start: Timing {
    every goal: Timing {
      if spares(start, rules, culprits, a)
          and stretches(start, a.span, amount)
          and spares(goal, rules, culprits, b) {
        can_stretch(rules, culprits, b, amount)
      }
    }
  } by {
    moved = toward(start, goal, a.span, amount)
    prove keeps_span(goal, a.span) and keeps_span(start, b.span)
    prove keeps_span(moved, a.span)
    prove keeps_all(moved, rules)
    prove every k in 0..culprits.size { k == i or k == j or keeps_span(moved, culprits[k].span) }
    prove spares(moved, rules, culprits, b) and stretches(moved, b.span, amount)
  }
}

// No timing that keeps to the others gets past a culprit, since one on the way would keep to it
// too.
proof fn limit_is_always_broken(rules: [Edge], culprits: [Culprit], at: Int, goal: Timing) {
  require are_in_order(culprits), are_culprits(rules, culprits), 0 <= at < culprits.size
  require spares(goal, rules, culprits, culprits[at])
  claim breaks(goal, culprits[at].span, culprits[at].limit)

  Culprit { span, limit, .. } = culprits[at]
  prove is_needed(rules, culprits, culprits[at])
  prove every start: Timing {
    if spares(start, rules, culprits, culprits[at]) and breaks(start, span, limit) {
      breaks(goal, span, limit)
    }
  } by {
    gap = start.gap(span.earlier, span.later)
    step = if limit == :least { (span.least else 0) - gap } else { gap - (span.most else 0) }
    moved = toward(start, goal, span, step)
    prove keeps_all(moved, rules)
    prove every k in 0..culprits.size { k == at or keeps_span(moved, culprits[k].span) }
    prove not keeps_spans(moved, spans_of(culprits))
    prove not keeps_span(moved, span)
  }
}

// How far a timing is from keeping to a culprit's limit.
spec fn overshoot(timing: Timing, culprit: Culprit) -> Int {
  gap = timing.gap(culprit.span.earlier, culprit.span.later)
  match culprit.limit {
    :least => (culprit.span.least else 0) - gap
    :most => gap - (culprit.span.most else 0)
  }
}

proof fn beyond_is_least_overshoot(rules: [Edge], culprit: Culprit, shortfall: Int) {
  require if culprit.limit == :least {
    culprit.span.least is not none
  } else {
    culprit.span.most is not none
  }

  claim is_beyond(rules, culprit.span, culprit.limit, shortfall)
    == ((every timing: Timing {
      if keeps_all(timing, rules) { overshoot(timing, culprit) >= shortfall }
    })
      and any timing: Timing {
        keeps_all(timing, rules) and overshoot(timing, culprit) <= shortfall
      })

  Span { earlier, later, least, most } = culprit.span
  if culprit.limit == :least {
    most_is_reached(rules, earlier, later, (least else 0) - shortfall)
  } else {
    most_is_reached(rules, later, earlier, -((most else 0) + shortfall))
  }
}

proof fn most_is_reached(rules: [Edge], from: Int, to: Int, most: Int) {
  claim is_most(rules, from, to, most)
    == ((every timing: Timing {
      if keeps_all(timing, rules) { timing.gap(from, to) <= most }
    }) and any timing: Timing { keeps_all(timing, rules) and timing.gap(from, to) >= most })

  prove if is_most(rules, from, to, most) {
    rules_imply(rules, from, to, as_bound(most))
      and not rules_imply(rules, from, to, as_bound(most - 1))
  }
}

proof fn shortfall_is_least_stretch(rules: [Edge], culprits: [Culprit], at: Int, shortfall: Int) {
  require are_in_order(culprits), are_culprits(rules, culprits), 0 <= at < culprits.size
  claim falls_short(rules, spans_of(culprits), at, culprits[at].limit, shortfall)
    == (shortfall > 0
      and can_stretch(rules, culprits, culprits[at], shortfall)
      and not can_stretch(rules, culprits, culprits[at], shortfall - 1))

  (culprit, others) = (culprits[at], with_others(rules, culprits, at))
  prove every timing: Timing {
    keeps_all(timing, others) == spares(timing, rules, culprits, culprit)
  }

  prove every timing: Timing {
    if spares(timing, rules, culprits, culprit) {
      overshoot(timing, culprit) > 0
        and stretches(timing, culprit.span, shortfall) == (overshoot(timing, culprit) <= shortfall)
        and stretches(timing, culprit.span, shortfall - 1)
          == (overshoot(timing, culprit) < shortfall)
    }
  } by {
    limit_is_always_broken(rules, culprits, at, timing)
  }

  beyond_is_least_overshoot(others, culprit, shortfall)
}

proof fn all_fall_short(rules: [Edge], culprits: [Culprit], shortfall: Int) {
  require are_in_order(culprits), are_culprits(rules, culprits), culprits.size > 0
  require falls_short(rules, spans_of(culprits), 0, culprits[0].limit, shortfall)
  claim shortfall > 0 and every at, culprit in culprits {
    falls_short(rules, spans_of(culprits), at, culprit.limit, shortfall)
  }

  shortfall_is_least_stretch(rules, culprits, 0, shortfall)
  prove every at, culprit in culprits {
    falls_short(rules, spans_of(culprits), at, culprit.limit, shortfall)
  } by {
    stretch_is_passed_on(rules, culprits, 0, at, shortfall)
    if can_stretch(rules, culprits, culprit, shortfall - 1) {
      stretch_is_passed_on(rules, culprits, at, 0, shortfall - 1)
    }

    // So the least stretch that settles the clash is the same for this one as for the first.
    shortfall_is_least_stretch(rules, culprits, at, shortfall)
  }
}

spec fn asks_for_more(edge: Edge, from: Node, to: Node, most: Int) -> Bool {
  edge.from == to and edge.to == from and edge.weight == -most - 1
}

proof fn asking_for_more_clashes(
  rules: [Edge],
  spans: [Span],
  from: Node,
  to: Node,
  most: Int,
  more: Edge,
) {
  require is_most(with_spans(rules, spans), from, to, most), asks_for_more(more, from, to, most)
  claim contradict(rules + [more], spans)

  most_is_reached(with_spans(rules, spans), from, to, most)
}

proof fn culprits_are_reason(
  rules: [Edge],
  spans: [Span],
  culprits: [Culprit],
  from: Node,
  to: Node,
  most: Int,
  more: Edge,
) {
  require is_most(with_spans(rules, spans), from, to, most), asks_for_more(more, from, to, most)
  require are_drawn_from(culprits, spans), are_culprits(rules + [more], culprits)
  claim is_reason(rules, spans_of(culprits), from, to, most)

  prove every timing: Timing {
    keeps_all(timing, rules + [more]) == (keeps_all(timing, rules) and timing.gap(from, to) > most)
  }

  // A timing that reaches the limit with all of the spans does so with the culprits alone.
  prove every timing: Timing {
    if keeps_spans(timing, spans) { keeps_spans(timing, spans_of(culprits)) }
  }

  // That makes the limit exact, since the culprits rule out any more.
  most_is_reached(with_spans(rules, spans), from, to, most)
  most_is_reached(with_spans(rules, spans_of(culprits)), from, to, most)
  prove every at in 0..culprits.size {
    not is_most(with_others(rules, culprits, at), from, to, most)
  } by {
    others_can_be_met(rules + [more], culprits, at)
    most_is_reached(with_others(rules, culprits, at), from, to, most)
  }
}
