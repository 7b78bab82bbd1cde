// What follows from one collection, or from one after another.

part of numbering

pub proof fn timing_is_collected(
  before: [Edge],
  after: [Edge],
  others: [Edge],
  is_kept: [Bool],
  timing: Timing,
  smaller: Timing,
) {
  require is_collected(before, after, others, is_kept), is_renumbered(timing, smaller, is_kept)
  claim if keeps_all(timing, others) and keeps_all(timing, before) { keeps_all(smaller, after) }
  claim if keeps_all(timing, others) and keeps_all(smaller, after) {
    any whole: Timing { brings_back(whole, timing, before, others, is_kept) }
  }
}

pub proof fn collecting_keeps_possible(
  before: [Edge],
  after: [Edge],
  is_kept: [Bool],
  kept: [Node],
) {
  require lists_kept(is_kept, kept), is_collected(before, after, [], is_kept), can_be_met(before)
  claim can_be_met(after)

  prove every timing: Timing {
    if keeps_all(timing, before) { keeps_all(picked(timing, kept), after) }
  }
}

pub proof fn collecting_keeps_most(
  before: [Edge],
  after: [Edge],
  is_kept: [Bool],
  kept: [Node],
  from: Node,
  to: Node,
  gap: Int?,
) {
  (new_from, new_to) = (new_number(is_kept, from), new_number(is_kept, to))

  require lists_kept(is_kept, kept),
    is_collected(before, after, [], is_kept),
    is_kept.get(from) == true,
    is_kept.get(to) == true,
    is_most(before, from, to, gap)

  claim is_most(after, new_from, new_to, gap)

  prove every bound: Bound {
    if rules_imply(before, from, to, bound.most) {
      rules_imply(after, new_from, new_to, bound.most)
    }
  } by {
    prove every smaller: Timing {
      if keeps_all(smaller, after) { smaller.gap(new_from, new_to) <= bound.most }
    } by {
      timing_is_collected(before, after, [], is_kept, spread_out(smaller, is_kept), smaller)
    }
  }

  prove every bound: Bound {
    if rules_imply(after, new_from, new_to, bound.most) {
      rules_imply(before, from, to, bound.most)
    }
  } by {
    prove every timing: Timing {
      if keeps_all(timing, before) { timing.gap(from, to) <= bound.most }
    } by {
      timing_is_collected(before, after, [], is_kept, timing, picked(timing, kept))
    }
  }
}

pub proof fn thinning_keeps_limit(
  before: [Edge],
  after: [Edge],
  lives: [Bool],
  from: Node,
  to: Node,
  most: Int,
) {
  require is_thinned(before, after, lives), lives.get(from) != false, lives.get(to) != false
  claim rules_imply(after, from, to, most) == rules_imply(before, from, to, most)
}

pub proof fn thinning_keeps_most(
  before: [Edge],
  after: [Edge],
  lives: [Bool],
  from: Node,
  to: Node,
  gap: Int?,
) {
  require is_thinned(before, after, lives),
    lives.get(from) != false,
    lives.get(to) != false,
    is_most(before, from, to, gap)
  claim is_most(after, from, to, gap)
}

proof fn restoring_adds_up(
  first: [Edge],
  middle: [Edge],
  more: [Bool],
  fewer: [Bool],
  timing: Timing,
) {
  require is_thinned(first, middle, more),
    is_subset(fewer, more),
    any half: Timing { brings_back(half, timing, middle, [], fewer) }
  claim any whole: Timing { brings_back(whole, timing, first, [], fewer) }
}

pub proof fn thinning_adds_up(
  first: [Edge],
  middle: [Edge],
  last: [Edge],
  more: [Bool],
  fewer: [Bool],
) {
  require is_thinned(first, middle, more), is_thinned(middle, last, fewer), is_subset(fewer, more)
  claim is_thinned(first, last, fewer)
}

pub proof fn thinned_is_collected(
  first: [Edge],
  middle: [Edge],
  last: [Edge],
  lives: [Bool],
  is_kept: [Bool],
) {
  require is_thinned(first, middle, lives),
    is_collected(middle, last, [], is_kept),
    is_subset(is_kept, lives)
  claim is_collected(first, last, [], is_kept)

  prove every timing: Timing {
    every smaller: Timing {
      if is_renumbered(timing, smaller, is_kept) {
        (if keeps_all(timing, first) { keeps_all(smaller, last) })
          and if keeps_all(smaller, last) {
            any whole: Timing { brings_back(whole, timing, first, [], is_kept) }
          }
      }
    }
  } by {
    if keeps_all(smaller, last) { restoring_adds_up(first, middle, lives, is_kept, timing) }
  }
}
