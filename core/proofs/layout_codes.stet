// The scene collector and the hubs' collector each number the nodes in their own way. `codes` has
// the number that each node goes by.

part of layout

spec fn is_encoded(timing: Timing, coded: Timing, codes: [Node]) -> Bool {
  every node, code in codes { coded.at(code) == timing.at(node) }
}

spec fn encoded(timing: Timing, codes: [Node]) -> Timing {
  opaque

  claim if codes.all_distinct(code => code) { is_encoded(timing, result, codes) }

  code = codes.last() else return timing
  encoded(timing, codes[..codes.size - 1]).with_time(code, timing.at(codes.size - 1))
}

// The nodes that have no code take their times from `rest`.
spec fn decoded(coded: Timing, codes: [Node], rest: Timing) -> Timing {
  opaque

  claim is_encoded(result, coded, codes)
    and every node: Node { node < codes.size or result.at(node) == rest.at(node) }

  Timing {
    times: range_list(0, max(codes.size, rest.times.size))
      .map(node => if node < codes.size { coded.at(codes[node]) } else { rest.at(node) }),
    beyond: rest.beyond,
  }
}

spec fn say_same(rules: [Edge], coded_rules: [Edge], codes: [Node]) -> Bool {
  codes.all_distinct(code => code) and every timing: Timing {
    every coded: Timing {
      if is_encoded(timing, coded, codes) {
        keeps_all(timing, rules) == keeps_all(coded, coded_rules)
      }
    }
  }
}

proof fn renamed_says_same(rules: [Edge], codes: [Node]) {
  require codes.all_distinct(code => code),
    every rule in rules { max(rule.from, rule.to) < codes.size }
  claim say_same(rules, renamed(rules, codes), codes)
}

proof fn coding_keeps_possible(rules: [Edge], coded_rules: [Edge], codes: [Node]) {
  require say_same(rules, coded_rules, codes), can_be_met(rules)
  claim can_be_met(coded_rules)

  prove every timing: Timing {
    if keeps_all(timing, rules) { keeps_all(encoded(timing, codes), coded_rules) }
  }
}

proof fn coding_keeps_most(
  rules: [Edge],
  coded_rules: [Edge],
  codes: [Node],
  from: Node,
  to: Node,
  gap: Int?,
) {
  require say_same(rules, coded_rules, codes),
    max(from, to) < codes.size,
    is_most(rules, from, to, gap)
  claim is_most(coded_rules, codes[from], codes[to], gap)

  prove every bound: Bound {
    if rules_imply(rules, from, to, bound.most) {
      rules_imply(coded_rules, codes[from], codes[to], bound.most)
    }
  } by {
    prove every coded: Timing {
      if keeps_all(coded, coded_rules) { coded.gap(codes[from], codes[to]) <= bound.most }
    } by {
      prove keeps_all(decoded(coded, codes, coded), rules)
    }
  }

  prove every bound: Bound {
    if rules_imply(coded_rules, codes[from], codes[to], bound.most) {
      rules_imply(rules, from, to, bound.most)
    }
  } by {
    prove every timing: Timing {
      if keeps_all(timing, rules) { timing.gap(from, to) <= bound.most }
    } by {
      prove keeps_all(encoded(timing, codes), coded_rules)
    }
  }
}

proof fn coding_keeps_shrinking(
  before: [Edge],
  after: [Edge],
  coded_before: [Edge],
  coded_after: [Edge],
  codes: [Node],
  is_fixed: [Bool],
  lives: [Bool],
) {
  require say_same(before, coded_before, codes),
    say_same(after, coded_after, codes),
    shrinks(coded_before, coded_after, is_fixed)
  require lives.size == codes.size,
    every node, code in codes {
      if lives[node] { rules.remains(coded_after, is_fixed, code) }
    }

  claim is_thinned(before, after, lives)

  prove every timing: Timing {
    if keeps_all(timing, before) { keeps_all(timing, after) }
  } by {
    prove keeps_all(encoded(timing, codes), coded_before)
  }

  prove every timing: Timing {
    if keeps_all(timing, after) { can_complete_moving(timing, unmarked(lives), before) }
  } by {
    coded = encoded(timing, codes)
    prove every whole: Timing {
      if rules.restores(whole, coded, coded_before, coded_after, is_fixed) {
        brings_back(decoded(whole, codes, timing), timing, before, [], lives)
      }
    }
  }
}
