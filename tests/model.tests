// The plain version that the package is tested against. It calls nothing of the package's, keeps
// every event forever, and has a table of the greatest gap from each event to each other one.

pub type Model { greatest: List<List<i128?>>, pub readonly is_possible: Bool }

pub fn Model.new(event_count: Size) -> Model {
  var model = Model { greatest: [], is_possible: true }
  for _ in 0..event_count { model.add_event() }
  model
}

pub fn Model.add_event(edit self) {
  for edit row in @greatest { row.push(none) }
  var last: List<i128?> = List.filled(@greatest.size, none)
  last.push(0)
  @greatest.push(last)
}

// The most that `to` can be after `from`, or none if there's no limit.
pub fn Model.most(self, from: Size, to: Size) -> i128? { @greatest[from][to] }

// All that a collection has to keep: none if the plan is impossible, and otherwise these gaps.
pub fn Model.gaps_between(self, held: [Size]) -> List<i128?>? {
  if not @is_possible { return none }
  held.flat_map(a => held.map(b => @most(a, b)))
}

pub fn Model.allows(self, from: Size, to: Size, most: i128) -> Bool {
  back = @most(to, from) else return true
  most + back >= 0
}

pub fn Model.at_most(edit self, from: Size, to: Size, most: i128) {
  if not @allows(from, to, most) { @is_possible = false }
  if not @is_possible { return }
  for a in 0..@greatest.size {
    for b in 0..@greatest.size {
      before = @most(a, from) else continue
      after = @most(to, b) else continue
      total = before + most + after
      @greatest[a][b] = min(total, @most(a, b) else total)
    }
  }
}

// The plain version for networks that are too large for a table. It has only the rules, and finds a
// gap by applying every one of them until nothing changes.
pub type Rules { pub readonly tightest: Map<(Size, Size), i128> = Map() }

pub fn Rules.new() -> Rules { Rules {} }

pub fn Rules.at_most(edit self, from: Size, to: Size, most: i128) {
  if from != to {
    @tightest[(from, to)] = min(most, @tightest.get((from, to)) else most)
  }
}

// The most that each event can be after `from`, with none for no limit. The rules must be possible.
pub fn Rules.most_after(self, from: Size, event_count: Size) -> List<i128?> {
  var greatest: List<i128?> = List.filled(event_count, none), has_changed = true
  greatest[from] = 0
  while replace(edit has_changed, false) {
    for (a, b), most in @tightest {
      total = (greatest[a] else continue) + most
      if greatest[b] is some(known) and known <= total { continue }
      greatest[b] = total
      has_changed = true
    }
  }

  greatest
}
