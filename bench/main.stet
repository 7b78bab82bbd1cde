// Times the package on networks of several shapes, and checks a sample of their gaps. Its arguments
// are the number of events in each, and any shapes to limit it to. It exits with 1 if a collection
// changed a gap or added too much.

import cues { Event, Network }
import random
import ./checks { check }

table Shape      | held_one_in: Int | max_growth: Size {
  chain          | 100              | 0
  ordered_list   | 1                | 0
  scenes         | 20               | 0
  deadline       | 10               | 0
  two_hubs       | 1_000_000_000    | 0
  exact_star     | 2                | 0
  grid           | 50               | 0
  grid_growing   | 50               | 20
  tangle         | 200              | 0
  tangle_held    | 2                | 0
  tangle_unbound | 25               | Size.largest()
  tangle_growing | 10               | 20
}

// Every rule is made to fit a hidden schedule, so the network is always possible.
type Builder { rng: random.Rng, plan: Network, events: List<Event>, times: List<Int> }

fn Builder.new(size: Size) -> Builder {
  var rng = random.new(1), plan = Network.new(), events = List<Event>(), times = List<Int>()
  for i in 0..size {
    events.push(plan.add_event())
    times.push(100 * i + rng.below(50))
  }

  Builder { rng, plan, events, times }
}

fn Builder.tie(edit self, a: Int, b: Int, play: Int = 40) {
  gap = @times[b] - @times[a]
  @plan.between(@events[a], @events[b], gap - @rng.between(0, play), gap + @rng.between(0, play))
}

// Adds the rules between an event and those before it.
fn Builder.attach(edit self, shape: Shape, i: Int) {
  match shape {
    :chain => @tie(i - 1, i)
    :ordered_list => @plan.at_least(@events[i - 1], @events[i], 4)
    :scenes => for _ in 0..2 { @tie(@rng.between(max(i - 12, 0), i - 1), i) }
    :deadline => {
      @tie(i - 1, i)
      @tie(0, i, play: 400)
    }
    :two_hubs => for hub in 0..2 { @tie(hub, i) }
    :exact_star => @tie(1, i, play: 0)
    :grid | :grid_growing => {
      width = @events.size.isqrt()
      if i % width > 0 { @tie(i - 1, i) }
      if i >= width { @tie(i - width, i) }
    }
    :tangle | :tangle_held | :tangle_unbound | :tangle_growing => for _ in 0..2 {
      @tie(@rng.below(i), i)
    }
  }
}

fn measure(shape: Shape, size: Size) {
  start = Clock.monotonic()
  var builder = Builder.new(size)
  for i in 1..size { builder.attach(shape, i) }
  building = Clock.monotonic() - start

  var held = List<Event>(), rng = random.new(2)
  for i, event in builder.events {
    if i % shape.held_one_in == 0 or (shape == :two_hubs and i == 1) { held.push(event) }
  }

  var plan = take builder.plan
  pairs = List.filled_by(20, _ => (held[rng.below(held.size)], held[rng.below(held.size)]))
  constraints = plan.constraint_count()
  asked = Clock.monotonic()
  before = pairs.map(((a, b)) => plan.gap(a, b))
  collecting = Clock.monotonic()
  plan = plan.collect(held, shape.max_growth)
  collected = Clock.monotonic()
  after = pairs.map(((a, b)) => plan.gap(a, b))
  finished = Clock.monotonic()

  left = plan.events().size
  Console.print(
    shape.name.pad_end(15) + columns(
      [
        building.ms(),
        (collected - collecting).ms(),
        held.size,
        left,
        constraints,
        plan.constraint_count(),
        (collecting - asked).micros() / pairs.size,
        (finished - collected).micros() / pairs.size,
      ].map(n => "{n}")
    )
  )

  check(before == after, "the gaps in {shape.name}")
  allowed = constraints + i128(size - left) * shape.max_growth
  check(plan.constraint_count() <= allowed, "the growth of {shape.name}")
}

fn columns(cells: [Text]) -> Text { cells.map(cell => cell.pad_start(12)).join("") }

fn usage() -> u8 {
  Log.line("usage: bench EVENTS [SHAPE...], with at least 2 events")
  2
}

fn main() -> u8 {
  args = Env.args()
  size = args.first()?.to_int() else return usage()
  if not 2 <= size <= Size.max_items() { return usage() }

  var shapes = List<Shape>()
  for name in args[1..] {
    shapes.push(Shape.from_name(name.utf8_lossy()) else return usage())
  }

  if shapes.is_empty() { shapes.extend(Shape.all) }

  Console.print(
    "".pad_end(15) + columns([
      "build ms", "collect ms", "held", "events left", "constraints", "left", "gap us", "after",
    ])
  )
  for shape in shapes { measure(shape, size) }

  0
}
