// A split of a small hypergraph into sides 0 and 1, and the method of Fiduccia and Mattheyses for
// improving it. That moves one part at a time, so it can climb out of a dip that batches can't.
import ./hypergraph { Hypergraph, Part }

const max_passes = 8

// A pass ends after this many moves that haven't led to a better split.
const patience = 100

pub type Side = u8 where it <= 1

// What each side should weigh, and the most that it may.
pub data Goal { targets: [Int; 2], limits: [Int; 2] }

// The room that a side or a bay needs above this load, for parts to be able to come and go.
pub fn leeway(load: Int, heaviest_part: Int) -> Int { min(heaviest_part, load / 100) }

// Balancing coarse clusters exactly would spoil the cut, and finer levels can do it cheaply.
pub fn Goal.loosened(self, graph: Hypergraph) -> Goal {
  heaviest = graph.heaviest_weight()
  var limits = @limits
  for side, target in @targets {
    limits[side] = max(limits[side], target + leeway(target, heaviest))
  }

  Goal { ..self, limits }
}

pub type Halves {
  pub readonly side_of: List<Side>,
  loads: [Int; 2],
  cut: Int,
  pins_on: List<[u32; 2]>,  // For each net, how many of its pins are on each side.
  gains: List<Int>,         // For each part, how much the cut would fall if it changed sides.
}

pub fn Halves.new(graph: Hypergraph, take side_of: List<Side>) -> Halves {
  var loads = [0, 0]
  for part, side in side_of { loads[side] += graph.part_weights[part] }

  var cut = 0, gains = List.filled(graph.part_count(), 0)
  var pins_on = List.filled(graph.nets.words.size / 2, [u32(0); 2])
  graph.nets.each((net, _) => {
    weight = graph.nets.weight(net)
    edit counts = pins_on[net / 2]
    for part in graph.pins(net) { counts[side_of[part]] += 1 }
    if counts[0] > 0 and counts[1] > 0 { cut += weight }
    for part in graph.pins(net) { gains[part] += weight * gain_from(counts, side_of[part]) }
  })

  Halves { side_of, loads, cut, pins_on, gains }
}

// Whether a pin on this side would mend its net (1) or cut it (-1) by leaving.
inline fn gain_from(counts: [u32; 2], side: Side) -> Int {
  Int(counts[side] == 1) - Int(counts[1 - side] == 0)
}

// Starts side 1 from one part, and adds whichever cuts least until it reaches its target.
pub fn Halves.grown_from(graph: Hypergraph, goal: Goal, first: Part) -> Halves {
  var halves = Halves(graph, List.filled(graph.part_count(), 0))
  var queues = Queues(halves), next: Part? = first
  while halves.loads[1] < goal.targets[1] and next is some(part) {
    queues.move_and_lock(graph, part, edit halves)
    next = queues.best_on(0, halves)
  }

  halves
}

// Lower is better: first the weight that's over the limits, and then the cut.
pub fn Halves.rank(self, goal: Goal) -> (Int, Int) {
  (max(@loads[0] - goal.limits[0], 0) + max(@loads[1] - goal.limits[1], 0), @cut)
}

pub fn Halves.improve(edit self, graph: Hypergraph, goal: Goal) {
  for _ in 0..max_passes {
    if not @run_pass(graph, goal) { break }
  }
}

// Moves each part at most once, and goes back to the best split that it saw. Returns whether that's
// better than the first.
fn Halves.run_pass(edit self, graph: Hypergraph, goal: Goal) -> Bool {
  var queues = Queues(self), moved = List<Part>(), best = @rank(goal), kept = 0
  while moved.size - kept < patience and queues.choose(self, goal) is some(part) {
    queues.move_and_lock(graph, part, edit self)
    moved.push(part)
    if @rank(goal) < best { (best, kept) = (@rank(goal), moved.size) }
  }

  for part in moved[kept..] {
    @flip(graph, part, _ => {})
  }

  kept > 0
}

// Moves a part to the other side, and reports the other parts whose gains rose.
inline fn Halves.flip(edit self, graph: Hypergraph, part: Part, on_rise: fn(Part)) {
  from = @side_of[part]
  to: Side = 1 - from
  for net in graph.nets_of(part) {
    before = @pins_on[net / 2]
    var after = before
    after[from] -= 1
    after[to] += 1
    @pins_on[net / 2] = after

    changes = [
      gain_from(after, 0) - gain_from(before, 0),
      gain_from(after, 1) - gain_from(before, 1),
    ]
    if changes == [0, 0] { continue }
    for other in graph.pins(net) {
      if other == part { continue }
      @gains[other] += graph.nets.weight(net) * changes[@side_of[other]]
      if changes[@side_of[other]] > 0 { on_rise(other) }
    }
  }

  @side_of[part] = to
  @loads[from] -= graph.part_weights[part]
  @loads[to] += graph.part_weights[part]
  @cut -= @gains[part]
  @gains[part] = -@gains[part]
}

// The parts that haven't moved yet, by side and by gain. Each has an entry with at least its real
// gain. One whose gain has fallen is only put right when it comes to the top.
type Queues { heaps: [Heap<Entry>; 2], is_locked: List<Bool> }
type Entry { gain: Int, part: Part }

inline fn comes_first(a: Entry, b: Entry) -> Bool { a.gain > b.gain }

fn Queues.new(halves: Halves) -> Queues {
  var entries = [List<Entry>(), List<Entry>()]
  for part, side in halves.side_of {
    entries[side].push(Entry { gain: halves.gains[part], part: Part(part) })
  }

  Queues {
    heaps: [Heap.of(entries[0], comes_first), Heap.of(entries[1], comes_first)],
    is_locked: List.filled(halves.side_of.size, false),
  }
}

fn Queues.move_and_lock(edit self, graph: Hypergraph, part: Part, edit halves: Halves) {
  @is_locked[part] = true
  var risen = List<Part>()
  halves.flip(graph, part, other => if not @is_locked[other] { risen.push(other) })
  for other in risen {
    @heaps[halves.side_of[other]].push(
      Entry { gain: halves.gains[other], part: other },
      comes_first,
    )
  }
}

fn Queues.best_on(edit self, side: Side, halves: Halves) -> Part? {
  edit heap = @heaps[side]
  loop {
    Entry { gain, part } = try heap.peek()
    if @is_locked[part] {
      heap.pop(comes_first)
    } else if gain == halves.gains[part] {
      return part
    } else {
      heap.replace_first(Entry { gain: halves.gains[part], part }, comes_first)
    }
  }
}

// A move may take a side over its limit, and that side then has to give next. So sides that are
// both full can still trade.
fn Queues.choose(edit self, halves: Halves, goal: Goal) -> Part? {
  if halves.loads[0] > goal.limits[0] { return @best_on(0, halves) }
  if halves.loads[1] > goal.limits[1] { return @best_on(1, halves) }

  first = @best_on(0, halves) else return @best_on(1, halves)
  second = @best_on(1, halves) else return first
  first_excess = halves.loads[0] - goal.targets[0]
  if (halves.gains[first], first_excess) > (halves.gains[second], 0) { first } else { second }
}
