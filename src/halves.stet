// A split of a small hypergraph into sides 0 and 1, and the method of Fiduccia and Mattheyses for
// improving it. That moves one part at a time, so it can climb out of a dip that batches can't.
import parallel
import ./gathering { block, each_block, store_block }
import ./hypergraph { Hypergraph, Part }
import ./nets { Net, Nets }
import ./queue { Queues, locked_gain }
import ./rows { make_room }

const max_passes = 8
const words_per_share = 32_768

// A pass ends after this many moves that haven't led to a better split.
const patience = 100

pub type Side = u8 where it <= 1

// What each side should weigh, and the most that it may. The first anchors go on side 0.
pub data Goal { targets: [Int; 2], limits: [Int; 2], first_anchors: Int = 0 }

// The room that a side or a bay needs above this load, for parts to be able to come and go.
pub fn leeway(load: Int, heaviest_part: Int) -> Int { min(heaviest_part, load / 100) }

// Balancing coarse clusters exactly would spoil the cut, and finer levels can do it cheaply.
pub fn Goal.loosened(self, graph: Hypergraph) -> Goal {
  heaviest = graph.heaviest_weight()
  var limits = @limits
  for side, target in @targets {
    limits[side] = max(limits[side], target + leeway(target, heaviest))
  }

  Goal { ..self, limits }
}

// A part that has moved in this pass is locked. It's left out of its nets' counts, which get a flag
// on its side instead. A flagged count doesn't look like 0 or 1, which is right, since that pin
// won't move again.
const locked_part: u8 = 2
const locked_count: u32 = 0x8000_0000

pub type Halves {
  pub readonly side_of: List<Side>,
  anchor_count: Size,
  loads: [Int; 2],
  cut: Int,
  // For each net, at half of its position, how many of its pins are on each side.
  pins_on: List<[u32; 2]>,
  // For each part, how much the cut would fall if it changed sides.
  gains: List<Int>,
}

pub fn Halves.new(graph: Hypergraph, take side_of: List<Side>) -> Halves {
  var loads = [0, 0]
  for part, side in side_of { loads[side] += graph.weights.of(part) }

  bounds = graph.nets.bounds(words_per_share)
  var pins_on = List.filled(graph.nets.words.size / 2, [u32(0); 2])
  sides = side_of + [Side(0)]
  cuts = parallel.map_parts(edit pins_on, bounds.map(net => net / 2), (share, edit counts) => {
    count_pins(graph.nets, bounds[share], bounds[share + 1], sides, edit counts)
  })

  var gains = List.filled(side_of.size, 0)
  gains.parallel_chunks(side_of.size / bounds.size * 2 + 1, (first, edit some_gains) => {
    for index, edit gain in some_gains {
      gain = gain_of(graph, first + index, side_of[first + index], pins_on)
    }
  })

  Halves { side_of, anchor_count: graph.anchors.size, loads, cut: cuts.sum(), pins_on, gains }
}

// Fills in the counts of the nets from `first` up to `end`, and returns the weight of those that
// are cut. Nets are too short for a loop over each one's pins to be predicted, so it keeps a
// running total, in which a head counts as the extra part at the end of `sides`.
fn count_pins(nets: Nets, first: Int, end: Int, sides: [Side], edit pins_on: [[u32; 2]]) -> Int {
  var total: u32 = 0
  ones_so_far = nets.words[first..end].map(word => {
    total += u32(sides[min(word, sides.size - 1)])
    total
  })

  var cut = 0
  nets.each_in(first, end, (net, pins) => {
    ones = ones_so_far[net - first + pins.size] - ones_so_far[net - first]
    zeros = u32(pins.size) - ones
    pins_on[net / 2 - first / 2] = [zeros, ones]
    cut += nets.weight(net) * Int(min(zeros, ones) > 0)
  })

  cut
}

fn gain_of(graph: Hypergraph, part: Int, side: Side, pins_on: [[u32; 2]]) -> Int {
  var gain = 0
  for net in graph.nets_of(part) {
    gain += graph.nets.weight(net) * gain_from(pins_on[net / 2], side)
  }

  gain
}

// Whether a pin on this side would mend its net (1) or cut it (-1) by leaving.
inline fn gain_from(counts: [u32; 2], side: Side) -> Int {
  Int(counts[side] == 1) - Int(counts[1 - side] == 0)
}

// Returns the best of several splits. Each starts side 1 from one of the given parts, and is grown
// and then improved. If that part is an anchor, it starts from whichever cuts least.
pub fn Halves.best_grown_from(graph: Hypergraph, goal: Goal, firsts: [Part]) -> Halves {
  require firsts.size > 0

  var side_of = List.filled(graph.part_count(), Side(0))
  side_of[goal.first_anchors..graph.anchors.size].fill(1)
  undivided = Halves(graph, side_of)
  var pass = Pass(), best: Halves? = none, settled = List<List<Side>>()
  for first in firsts {
    var halves = pass.grow(graph, goal, first, undivided)

    // A try that gets to where an earlier one has been would only follow it to the same end.
    var path = List<List<Side>>(), is_new = true
    for _ in 0..max_passes {
      is_new = not settled.has(halves.side_of)
      if not is_new { break }
      path.push(halves.side_of)
      if pass.run(graph, goal, edit halves) { continue }
      settled.append(path.take())
      break
    }

    if is_new and (best is not some(other) or halves.rank(goal) < other.rank(goal)) {
      best = halves
    }
  }

  best else panic("the first try is new")
}

// Lower is better: first the weight that's over the limits, and then the cut.
pub fn Halves.rank(self, goal: Goal) -> (Int, Int) { (excess(@loads, goal), @cut) }

inline fn excess(loads: [Int; 2], goal: Goal) -> Int {
  max(loads[0] - goal.limits[0], 0) + max(loads[1] - goal.limits[1], 0)
}

pub fn Halves.improve(edit self, graph: Hypergraph, goal: Goal) {
  var pass = Pass()
  for _ in 0..max_passes {
    if not pass.run(graph, goal, edit self) { break }
  }
}

// A copy of a split, as a pass changes it.
type Pass {
  // Each part's side, or else `locked_part`. A locked part's gain is `locked_gain`.
  states: List<u8> = [],
  gains: List<Int> = [],
  pins_on: List<[u32; 2]> = [],
  loads: [Int; 2] = [0, 0],
  cut: Int = 0,
  moved: List<Part> = [],
  queues: Queues = Queues(),
  // Buffers for one move.
  changes: List<Change> = [],
  effects: List<Int> = [],
  pins: List<Part> = [],
  effect_at: List<u32> = [],
}

// A net whose pins' gains change, with its counts of those that a part left and those that it met.
type Change { net: Net, left: u32, met: u32 }

fn Pass.new() -> Pass { Pass {} }

fn Pass.copy_split(edit self, halves: Halves) {
  @states.clear()
  for side in halves.side_of { @states.push(side) }
  @gains.clear()
  @gains.extend(halves.gains)
  @pins_on.clear()
  @pins_on.extend(halves.pins_on)
  (@loads, @cut) = (halves.loads, halves.cut)
}

fn Pass.start(edit self, halves: Halves) {
  @copy_split(halves)
  @states[..halves.anchor_count].fill(locked_part)
  @gains[..halves.anchor_count].fill(locked_gain)
  @moved.clear()
  @queues.start(@states, @gains)
}

// Starts side 1 from one part, and adds whichever cuts least until it reaches its target.
fn Pass.grow(edit self, graph: Hypergraph, goal: Goal, first: Part, undivided: Halves) -> Halves {
  @start(undivided)
  var next: Part? = if first < graph.anchors.size { @best_on(0) } else { first }
  while @loads[1] < goal.targets[1] and next is some(part) {
    @move_and_lock(graph, part)
    next = @best_on(0)
  }

  var side_of = copy undivided.side_of
  for part in @moved { side_of[part] = 1 }
  Halves(graph, side_of)
}

// Moves each part at most once, and keeps the best split that it saw. Returns whether that's better
// than the first.
fn Pass.run(edit self, graph: Hypergraph, goal: Goal, edit halves: Halves) -> Bool {
  @start(halves)
  var best = halves.rank(goal), kept = 0
  while @moved.size - kept < patience and @choose(goal) is some(part) {
    @move_and_lock(graph, part)
    rank = (excess(@loads, goal), @cut)
    if rank < best { (best, kept) = (rank, @moved.size) }
  }

  if kept > 0 { @replay(graph, kept, edit halves) }
  kept > 0
}

// Makes the first moves of the pass for good. They're usually far fewer than the rest.
fn Pass.replay(edit self, graph: Hypergraph, count: Int, edit halves: Halves) {
  @copy_split(halves)
  for index in 0..count {
    part = @moved[index]
    _ = @move(graph, part, false)
    halves.side_of[part] = 1 - halves.side_of[part]
    @states[part] = halves.side_of[part]
    @gains[part] = -@gains[part]
  }

  swap(edit halves.gains, edit @gains)
  swap(edit halves.pins_on, edit @pins_on)
  (halves.loads, halves.cut) = (@loads, @cut)
}

fn Pass.move_and_lock(edit self, graph: Hypergraph, part: Part) {
  from = Side(@states[part])
  @moved.push(part)
  risen = @move(graph, part, true)
  @gains[part] = locked_gain
  @queues.note_move(from, @pins[..risen], @gains)
}

// Moves a part to the other side. Returns how many times a net raised another part's gain, and
// leaves those parts in order at the start of `pins`.
//
// Which nets and pins that affects is hard to predict, so each step lists them without a branch.
fn Pass.move(edit self, graph: Hypergraph, part: Part, locks: Bool) -> Int {
  from = Side(@states[part])
  @states[part] = locked_part
  @loads[from] -= graph.weights.of(part)
  @loads[1 - from] += graph.weights.of(part)
  @cut -= @gains[part]

  nets = graph.nets_of(part)
  make_room(edit @changes, nets.size, Change { net: 0, left: 0, met: 0 })
  count = recount(nets, from, locks, edit @pins_on, edit @changes[..nets.size])
  make_room(edit @effects, 3 * count, 0)
  loop {
    if list_effects(graph.nets, @changes[..count], from, edit @effects, edit @pins, edit @effect_at)
        is some(size) {
      return apply_effects(edit @pins[..size], @effect_at[..size], @effects, @states, edit @gains)
    }

    @pins.grow_to(2 * @pins.size + 1024, 0)
    @effect_at.grow_to(@pins.size, 0)
  }
}

// Moves a pin of each net, and lists the nets that change the gain of some part that isn't locked.
fn recount(
  nets: [Net],
  from: Side,
  locks: Bool,
  edit pins_on: [[u32; 2]],
  edit changes: [Change],
) -> Int {
  require changes.size == nets.size

  var count = 0
  for net in nets {
    edit counts = pins_on[net / 2]
    (left, met) = (counts[from] - 1, counts[1 - from])
    (counts[from], counts[1 - from]) = (left, if locks { met | locked_count } else { met + 1 })
    changes[count] = Change { net, left, met }
    count += Int(min(left, met) <= 1) & Int((left | met) & ~locked_count != 0)
  }

  count
}

// Each change has an effect for a pin in each of the three states: twice what its gain changes by,
// plus 1 if that counts as a rise. Lists the changes' pins, each with where its net's effects are.
// Returns how many there are, or none if they don't fit.
simd fn list_effects(
  nets: Nets,
  changes: [Change],
  from: Side,
  edit effects: [Int],
  edit pins: [Part],
  edit effect_at: [u32],
) -> Int? {
  require pins.size == effect_at.size

  words = nets.words[..]
  var count: Size = 0
  for index, Change { net, left, met } in changes {
    (size, weight) = (nets.size_of(net), nets.weight(net))
    (rise, fall) = (Int(left == 1) + Int(met == 0), Int(met == 1) + Int(left == 0))
    edit its_effects = effects[3 * index..3 * index + 3]
    its_effects[from] = weight * (2 * rise) + (rise + 1) / 2
    its_effects[1 - from] = weight * (-2 * fall)
    if count + size + block > pins.size { return none }
    each_block(words, net + 1, size, (done, some_pins) => {
      store_block(edit pins, count + done, k => some_pins[k])
      store_block(edit effect_at, count + done, _ => u32(3 * index))
    })

    count += size
  }

  count
}

fn apply_effects(
  edit pins: [Part],
  effect_at: [u32],
  effects: [Int],
  states: [u8],
  edit gains: [Int],
) -> Int {
  require pins.size == effect_at.size, states.size == gains.size

  var risen = 0
  for index in 0..pins.size {
    pin = pins[index]
    effect = effects[Int(effect_at[index]) + states[pin]]
    gains[pin] += effect >> 1
    pins[risen] = pin
    risen += effect & 1
  }

  risen
}

fn Pass.best_on(edit self, side: Side) -> Part? {
  gain = try @queues.best_gain(side, @gains)
  @queues.best_part(side, gain, @gains)
}

// A move may take a side over its limit, and that side then has to give next. So sides that are
// both full can still trade.
fn Pass.choose(edit self, goal: Goal) -> Part? {
  if @loads[0] > goal.limits[0] { return @best_on(0) }
  if @loads[1] > goal.limits[1] { return @best_on(1) }

  first = @queues.best_gain(0, @gains) else return @best_on(1)
  second = @queues.best_gain(1, @gains) else locked_gain
  first_excess = @loads[0] - goal.targets[0]
  side = Int((first, first_excess) <= (second, 0))
  @queues.best_part(side, max(first, second), @gains)
}
