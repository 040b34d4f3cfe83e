// A split of a small hypergraph into sides 0 and 1, and the method of Fiduccia and Mattheyses for
// improving it. That moves one part at a time, so it can climb out of a dip that batches can't.
import hint
import ./gathering { block, each_block, store_block }
import ./hypergraph { Hypergraph, Part }
import ./nets { Net }
import ./rows { make_room }

const max_passes = 8

// A pass ends after this many moves that haven't led to a better split.
const patience = 100

pub type Side = u8 where it <= 1

// What each side should weigh, and the most that it may.
pub data Goal { targets: [Int; 2], limits: [Int; 2] }

// The room that a side or a bay needs above this load, for parts to be able to come and go.
pub fn leeway(load: Int, heaviest_part: Int) -> Int { min(heaviest_part, load / 100) }

// Balancing coarse clusters exactly would spoil the cut, and finer levels can do it cheaply.
pub fn Goal.loosened(self, graph: Hypergraph) -> Goal {
  heaviest = graph.heaviest_weight()
  var limits = @limits
  for side, target in @targets {
    limits[side] = max(limits[side], target + leeway(target, heaviest))
  }

  Goal { ..self, limits }
}

// A part that has moved in this pass is locked, and so is its side of each of its nets. A locked
// count is too large to look like 0 or 1, which is right, since that pin won't move again.
const locked_part: u8 = 2
const locked_count: u32 = 0x8000_0000

pub type Halves {
  pub readonly side_of: List<Side>,
  loads: [Int; 2],
  cut: Int,
  // For each net, at half of its position, how many of its pins are on each side.
  pins_on: List<[u32; 2]>,
  // For each part, how much the cut would fall if it changed sides.
  gains: List<Int>,
}

pub fn Halves.new(graph: Hypergraph, take side_of: List<Side>) -> Halves {
  var loads = [0, 0]
  for part, side in side_of { loads[side] += graph.part_weights[part] }

  var cut = 0, gains = List.filled(graph.part_count(), 0)
  var pins_on = List.filled(graph.nets.words.size / 2, [u32(0); 2])
  graph.nets.each((net, pins) => {
    weight = graph.nets.weight(net)
    var ones: u32 = 0
    for part in pins { ones += u32(side_of[part]) }
    counts = [u32(pins.size) - ones, ones]
    pins_on[net / 2] = counts
    cut += weight * Int((counts[0] > 0) & (counts[1] > 0))
    gain_on = [weight * gain_from(counts, 0), weight * gain_from(counts, 1)]
    for part in pins { gains[part] += gain_on[side_of[part]] }
  })

  Halves { side_of, loads, cut, pins_on, gains }
}

// Whether a pin on this side would mend its net (1) or cut it (-1) by leaving.
inline fn gain_from(counts: [u32; 2], side: Side) -> Int {
  Int(counts[side] == 1) - Int(counts[1 - side] == 0)
}

// Returns the best of several splits. Each starts side 1 from one of the given parts, and is grown
// and then improved.
pub fn Halves.best_grown_from(graph: Hypergraph, goal: Goal, firsts: [Part]) -> Halves {
  require firsts.size > 0

  undivided = Halves(graph, List.filled(graph.part_count(), 0))
  var pass = Pass(), best: Halves? = none, settled = List<List<Side>>()
  for first in firsts {
    var halves = copy undivided
    pass.grow(graph, goal, first, edit halves)

    // A try that gets to where an earlier one has been would only follow it to the same end.
    var path = List<List<Side>>(), is_new = true
    for _ in 0..max_passes {
      is_new = not settled.has(halves.side_of)
      if not is_new { break }
      path.push(halves.side_of)
      if pass.run(graph, goal, edit halves) { continue }
      settled.append(path.take())
      break
    }

    if is_new and (best is not some(other) or halves.rank(goal) < other.rank(goal)) {
      best = halves
    }
  }

  best else panic("the first try is new")
}

// Lower is better: first the weight that's over the limits, and then the cut.
pub fn Halves.rank(self, goal: Goal) -> (Int, Int) { (excess(@loads, goal), @cut) }

inline fn excess(loads: [Int; 2], goal: Goal) -> Int {
  max(loads[0] - goal.limits[0], 0) + max(loads[1] - goal.limits[1], 0)
}

pub fn Halves.improve(edit self, graph: Hypergraph, goal: Goal) {
  var pass = Pass()
  for _ in 0..max_passes {
    if not pass.run(graph, goal, edit self) { break }
  }
}

// A split as a pass changes it, apart from the counts of pins, which are too many to copy.
type Pass {
  // Each part's side, or else `locked_part`. Only the gains of those that aren't locked are right.
  states: List<u8> = [],
  gains: List<Int> = [],
  loads: [Int; 2] = [0, 0],
  cut: Int = 0,
  // The weight of the nets that are locked on both sides, and so will stay cut.
  lasting_cut: Int = 0,
  moved: List<Part> = [],
  // The parts that aren't locked, by side and by gain. Each has an entry with at least its real
  // gain. One whose gain has fallen is only put right when it comes to the top.
  heaps: [Heap<Entry>; 2] = [Heap(), Heap()],
  // Buffers for one move.
  changes: List<Change> = [],
  pins: List<Part> = [],
  effect_at: List<u32> = [],
  effects: List<Effect> = [],
}

type Entry { gain: Int, part: Part }

// A net whose pins' gains change: by `rise` times its weight on the side that the part left, and by
// minus `fall` times its weight on the other.
type Change { net: Net, rise: u16, fall: u16 }

// What a change does to a pin in one of the three states.
type Effect { gain: Int, is_rise: Int }

inline fn comes_first(a: Entry, b: Entry) -> Bool { a.gain > b.gain }

fn Pass.new() -> Pass { Pass {} }

fn Pass.copy_split(edit self, halves: Halves) {
  @states.clear()
  for side in halves.side_of { @states.push(side) }
  @gains.clear()
  @gains.extend(halves.gains)
  (@loads, @cut, @lasting_cut) = (halves.loads, halves.cut, 0)
}

fn Pass.start(edit self, halves: Halves) {
  @copy_split(halves)
  @moved.clear()
  var entries = [
    replace(edit @heaps[0], Heap()).into_list(),
    replace(edit @heaps[1], Heap()).into_list(),
  ]
  for edit list in entries { list.clear() }
  for part, side in halves.side_of {
    entries[side].push(Entry { gain: halves.gains[part], part: Part(part) })
  }

  for side in 0..2 { @heaps[side] = Heap.of(entries[side].take(), comes_first) }
}

// Starts side 1 from one part, and adds whichever cuts least until it reaches its target.
fn Pass.grow(edit self, graph: Hypergraph, goal: Goal, first: Part, edit halves: Halves) {
  @start(halves)
  var next: Part? = first
  while @loads[1] < goal.targets[1] and next is some(part) {
    @move_and_lock(graph, part, edit halves.pins_on)
    next = @best_on(0)
  }

  var side_of = halves.side_of.take()
  for part in @moved { side_of[part] = 1 }
  halves = Halves(graph, side_of)
}

// Moves each part at most once, and keeps the best split that it saw. Returns whether that's better
// than the first.
fn Pass.run(edit self, graph: Hypergraph, goal: Goal, edit halves: Halves) -> Bool {
  @start(halves)
  var best = halves.rank(goal), kept = 0
  while @moved.size - kept < patience and (0, @lasting_cut) < best and @choose(goal) is some(part) {
    @move_and_lock(graph, part, edit halves.pins_on)
    rank = (excess(@loads, goal), @cut)
    if rank < best { (best, kept) = (rank, @moved.size) }
  }

  for part in @moved {
    unmove(graph.nets_of(part), halves.side_of[part], edit halves.pins_on)
  }

  if kept > 0 { @replay(graph, kept, edit halves) }
  kept > 0
}

// Undoes a part's move from this side, and unlocks its nets.
fn unmove(nets: [Net], side: Side, edit pins_on: [[u32; 2]]) {
  for net in nets {
    edit counts = pins_on[net / 2]
    counts[side] += 1
    counts[1 - side] = (counts[1 - side] & ~locked_count) - 1
  }
}

// Makes the first moves of the pass for good.
fn Pass.replay(edit self, graph: Hypergraph, count: Int, edit halves: Halves) {
  @copy_split(halves)
  for index in 0..count {
    part = @moved[index]
    _ = @move(graph, part, 0, edit halves.pins_on)
    halves.side_of[part] = 1 - halves.side_of[part]
    @states[part] = halves.side_of[part]
    @gains[part] = -@gains[part]
  }

  swap(edit halves.gains, edit @gains)
  (halves.loads, halves.cut) = (@loads, @cut)
}

fn Pass.move_and_lock(edit self, graph: Hypergraph, part: Part, edit pins_on: [[u32; 2]]) {
  from = Side(@states[part])
  @moved.push(part)
  risen = @move(graph, part, locked_count, edit pins_on)
  edit heap = @heaps[from]
  for other in @pins[..risen] {
    heap.push(Entry { gain: @gains[other], part: other }, comes_first)
  }
}

// Moves a part to the other side, where it adds `lock` to its nets' counts. Returns how many times
// a net raised another part's gain, and leaves those parts in order at the start of `pins`.
//
// Which nets and pins that affects is hard to predict, so each step lists them without a branch.
simd fn Pass.move(
  edit self,
  graph: Hypergraph,
  part: Part,
  lock: u32,
  edit pins_on: [[u32; 2]],
) -> Int {
  from = Side(@states[part])
  to: Side = 1 - from
  @states[part] = locked_part
  @loads[from] -= graph.part_weights[part]
  @loads[to] += graph.part_weights[part]
  @cut -= @gains[part]

  nets = graph.nets_of(part)
  make_room(edit @changes, nets.size + 1, Change { net: 0, rise: 0, fall: 0 })
  edit changes = @changes[..]
  var change_count = 0, lasting_cut = 0
  for net in nets {
    edit counts = pins_on[net / 2]
    (left, met) = (counts[from] - 1, counts[to])
    (counts[from], counts[to]) = (left, (met + 1) | lock)
    lasting_cut += graph.nets.weight(net) * Int((left & ~met) >> 31)
    changes[change_count] = Change {
      net,
      rise: u16(Int(left == 1) + Int(met == 0)),
      fall: u16(Int(met == 1) + Int(left == 0)),
    }

    change_count += Int(min(left, met) <= 1)
  }

  @lasting_cut += lasting_cut
  make_room(edit @effects, 3 * change_count, Effect { gain: 0, is_rise: 0 })
  var pin_count = 0
  for index, change in changes[..change_count] {
    (size, weight) = (graph.nets.size_of(change.net), graph.nets.weight(change.net))
    @effects[3 * index + from] = Effect {
      gain: weight * change.rise,
      is_rise: Int(change.rise > 0),
    }

    @effects[3 * index + to] = Effect { gain: -weight * change.fall, is_rise: 0 }
    if @pins.size < pin_count + size + block {
      hint.cold_path()
      @pins.grow_to(2 * (pin_count + size + block), 0)
      @effect_at.grow_to(@pins.size, 0)
    }

    each_block(graph.nets.words, change.net + 1, size, (done, pins) => {
      store_block(edit @pins, pin_count + done, k => pins[k])
      store_block(edit @effect_at, pin_count + done, _ => u32.wrap(3 * index))
    })

    pin_count += size
  }

  apply_effects(edit @pins[..pin_count], @effect_at[..pin_count], @effects, @states, edit @gains)
}

fn apply_effects(
  edit pins: [Part],
  effect_at: [u32],
  effects: [Effect],
  states: [u8],
  edit gains: [Int],
) -> Int {
  require pins.size == effect_at.size, states.size == gains.size

  var risen = 0
  for index in 0..pins.size {
    pin = pins[index]
    effect = effects[Int(effect_at[index]) + states[pin]]
    gains[pin] += effect.gain
    pins[risen] = pin
    risen += effect.is_rise
  }

  risen
}

fn Pass.best_on(edit self, side: Side) -> Part? {
  edit heap = @heaps[side]
  loop {
    Entry { gain, part } = try heap.peek()
    if @states[part] == locked_part {
      heap.pop(comes_first)
    } else if gain == @gains[part] {
      return part
    } else {
      heap.replace_first(Entry { gain: @gains[part], part }, comes_first)
    }
  }
}

// A move may take a side over its limit, and that side then has to give next. So sides that are
// both full can still trade.
fn Pass.choose(edit self, goal: Goal) -> Part? {
  if @loads[0] > goal.limits[0] { return @best_on(0) }
  if @loads[1] > goal.limits[1] { return @best_on(1) }

  first = @best_on(0) else return @best_on(1)
  second = @best_on(1) else return first
  first_excess = @loads[0] - goal.targets[0]
  if (@gains[first], first_excess) > (@gains[second], 0) { first } else { second }
}
