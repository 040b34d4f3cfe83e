// The plain version of recursive bisection.
import /src/halves { Goal }
import /src/mixing { mix }
import ./graphs { Graph }
import ./heaps

pub data Split { side_of: List<Int>, loads: [Int; 2], cut: Int, counts: List<[Int; 2]> }

pub fn Split.new(graph: Graph, side_of: [Int]) -> Split {
  var split = Split {
    side_of: List.filled(side_of.size, 0),
    loads: [graph.weights.sum(), 0],
    cut: 0,
    counts: graph.nets.map(net => [net.pins.size, 0]),
  }

  for part, side in side_of {
    if side == 1 { _ = split.flip(graph, part) }
  }

  split
}

fn gain_from(counts: [Int; 2], side: Int) -> Int {
  Int(counts[side] == 1) - Int(counts[1 - side] == 0)
}

fn Split.gain(self, graph: Graph, part: Int) -> Int {
  graph.nets_of[part].sum(net => graph.nets[net].weight * gain_from(@counts[net], @side_of[part]))
}

// Returns the other parts that gain more from a net than they did, once for each such net.
fn Split.flip(edit self, graph: Graph, part: Int) -> List<Int> {
  from = @side_of[part]
  @cut -= @gain(graph, part)
  @side_of[part] = 1 - from
  @loads[from] -= graph.weights[part]
  @loads[1 - from] += graph.weights[part]

  var risen = List<Int>()
  for net in graph.nets_of[part] {
    before = @counts[net]
    @counts[net][from] -= 1
    @counts[net][1 - from] += 1
    for other in graph.nets[net].pins {
      side = @side_of[other]
      if other != part and gain_from(@counts[net], side) > gain_from(before, side) {
        risen.push(other)
      }
    }
  }

  risen
}

fn Split.rank(self, goal: Goal) -> (Int, Int) {
  (max(@loads[0] - goal.limits[0], 0) + max(@loads[1] - goal.limits[1], 0), @cut)
}

// Each entry is a gain and a part. The order in which a heap gives up equal gains settles ties.
type Queues { heaps: List<List<(Int, Int)>>, moved: Set<Int> }

fn Queues.new(graph: Graph, split: Split) -> Queues {
  var entries = List.filled(2, List<(Int, Int)>())
  for part, side in split.side_of { entries[side].push((split.gain(graph, part), part)) }
  Queues { heaps: entries.map(list => heaps.arranged(list)), moved: Set() }
}

fn Queues.move(edit self, graph: Graph, part: Int, edit split: Split) {
  @moved.add(part)
  for other in split.flip(graph, part) {
    if @moved.has(other) { continue }
    heaps.push(edit @heaps[split.side_of[other]], (split.gain(graph, other), other))
  }
}

fn Queues.best_on(edit self, side: Int, graph: Graph, split: Split) -> Int? {
  loop {
    (gain, part) = copy try @heaps[side].first()
    if @moved.has(part) {
      heaps.pop(edit @heaps[side])
    } else if gain == split.gain(graph, part) {
      return part
    } else {
      heaps.replace_first(edit @heaps[side], (split.gain(graph, part), part))
    }
  }
}

fn Queues.choose(edit self, graph: Graph, split: Split, goal: Goal) -> Int? {
  for side in 0..2 {
    if split.loads[side] > goal.limits[side] { return @best_on(side, graph, split) }
  }

  first = @best_on(0, graph, split) else return @best_on(1, graph, split)
  second = @best_on(1, graph, split) else return first
  excess = split.loads[0] - goal.targets[0]
  if (split.gain(graph, first), excess) > (split.gain(graph, second), 0) { first } else { second }
}

pub fn Split.improve(edit self, graph: Graph, goal: Goal) {
  for _ in 0..8 {
    var trial = copy self, queues = Queues(graph, self), kept = 0
    while queues.moved.size - kept < 100 and queues.choose(graph, trial, goal) is some(part) {
      queues.move(graph, part, edit trial)
      if trial.rank(goal) < @rank(goal) { (self, kept) = (copy trial, queues.moved.size) }
    }

    if kept == 0 { break }
  }
}

pub fn best_try(graph: Graph, goal: Goal, seed: u64) -> Split {
  count = min((100_000 / (graph.pin_count() + 1)).clamp(1, 8), graph.weights.size)
  tries = List.filled_by(count, number => {
    var split = Split(graph, graph.weights.map(_ => 0)), queues = Queues(graph, split)
    var next: Int? = Int(mix(seed, number) % u64(graph.weights.size))
    while split.loads[1] < goal.targets[1] and next is some(part) {
      queues.move(graph, part, edit split)
      next = queues.best_on(0, graph, split)
    }

    split.improve(graph, goal)
    split
  })

  tries.min_by(split => split.rank(goal)) else panic("there's a part to grow from")
}

fn bisect(graph: Graph, goal: Goal, seed: u64) -> Split {
  var loose = goal
  for side, target in goal.targets {
    loose.limits[side] = max(goal.limits[side], target + min(graph.heaviest(), target / 100))
  }

  (coarse, cluster_of) = graphs.coarsen(graph, 100, seed) else return best_try(graph, loose, seed)
  coarse_sides = bisect(coarse, goal, mix(seed, 2)).side_of
  var split = Split(graph, cluster_of.map(cluster => coarse_sides[cluster]))
  split.improve(graph, loose)
  split
}

// The totals have to be small enough for their products to fit in an i128.
fn goal_for(total: Int, groups: [[Int]]) -> Goal {
  rooms = groups.map(group => group.sum(capacity => i128(min(capacity, total))))
  first = if rooms[0] == 0 { 0 } else { Int(total * rooms[0] / (rooms[0] + rooms[1])) }
  var goal = Goal { targets: [first, total - first], limits: [0, 0] }
  for side, group in groups {
    target = goal.targets[side]
    spare = max(rooms[side] - target, 0) / (1 + (group.size - 1).bit_width())
    goal.limits[side] = Int(min(target + spare, i128(total)))
  }

  goal
}

fn divide(graph: Graph, capacities: [Int], seed: u64) -> List<Int> {
  var bay_of = graph.weights.map(_ => 0)
  if capacities.size == 1 or bay_of.is_empty() { return bay_of }

  middle = capacities.size / 2
  groups = [capacities[..middle], capacities[middle..]]
  side_of = bisect(graph, goal_for(graph.weights.sum(), groups), seed).side_of
  for side in 0..2 {
    parts = List.filled_by(side_of.size, part => part).filter(part => side_of[part] == side)
    var cluster_of = side_of.map(_ => -1)
    for index, part in parts { cluster_of[part] = index }
    bays = divide(graphs.contract(graph, cluster_of), groups[side], mix(seed, side))
    for index, part in parts { bay_of[part] = side * middle + bays[index] }
  }

  bay_of
}

pub fn assign(graph: Graph, capacities: [Int], seed: u64) -> List<u16> {
  var bays = List<u16>(), needed = i128(graph.weights.sum()) * 105 / 100
  for bay in capacities.sorted_indexes((a, b) => a > b) {
    bays.push(u16(bay))
    needed -= max(capacities[bay] - graph.heaviest(), 0)
    if needed <= 0 { break }
  }

  bays.sort()
  divide(graph, bays.map(bay => capacities[bay]), seed).map(index => bays[index])
}
