// Chooses the cluster that a part should join. Each net divides its weight among the part's
// neighbors on it. A cluster's score is what its members get, over how many they are, so that
// clusters grow evenly. A hash breaks ties.
//
// The portions are floats, so each cluster's have to be added in the order of the part's nets.
import masks
import ./clusters { Clusters, Proposal, leader_of, leads }
import ./gathering { Run, block, each_block, lookahead, other_pin, prefetch_net, store_block }
import ./hypergraph { Hypergraph, Part }
import ./mixing { mix }
import ./nets { short_size }
import ./rows { lanes, load, look_up, make_room, row_of, store, use_vectors }

// A larger net says little about which of its pins belong together, and is slow to score.
const largest_scored_net = 64

// Up to this many neighbors, comparing every pair in vectors is quicker than a hash table.
const most_paired = 256

// One thread's buffers. `neighbors`, `portions` and `scores` have an item for each other pin of
// each of the run's nets, and `starts` says where each net's begin.
pub type Scorer {
  run: Run = Run(),
  neighbors: List<Part> = [],
  portions: List<F32> = [],
  starts: List<Size> = [],
  scores: List<F32> = [],
  table: Table = Table {},
}

pub fn Scorer.new() -> Scorer { Scorer {} }

pub fn Scorer.propose(
  edit self,
  graph: Hypergraph,
  clusters: Clusters,
  parts: [Part],
  seed: u64,
  edit proposals: List<Proposal>,
) {
  // Looking up every cluster's weight is slow, and needless while few are full. So then only the
  // winner's is, and a part that doesn't fit in its winner is scored again.
  are_many_full = clusters.max_weight / 4 < graph.total_weight() / clusters.count
  var targets = @targets_of(graph, clusters, parts, seed, are_many_full)
  if not are_many_full and 2 * clusters.heaviest > clusters.max_weight {
    var misfits = List<Int>()
    for index, part in parts {
      weight = graph.weights.of(part) + clusters.weights[targets[index]]
      if weight > clusters.max_weight { misfits.push(index) }
    }

    second_targets = @targets_of(graph, clusters, misfits.map(index => parts[index]), seed, true)
    for number, index in misfits { targets[index] = second_targets[number] }
  }

  for index, part in parts {
    target = targets[index]
    if target != part {
      proposals.push(Proposal { part, target, weight: graph.weights.of(part) })
    }
  }
}

// A part that has no cluster to join is its own target.
fn Scorer.targets_of(
  edit self,
  graph: Hypergraph,
  clusters: Clusters,
  parts: [Part],
  seed: u64,
  skips_full: Bool,
) -> List<Part> {
  var targets = parts.list(), done = 0
  while done < parts.size {
    @run.gather(graph, parts[done..])
    while not @list_neighbors(graph) {
      @neighbors.grow_to(2 * @neighbors.size + 1024, 0)
      @portions.grow_to(@neighbors.size, 0.0)
      @scores.grow_to(@neighbors.size, 0.0)
    }

    find_leaders(edit @neighbors, @starts[@run.net_count()], clusters.tags)
    @choose(edit targets[done..done + @run.part_count], clusters, seed, skips_full)
    done += @run.part_count
  }

  targets
}

// Returns false if the buffers are too small.
simd fn Scorer.list_neighbors(edit self, graph: Hypergraph) -> Bool {
  words = graph.nets.words[..]
  net_count = @run.net_count()
  make_room(edit @starts, net_count + 1, 0)
  edit ends = @starts[1..net_count + 1]
  edit neighbors = @neighbors[..]
  edit portions = @portions[..neighbors.size]
  nets = @run.nets[..net_count + lookahead]
  owners = @run.owners[..net_count]

  var count: Size = 0
  last_start = neighbors.size - largest_scored_net - 2 * lanes
  if last_start < 0 { return false }
  for index in 0..net_count {
    if count > last_start { return false }
    prefetch_net(words, nets[index + lookahead])
    net = Int(nets[index])
    others = short_size(words[net]) - 1
    if 1 <= others < largest_scored_net {
      portion = F32(graph.nets.weight(net)) / F32(others)
      owner = owners[index]
      each_block(words, net + 1, others, (done, pins) => {
        store_block(edit neighbors, count + done, k => other_pin(pins, k, owner))
        store_block(edit portions, count + done, _ => portion)
      })

      count += others
    }

    ends[index] = count
  }

  // A row that runs past the end has to hold real parts.
  neighbors[count..count + 2 * lanes].fill(0)
  true
}

// Replaces each of the first `count` neighbors by its leader.
simd fn find_leaders(edit neighbors: [Part], count: Int, tags: [u32]) {
  use_vectors()
  for at in 0..count by lanes {
    parts = load(neighbors, at)
    their_tags = look_up(tags, parts)
    store(edit neighbors, at, row_of(Part(0), k => leader_of(parts[k], their_tags[k])))
  }
}

inline fn count_members(leaders: [Part], count: Int, tags: [u32], edit members: [F32]) {
  for at in 0..count by lanes {
    their_tags = look_up(tags, load(leaders, at))
    store(edit members, at, row_of(F32(0), k => F32(i32(their_tags[k] & ~leads))))
  }
}

// Replaces each of the run's parts by its target. It goes backward, so that each part may overwrite
// whatever follows its own items.
simd fn Scorer.choose(
  edit self,
  edit parts: [Part],
  clusters: Clusters,
  seed: u64,
  skips_full: Bool,
) {
  use_vectors()
  tags = clusters.tags[..]
  var end = @starts[@run.net_count()]
  if not skips_full { count_members(@neighbors, end, tags, edit @scores) }

  for index in reverse 0..parts.size {
    part = parts[index]
    first = @starts[@run.starts[index]]
    var count = end - first
    edit leaders = @neighbors[first..end + 2 * lanes]
    edit portions = @portions[first..end + 2 * lanes]
    edit scores = @scores[first..end + 2 * lanes]
    end = first
    if skips_full {
      room = clusters.max_weight - clusters.weights[part]
      count = keep_open(edit leaders[..count], edit portions[..count], clusters.weights, room)
    }

    is_added_up = count > most_paired
    if is_added_up {
      count = @table.add_up(edit leaders[..count], edit portions[..count])
    }

    if is_added_up or skips_full { count_members(leaders, count, tags, edit scores) }
    if not is_added_up { add_up_in_pairs(leaders, edit portions, count) }
    best = divide(portions, edit scores, count)
    parts[index] = break_tie(part, leaders, scores, count, best, seed)
  }
}

// Keeps the leaders whose clusters weigh no more than `room`, and returns how many there are.
fn keep_open(edit leaders: [Part], edit portions: [F32], weights: [Int], room: Int) -> Int {
  require leaders.size == portions.size

  var count = 0
  for index in 0..leaders.size {
    leader = leaders[index]
    leaders[count] = leader
    portions[count] = portions[index]
    count += Int(weights[leader] <= room)
  }

  count
}

// Replaces each of the first `count` portions by its leader's total. Where a leader is listed again
// in a later row, it gets only some of its portions there, which can't beat its real score.
inline fn add_up_in_pairs(leaders: [Part], edit portions: [F32], count: Int) {
  store_block(edit portions, count, _ => F32(0))
  var at = 0
  while at + lanes < count {
    add_up_row<2 * lanes>(leaders[at..], edit portions[at..], count - at)
    at += 2 * lanes
  }

  if at < count {
    add_up_row<lanes>(leaders[at..], edit portions[at..], count - at)
  }
}

inline fn add_up_row<width>(leaders: [Part], edit portions: [F32], count: Int) {
  require leaders.size == portions.size, max(width, count + block) <= leaders.size

  var row = [Part(0); width], totals = [F32(0); width]
  for k in 0..width { row[k] = leaders[k] }
  for at in 0..count by block {
    for step in 0..block {
      (leader, portion) = (leaders[at + step], portions[at + step])
      for k in 0..width {
        totals[k] = if row[k] == leader { totals[k] + portion } else { totals[k] }
      }
    }
  }

  for k in 0..width { portions[k] = totals[k] }
}

// Turns the first `count` numbers of members into scores. Returns the best, or 0 if there's none.
inline fn divide(totals: [F32], edit members: [F32], count: Int) -> F32 {
  var best = [F32(0); lanes]
  for at in 0..count by lanes {
    (above, below) = (load(totals, at), load(members, at))
    left = i32(min(count - at, lanes))
    scores = row_of(F32(0), k => if i32(k) < left { above[k] / below[k] } else { -1.0 })
    for k in 0..lanes {
      best[k] = if scores[k] > best[k] { scores[k] } else { best[k] }
    }

    store(edit members, at, scores)
  }

  // Floats that aren't negative are in the order of their bits.
  var most: u32 = 0
  for k in 0..lanes { most = max(most, best[k].bits()) }
  F32.from_bits(most)
}

// Returns the leader with the highest hash among those with the best score. The part itself takes
// part with a score of 0.
inline fn break_tie(
  part: Part,
  leaders: [Part],
  scores: [F32],
  count: Int,
  best: F32,
  seed: u64,
) -> Part {
  var target = part, best_hash = if best > 0.0 { 0 } else { mix(seed, 0) }
  for at in 0..count by lanes {
    row = load(scores, at)
    var ties = u64(masks.bitmask_x16(k => row[k] == best))
    while ties != 0 {
      leader = leaders[at + masks.first_set_bit(ties)]
      hash = mix(seed, leader ^ part)
      target = if hash >= best_hash { leader } else { target }
      best_hash = max(hash, best_hash)
      ties = masks.clear_first_set_bit(ties)
    }
  }

  target
}

// A small hash table from a leader to a total, with open addressing. It stays in the cache, which
// an array with an item for each part wouldn't, and is so sparse that a probe is seldom repeated.
type Table { slots: List<Slot> = [], used: List<u32> = [] }
type Slot { leader: Part, total: F32 }

const vacant = Slot { leader: 0xffff_ffff, total: 0.0 }

// Leaves each leader once at the start, with the total of its portions, and returns their number.
fn Table.add_up(edit self, edit leaders: [Part], edit portions: [F32]) -> Int {
  require leaders.size == portions.size

  bits = leaders.size.bit_width() + 2
  @slots.grow_to(1 << bits, vacant)
  @used.grow_to(leaders.size, 0)
  edit slots = @slots[..1 << bits]
  edit used = @used[..]
  var count = 0
  for index, leader in leaders {
    var at = Int((u64(leader) *% 0x9e37_79b9_7f4a_7c15) >> (64 - bits))

    // This is one test, which the processor predicts, for a slot that's vacant or the leader's.
    while min(slots[at].leader ^ leader, ~slots[at].leader) != 0 {
      at = (at + 1) & (slots.size - 1)
    }

    slot = slots[at]
    used[count] = u32(at)
    count += Int(slot.leader >> 31)
    slots[at] = Slot { leader, total: slot.total + portions[index] }
  }

  for index, at in used[..count] {
    Slot { leader, total } = replace(edit slots[at], vacant)
    (leaders[index], portions[index]) = (leader, total)
  }

  count
}
