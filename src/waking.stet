// Which parts refinement has to look at. Only a part on a cut net can gain, and one that has no
// move sleeps until a neighbor moves.
//
// Most parts that wake still have no move. So each has a margin, which is at most what its best
// move would lose. A neighbor's move takes off as much as it could have changed that, and a part is
// only due to be looked at once it's awake and has no margin left.
import masks
import ./hypergraph { Hypergraph, Part }
import ./mixing { mix }

// A region is one thread's share of the parts.
const max_regions = 16
const least_parts_per_region = 256

// A part's state is twice its margin, plus 1 if it's asleep.
// Any lower margin is safe, so one that doesn't fit is cut down to this.
const max_margin = 0x7fff

// `change` is twice what to take off the part's margin, plus 1 if that shouldn't wake it.
type Nudge { part: Part, change: u32 }

// One thread's nudges, with a list for each region.
pub type Outbox { scale: u32, lists: List<List<Nudge>> }

// `due` has a bit for each part whose state is 0.
pub type Region { index: Int, first: Int, states: List<u16>, due: List<u64> }

// A part's region is its number times this, over 2^32, which is quicker than a division.
fn region_scale(graph: Hypergraph) -> u32 {
  count = (graph.part_count() / least_parts_per_region).clamp(1, max_regions)
  u32((count << 32) / max(graph.part_count(), least_parts_per_region))
}

inline fn region_of(part: Part, scale: u32) -> Int { Int((u64(part) * u64(scale)) >> 32) }

pub fn region_count(graph: Hypergraph) -> Int {
  region_of(Part(max(graph.part_count() - 1, 0)), region_scale(graph)) + 1
}

pub fn Outbox.new(graph: Hypergraph) -> Outbox {
  Outbox { scale: region_scale(graph), lists: List.filled(region_count(graph), List<Nudge>()) }
}

pub inline fn Outbox.nudge(edit self, part: Part, loss: Int, wakes: Bool) {
  require loss >= 0

  change = 2 * u32(min(loss, max_margin)) + u32(Int(not wakes))
  @lists[region_of(part, @scale)].push(Nudge { part, change })
}

pub fn Outbox.clear(edit self) {
  for edit list in @lists { list.clear() }
}

// The parts start asleep, with a margin of 1 for each of their nets.
pub simd fn Region.new(graph: Hypergraph, index: Int) -> Region {
  scale = region_scale(graph)
  first = (index << 32).ceil_div(scale)
  count = min(((index + 1) << 32).ceil_div(scale), graph.part_count()) - first
  starts = graph.incidence.starts[first..first + count + 1]
  var states = List.filled(count, u16(0))
  for at in 0..count {
    states[at] = u16(2 * min(starts[at + 1] - starts[at], max_margin) + 1)
  }

  Region { index, first, states, due: List.filled(count.ceil_div(64), u64(0)) }
}

pub fn Region.receive(edit self, outboxes: [Outbox]) {
  edit states = @states[..]
  edit due = @due[..]
  first = u32(@first)
  for outbox in outboxes {
    nudges = outbox.lists[@index][..]
    for index, Nudge { part, change } in nudges {
      if nudges.get(index + 24) is some(later) { states.prefetch(later.part - first) }
      at = part - first
      state = u32(states[at])
      left = (state & ~1).saturating_sub(change & ~1) | (state & change & 1)
      states[at] = u16(left)
      due[at / 64] |= u64(Int(left == 0)) << Int(at % 64)
    }
  }
}

// Lists one in `sparseness` of the parts that are due, which has to be a power of two.
pub simd fn Region.draw(self, seed: u64, sparseness: u64, edit parts: List<Part>) {
  parts.clear()
  for word, marked in @due {
    var bits = marked
    while bits != 0 {
      parts.push(Part(@first + 64 * word + masks.first_set_bit(bits)))
      bits = masks.clear_first_set_bit(bits)
    }
  }

  var count = 0
  for index in 0..parts.size {
    part = parts[index]
    parts[count] = part
    count += Int(mix(seed, part) & (sparseness - 1) == 0)
  }

  parts.truncate(count)
}

pub inline fn Region.put_to_sleep(edit self, part: Part, margin: Int) {
  at = part - @first
  @states[at] = u16(2 * margin.clamp(0, max_margin) + 1)
  @due[at >> 6] &= ~(u64(1) << (at & 63))
}
