// An assignment that's being improved. It keeps its loads and its cost up to date as parts move,
// and may have overfull bays.
import ./hypergraph { Bay, Hypergraph, Part }

// Estimates leave out a net that reaches more bays than this. One move hardly ever changes its
// cost, and each of its pins would have to look through all of those bays.
const widest_estimated_net = 128

// How many of a net's pins are in one bay.
type Share { bay: Bay, pin_count: u32 }

// A net's shares are shares[start..start + bay_count], sorted by bay. It has a slot for each of its
// pins, so memory doesn't grow with the number of bays. The weight is here to save a cache miss.
type Spread { start: u32, bay_count: u32, weight: Int }

pub type Layout {
  pub readonly bay_of: List<Bay>,
  pub readonly loads: List<Int>,
  pub readonly cost: Int,
  spreads: List<Spread>,
  shares: List<Share>,
}

// The gain is how much the cost would fall, if no other part moved.
pub data Move { part: Part, from: Bay, to: Bay, gain: Int }

pub fn Layout.new(graph: Hypergraph, bay_count: Size, take bay_of: List<Bay>) -> Layout {
  require bay_of.size == graph.part_count()

  var loads = List.filled(bay_count, 0)
  for part, bay in bay_of { loads[bay] += graph.part_weights[part] }

  var shares = List.filled(graph.nets.words.size, Share { bay: 0, pin_count: 0 }), cost = 0
  var spreads = List.filled(shares.size / 2, Spread { start: 0, bay_count: 0, weight: 0 })
  var bays = List<Bay>()
  graph.nets.each((net, pins) => {
    bays.clear()
    for part in pins { bays.push(bay_of[part]) }
    reached = tally(edit bays, edit shares[net..])
    spreads[net / 2] = Spread { start: net, bay_count: reached, weight: graph.nets.weight(net) }
    cost += graph.nets.weight(net) * (reached - 1)
  })

  Layout { bay_of, loads, cost, spreads, shares }
}

// Writes a share for each of the bays that a net's pins are in, and returns how many there are.
fn tally(edit bays: [Bay], edit slots: [Share]) -> u32 {
  if bays.all(bay => bay == bays[0]) {
    slots[0] = Share { bay: bays[0], pin_count: u32(bays.size) }
    return 1
  }

  bays.sort()
  var count: u32 = 0
  for index, bay in bays {
    if index == 0 or bay != bays[index - 1] {
      slots[count] = Share { bay, pin_count: 0 }
      count += 1
    }

    slots[count - 1].pin_count += 1
  }

  count
}

pub inline fn Layout.is_cut(self, net: Int) -> Bool { @spreads[net / 2].bay_count > 1 }

pub fn Layout.fits(self, capacities: [Int]) -> Bool {
  every bay in 0..@loads.size { @loads[bay] <= capacities[bay] }
}

pub fn Layout.move(edit self, graph: Hypergraph, part: Part, to: Bay) {
  from = @bay_of[part]
  @bay_of[part] = to
  @loads[from] -= graph.part_weights[part]
  @loads[to] += graph.part_weights[part]
  for net in graph.nets_of(part) {
    edit spread = @spreads[net / 2]
    bays_before = Int(spread.bay_count)
    remove_pin(edit @shares[spread.start..], edit spread.bay_count, from)
    add_pin(edit @shares[spread.start..], edit spread.bay_count, to)
    @cost += spread.weight * (spread.bay_count - bays_before)
  }
}

inline fn remove_pin(edit slots: [Share], edit used: u32, bay: Bay) {
  at = slots[..used].partition_point(share => share.bay < bay)
  slots[at].pin_count -= 1
  if slots[at].pin_count == 0 {
    used -= 1
    slots.copy_items(at + 1, at, used - at)
  }
}

inline fn add_pin(edit slots: [Share], edit used: u32, bay: Bay) {
  at = slots[..used].partition_point(share => share.bay < bay)
  if at == used or slots[at].bay != bay {
    slots.copy_items(at, at + 1, used - at)
    slots[at] = Share { bay, pin_count: 0 }
    used += 1
  }

  slots[at].pin_count += 1
}

// Starts to fetch what estimating or moving the next few parts will read.
pub inline fn Layout.prefetch(self, graph: Hypergraph, upcoming: [Part]) {
  graph.prefetch_nets(upcoming, net => @spreads.prefetch(net / 2))
  if upcoming.size <= 3 { return }
  for net in graph.nets_of(upcoming[3]) { @shares.prefetch(@spreads[net / 2].start) }
}

// One thread's scratch space, which holds the gains of the part that it last looked at.
pub type Gains {
  // The other bays that the part's nets reach.
  pub readonly neighbors: List<Bay> = [],
  // For each bay, the weight of the part's nets that reach it already.
  pull: List<Int>,
  // The gain of a move to a bay that none of them reaches.
  pub readonly of_leaving: Int = 0,
}

pub fn Gains.new(bay_count: Size) -> Gains { Gains { pull: List.filled(bay_count, 0) } }

pub fn Gains.estimate(edit self, graph: Hypergraph, layout: Layout, part: Int) {
  for bay in @neighbors { @pull[bay] = 0 }
  @neighbors.clear()
  @of_leaving = 0

  home = layout.bay_of[part]
  for net in graph.nets_of(part) {
    spread = layout.spreads[net / 2]
    if spread.bay_count > widest_estimated_net or spread.weight == 0 { continue }
    for share in layout.shares[spread.start..spread.start + spread.bay_count] {
      if share.bay != home {
        if @pull[share.bay] == 0 { @neighbors.push(share.bay) }
        @pull[share.bay] += spread.weight
      } else if share.pin_count > 1 {
        @of_leaving -= spread.weight
      }
    }
  }
}

pub inline fn Gains.of_moving_to(self, bay: Bay) -> Int { @of_leaving + @pull[bay] }

// Returns the neighbor with the highest gain among those that are allowed. Of two that are equal,
// it's the one that was met first.
pub inline fn Gains.best_neighbor(self, is_allowed: fn(Bay) -> Bool) -> Bay? {
  var best: Bay? = none, best_pull = 0
  for bay in @neighbors {
    if @pull[bay] > best_pull and is_allowed(bay) { (best, best_pull) = (bay, @pull[bay]) }
  }

  best
}
