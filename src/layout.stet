// An assignment that's being improved. It keeps its loads and its cost up to date as parts move,
// and may have overfull bays.
part proofs/layout

import masks
import parallel
import ./hypergraph { Bay, Hypergraph, Part }
import ./nets { Net, Nets, head_bit, is_head, long_size }
import ./rooms { Rooms }
import ./rows { lanes, load, look_up_pins, row_of, store, use_vectors }
import ./weights { Weights }
import ./wiring { load_of }

const words_per_share = 8192

// Each share of the parts has its own list of loads, so more bays make for larger shares.
const share_parts_per_bay = 32

// A net of up to this many pins is small, and its pins' bays are looked up whenever they're needed.
// A larger one keeps a count for each bay.
pub const largest_small_net = lanes

// Estimates leave out a net that reaches more bays than this. One move hardly ever changes its
// cost, and each of its pins would have to look through all of those bays.
pub const widest_estimated_net = 128

// The bays that a large net reaches, in rising order, and how many of its pins are in each.
pub type Spread { pub readonly bays: List<Bay> = [], pin_counts: List<u32> = [] }

pub type Layout {
  // A place has a part's bay in its low half, and the bay that it's about to move to in its high
  // half. They're the same, except while a batch is being measured.
  pub readonly places: List<u32>,
  pub readonly loads: List<Int>,
  pub readonly cost: Int,
  // A large net's is spreads[spread_at[net / largest_small_net]].
  spreads: List<Spread>,
  spread_at: List<u32>,
  // What `notable_nets` returns, if no part has moved since it was found.
  notable: List<List<Net>>?,
}

// The gain is how much the cost would fall, if no other part moved.
pub data Move { part: Part, from: Bay, to: Bay, gain: Int, weight: Int }

// The notable nets in one share of the words, and their cost. The large ones have their spreads.
type Survey { nets: List<Net> = [], large_nets: List<(Net, Spread)> = [], cost: Int = 0 }

inline fn place_of(bay: Bay, next: Bay) -> u32 {
  claim result & 0xffff == bay and result >> 16 == next

  u32(bay) | (u32(next) << 16)
}

pub inline fn bay_at(place: u32) -> u32 { place & 0xffff }

pub inline fn next_bay_at(place: u32) -> u32 { place >> 16 }

pub fn Layout.new(graph: Hypergraph, bay_count: Size, bay_of: [Bay]) -> Layout {
  require bay_of.size == graph.part_count()
  claim result.has_true_loads(graph)

  surveyed(graph, bay_of.map(bay => place_of(bay, bay)), bay_count)
}

// Returns the layout of a finer hypergraph, in which each part has its cluster's bay. That changes
// neither the loads nor the cost, so counting them again checks all of the coarser level's moves.
pub fn Layout.expanded(take self, graph: Hypergraph, take cluster_of: List<Part>) -> Layout {
  require cluster_of.size == graph.part_count()
  claim result.has_true_loads(graph) and result.cost == old @cost and result.loads == old @loads

  places = take @places
  cluster_of.parallel_chunks(words_per_share, (_, edit clusters) => {
    for edit cluster in clusters { cluster = places[cluster] }
  })

  finer = surveyed(graph, cluster_of, @loads.size)
  if finer.cost != @cost or finer.loads != @loads {
    panic("a level's running totals differ from a fresh count")
  }

  finer
}

// Each thread adds up a share of the parts.
fn count_loads(weights: Weights, places: [u32], bay_count: Size) -> List<Int> {
  proved require places.size == weights.lows.size
  claim are_loads_of(result, weights.listed(), bays_in(places))

  size = share_parts_per_bay * max(bay_count, 1024)
  shares = parallel.filled_by(places.size.ceil_div(size), share => {
    count_share(weights, places, share * size, min((share + 1) * size, places.size), bay_count)
  })

  var loads = List.filled(bay_count, 0)
  for index, share in shares {
    invariant loads.size == bay_count and every bay in 0..bay_count {
      loads[bay] == load_before(weights, places, min(index * size, places.size), bay)
    }

    for bay, load in share { loads[bay] += load }
  }

  loads
}

fn count_share(
  weights: Weights,
  places: [u32],
  first: Int,
  end: Int,
  bay_count: Size,
) -> List<Int> {
  require 0 <= first <= end <= places.size, places.size == weights.lows.size
  claim result.size == bay_count
  claim every bay in 0..bay_count {
    result[bay] == load_before(weights, places, end, bay) - load_before(weights, places, first, bay)
  }

  var loads = List.filled(bay_count, 0)
  for part in first..end {
    invariant every bay in 0..bay_count {
      loads[bay]
        == load_before(weights, places, part, bay) - load_before(weights, places, first, bay)
    }

    loads[bay_at(places[part])] += weights.of(part)
  }

  loads
}

fn surveyed(graph: Hypergraph, take places: List<u32>, bay_count: Size) -> Layout {
  proved require places.size == graph.part_count()
  claim result.has_true_loads(graph)

  loads = count_loads(graph.weights, places, bay_count)
  surveys = survey_all(graph.nets, places, loads.size)
  var spreads = List<Spread>(), notable = List<List<Net>>(), cost = 0
  var spread_at = List.filled(graph.nets.words.size.ceil_div(largest_small_net), u32(0))
  for survey in take surveys {
    cost += survey.cost
    notable.push(take survey.nets)
    for (net, spread) in take survey.large_nets {
      spread_at[net / largest_small_net] = u32(spreads.size)
      spreads.push(spread)
    }
  }

  Layout { places, loads, cost, spreads, spread_at, notable }
}

fn survey_all(nets: Nets, places: [u32], bay_count: Size) -> List<Survey> {
  bounds = nets.bounds(words_per_share)
  parallel.filled_by(bounds.size - 1, share => {
    survey(nets, bounds[share], bounds[share + 1], places, bay_count)
  })
}

// Looks up every pin's place in one sweep, and marks each word that makes its net notable in
// another, so that the many nets that are inside one bay take no branches.
simd fn survey(nets: Nets, first: Int, end: Int, places: [u32], bay_count: Size) -> Survey {
  use_vectors()
  count = end - first

  // Word i is at i + 1, with a head before the first and a row of them after the last.
  var seen = List.filled(count + 2 * lanes + 1, ~u32(0))
  seen[1..count + 1].copy_from(nets.words[first..end])
  var bays = List.filled(seen.size, u32(0))
  for at in 1..count + 1 by lanes {
    words = load(seen, at)
    found = look_up_pins(places, words)
    row = row_of(u32(0), k => if is_head(words[k]) { head_bit } else { bay_at(found[k]) })
    store(edit bays, at, row)
  }

  var found = Survey {}, last_head = 0, next = 0
  for at in 0..count by lanes {
    (words, these, previous) = (load(seen, at + 1), load(bays, at + 1), load(bays, at))
    heads = u64(masks.bitmask_x16(k => is_head(words[k])))
    var marks = u64(masks.bitmask_x16(k => {
      is_cut = (these[k] != previous[k]) & ((these[k] | previous[k]) < head_bit)
      is_cut | (is_head(words[k]) & is_odd(words[k]))
    }))

    while marks != 0 {
      lane = masks.first_set_bit(marks)
      marks = masks.clear_first_set_bit(marks)
      if not next <= at + lane < count { continue }
      earlier_heads = heads & ((u64(2) << lane) - 1)
      head = if earlier_heads == 0 { last_head } else { at + earlier_heads.bit_width() - 1 }
      size = nets.size_of(first + head)
      next = head + size + 1
      reached = if size <= largest_small_net {
        count_bays(load(bays, head + 2), size)
      } else {
        found.add_large(Net(first + head), bays[head + 2..next + 1], bay_count)
      }

      found.nets.push(Net(first + head))
      found.cost += nets.weight(first + head) * (reached - 1)
    }

    last_head = if heads == 0 { last_head } else { at + heads.bit_width() - 1 }
  }

  found
}

// Whether a head's net is large, has one pin or weighs nothing.
inline fn is_odd(head: u32) -> Bool {
  size = head & long_size
  (size > largest_small_net) | (size == 1) | (head <= head_bit + long_size)
}

inline fn count_bays(bays: [u32; lanes], size: Int) -> Int {
  var count = 0
  each_bay(bays, first_lanes(size), (_, _) => { count += 1 })
  count
}

pub inline fn first_lanes(count: Int) -> u64 {
  require 0 <= count <= lanes

  (u64(1) << count) - 1
}

pub inline fn lanes_with(bays: [u32; lanes], bay: u32) -> u64 {
  u64(masks.bitmask_x16(k => bays[k] == bay))
}

// Visits each bay that's in some of these lanes, with the lanes that have it.
pub inline fn each_bay(bays: [u32; lanes], some_lanes: u64, visit: fn(u32, u64)) {
  var left = some_lanes
  while left != 0 {
    bay = bays[masks.first_set_bit(left)]
    its_lanes = lanes_with(bays, bay) & left
    visit(bay, its_lanes)
    left ^= its_lanes
  }
}

// Returns how many bays the net reaches.
fn Survey.add_large(edit self, net: Net, bays: [u32], bay_count: Size) -> Int {
  var spread = Spread {}
  if bay_count <= 4 * bays.size {
    var counts = List.filled(bay_count, u32(0))
    for bay in bays { counts[bay] += 1 }
    for bay, pin_count in counts {
      if pin_count > 0 { spread.add(Bay(bay), pin_count) }
    }
  } else {
    for same in bays.sorted().chunks_by(bay => bay) { spread.add(Bay(same[0]), u32(same.size)) }
  }

  reached = spread.bays.size
  @large_nets.push((net, spread))
  reached
}

inline fn Spread.add(edit self, bay: Bay, pin_count: u32) {
  @bays.push(bay)
  @pin_counts.push(pin_count)
}

pub inline fn Spread.pins_in(self, bay: Bay) -> Int {
  @pin_counts[@bays.find_unit(bay) else return 0]
}

// Returns the nets that are cut, large or weightless, or have one pin, in several lists. Any other
// net costs a part at least 1 to leave, and draws it nowhere.
pub fn Layout.notable_nets(edit self, graph: Hypergraph) -> List<List<Net>> {
  claim @places == old @places and @loads == old @loads and @cost == old @cost

  @notable.take() else survey_all(graph.nets, @places, @loads.size).map(survey => survey.nets)
}

pub inline fn Layout.bay_of(self, part: Int) -> Bay { Bay(bay_at(@places[part])) }

pub fn Layout.assignment(self) -> List<Bay> {
  claim result == @bays()

  parallel.map(@places, place => Bay(bay_at(place)))
}

pub inline fn Layout.spread(self, net: Int) -> read Spread {
  @spreads[@spread_at[net / largest_small_net]]
}

pub fn Layout.fits(self, capacities: [Int]) -> Bool {
  every bay in 0..@loads.size { @loads[bay] <= capacities[bay] }
}

pub fn Layout.rooms(self, capacities: [Int]) -> Rooms {
  Rooms(List.filled_by(capacities.size, bay => capacities[bay] - @loads[bay]))
}

pub fn Layout.move(edit self, graph: Hypergraph, part: Part, to: Bay) {
  proved require @has_true_loads(graph)
  claim @has_true_loads(graph)

  from = @bay_of(part)
  var rise = 0
  for net in graph.nets_of(part) {
    more_bays = if graph.nets.has_more_pins_than(net, largest_small_net) {
      @move_pin(net, from, to)
    } else {
      pins = graph.pins(net)
      Int(pins.any(pin => pin != part and @bay_of(pin) == from))
        - Int(pins.any(pin => pin != part and @bay_of(pin) == to))
    }

    rise += graph.nets.weight(net) * more_bays
  }

  @finish([Move { part, from, to, gain: -rise, weight: graph.weights.of(part) }], rise)
}

// A batch is made in steps, so that threads can measure it. `begin` marks its moves in the places,
// `move_pin` is called for each of their pins on a large net, and then it's finished or abandoned.
pub fn Layout.begin(edit self, batch: [Move]) {
  claim @bays() == old @bays() and @loads == old @loads and @cost == old @cost
  claim start_from(batch, @bays())

  for index, move in batch {
    invariant every done in batch[..index] {
      next_bay_at(@places[done.part]) != bay_at(@places[done.part])
    }

    @prefetch_place(batch, index)

    // A part that's in the batch twice has been marked by its second time.
    if @places[move.part] != place_of(move.from, move.from) or move.to == move.from {
      panic("a move doesn't take a part out of its bay")
    }

    @places[move.part] = place_of(move.from, move.to)
  }
}

// Returns how many more bays the large net reaches.
pub fn Layout.move_pin(edit self, net: Net, from: Bay, to: Bay) -> Int {
  claim @places == old @places and @loads == old @loads and @cost == old @cost

  edit spread = @spreads[@spread_at[net / largest_small_net]]
  before = spread.bays.size
  left = spread.bays.partition_point(bay => bay < from)
  spread.pin_counts[left] -= 1
  if spread.pin_counts[left] == 0 {
    spread.bays.remove(left)
    spread.pin_counts.remove(left)
  }

  joined = spread.bays.partition_point(bay => bay < to)
  if spread.bays.get(joined) != to {
    spread.bays.insert(joined, to)
    spread.pin_counts.insert(joined, 0)
  }

  spread.pin_counts[joined] += 1
  spread.bays.size - before
}

pub fn Layout.finish(edit self, batch: [Move], rise_in_cost: Int) {
  claim @bays() == moved(old @bays(), batch) and @cost == old @cost + rise_in_cost
  claim @loads.size == old @loads.size
  claim every bay in 0..@loads.size { @loads[bay] == (old @loads)[bay] + inflow(batch, bay) }
  claim every graph: Hypergraph {
    if (old self).has_true_loads(graph)
        and start_from(batch, old @bays())
        and have_true_weights(batch, graph) {
      @has_true_loads(graph)
    }
  }

  for index, move in batch {
    invariant @bays() == moved(old @bays(), batch[..index]) and @loads.size == old @loads.size
    invariant every bay in 0..@loads.size {
      @loads[bay] == (old @loads)[bay] + inflow(batch[..index], bay)
    }

    @prefetch_place(batch, index)
    @places[move.part] = place_of(move.to, move.to)
    @loads[move.from] -= move.weight
    @loads[move.to] += move.weight
  }

  @cost += rise_in_cost
  @notable = none
  prove every graph: Hypergraph {
    if (old self).has_true_loads(graph)
        and start_from(batch, old @bays())
        and have_true_weights(batch, graph) {
      @has_true_loads(graph)
    }
  } by {
    prove every bay in 0..@loads.size {
      @loads[bay] == load_of(bay, graph.wiring().weights, @bays())
    } by {
      loads_follow_moves(graph, old @bays(), batch, bay)
    }
  }
}

// The caller has to move the large nets' pins back too.
pub fn Layout.abandon(edit self, batch: [Move]) {
  proved require start_from(batch, @bays())
  claim @bays() == old @bays() and @loads == old @loads and @cost == old @cost

  for index, move in batch {
    @prefetch_place(batch, index)
    @places[move.part] = place_of(move.from, move.from)
  }
}

inline fn Layout.prefetch_place(self, batch: [Move], index: Int) {
  if batch.get(index + 32) is some(later) { @places.prefetch(later.part) }
}

// One thread's scratch space, which holds the gains of the part that it last looked at.
pub type Gains {
  // The other bays that the part's nets reach, in the order of the nets and then of the bays.
  pub readonly neighbors: List<Bay> = [],
  // For each bay, the weight of the part's nets that reach it already.
  pull: List<Int>,
  // The gain of a move to a bay that none of them reaches.
  pub readonly of_leaving: Int = 0,
  // The other bays that one small net reaches.
  bays: List<Bay> = [],
}

pub fn Gains.new(bay_count: Size) -> Gains { Gains { pull: List.filled(bay_count, 0) } }

pub fn Gains.estimate(edit self, graph: Hypergraph, layout: Layout, part: Int) {
  for bay in @neighbors { @pull[bay] = 0 }
  @neighbors.clear()
  @of_leaving = 0

  home = layout.bay_of(part)
  for net in graph.nets_of(part) {
    weight = graph.nets.weight(net)
    if weight == 0 { continue }
    if not graph.nets.has_more_pins_than(net, largest_small_net) {
      @add_small(graph.pins(net), weight, layout, home)
    } else if layout.spread(net).bays.size <= widest_estimated_net {
      if layout.spread(net).pins_in(home) > 1 { @of_leaving -= weight }
      for bay in layout.spread(net).bays {
        if bay != home { @add_pull(bay, weight) }
      }
    }
  }
}

inline fn Gains.add_small(edit self, pins: [Part], weight: Int, layout: Layout, home: Bay) {
  @bays.clear()
  var at_home = 0
  for pin in pins {
    if layout.bay_of(pin) == home { at_home += 1 } else { @bays.push_unique(layout.bay_of(pin)) }
  }

  if at_home > 1 { @of_leaving -= weight }
  if @bays.size > 1 { @bays.sort() }
  for index in 0..@bays.size { @add_pull(@bays[index], weight) }
}

inline fn Gains.add_pull(edit self, bay: Bay, weight: Int) {
  if @pull[bay] == 0 { @neighbors.push(bay) }
  @pull[bay] += weight
}

pub inline fn Gains.of_moving_to(self, bay: Bay) -> Int { @of_leaving + @pull[bay] }

// Returns the neighbor with the highest gain among those that are allowed. Of two that are equal,
// it's the one that was met first.
pub inline fn Gains.best_neighbor(self, is_allowed: fn(Bay) -> Bool) -> Bay? {
  var best: Bay? = none, best_pull = 0
  for bay in @neighbors {
    if @pull[bay] > best_pull and is_allowed(bay) { (best, best_pull) = (bay, @pull[bay]) }
  }

  best
}

// How much weight these moves add to a bay.
pub spec fn inflow(moves: [Move], bay: Int) -> Int {
  moves.sum(
    move => (if move.to == bay { move.weight } else { 0 })
      - if move.from == bay { move.weight } else { 0 }
  )
}

pub spec fn have_true_weights(moves: [Move], graph: Hypergraph) -> Bool {
  every move in moves { graph.wiring().weights.get(move.part) == move.weight }
}

// Each move is of a different part, and starts from the bay that it's in.
pub spec fn start_from(moves: [Move], bay_of: [Bay]) -> Bool {
  (every move in moves { bay_of.get(move.part) == move.from }) and every later in 0..moves.size {
    every earlier in 0..later { moves[earlier].part != moves[later].part }
  }
}

pub spec fn moved(bay_of: [Bay], moves: [Move]) -> [Bay] {
  claim result.size == bay_of.size
  claim every part in 0..bay_of.size {
    result[part] == bay_of[part] or any move in moves { move.part == part }
  }

  move = moves.last() else return bay_of
  before = moved(bay_of, moves[..moves.size - 1])
  if move.part < before.size { before.with_item_at(move.part, move.to) } else { before }
}

// Each part's bay.
pub spec fn Layout.bays(self) -> [Bay] { bays_in(@places) }

spec fn bays_in(places: [u32]) -> [Bay] { places.map(place => Bay(place & 0xffff)) }

// The running loads are what the parts in each bay really weigh.
pub spec fn Layout.has_true_loads(self, graph: Hypergraph) -> Bool {
  are_loads_of(@loads, graph.wiring().weights, @bays())
}

spec fn are_loads_of(loads: [Int], weights: [Int], bay_of: [Bay]) -> Bool {
  bay_of.size == weights.size and every bay, load in loads { load == load_of(bay, weights, bay_of) }
}

spec fn load_before(weights: Weights, places: [u32], end: Int, bay: Int) -> Int {
  load_of(bay, weights.listed()[..end.clamp(0, weights.lows.size)], bays_in(places))
}
