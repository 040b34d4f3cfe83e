// The parts of an aircraft and the nets that join them. Both are numbered from 0, and a net's
// parts are called its pins.
import ./rows { Rows }

pub type Part = u32
pub type Bay = u16

// The compact arrays set these limits. Within them, any total of weights or costs fits in an Int.
pub const max_count = 2_000_000_000  // This applies to parts, to nets and to pins.
pub const max_weight = 1_000_000_000
pub const max_bays = 65_535

// Every net has at least one pin, and its pins are in rising order with no repeats.
pub type Nets { pub readonly weights: List<Int> = [], pub readonly pins: Rows = Rows() }

pub type Hypergraph {
  pub readonly part_weights: List<Int>,
  pub readonly nets: Nets,
  pub readonly nets_by_part: Rows,
}

pub fn Nets.new() -> Nets { Nets {} }

pub fn Nets.add(edit self, weight: Int, pins: [Part]) {
  require weight >= 0, pins.size > 0, every i in 1..pins.size { pins[i - 1] < pins[i] }

  @weights.push(weight)
  @pins.push(pins)
}

pub fn Nets.add_weight(edit self, net: Int, weight: Int) {
  require weight >= 0

  @weights[net] += weight
}

pub fn Nets.append(edit self, more: Nets) {
  @weights.extend(more.weights)
  @pins.append(more.pins)
}

// Puts a net's pins in the form that `Nets.add` needs.
pub fn sort_and_dedup(edit pins: List<Part>) {
  pins.sort()
  pins.dedup()
}

pub fn Hypergraph.new(take part_weights: List<Int>, take nets: Nets) -> Hypergraph {
  require nets.pins.items.all(part => part < part_weights.size)

  nets_by_part = nets.pins.transposed(part_weights.size)
  Hypergraph { part_weights, nets, nets_by_part }
}

pub inline fn Hypergraph.part_count(self) -> Int { @part_weights.size }

pub inline fn Hypergraph.net_count(self) -> Int { @nets.weights.size }

pub inline fn Hypergraph.pin_count(self) -> Int { @nets.pins.items.size }

pub inline fn Hypergraph.pins(self, net: Int) -> [Part] { @nets.pins.row(net) }

pub inline fn Hypergraph.nets_of(self, part: Int) -> [u32] { @nets_by_part.row(part) }

pub fn Hypergraph.total_weight(self) -> Int { @part_weights.sum() }

// It's 0 if there are no parts.
pub fn Hypergraph.heaviest_weight(self) -> Int { @part_weights.max() else 0 }

// A part's neighbors are at the end of a chain of lookups, and each is likely to miss the cache. A
// loop over parts calls this with those that are still to come. It fetches one link for each of a
// few of them, ending with whatever `fetch` does for a net that's about to be needed.
pub inline fn Hypergraph.prefetch_nets(self, upcoming: [Part], fetch: fn(u32)) {
  if upcoming.size <= 12 { return }
  @nets_by_part.starts.prefetch(upcoming[12])
  @nets_by_part.items.prefetch(@nets_by_part.starts[upcoming[9]])
  for net in @nets_of(upcoming[6]) { fetch(net) }
}
