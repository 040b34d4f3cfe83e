// The parts of an aircraft and the nets that join them. Both are numbered from 0, and a net's
// parts are called its pins.
import ./incidence { Incidence }
import ./nets { Net, Nets, long_size }
import ./weights { Weights }
import ./wiring { Wiring }

pub type Part = u32
pub type Bay = u16

// The compact arrays set these limits. Within them, any total of weights or costs fits in an Int.
pub const max_count = 2_000_000_000  // This applies to parts, to nets and to pins.
pub const max_weight = 1_000_000_000
pub const max_bays = 65_535

pub type Hypergraph {
  pub readonly weights: Weights,
  pub readonly nets: Nets,
  pub readonly incidence: Incidence,
  // The first parts may be anchors, and these are their bays, in rising order. An anchor stands for
  // all that's fixed in its bay. It weighs nothing, never moves and is never clustered.
  pub anchors: List<Bay> = [],
}

pub spec fn Hypergraph.wiring(self) -> Wiring {
  Wiring { weights: @weights.listed(), nets: @nets.listed() }
}

// It has just the parts and nets of an input, which mustn't have had a mistake.
pub spec fn Hypergraph.stores(self, input: Wiring?) -> Bool {
  @nets.is_packed() and input is some(given) and given == @wiring()
}

pub fn Hypergraph.new(take part_weights: List<Int>, take nets: Nets) -> Hypergraph {
  claim result.weights.listed() == old part_weights and result.nets == old nets

  weights = Weights(part_weights)
  _ = take part_weights
  Hypergraph { incidence: Incidence(nets, weights.lows.size), weights, nets }
}

pub inline fn Hypergraph.part_count(self) -> Int { @weights.lows.size }

pub inline fn Hypergraph.net_count(self) -> Int { @nets.count }

pub inline fn Hypergraph.pin_count(self) -> Int { @nets.pin_count() }

// Finding where a long net ends takes as long as reading it, which is too slow to do for each of
// its parts. So only code that goes through the nets once may ask, by `Nets.pins`.
pub inline fn Hypergraph.pins(self, net: Int) -> [Part] {
  require not @nets.has_more_pins_than(net, long_size - 1)

  @nets.pins(net)
}

pub inline fn Hypergraph.nets_of(self, part: Int) -> [Net] { @incidence.of(part) }

pub fn Hypergraph.total_weight(self) -> Int { @weights.total }

// It's 0 if there are no parts.
pub fn Hypergraph.heaviest_weight(self) -> Int { @weights.heaviest }
