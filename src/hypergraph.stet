// The parts of an aircraft and the nets that join them. Both are numbered from 0, and a net's
// parts are called its pins.
import parallel
import ./incidence { Incidence }
import ./nets { Net, Nets }

pub type Part = u32
pub type Bay = u16

// The compact arrays set these limits. Within them, any total of weights or costs fits in an Int.
pub const max_count = 2_000_000_000  // This applies to parts, to nets and to pins.
pub const max_weight = 1_000_000_000
pub const max_bays = 65_535

pub type Hypergraph {
  pub readonly part_weights: List<Int>,
  pub readonly nets: Nets,
  pub readonly incidence: Incidence,
  total: Int,
  heaviest: Int,
}

pub fn Hypergraph.new(take part_weights: List<Int>, take nets: Nets) -> Hypergraph {
  incidence = Incidence(nets, part_weights.size)
  totals = parallel.map(part_weights.chunks(65_536).list(), weights => {
    (weights.sum(), weights.max() else 0)
  })

  (total, heaviest) = (totals.sum(both => both.0), totals.map(both => both.1).max() else 0)
  Hypergraph { part_weights, nets, incidence, total, heaviest }
}

pub inline fn Hypergraph.part_count(self) -> Int { @part_weights.size }

pub inline fn Hypergraph.net_count(self) -> Int { @nets.count }

pub inline fn Hypergraph.pin_count(self) -> Int { @nets.pin_count() }

pub inline fn Hypergraph.pins(self, net: Int) -> [Part] { @nets.pins(net) }

pub inline fn Hypergraph.nets_of(self, part: Int) -> [Net] { @incidence.of(part) }

pub fn Hypergraph.total_weight(self) -> Int { @total }

// It's 0 if there are no parts.
pub fn Hypergraph.heaviest_weight(self) -> Int { @heaviest }
