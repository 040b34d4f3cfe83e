// Builds a smaller hypergraph whose parts are clusters of a larger one's. Any assignment of the
// clusters costs the same in both.
import parallel
import ./hypergraph { Hypergraph, Nets, Part }
import ./mixing { mix }

// A part with this for its cluster is left out, as are its pins.
pub const left_out: Part = 0xffff_ffff

// The work is cut up by the input's size alone, so the result can't depend on the threads.
const pins_per_share = 16_384
const max_shares = 32

pub data Clustering { cluster_of: List<Part>, cluster_count: Size }

// A net that's inside one cluster is dropped, and nets with the same pins become one. Each thread
// rewrites a share of the nets, and sorts them into outboxes by a hash of their pins. Equal nets
// then have the same outbox number, and one thread merges all the outboxes with that number.
pub fn contract(graph: Hypergraph, clustering: Clustering) -> Hypergraph {
  share_count = (graph.pin_count() / pins_per_share).clamp(1, max_shares)
  outboxes = parallel.filled_by(share_count, share => {
    var outbox = List.filled(share_count, Nets()), pins = List<Part>()
    first = graph.net_count() * share / share_count
    for net in first..graph.net_count() * (share + 1) / share_count {
      pins.clear()
      for part in graph.pins(net) {
        cluster = clustering.cluster_of[part]
        if cluster != left_out { pins.push(cluster) }
      }

      hypergraph.sort_and_dedup(edit pins)
      if pins.size < 2 { continue }
      outbox[Int(hash(pins).mul_high(u64(share_count)))].add(graph.nets.weights[net], pins)
    }

    outbox
  })

  var nets = Nets()
  for piece in parallel.filled_by(share_count, share => merge(outboxes, share)) {
    nets.append(piece)
  }

  var weights = List.filled(clustering.cluster_count, 0)
  for part, cluster in clustering.cluster_of {
    if cluster != left_out { weights[cluster] += graph.part_weights[part] }
  }

  Hypergraph(weights, nets)
}

// Finds equal nets by a hash table with open addressing, which is at most half full. It takes a
// hash's low bits, since the high ones chose the outbox.
fn merge(outboxes: [List<Nets>], share: Int) -> Nets {
  vacant = u32.max_value()
  net_count = outboxes.sum(outbox => outbox[share].weights.size)
  var merged = Nets(), slots = List.filled(2 << net_count.bit_width(), vacant)
  for outbox in outboxes {
    for net, weight in outbox[share].weights {
      pins = outbox[share].pins.row(net)
      var at = Int(hash(pins) & u64(slots.size - 1))
      while slots[at] != vacant and merged.pins.row(slots[at]) != pins {
        at = (at + 1) & (slots.size - 1)
      }

      if slots[at] == vacant {
        slots[at] = u32(merged.weights.size)
        merged.add(weight, pins)
      } else {
        merged.add_weight(slots[at], weight)
      }
    }
  }

  merged
}

inline fn hash(pins: [Part]) -> u64 {
  var bits: u64 = 0
  for part in pins { bits = mix(bits, part) }
  bits
}
