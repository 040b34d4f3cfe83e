// Builds a smaller hypergraph whose parts are clusters of a larger one's. Any assignment of the
// clusters costs the same in both.
import parallel
import ./hypergraph { Hypergraph, Part }
import ./mixing { mix }
import ./nets { Nets, sort_and_dedup }

// A part with this for its cluster is left out, as are its pins.
pub const left_out: Part = 0xffff_ffff

// The work is cut up by the input's size alone, so the result can't depend on the threads.
const pins_per_share = 16_384
const max_shares = 32

// Each part's cluster, and each cluster's weight.
pub data Clustering { cluster_of: List<Part>, weights: List<Int> }

// A net that's inside one cluster is dropped, and nets with the same pins become one. Each thread
// rewrites a share of the nets, and sorts them into outboxes by a hash of their pins. Equal nets
// then have the same outbox number, and one thread merges all the outboxes with that number.
pub fn contract(graph: Hypergraph, clustering: Clustering) -> Hypergraph {
  share_count = (graph.pin_count() / pins_per_share).clamp(1, max_shares)
  bounds = graph.nets.bounds(graph.nets.words.size / share_count + 1)
  outboxes = parallel.filled_by(bounds.size - 1, share => {
    var outbox = List.filled(share_count, Nets()), pins = List<Part>()
    graph.nets.each_in(bounds[share], bounds[share + 1], (net, parts) => {
      pins.clear()
      for part in parts {
        cluster = clustering.cluster_of[part]
        if cluster != left_out { pins.push(cluster) }
      }

      sort_and_dedup(edit pins)
      if pins.size < 2 { return }
      outbox[Int(hash(pins).mul_high(u64(share_count)))].add(graph.nets.weight(net), pins)
    })

    outbox
  })

  nets = Nets.joined(parallel.filled_by(share_count, share => merge(outboxes, share)))
  Hypergraph(clustering.weights, nets)
}

// Finds equal nets by a hash table with open addressing, which is at most half full. It takes a
// hash's low bits, since the high ones chose the outbox.
fn merge(outboxes: [List<Nets>], share: Int) -> Nets {
  vacant = u32.max_value()
  net_count = outboxes.sum(outbox => Int(outbox[share].count))
  var merged = Nets(), slots = List.filled(2 << net_count.bit_width(), vacant)
  for outbox in outboxes {
    outbox[share].each((net, pins) => {
      weight = outbox[share].weight(net)
      var at = Int(hash(pins) & u64(slots.size - 1))
      while slots[at] != vacant and merged.pins(slots[at]) != pins {
        at = (at + 1) & (slots.size - 1)
      }

      if slots[at] == vacant {
        slots[at] = u32(merged.words.size)
        merged.add(weight, pins)
      } else {
        merged.set_weight(slots[at], merged.weight(slots[at]) + weight)
      }
    })
  }

  merged
}

inline fn hash(pins: [Part]) -> u64 {
  var bits: u64 = 0
  for part in pins { bits = mix(bits, part) }
  bits
}
