// Builds a smaller hypergraph whose parts are clusters of a larger one's. Any assignment of the
// clusters costs the same in both.
import parallel
import ./gathering { block, store_block }
import ./hypergraph { Hypergraph, Part }
import ./nets { Nets, head_bit }
import ./rewriting { GroupedNets }

// The groups set the order of the nets, and so which plan a seed gives. Their number comes from the
// input's size alone, so the result can't depend on the threads.
const pins_per_group = 16_384
const max_groups = 32

// A share's buffers should fit in the cache.
const words_per_share = 16_384

// Each part's cluster, and each cluster's weight.
pub data Clustering { cluster_of: List<Part>, weights: List<Int> }

// A net that's inside one cluster is dropped, and nets with the same pins become one. Each thread
// rewrites a share of the nets, and sorts them into groups by a hash of their pins. Equal nets are
// then in the same group, and one thread merges that group from all of the shares.
pub fn contract(graph: Hypergraph, cluster_of: [Part], take weights: List<Int>) -> Hypergraph {
  group_count = (graph.pin_count() / pins_per_group).clamp(1, max_groups)
  bounds = graph.nets.bounds(words_per_share)
  shares = parallel.filled_by(bounds.size - 1, number => {
    rewriting.rewrite(graph.nets, bounds[number], bounds[number + 1], cluster_of, group_count)
  })

  groups = parallel.filled_by(group_count, group => merge(shares, group))
  _ = take shares
  nets = Nets.joined(groups)
  _ = take groups
  Hypergraph(weights, nets)
}

// Finds equal nets by a hash table with open addressing. A slot is 0 if it's vacant. Otherwise its
// low bits say where a merged net's pins are, and the rest come from that net's hash.
simd fn merge(shares: [GroupedNets], group: Int) -> Nets {
  net_count = shares.sum(share => share.firsts[group + 1] - share.firsts[group])
  word_count = shares.sum(share => share.starts[group + 1] - share.starts[group] - block)
  place_mask = u32((1 << word_count.bit_width()) - 1)
  var slots = List.filled(1 << (3 * net_count).bit_width(), u32(0))
  mask = slots.size - 1
  var merged = Nets { words: List.filled(word_count + block, u32(0)) }, used = 0
  for index, share in shares {
    if shares.get(index + 1) is some(later) { prefetch_group(later, group) }
    words = share.nets.words[..]
    hashes = share.hashes[share.firsts[group]..share.firsts[group + 1]]
    for hash in hashes.first_items(8) { slots.prefetch(hash & mask) }

    var net = share.starts[group]
    for number, hash in hashes {
      if hashes.get(number + 8) is some(later) { slots.prefetch(later & mask) }
      size = share.nets.size_of(net)
      tag = (hash *% 0x9e37_79b1) & ~place_mask
      var at = hash & mask
      loop {
        slot = slots[at]
        if slot == 0 {
          slots[at] = tag | u32(used + 1)
          copy_net(words[net..], size, edit merged.words[used..])
          if not share.nets.heavy_weights.is_empty() {
            merged.set_weight(used, share.nets.weight(net))
          }

          merged.count += 1
          used += size + 1
          merged.words[used] = head_bit
          break
        }

        earlier = Int(slot & place_mask) - 1
        if slot & ~place_mask == tag and has_same_pins(merged, earlier, words[net..], size) {
          merged.set_weight(earlier, merged.weight(earlier) + share.nets.weight(net))
          break
        }

        at = (at + 1) & mask
      }

      net += size + 1
    }
  }

  merged.words.truncate(used)
  merged
}

inline fn prefetch_group(share: GroupedNets, group: Int) {
  for at in share.starts[group]..share.starts[group + 1] by 16 {
    if at > share.starts[group] + 512 { break }
    share.nets.words.prefetch(at)
  }

  for line in 0..4 { share.hashes.prefetch(share.firsts[group] + 16 * line) }
}

// It may overwrite up to a block more.
inline fn copy_net(from: [u32], size: Int, edit to: [u32]) {
  store_block(edit to, 0, k => from[k])
  if size >= block { to[..size + 1].copy_from(from[..size + 1]) }
}

// `other` begins with the head of a net of this size.
inline fn has_same_pins(nets: Nets, net: Int, other: [u32], size: Int) -> Bool {
  if nets.size_of(net) != size { return false }
  if size >= block { return nets.words[net + 1..][..size] == other[1..][..size] }

  (these, those) = (nets.words[net..][..block], other[..block])
  var differences: u32 = 0
  for k in 0..block {
    differences |= if these[k] != those[k] { u32(1) << k } else { 0 }
  }

  (differences >> 1) & ((u32(1) << size) - 1) == 0
}
