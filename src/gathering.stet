// A part's neighbors are at the end of a chain of lookups, and each is likely to miss the cache. So
// the search follows one link at a time for a whole run of parts, in loops that hardly branch and
// that know what they'll need next.
import ./hypergraph { Hypergraph, Part }
import ./nets { Net }
import ./rows { make_room }

// A run's nets and pins should stay in the nearest cache.
const nets_per_run = 256

// Short lists are copied in blocks of this many words.
pub const block = 8

// How many items ahead a loop prefetches.
pub const lookahead = 32

// The nets of a run of parts, end to end, and the part that each is listed for. Part i's begin at
// starts[i]. The lists have spare items at their ends.
pub type Run {
  pub readonly part_count: Size = 0,
  pub readonly starts: List<u32> = [],
  pub readonly nets: List<Net> = [],
  pub readonly owners: List<Part> = [],
}

pub fn Run.new() -> Run { Run {} }

pub inline fn Run.net_count(self) -> Int { @starts[@part_count] }

// Takes as many of the parts as make a run, which is at least one if there are any.
pub simd fn Run.gather(edit self, graph: Hypergraph, parts: [Part]) {
  starts = graph.incidence.starts[..]
  nets = graph.incidence.nets[..]
  make_room(edit @starts, min(parts.size, nets_per_run) + 1, 0)
  var count: Size = 0, taken: Size = 0
  while taken < min(parts.size, nets_per_run) and count < nets_per_run {
    if taken + lookahead < parts.size {
      starts.prefetch(parts[taken + lookahead])
      ahead = Int(starts[parts[taken + lookahead / 2]])
      nets.prefetch(ahead)
      nets.prefetch(ahead + block - 1)
    }

    part = parts[taken]
    first = Int(starts[part])
    degree = starts[Int(part) + 1] - first
    if @nets.size < count + degree + lookahead {
      @nets.grow_to(2 * (count + degree + lookahead), 0)
      @owners.grow_to(@nets.size, 0)
    }

    each_block(nets, first, degree, (done, words) => {
      store_block(edit @nets, count + done, k => words[k])
      store_block(edit @owners, count + done, _ => part)
    })

    count += degree
    taken += 1
    @starts[taken] = u32(count)
  }

  @part_count = taken
  for net in @nets.first_items(min(count, lookahead)) { prefetch_net(graph.nets.words, net) }
}

pub inline fn prefetch_net(words: [u32], net: Int) {
  words.prefetch(net)
  words.prefetch(net + block + 1)
}

// Visits `count` words in blocks, each with its distance from the first and with one word extra.
// Whatever a block has beyond those words means nothing.
pub inline fn each_block(words: [u32], first: Int, count: Int, visit: fn(Int, [u32])) {
  var done: Size = 0
  loop {
    at = first + done
    if at + block < words.size {
      visit(done, words[at..at + block + 1])
    } else {
      visit(done, padded(words[at..])[..])
    }

    done += block
    if done >= count { break }
  }
}

// Returns pin k of a block, not counting the owner. The pins are in order, so that's the next one
// from the owner on.
pub inline fn other_pin(pins: [Part], k: Int, owner: Part) -> Part {
  if pins[k] < owner { pins[k] } else { pins[k + 1] }
}

fn padded(last_words: [u32]) -> [u32; block + 1] {
  var words = [u32(0); block + 1]
  words[..last_words.size].copy_from(last_words)
  words
}

pub inline fn store_block<T: Plain>(edit items: [T], at: Int, item: fn(Int) -> T) {
  var row = [item(0); block]
  for k in 0..block { row[k] = item(k) }
  edit some_items = items[at..at + block]
  for k in 0..block { some_items[k] = row[k] }
}
