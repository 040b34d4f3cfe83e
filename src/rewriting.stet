// The first half of contraction: rewrites a share of the nets in terms of clusters, and sorts them
// into groups by a hash of their pins. Most nets are short, so they go sixteen at a time, one in
// each lane, and a sorting network puts their pins in order with no branches.
import masks
import sorted/numbers
import ./gathering { block, store_block }
import ./hypergraph { Part }
import ./mixing { mix }
import ./nets { Nets, head_bit, head_of, is_head, light_weight, long_size }
import ./rows { Row, lanes, load, look_up, look_up_pins, row_of, store, use_vectors }

// A part with this for its cluster is left out, as are its pins.
pub const left_out: Part = 0xffff_ffff

// Group g's nets begin at starts[g], and their hashes are hashes[firsts[g]..firsts[g + 1]]. A block
// of words that mean nothing follows each group. A net with under two pins left is dropped.
pub data GroupedNets { nets: Nets, starts: List<Int>, hashes: List<u32>, firsts: List<Int> }

// The lists but for `clusters` and `columns` have an item for each net, and then some spare ones.
type Rewriter {
  group_count: Size,
  clusters: List<u32>,  // The share's words, with each part replaced by its cluster.
  heads: List<u32>,     // Where each net begins in them.
  count: Size,
  // A rewritten net's head and pins are every sixteenth word of the columns, from its source.
  columns: List<u32> = [],
  columns_used: Size = 0,
  sources: List<u32>,
  sizes: List<u32>,
  hashes: List<u32>,
  groups: List<u32>,
}

pub fn rewrite(
  nets: Nets,
  first: Int,
  end: Int,
  cluster_of: [Part],
  group_count: Size,
) -> GroupedNets {
  var rewriter = Rewriter(nets.words[first..end], cluster_of, group_count)
  var longer = rewriter.rewrite_shortest()
  longer = rewriter.rewrite_listed<8>(longer)
  longer = rewriter.rewrite_listed<16>(longer)
  for net in longer { rewriter.rewrite_long(net) }
  rewriter.grouped(nets, first)
}

simd fn Rewriter.new(words: [u32], cluster_of: [Part], group_count: Size) -> Rewriter {
  use_vectors()
  var clusters = List<u32>(), heads = List<u32>()
  clusters.reserve_exact(words.size + 5 * lanes)
  clusters.extend(words)
  clusters.grow_by(5 * lanes, 0)
  heads.reserve(words.size / 3 + 2 * lanes)
  for at in 0..words.size by 4 * lanes {
    marks = masks.bitmask_x64(k => is_head(clusters[at + k]))
    for row in at..at + 4 * lanes by lanes {
      store(edit clusters, row, look_up_pins(cluster_of, load(clusters, row)))
    }

    each_lane(marks, lane => heads.push(u32(at + lane)))
  }

  // The spare nets have no pins.
  count = heads.size
  clusters[words.size] = head_bit
  heads.grow_by(lanes + 1, u32(words.size))
  zeros = List.filled(heads.size, u32(0))
  Rewriter {
    group_count,
    clusters,
    heads,
    count,
    sources: zeros,
    sizes: zeros,
    hashes: zeros,
    groups: zeros,
  }
}

// What became of the net in each lane. `too_long` has a bit for each that needs a wider network.
type Rewritten { sources: Row, sizes: Row, hashes: Row, groups: Row, too_long: u64 }

// Returns the nets that have over four pins.
simd fn Rewriter.rewrite_shortest(edit self) -> List<u32> {
  use_vectors()
  var longer = List<u32>()
  longer.reserve(@count / 3 + lanes)
  @columns.reserve(8 * @count + 32 * lanes)
  @columns.grow_to(5 * @count + 16 * lanes, 0)
  for at in 0..@count by lanes {
    done = @rewrite_row<4>(load(@heads, at))
    store(edit @sources, at, done.sources)
    store(edit @sizes, at, done.sizes)
    store(edit @hashes, at, done.hashes)
    store(edit @groups, at, done.groups)
    each_lane(done.too_long, lane => longer.push(u32(at + lane)))
  }

  longer
}

// Returns those of the listed nets that have over `width` pins.
simd fn Rewriter.rewrite_listed<width>(edit self, take listed: List<u32>) -> List<u32> {
  use_vectors()
  var longer = List<u32>()
  count = listed.size
  listed.grow_by(lanes, u32(@count))
  @columns.grow_to(@columns_used + (width + 1) * count.round_up(lanes) + block * lanes, 0)
  for at in 0..count by lanes {
    row = load(listed, at)
    done = @rewrite_row<width>(look_up(@heads, row))
    for lane, net in row {
      @sources[net] = done.sources[lane]
      @sizes[net] = done.sizes[lane]
      @hashes[net] = done.hashes[lane]
      @groups[net] = done.groups[lane]
    }

    each_lane(done.too_long, lane => longer.push(row[lane]))
  }

  longer
}

inline fn each_lane(mask: u64, visit: fn(Int)) {
  var left = mask
  while left != 0 {
    visit(masks.first_set_bit(left))
    left = masks.clear_first_set_bit(left)
  }
}

inline fn Rewriter.rewrite_row<width>(edit self, positions: Row) -> Rewritten {
  heads = look_up(@clusters, positions)
  var pins = [[left_out; lanes]; width]
  for pin in 0..width {
    found = look_up(@clusters, row_of(u32(0), k => positions[k] + u32(pin + 1)))
    for k in 0..lanes {
      pins[pin][k] = if u32(pin) < heads[k] & long_size { found[k] } else { left_out }
    }
  }

  // Repeats are left out, and a second sort moves those to the end.
  sort_columns(edit pins)
  for pin in reverse 1..width {
    for k in 0..lanes {
      pins[pin][k] = if pins[pin][k] == pins[pin - 1][k] { left_out } else { pins[pin][k] }
    }
  }

  sort_columns(edit pins)

  source = @columns_used
  @columns_used += (width + 1) * lanes
  var sizes = [u32(0); lanes], hashes = [u64(0); lanes]
  for pin in 0..width {
    store(edit @columns, source + (pin + 1) * lanes, pins[pin])
    for k in 0..lanes { sizes[k] += u32(Int(pins[pin][k] != left_out)) }
    for k in 0..lanes {
      mixed = mix(hashes[k], pins[pin][k])
      hashes[k] = if pins[pin][k] != left_out { mixed } else { hashes[k] }
    }
  }

  store(edit @columns, source, row_of(u32(0), k => (heads[k] & ~u32(long_size)) | sizes[k]))
  group_count = u32(@group_count)
  Rewritten {
    sources: row_of(u32(0), k => u32(source) + u32(k)),
    sizes,
    hashes: row_of(u32(0), k => u32.wrap(hashes[k])),
    groups: row_of(u32(0), k => group_of(hashes[k], group_count)),
    too_long: u64(masks.bitmask_x16(k => heads[k] & long_size > width)),
  }
}

// This is the high half of hash * group_count, in steps that vectors have.
inline fn group_of(hash: u64, group_count: u32) -> u32 {
  carry = ((hash & 0xffff_ffff) * u64(group_count)) >> 32
  u32(((hash >> 32) * u64(group_count) + carry) >> 32)
}

// Sorts each lane across the rows, by odd-even transposition.
inline fn sort_columns<width>(edit rows: [Row; width]) {
  for _ in 0..width / 2 {
    for pair in 0..width / 2 { order_rows(edit rows, 2 * pair) }
    for pair in 0..width / 2 - 1 { order_rows(edit rows, 2 * pair + 1) }
  }
}

inline fn order_rows<width>(edit rows: [Row; width], at: Int) {
  for k in 0..lanes {
    (rows[at][k], rows[at + 1][k]) =
      (min(rows[at][k], rows[at + 1][k]), max(rows[at][k], rows[at + 1][k]))
  }
}

// A long net is rewritten where it is, and has no source in the columns.
const in_place = u32.max_value()

fn Rewriter.rewrite_long(edit self, net: Int) {
  edit pins = @clusters[@heads[net] + 1..@heads[net + 1]]
  numbers.sort_u32s(edit pins)
  var size = 0, hash: u64 = 0
  for index in 0..pins.size {
    pin = pins[index]
    if pin == left_out or (size > 0 and pin == pins[size - 1]) { continue }
    pins[size] = pin
    size += 1
    hash = mix(hash, pin)
  }

  @clusters[@heads[net]] = head_of(light_weight(@clusters[@heads[net]]), size)
  @sources[net] = in_place
  @sizes[net] = u32(size)
  @hashes[net] = u32.wrap(hash)
  @groups[net] = group_of(hash, u32(@group_count))
}

// Does a counting sort of the nets by group. The share begins at word `first` of the originals.
simd fn Rewriter.grouped(self, originals: Nets, first: Int) -> GroupedNets {
  use_vectors()
  (sizes, groups) = (@sizes[..@count], @groups[..@count])
  var kept = List.filled(@count + 1, u32(0)), kept_count = 0
  for net, size in sizes {
    kept[kept_count] = u32(net)
    kept_count += Int(size >= 2)
  }

  var next = List.filled(@group_count, Cursor { word: 0, net: 0 })
  for net in kept[..kept_count] { next[groups[net]].pass(sizes[net]) }

  var starts: List<Int> = [0], firsts: List<Int> = [0]
  for group, edit cursor in next {
    starts.push(starts[group] + cursor.word + block)
    firsts.push(firsts[group] + cursor.net)
    cursor = Cursor { word: u32(starts[group]), net: u32(firsts[group]) }
  }

  var nets = Nets { words: List.filled(starts[@group_count], head_bit), count: kept_count }
  var hashes = List.filled(kept_count, u32(0))
  for net in kept[..kept_count] {
    (size, source) = (sizes[net], @sources[net])
    cursor = copy next[groups[net]]
    next[groups[net]].pass(size)
    hashes[cursor.net] = @hashes[net]
    if source == in_place {
      nets.words[cursor.word..][..size + 1].copy_from(@clusters[@heads[net]..][..size + 1])
    } else {
      var done: u32 = 0
      while done <= size {
        column = @columns[source + done * lanes..][..block * lanes]
        store_block(edit nets.words, cursor.word + done, k => column[k * lanes])
        done += block
      }
    }
  }

  // Few inputs have weights that don't fit in the heads.
  if not originals.heavy_weights.is_empty() {
    for net in reverse kept[..kept_count] {
      next[groups[net]].word -= sizes[net] + 1
      nets.set_weight(next[groups[net]].word, originals.weight(first + @heads[net]))
    }
  }

  GroupedNets { nets, starts, hashes, firsts }
}

// Where a group's next net goes, among the words and among the hashes.
type Cursor { word: u32, net: u32 }

inline fn Cursor.pass(edit self, size: u32) {
  @word += size + 1
  @net += 1
}
