// The nets that each part is on, in rising order.
import parallel
import ./nets { Net, Nets, is_head }
import ./rows { use_vectors }

// Fewer words than this are indexed on one thread, which is half the work.
const words_for_threads = 200_000

// A cell has 16 bits for a net's place in its share, and 16 for a part's place in its group.
const share_size = 1 << 16
const max_group_bits = 16

// A group's pins should fit in the cache, unless that takes too many groups.
const pins_per_group = 32_768
const max_groups = 512

// Part p is on nets[starts[p]..starts[p + 1]].
pub type Incidence { pub readonly starts: List<u32>, pub readonly nets: List<Net> }

// The pins of the nets that begin at `first`. Group g's are cells[starts[g]..starts[g + 1]].
type Share { first: Net, starts: List<u32>, cells: List<u32> }

pub inline fn Incidence.of(self, part: Int) -> [Net] { @nets[@starts[part]..@starts[part + 1]] }

pub fn Incidence.new(nets: Nets, part_count: Size) -> Incidence {
  lists = if nets.words.size < words_for_threads {
    indexed_directly(nets, part_count)
  } else {
    indexed_by_groups(nets, part_count, share_size)
  }

  if lists.starts[part_count] != nets.pin_count() { panic("a pin isn't one of the parts") }
  lists
}

fn indexed_directly(nets: Nets, part_count: Size) -> Incidence {
  var starts = List.filled(part_count + 2, u32(0))
  for word in nets.words { starts[min(Int(word), part_count) + 1] += 1 }
  pin_count = start_groups(edit starts)
  var sorted = List.filled(nets.words.size, Net(0)), net: Net = 0
  for at, word in nets.words {
    net = if is_head(word) { Net(at) } else { net }
    add_to_group(edit sorted, edit starts[min(Int(word), part_count) + 1], net)
  }

  starts.truncate(part_count + 1)
  sorted.truncate(pin_count)
  Incidence { starts, nets: sorted }
}

// These are counting sorts, in which the heads go to one more group, since that saves a branch.
// Group g's count is at g + 1. That becomes its next free place, and so in the end the next group's
// start. Returns where the heads start.
fn start_groups(edit counts: [u32]) -> Int {
  var total: u32 = 0
  for edit count in counts { (count, total) = (total, total + count) }
  counts[counts.size - 1]
}

inline fn add_to_group(edit sorted: [u32], edit next: u32, item: u32) {
  sorted[next] = item
  next += 1
}

// Sorts the pins of some nets by their groups of 2^shift parts.
simd fn Share.new(words: [u32], first: Net, shift: Int, group_count: Size) -> Share {
  require 0 <= shift <= max_group_bits

  use_vectors()
  var groups = List.filled(words.size, u16(0)), starts = List.filled(group_count + 2, u32(0))
  (last_group, mask) = (u32(u16(group_count)), (u32(1) << shift) - 1)
  for at, word in words { groups[at] = u16(min(word >> shift, last_group)) }
  edit counts = starts[1..]
  for group in groups { counts[group] += 1 }
  _ = start_groups(edit starts)

  var cells = List.filled(words.size, u32(0)), net: u32 = 0
  edit next = starts[1..]
  for at, word in words {
    place = u32.wrap(at << 16)  // A head's place fits in 16 bits, and a pin's isn't used.
    net = if is_head(word) { place } else { net }
    add_to_group(edit cells, edit next[groups[at]], net | (word & mask))
  }

  starts.truncate(group_count + 1)
  Share { first, starts, cells }
}

// Threads can't all write to one array. So each first sorts a share of the pins by the group of
// parts that they're in, and then each fills in the lists of one group.
fn indexed_by_groups(nets: Nets, part_count: Size, words_per_share: Int) -> Incidence {
  wanted_groups = (nets.words.size / pins_per_group).clamp(8, max_groups)
  shift = min((part_count / wanted_groups).bit_width(), max_group_bits)
  width = 1 << shift
  group_count = part_count.ceil_div(width)
  bounds = nets.bounds(words_per_share)
  shares = parallel.filled_by(bounds.size - 1, index => {
    Share(nets.words[bounds[index]..bounds[index + 1]], Net(bounds[index]), shift, group_count)
  })

  var group_starts = List.filled(group_count + 1, 0)
  for share in shares {
    for group, start in share.starts { group_starts[group] += start }
  }

  var starts = List.filled(part_count + 1, u32(0))
  starts[1..].parallel_chunks(width, (first, edit ends) => {
    find_ends(shares, first >> shift, u32(group_starts[first >> shift]), edit ends)
  })

  var sorted = List.filled(nets.pin_count(), Net(0))
  parallel.parts(edit sorted, group_starts, (group, edit lists) => {
    fill_lists(shares, group, starts[group * width..].first_items(width), edit lists)
  })

  Incidence { starts, nets: sorted }
}

inline fn each_cell(shares: [Share], group: Int, visit: fn(Net, Int)) {
  for index, share in shares {
    if shares.get(index + 2) is some(later) {
      for line in 0..4 { later.cells.prefetch(later.starts[group] + 16 * line) }
    }

    first = share.first
    for cell in share.cells[share.starts[group]..share.starts[group + 1]] {
      visit(first + (cell >> 16), Int(cell & 0xffff))
    }
  }
}

fn find_ends(shares: [Share], group: Int, start: u32, edit ends: [u32]) {
  each_cell(shares, group, (_, part) => { ends[part] += 1 })
  var total = start
  for edit end in ends {
    total += end
    end = total
  }
}

fn fill_lists(shares: [Share], group: Int, starts: [u32], edit lists: [Net]) {
  var next = starts.map(start => start - starts[0])
  each_cell(shares, group, (net, part) => {
    lists[next[part]] = net
    next[part] += 1
  })
}
