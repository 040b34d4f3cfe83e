// Builds a hypergraph from the numbers of an hMETIS file, on all threads. It only finds out whether
// the input has a mistake, and leaves it to a reader of whole lines to say which.
import masks
import parallel
import ./grammar { is_header }
import ./hypergraph { Hypergraph, Part, max_count, max_weight }
import ./nets { Nets, head_bit, heavy_weight, is_head, long_size, sort_and_dedup }
import ./rows { use_vectors }
import ./scanning { Numbers }

pub data Header { net_count: Int, part_count: Int, has_net_weights: Bool, has_part_weights: Bool }

pub fn Header.of(numbers: [Int]) -> Header? {
  claim if result is some(header) { header.is_on(numbers) } else { not is_header(numbers) }

  (net_count, part_count, code) = match numbers {
    [nets, parts] => (nets, parts, 0)
    [nets, parts, given] if given is 0 | 1 | 10 | 11 => (nets, parts, given)
    else => return none
  }

  Header { net_count, part_count, has_net_weights: code % 10 == 1, has_part_weights: code >= 10 }
}

pub spec fn Header.is_on(self, line: [Int]) -> Bool {
  (line.size == 2 or (line.size == 3 and line[2] is 0 | 1 | 10 | 11))
    and @net_count == line[0]
    and @part_count == line[1]
    and @has_net_weights == ((line.get(2) else 0) is 1 | 11)
    and @has_part_weights == ((line.get(2) else 0) is 10 | 11)
}

pub fn Header.is_too_large(self) -> Bool { @net_count > max_count or @part_count > max_count }

pub fn assemble(take runs: List<Numbers>) -> Hypergraph? {
  first_line = (try take_lines(edit runs, 1)).flat_map(run => run.words)
  header = try Header.of(first_line.map(word => Int(word & ~head_bit)))
  if header.is_too_large() { return none }

  net_runs = try take_lines(edit runs, header.net_count)
  weight_runs =
    try take_lines(edit runs, if header.has_part_weights { header.part_count } else { 0 })
  if runs.any(run => run.line_count > 0) { return none }

  nets = try nets_of(net_runs, header)
  if not header.has_part_weights { return Hypergraph(List.filled(header.part_count, 1), nets) }
  Hypergraph(try weights_of(weight_runs), nets)
}

// Removes this many lines from the start of the runs, if there are enough.
fn take_lines(edit runs: List<Numbers>, count: Int) -> List<Numbers>? {
  var whole = 0, missing = count
  while whole < runs.size and runs[whole].line_count <= missing {
    missing -= runs[whole].line_count
    whole += 1
  }

  rest = runs.split_off(whole)
  var taken = replace(edit runs, rest)
  if missing == 0 { return taken }

  edit run = try runs.first()
  var end = 0, heads = 1
  while heads <= missing {
    end += 1
    heads += Int(is_head(run.words[end]))
  }

  taken.push(Numbers { words: run.words[..end], line_count: missing })
  run.words.remove_range(0, end)
  run.line_count -= missing
  taken
}

fn nets_of(take runs: List<Numbers>, header: Header) -> Nets? {
  var pieces = List.filled(runs.size, Nets()), is_valid = List.filled(runs.size, true)
  parallel.each_index(runs.size, index => {
    edit run = runs[index]
    if header.has_net_weights and is_nearly_packed(run.words, header.part_count) {
      pack(edit run.words)
      pieces[index] = Nets { words: run.words.take(), count: run.line_count }
    } else {
      is_valid[index] = add_lines(run.words.take(), header, edit pieces[index])
    }
  })

  if is_valid.has(false) or pieces.sum(piece => piece.pin_count()) > max_count { return none }
  Nets.joined(pieces)
}

// Whether each line has a weight that fits in a head, and then real parts in rising order.
simd fn is_nearly_packed(words: [u32], part_count: Int) -> Bool {
  use_vectors()
  last = words.last() else return true
  (most, heaviest) = (u32(part_count), head_bit + heavy_weight - 1)
  var faults = u32(Int(last > most))
  for at in 1..words.size {
    (word, next) = (words[at - 1], words[at])
    is_bad_head = (word > heaviest) | is_head(next) | (next == 0)
    is_bad_pin = (word > most) | (next <= word)
    faults |= u32(Int(if is_head(word) { is_bad_head } else { is_bad_pin }))
  }

  faults == 0
}

// Turns such lines into nets, where they are.
simd fn pack(edit words: [u32]) {
  use_vectors()
  for edit word in words {
    word = if is_head(word) { head_bit | (word <<% 7) } else { word - 1 }
  }

  var head = 0, at = 1
  while at < words.size {
    var marks: u64 = 0
    if at + 64 <= words.size {
      marks = masks.bitmask_x64(k => is_head(words[at + k]))
    } else {
      for word in reverse words[at..] { marks = (marks <<% 1) | u64(word >> 31) }
    }

    while marks != 0 {
      next = at + masks.first_set_bit(marks)
      words[head] |= u32(min(next - head - 1, long_size))
      head = next
      marks = masks.clear_first_set_bit(marks)
    }

    at += 64
  }

  if not words.is_empty() { words[head] |= u32(min(words.size - head - 1, long_size)) }
}

// Returns false if a line isn't a valid net.
fn add_lines(words: [u32], header: Header, edit nets: Nets) -> Bool {
  var pins = List<Part>(), weight = 1
  for at, word in words {
    number = word & ~head_bit
    if is_head(word) and header.has_net_weights {
      weight = number
    } else if 1 <= number <= header.part_count {
      pins.push(number - 1)
    } else {
      return false
    }

    if at + 1 < words.size and not is_head(words[at + 1]) { continue }
    if pins.is_empty() or weight > max_weight { return false }
    sort_and_dedup(edit pins)
    nets.add(weight, pins)
    pins.clear()
  }

  true
}

fn weights_of(take runs: List<Numbers>) -> List<Int>? {
  if runs.any(run => run.words.size != run.line_count) { return none }

  var bounds: List<Int> = [0]
  for index, run in runs { bounds.push(bounds[index] + run.line_count) }

  var weights = List.filled(bounds[runs.size], 0)
  heaviest = parallel.map_parts(edit weights, bounds, (index, edit part) => {
    var most: u32 = 0
    for at, word in runs[index].words {
      part[at] = word & ~head_bit
      most = max(most, word & ~head_bit)
    }

    most
  })

  if heaviest.any(weight => weight > max_weight) { none } else { weights }
}
