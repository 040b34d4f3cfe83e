// Builds a hypergraph from the numbers of an hMETIS file, on all threads. It only finds out whether
// the input has a mistake, and leaves it to a reader of whole lines to say which.
part proofs/assembling

import masks
import parallel
import ./grammar {
  are_nets, are_weights, is_header, is_net, net_on, nets_on, ones, parts_named, weights_on,
  wiring_on,
}
import ./hypergraph { Hypergraph, Part, max_count, max_weight }
import ./nets {
  Nets, head_bit, head_from, heavy_weight, is_head, is_head_at, is_packed_at, long_size, net_at,
  nets_before, sort_and_dedup,
}
import ./rows { use_vectors }
import ./scanning { Numbers, all_lines, are_whole, begin_a_line, line_at, lines_before, lines_in }
import ./wiring { pin_count_of }

pub data Header { net_count: Int, part_count: Int, has_net_weights: Bool, has_part_weights: Bool }

pub fn Header.of(numbers: [Int]) -> Header? {
  claim if result is some(header) { header.is_on(numbers) } else { not is_header(numbers) }

  (net_count, part_count, code) = match numbers {
    [nets, parts] => (nets, parts, 0)
    [nets, parts, given] if given is 0 | 1 | 10 | 11 => (nets, parts, given)
    else => return none
  }

  Header { net_count, part_count, has_net_weights: code % 10 == 1, has_part_weights: code >= 10 }
}

pub spec fn Header.is_on(self, line: [Int]) -> Bool {
  (line.size == 2 or (line.size == 3 and line[2] is 0 | 1 | 10 | 11))
    and @net_count == line[0]
    and @part_count == line[1]
    and @has_net_weights == ((line.get(2) else 0) is 1 | 11)
    and @has_part_weights == ((line.get(2) else 0) is 10 | 11)
}

pub fn Header.is_too_large(self) -> Bool { @net_count > max_count or @part_count > max_count }

pub fn assemble(take runs: List<Numbers>) -> Hypergraph? {
  proved require are_whole(runs)
  spec all = all_lines(old runs)
  claim if result is some(graph) { graph.stores(wiring_on(all)) }

  header_runs = try take_lines(edit runs, 1)
  first_line = header_runs.flat_map(run => run.words)
  proof runs_join(header_runs)
  proof only_line(first_line)
  header = try Header.of(first_line.map(word => Int(word & ~head_bit)))
  if header.is_too_large() { return none }

  net_runs = try take_lines(edit runs, header.net_count)
  weight_runs =
    try take_lines(edit runs, if header.has_part_weights { header.part_count } else { 0 })
  if runs.any(run => run.line_count > 0) { return none }

  prove all_lines(runs).size == 0
  nets = try nets_of(net_runs, header)
  if not header.has_part_weights { return Hypergraph(List.filled(header.part_count, 1), nets) }
  Hypergraph(try weights_of(weight_runs), nets)
}

// Removes this many lines from the start of the runs, if there are enough.
fn take_lines(edit runs: List<Numbers>, count: Int) -> List<Numbers>? {
  proved require are_whole(runs), count >= 0
  claim if result is some(taken) {
    are_whole(taken)
      and are_whole(runs)
      and all_lines(taken).size == count
      and all_lines(taken) + all_lines(runs) == all_lines(old runs)
  }

  var whole = 0, missing = count
  while whole < runs.size and runs[whole].line_count <= missing {
    invariant 0 <= whole <= runs.size and missing >= 0
    invariant all_lines(runs[..whole]).size + missing == count

    missing -= runs[whole].line_count
    whole += 1
  }

  rest = runs.split_off(whole)
  var taken = replace(edit runs, rest)
  prove taken + runs == old runs
  prove all_lines(taken) + all_lines(runs) == all_lines(old runs)
  if missing == 0 { return taken }

  spec before = runs
  edit run = try runs.first()
  taken.push(take_some_lines(edit run, missing))
  prove before == [before[0]] + before[1..] and runs == [runs[0]] + before[1..]
  prove all_lines(before) == lines_in(before[0].words) + all_lines(before[1..])
  prove all_lines(runs) == lines_in(runs[0].words) + all_lines(before[1..])
  taken
}

fn take_some_lines(edit run: Numbers, count: Size) -> Numbers {
  proved require run.is_whole(), count > 0
  claim result.is_whole() and run.is_whole() and result.line_count == count
  claim lines_in(result.words) + lines_in(run.words) == lines_in(old run.words)

  var end = 0, heads = 1
  while heads <= count {
    invariant run.words.size == 0
      or heads == run.words[..end + 1].count(word => word >= 0x8000_0000)
    invariant heads <= count or is_head_at(run.words, end)

    end += 1
    heads += Int(is_head(run.words[end]))
  }

  taken = Numbers { words: run.words[..end], line_count: count }
  proof scanning.each_head_is_a_line(taken.words, end)
  proof scanning.words_join(run.words[..end], run.words[end..])
  run.words.remove_range(0, end)
  run.line_count -= count
  taken
}

fn nets_of(take runs: List<Numbers>, header: Header) -> Nets? {
  proved require are_whole(runs), 0 <= header.part_count <= max_count
  claim if result is some(nets) {
    header.describes(all_lines(old runs), nets) and pin_count_of(nets.listed()) <= max_count
  }

  var pieces = List.filled(runs.size, Nets()), is_valid = List.filled(runs.size, true)
  parallel.each_index(runs.size, index => {
    is_valid[index] = fill_piece(edit runs[index], header, edit pieces[index])
  })

  if is_valid.has(false) { return none }
  proof pieces_are_described(header, old runs, pieces)
  nets = Nets.joined(pieces)
  if nets.pin_count() > max_count { none } else { nets }
}

// Turns a run's words into nets. Returns false if a line isn't a valid net.
inline fn fill_piece(edit run: Numbers, header: Header, edit piece: Nets) -> Bool {
  proved require run.is_whole(), 0 <= header.part_count <= max_count
  claim if result { header.describes(lines_in(old run.words), piece) }

  if header.has_net_weights and is_nearly_packed(run.words, header.part_count) {
    pack(edit run.words)
    proof packed_lines(run.words, old run.words, header.part_count, run.words.size)
    piece = Nets { words: run.words.take(), count: run.line_count }
    return true
  }

  piece = Nets()
  add_lines(run.words.take(), header, edit piece)
}

// Whether each line has a weight that fits in a head, and then real parts in rising order.
simd fn is_nearly_packed(words: [u32], part_count: Int) -> Bool {
  proved require begin_a_line(words), 0 <= part_count <= max_count
  claim if result { is_packable(words, part_count) }

  use_vectors()
  last = words.last() else return true
  (most, heaviest) = (u32(part_count), head_bit + heavy_weight - 1)
  var faults = u32(Int(last > most))
  for at in 1..words.size {
    invariant faults != 0 or last <= most

    (word, next) = (words[at - 1], words[at])
    is_bad_head = (word > heaviest) | is_head(next) | (next == 0)
    is_bad_pin = (word > most) | (next <= word)
    faults |= u32(Int(if is_head(word) { is_bad_head } else { is_bad_pin }))
  }

  faults == 0
}

// Turns such lines into nets, where they are.
simd fn pack(edit words: [u32]) {
  proved require is_packable(words, max_count)
  claim is_packed_before(words, old words, words.size)

  use_vectors()
  for edit word in words {
    word = if is_head(word) { head_bit | (word <<% 7) } else { word - 1 }
  }

  if words.is_empty() { return }
  var head = 0, at = 1
  while at < words.size {
    invariant 0 <= head < at
      and is_head_at(old words, head)
      and is_packed_before(words, old words, head)

    var marks = heads_from(words, at)
    while marks != 0 {
      invariant every pin in head + 1..at { not is_head_at(old words, pin) }
      invariant every k in 0..64 {
        has_bit(marks, k) == (at + k > head and is_head_at(old words, at + k))
      }

      next = at + masks.first_set_bit(marks)
      set_size(edit words, head, next, proof_only(old words))
      head = next
      marks = masks.clear_first_set_bit(marks)
    }

    at += 64
  }

  set_size(edit words, head, words.size, proof_only(old words))
}

// Has a bit for each of the next 64 words that's a head.
inline fn heads_from(words: [u32], at: Int) -> u64 {
  proved require 0 <= at <= words.size
  claim every k in 0..64 { has_bit(result, k) == is_head_at(words, at + k) }

  if at + 64 <= words.size { return masks.bitmask_x64(k => is_head(words[at + k])) }
  masks.bitmask_x64(k => words.get(at + k) is some(word) and is_head(word))
}

inline fn set_size(edit words: [u32], head: Int, next: Int, lines: ProofOnly<List<u32>>) {
  proved require is_head_at(lines, head), is_packed_before(words, lines, head)
  proved require head < next <= lines.size, next == lines.size or is_head_at(lines, next)
  proved require every pin in head + 1..next { not is_head_at(lines, pin) }
  claim is_packed_before(words, lines, next)

  prove head_from(lines, head + 1) == next
  prove words[head] == shifted(lines, head) and words[head] % 128 == 0
  prove words[head] | u32(min(next - head - 1, long_size))
    == words[head] + min(next - head - 1, long_size)
  words[head] |= u32(min(next - head - 1, long_size))
}

// Returns false if a line isn't a valid net.
fn add_lines(words: [u32], header: Header, edit nets: Nets) -> Bool {
  proved require begin_a_line(words), header.part_count <= max_count, header.describes([], nets)
  claim if result { header.describes(lines_in(words), nets) }

  var pins = List<Part>(), weight = 1
  spec var head = 0
  spec var line: [Int] = []
  spec skipped = Int(header.has_net_weights)
  for at, word in words {
    invariant 0 <= head <= at
      and line.size == at - head
      and (head == at) == (at == words.size or is_head_at(words, at))
    invariant head == at
      or (is_head_at(words, head)
        and head_from(words, head + 1) > at
        and line == line_at(words, head)[..at - head])
    invariant header.describes(lines_before(words, head), nets)
    invariant lines_before(words, at)
      == lines_before(words, head) + if head == at { [] } else { [line_at(words, head)] }
    invariant pins == parts_named(line[min(skipped, line.size)..])
      and every pin in pins { pin < max_count }
    invariant every index in skipped..line.size { 1 <= line[index] <= header.part_count }
    invariant if header.has_net_weights {
      head == at or (weight == line[0] and weight >= 0)
    } else {
      weight == 1
    }

    number = word & ~head_bit
    prove number == line_at(words, head)[at - head]
    spec line = line + [Int(number)]
    if is_head(word) and header.has_net_weights {
      weight = number
    } else if 1 <= number <= header.part_count {
      pins.push(number - 1)
    } else {
      return false
    }

    prove pins == parts_named(line[skipped..])
    if at + 1 < words.size and not is_head(words[at + 1]) { continue }
    if pins.is_empty() or weight > max_weight { return false }
    prove line == line_at(words, head) and is_net(line, header.has_net_weights, header.part_count)
    sort_and_dedup(edit pins)
    prove net_on(line, header.has_net_weights).pins == pins
      and net_on(line, header.has_net_weights).weight == weight
    nets.add(weight, pins)
    pins.clear()
    spec head = at + 1
    spec line = []
  }

  true
}

fn weights_of(take runs: List<Numbers>) -> List<Int>? {
  proved require are_whole(runs)
  claim if result is some(weights) {
    are_weights(all_lines(old runs)) and weights == weights_on(all_lines(old runs))
  }

  if runs.any(run => run.words.size != run.line_count) { return none }

  var bounds: List<Int> = [0]
  for index, run in runs { bounds.push(bounds[index] + run.line_count) }

  var weights = List.filled(bounds[runs.size], 0)
  are_light = parallel.map_parts(edit weights, bounds, (index, edit part) => {
    invariant weights[..bounds[index]] == weights_on(all_lines(runs[..index]))

    copy_weights(runs[index].words, edit part)
  })

  if are_light.has(false) { none } else { weights }
}

// Each word is a line. Returns false if one is too heavy.
inline fn copy_weights(words: [u32], edit weights: [Int]) -> Bool {
  proved require lines_in(words).size == words.size, weights.size == words.size
  claim weights == weights_on(lines_in(words)) and result == are_weights(lines_in(words))

  var most: u32 = 0
  for at, word in words {
    invariant (most <= max_weight) == every done in 0..at { words[done] & ~head_bit <= max_weight }

    weights[at] = word & ~head_bit
    most = max(most, word & ~head_bit)
  }

  proof lines_of_one(words, words.size)
  most <= max_weight
}

// These lines are valid nets, and just the ones that are stored.
spec fn Header.describes(self, lines: [[Int]], nets: Nets) -> Bool {
  are_nets(lines, @has_net_weights, @part_count)
    and nets.is_packed()
    and nets.listed() == nets_on(lines, @has_net_weights)
}
