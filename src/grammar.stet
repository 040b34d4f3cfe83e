// What an hMETIS file means, for the claims on the readers. None of it runs, and it shares nothing
// with them, not even their limits.
import ./hypergraph { Part }
import ./wiring { PlainNet, Wiring, pin_count_of }

// The parts and nets that a text describes, or none if it has a mistake.
pub spec fn wiring_in(text: [u8]) -> Wiring? { wiring_on(lines_of(text)) }

// The numbers on each line that has any.
pub spec fn lines_of(text: [u8]) -> [[Int]] {
  text.parts('\n').flat_map(line => unless_blank(line))
}

pub spec fn unless_blank(line: [u8]) -> [[Int]] {
  numbers = numbers_in(line.word_list())
  if numbers.size == 0 { [] } else { [numbers] }
}

// A comment runs to the end of its line. A word that isn't a number is -1, which no line may have.
pub spec fn numbers_in(words: [[u8]]) -> [Int] {
  if words.size == 0 or words[0].get(0) == '%' { return [] }
  [words[0].parse_digits(10) else -1] + numbers_in(words[1..])
}

pub spec fn wiring_on(lines: [[Int]]) -> Wiring? {
  if lines.size == 0 or not is_header(lines[0]) { return none }
  (net_count, part_count, code) = (lines[0][0], lines[0][1], lines[0].get(2) else 0)
  (has_net_weights, has_part_weights) = (code is 1 | 11, code is 10 | 11)
  if lines.size != 1 + net_count + if has_part_weights { part_count } else { 0 } { return none }

  (net_lines, weight_lines) = (lines[1..1 + net_count], lines[1 + net_count..])
  if not are_nets(net_lines, has_net_weights, part_count) { return none }
  if not are_weights(weight_lines) { return none }

  nets = nets_on(net_lines, has_net_weights)
  if pin_count_of(nets) > 2_000_000_000 { return none }
  weights = if has_part_weights { weights_on(weight_lines) } else { ones(part_count) }
  Wiring { weights, nets }
}

pub spec fn is_header(line: [Int]) -> Bool {
  (line.size == 2 or (line.size == 3 and line[2] is 0 | 1 | 10 | 11))
    and 0 <= line[0] <= 2_000_000_000
    and 0 <= line[1] <= 2_000_000_000
}

pub spec fn are_nets(lines: [[Int]], has_weights: Bool, part_count: Int) -> Bool {
  every line in lines { is_net(line, has_weights, part_count) }
}

pub spec fn is_net(line: [Int], has_weight: Bool, part_count: Int) -> Bool {
  line.size > Int(has_weight)
    and (not has_weight or 0 <= line[0] <= 1_000_000_000)
    and every at in Int(has_weight)..line.size { 1 <= line[at] <= part_count }
}

pub spec fn nets_on(lines: [[Int]], has_weights: Bool) -> [PlainNet] {
  lines.map(line => net_on(line, has_weights))
}

pub spec fn net_on(line: [Int], has_weight: Bool) -> PlainNet {
  if has_weight and line.size > 0 {
    PlainNet { weight: line[0], pins: sorted_distinct(parts_named(line[1..])) }
  } else {
    PlainNet { weight: 1, pins: sorted_distinct(parts_named(line)) }
  }
}

// The file numbers parts from 1, and the program from 0.
pub spec fn parts_named(numbers: [Int]) -> [Part] {
  numbers.map(number => if 1 <= number <= 0x1_0000_0000 { Part(number - 1) } else { Part(0) })
}

// A part that's named twice counts once.
pub spec fn sorted_distinct(parts: [Part]) -> [Part] {
  claim result.strictly_sorted((a, b) => a < b)
  claim every part in result { parts.has(part) }
  claim every part in parts { result.has(part) }

  last = parts.last() else return []
  earlier = sorted_distinct(parts[..parts.size - 1])
  earlier.filter(part => part < last) + [last] + earlier.filter(part => part > last)
}

pub spec fn are_weights(lines: [[Int]]) -> Bool {
  every line in lines { line.size == 1 and 0 <= line[0] <= 1_000_000_000 }
}

pub spec fn weights_on(lines: [[Int]]) -> [Int] { lines.map(line => line.get(0) else 0) }

pub spec fn ones(count: Int) -> [Int] { range_list(0, count).map(_ => 1) }

// Text can be cut after any newline, and its halves read apart.
pub proof fn lines_join(left: [u8], right: [u8]) {
  require left.size == 0 or left[left.size - 1] == '\n'
  claim lines_of(left + right) == lines_of(left) + lines_of(right)

  prove lines_of([]).size == 0

  if left.size > 0 {
    start = left[..left.size - 1]
    parts_join(start, '\n', [])
  }
}

pub proof fn first_line(text: [u8], end: Int) {
  require end == text.find_or_end('\n')
  claim lines_of(text) == unless_blank(text[..end]) + lines_of(text[min(end + 1, text.size)..])
}

pub proof fn rising_parts_are_sorted(parts: [Part]) {
  require every at in 1..parts.size { parts[at - 1] < parts[at] }
  claim sorted_distinct(parts) == parts

  same_members_sorted(parts, sorted_distinct(parts), (a, b) => a < b)
}
