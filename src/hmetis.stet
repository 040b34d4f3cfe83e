// The text formats of hMETIS, which most hypergraph partitioners share. README.md describes them.
import parallel
import ./hypergraph { Bay, Hypergraph, Part, max_count, max_weight }
import ./nets { Nets, sort_and_dedup }

pub table Problem | message: LogLine {
  bad_header      | "expected the number of nets, the number of parts, and perhaps 0, 1, 10 or 11"
  too_many        | "there can be at most 2,000,000,000 each of parts, nets and pins"
  bad_number      | "expected a whole number from 0 to 9,223,372,036,854,775,807"
  too_heavy       | "a weight can be at most 1,000,000,000"
  no_such_part    | "parts are numbered from 1 to the number in the header"
  empty_net       | "a net needs at least one part"
  not_one_weight  | "expected just one part's weight"
  ends_early      | "the input ends before all that its header promises"
  extra_line      | "the input has more lines than its header promises"
}

pub data ParseError { line_number: Int, problem: Problem }

type Header { net_count: Int, part_count: Int, has_net_weights: Bool, has_part_weights: Bool }

// Reads a line at a time. `numbers` has those of the latest line.
type Lines { text: [u8], at: Int = 0, line_number: Int = 0, numbers: List<Int> = [] }

pub fn parse(text: [u8]) -> Hypergraph {
  var lines = Lines { text }
  read_hypergraph(edit lines) catch problem {
    fail ParseError { line_number: lines.line_number, problem }
  }
}

fn read_hypergraph(edit lines: Lines) -> Hypergraph {
  header = read_header(edit lines)
  nets = read_nets(edit lines, header)
  part_weights = read_part_weights(edit lines, header)
  if lines.advance() { fail Problem.extra_line }
  Hypergraph(part_weights, nets)
}

fn read_header(edit lines: Lines) -> Header {
  if not lines.advance() { fail Problem.bad_header }
  (net_count, part_count, code) = match lines.numbers {
    [nets, parts] => (nets, parts, 0)
    [nets, parts, given] if given is 0 | 1 | 10 | 11 => (nets, parts, given)
    else => fail Problem.bad_header
  }

  if net_count > max_count or part_count > max_count { fail Problem.too_many }
  Header { net_count, part_count, has_net_weights: code % 10 == 1, has_part_weights: code >= 10 }
}

fn read_nets(edit lines: Lines, header: Header) -> Nets {
  var nets = Nets(), pins = List<Part>()
  for _ in 0..header.net_count {
    if not lines.advance() { fail Problem.ends_early }
    weight = if header.has_net_weights { checked_weight(lines.numbers[0]) } else { 1 }

    pins.clear()
    for number in lines.numbers[Int(header.has_net_weights)..] {
      if not 1 <= number <= header.part_count { fail Problem.no_such_part }
      pins.push(Part(number - 1))
    }

    if pins.is_empty() { fail Problem.empty_net }
    sort_and_dedup(edit pins)
    if nets.pin_count() + pins.size > max_count { fail Problem.too_many }
    nets.add(weight, pins)
  }

  nets
}

fn read_part_weights(edit lines: Lines, header: Header) -> List<Int> {
  if not header.has_part_weights { return List.filled(header.part_count, 1) }

  var weights = List<Int>()
  for _ in 0..header.part_count {
    if not lines.advance() { fail Problem.ends_early }
    [weight] = lines.numbers else fail Problem.not_one_weight
    weights.push(checked_weight(weight))
  }

  weights
}

fn checked_weight(number: Int) -> Int {
  if number > max_weight { fail Problem.too_heavy }
  number
}

// Moves to the next line that isn't blank or a comment. Returns false if there's none.
fn Lines.advance(edit self) -> Bool {
  @numbers.clear()
  while @numbers.is_empty() and @at < @text.size {
    rest = @text[@at..]
    line = rest[..rest.find_or_end('\n')]
    @at += line.size + 1
    @line_number += 1
    for word in line.words() {
      if word[0] == '%' { break }
      @numbers.push(word.parse_digits(10) else fail Problem.bad_number)
    }
  }

  not @numbers.is_empty()
}

pub fn format(graph: Hypergraph) -> List<u8> {
  header = "{graph.net_count()} {graph.part_count()} 11\n"
  bounds = graph.nets.bounds(65_536)
  nets = parallel.filled_by(bounds.size - 1, share => {
    var text = List<u8>()
    graph.nets.each_in(bounds[share], bounds[share + 1], (net, pins) => {
      text.extend_number(graph.nets.weight(net), 10)
      for part in pins {
        text.push(' ')
        text.extend_number(Int(part) + 1, 10)
      }

      text.push('\n')
    })

    text
  })

  weights = format_lines(graph.part_count(), (part, edit line) => {
    line.extend_number(graph.part_weights[part], 10)
  })

  concat([header, nets.flatten(), weights])
}

// Line i has the bay of part i.
pub fn format_assignment(bay_of: [Bay]) -> List<u8> {
  format_lines(bay_of.size, (part, edit line) => line.extend_number(bay_of[part], 10))
}

fn format_lines(count: Int, add_line: pure fn(Int, edit List<u8>)) -> List<u8> {
  piece_size = 16_384
  pieces = parallel.filled_by(count.ceil_div(piece_size), piece => {
    var text = List<u8>()
    for index in piece * piece_size..min((piece + 1) * piece_size, count) {
      add_line(index, edit text)
      text.push('\n')
    }

    text
  })

  pieces.flatten()
}
