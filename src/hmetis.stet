// The text formats of hMETIS, which most hypergraph partitioners share. README.md describes them.
import parallel
import ./assembling { Header }
import ./grammar {
  are_nets, are_weights, is_header, is_net, lines_of, net_on, nets_on, numbers_in, ones,
  parts_named, weights_on, wiring_in, wiring_on,
}
import ./hypergraph { Hypergraph, Part, max_count, max_weight }
import ./nets { Nets, sort_and_dedup }
import ./scanning { Piece }
import ./wiring { pin_count_of }

pub table Problem | message: LogLine {
  bad_header      | "expected the number of nets, the number of parts, and perhaps 0, 1, 10 or 11"
  too_many        | "there can be at most 2,000,000,000 each of parts, nets and pins"
  bad_number      | "expected a whole number from 0 to 9,223,372,036,854,775,807"
  too_heavy       | "a weight can be at most 1,000,000,000"
  no_such_part    | "parts are numbered from 1 to the number in the header"
  empty_net       | "a net needs at least one part"
  not_one_weight  | "expected just one part's weight"
  ends_early      | "the input ends before all that its header promises"
  extra_line      | "the input has more lines than its header promises"
}

pub data ParseError { line_number: Int, problem: Problem }

// Threads scan the input in pieces of this many bytes.
pub const piece_size = 256 * 1024

// Reads a line at a time. `numbers` has those of the latest line.
type Lines { text: [u8], at: Size = 0, line_number: Int = 0, numbers: List<Int> = [] }

pub fn parse(text: [u8]) -> Hypergraph {
  // It accepts exactly the valid texts, and stores just the parts and nets that they describe.
  claim if succeeds { result.stores(wiring_in(text)) } else { wiring_in(text) is none }

  parse_in_pieces(text, piece_size) else parse_by_lines(text)
}

fn parse_in_pieces(text: [u8], size: Int) -> Hypergraph? {
  require size > 0
  claim if result is some(graph) { graph.stores(wiring_in(text)) }

  pieces = parallel.filled_by(text.size.ceil_div(size), index => {
    scanning.scan(text[index * size..min((index + 1) * size, text.size)])
  }) catch _ {
    return none
  }

  proof scanning.pieces_cover(pieces, text, size)
  from_pieces(pieces)
}

// Returns none if the input has a mistake, which `parse` can then find.
pub fn from_pieces(take pieces: List<Piece>) -> Hypergraph? {
  claim if result is some(graph) { graph.stores(wiring_in(scanning.text_of(old pieces))) }

  assembling.assemble(scanning.joined(pieces) catch _ { return none })
}

fn parse_by_lines(text: [u8]) -> Hypergraph {
  claim if succeeds { result.stores(wiring_in(text)) } else { wiring_in(text) is none }

  var lines = Lines { text }
  read_hypergraph(edit lines) catch problem {
    fail ParseError { line_number: lines.line_number, problem }
  }
}

fn read_hypergraph(edit lines: Lines) -> Hypergraph {
  spec all = old lines.left()
  claim if succeeds { result.stores(wiring_on(all)) } else { wiring_on(all) is none }

  header = read_header(edit lines)
  nets = read_nets(edit lines, header)
  part_weights = read_part_weights(edit lines, header)
  if lines.advance() { fail Problem.extra_line }
  Hypergraph(part_weights, nets)
}

fn read_header(edit lines: Lines) -> Header {
  spec all = old lines.left()
  claim succeeds == (all.size > 0 and is_header(all[0]))
  claim if succeeds { result.is_on(all[0]) and lines.left() == all[1..] }

  if not lines.advance() { fail Problem.bad_header }
  header = Header.of(lines.numbers) else fail Problem.bad_header
  if header.is_too_large() { fail Problem.too_many }
  header
}

fn read_nets(edit lines: Lines, header: Header) -> Nets {
  proved require header.net_count >= 0, header.part_count <= max_count
  spec all = old lines.left()
  spec count = header.net_count
  spec has_weights = header.has_net_weights
  claim succeeds
    == (all.size >= count
      and are_nets(all[..count], has_weights, header.part_count)
      and pin_count_of(nets_on(all[..count], has_weights)) <= max_count)
  claim if succeeds {
    result.is_packed()
      and result.listed() == nets_on(all[..count], has_weights)
      and lines.left() == all[count..]
  }

  var nets = Nets(), pins = List<Part>()
  for done in 0..header.net_count {
    invariant done <= all.size and lines.left() == all[done..]
    invariant nets.is_packed() and nets.listed() == nets_on(all[..done], has_weights)
    invariant pin_count_of(nets.listed()) <= max_count

    if not lines.advance() { fail Problem.ends_early }
    weight = read_net(lines.numbers, header, edit pins)
    if nets.pin_count() + pins.size > max_count { fail Problem.too_many }
    nets.add(weight, pins)
  }

  nets
}

// Leaves a line's pins in `pins`, and returns its weight.
fn read_net(line: [Int], header: Header, edit pins: List<Part>) -> Int {
  proved require line.size > 0, header.part_count <= max_count, every number in line { number >= 0 }
  claim succeeds == is_net(line, header.has_net_weights, header.part_count)
  claim if succeeds {
    result == net_on(line, header.has_net_weights).weight
      and pins == net_on(line, header.has_net_weights).pins
  }

  claim if succeeds {
    every pin in pins { pin < max_count }
  }

  weight = if header.has_net_weights { checked_weight(line[0]) } else { 1 }
  numbers = line[Int(header.has_net_weights)..]
  pins.clear()
  for at, number in numbers {
    invariant pins == parts_named(numbers[..at])
    invariant every earlier in numbers[..at] { 1 <= earlier <= header.part_count }

    if not 1 <= number <= header.part_count { fail Problem.no_such_part }
    pins.push(Part(number - 1))
  }

  if pins.is_empty() { fail Problem.empty_net }
  sort_and_dedup(edit pins)
  weight
}

fn read_part_weights(edit lines: Lines, header: Header) -> List<Int> {
  proved require header.part_count >= 0
  spec all = old lines.left()
  spec count = if header.has_part_weights { header.part_count } else { 0 }
  claim succeeds == (all.size >= count and are_weights(all[..count]))
  claim if succeeds {
    lines.left() == all[count..]
      and result
        == if header.has_part_weights { weights_on(all[..count]) } else { ones(header.part_count) }
  }

  if not header.has_part_weights { return List.filled(header.part_count, 1) }

  var weights = List<Int>()
  for done in 0..header.part_count {
    invariant done <= all.size and lines.left() == all[done..]

    if not lines.advance() { fail Problem.ends_early }
    [weight] = lines.numbers else fail Problem.not_one_weight
    weights.push(checked_weight(weight))
  }

  weights
}

fn checked_weight(number: Int) -> Int {
  if number > max_weight { fail Problem.too_heavy }
  number
}

// The lines that haven't been read yet.
spec fn Lines.left(self) -> [[Int]] { lines_of(@text[min(@at, @text.size)..]) }

// Moves to the next line that isn't blank or a comment. Returns false if there's none.
fn Lines.advance(edit self) -> Bool {
  spec all = old @left()
  claim if fails { all.size > 0 and all[0].has(-1) } else { result == (all.size > 0) }
  claim if succeeds and result {
    @numbers == all[0] and @left() == all[1..] and @numbers.size > 0
  }

  claim if succeeds {
    every number in @numbers { number >= 0 }
  }

  @numbers.clear()
  while @numbers.is_empty() and @at < @text.size {
    invariant all == (if @numbers.size == 0 { [] } else { [@numbers] }) + @left()

    rest = @text[@at..]
    line = rest[..rest.find_or_end('\n')]
    proof grammar.first_line(rest, line.size)
    @at += line.size + 1
    @line_number += 1
    read_numbers(line, edit @numbers)
  }

  not @numbers.is_empty()
}

fn read_numbers(line: [u8], edit numbers: List<Int>) {
  proved require numbers.is_empty()
  spec all = numbers_in(line.word_list())
  claim if succeeds {
    numbers == all and every number in numbers { number >= 0 }
  } else {
    all.has(-1)
  }

  for word in line.words() {
    invariant all == numbers + numbers_in(_rest.remaining())

    if word[0] == '%' { break }
    numbers.push(word.parse_digits(10) else fail Problem.bad_number)
  }
}

pub fn format(graph: Hypergraph) -> List<u8> {
  header = "{graph.net_count()} {graph.part_count()} 11\n"
  bounds = graph.nets.bounds(65_536)
  nets = parallel.filled_by(bounds.size - 1, share => {
    var text = List<u8>()
    graph.nets.each_in(bounds[share], bounds[share + 1], (net, pins) => {
      text.extend_number(graph.nets.weight(net), 10)
      for part in pins {
        text.push(' ')
        text.extend_number(Int(part) + 1, 10)
      }

      text.push('\n')
    })

    text
  })

  part_weights = graph.weights.list()
  weights = parallel.map(part_weights.chunks(65_536).list(), some_weights => {
    var text = List<u8>()
    for weight in some_weights {
      text.extend_number(weight, 10)
      text.push('\n')
    }

    text
  })

  concat([header, nets.flatten(), weights.flatten()])
}
