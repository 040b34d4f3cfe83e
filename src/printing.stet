// The text of a plan, and of its report.
import parallel
import ./grammar { lines_of, numbers_in }
import ./hypergraph { Bay, Hypergraph }
import ./plan { Plan, is_true_account }
import ./terms
import ./wiring { Wiring, cost_of, load_of, moves_from, pin_count_of }

const parts_per_piece = 65_536

// The lines come in pieces, which threads make side by side.
pub fn format_assignment(bay_of: [Bay], bay_count: Size) -> List<List<u8>> {
  require bay_count <= 65_536
  claim result.flat_map(piece => piece) == plan_text(bay_of)

  lines = List.filled_by(bay_count, bay => packed_line(Bay(bay)))
  longest = "{bay_count - 1}\n".size
  pieces = parallel.filled_by(bay_of.size.ceil_div(parts_per_piece), piece => {
    format_piece(
      bay_of[piece * parts_per_piece..min((piece + 1) * parts_per_piece, bay_of.size)],
      lines,
      longest,
    )
  })

  prove every count in 0..pieces.size + 1 {
    pieces[..count].flat_map(piece => piece)
      == plan_text(bay_of[..min(count * parts_per_piece, bay_of.size)])
  }

  pieces
}

// A bay's line is at most six bytes, so it fits in one word, with its size in the last byte.
fn packed_line(bay: Bay) -> u64 {
  claim is_line_of(result, bay)

  line = "{bay}\n"
  proof short_numbers(bay)
  line.bytes.load_le64_padded() | (u64(line.size) << 56)
}

fn format_piece(bays: [Bay], lines: [u64], longest: Size) -> List<u8> {
  proved require every bay, line in lines { is_line_of(line, bay) }
  claim result == plan_text(bays)

  var text = List.filled(bays.size * longest + 8, u8(0)), size = 0
  for done, bay in bays {
    invariant 0 <= size <= text.size and text[..size] == plan_text(bays[..done])

    spec before = text[..size]
    text.store_le64(size, lines[bay])
    prove is_line_of(lines[bay], bay) and text[..size] == before
    size += Int(lines[bay] >> 56)
  }

  text.truncate(size)
  text
}

pub fn summary(graph: Hypergraph, capacities: [Int], found: Plan, earlier: List<Bay?>?) -> Text {
  proved require graph.nets.is_packed(), is_true_account(found, graph.wiring(), capacities)
  claim result == report_text(graph.wiring(), capacities, found.bay_of, earlier)

  var text = "parts {graph.part_count()}, nets {graph.net_count()}, pins {graph.pin_count()}\n"
  for bay, load in found.loads {
    invariant text
      == counts_line(graph.wiring()) + load_lines(graph.wiring(), capacities, found.bay_of, bay)

    text.add("bay {bay} holds {load} of {capacities[bay]}\n")
  }

  text.add("wiring cost {found.cost}")
  if earlier is some(places) {
    text.add("\nparts moved {terms.count_moves(places, found.bay_of)}")
  }

  text
}

// Line i has the bay of part i.
pub spec fn plan_text(bay_of: [Bay]) -> [u8] { bay_of.flat_map(bay => line_for(bay)) }

spec fn line_for(bay: Int) -> [u8] { signed_decimal(bay) + ['\n'] }

// Every figure is counted from the input and the plan.
pub spec fn report_text(
  wiring: Wiring,
  capacities: [Int],
  bay_of: [Bay],
  earlier: List<Bay?>?,
) -> [u8] {
  counts_line(wiring)
    + load_lines(wiring, capacities, bay_of, capacities.size)
    + "wiring cost ".bytes
    + signed_decimal(cost_of(wiring.nets, bay_of))
    + moves_line(earlier, bay_of)
}

spec fn moves_line(earlier: List<Bay?>?, bay_of: [Bay]) -> [u8] {
  places = earlier else return []
  "\nparts moved ".bytes + signed_decimal(moves_from(places, bay_of))
}

spec fn counts_line(wiring: Wiring) -> [u8] {
  "parts ".bytes
    + signed_decimal(wiring.weights.size)
    + ", nets ".bytes
    + signed_decimal(wiring.nets.size)
    + ", pins ".bytes
    + signed_decimal(pin_count_of(wiring.nets))
    + ['\n']
}

spec fn load_lines(wiring: Wiring, capacities: [Int], bay_of: [Bay], count: Int) -> [u8] {
  range_list(0, count).flat_map(bay => {
    "bay ".bytes
      + signed_decimal(bay)
      + " holds ".bytes
      + signed_decimal(load_of(bay, wiring.weights, bay_of))
      + " of ".bytes
      + signed_decimal(capacities.get(bay) else 0)
      + ['\n']
  })
}

// Whoever reads a printed plan finds one number on a line for each part, and it's that part's bay.
pub proof fn a_plan_reads_back(bay_of: [Bay]) {
  decreases bay_of.size
  claim lines_of(plan_text(bay_of)) == bay_of.map(bay => [Int(bay)].list())
  claim plan_text(bay_of).size == 0 or plan_text(bay_of).last() == '\n'

  prove lines_of([]).size == 0

  if bay_of.last() is some(bay) {
    earlier = bay_of[..bay_of.size - 1]
    a_plan_reads_back(earlier)
    grammar.lines_join(plan_text(earlier), line_for(bay))
    digits = signed_decimal(bay)
    grammar.first_line(line_for(bay), digits.size)
    prove digits.word_list() == [digits]
    prove numbers_in([digits]) == [Int(bay)]
  }
}

spec fn is_line_of(word: u64, bay: Int) -> Bool {
  line = line_for(bay)
  line.size <= 6
    and word >> 56 == line.size
    and every k in 0..line.size { byte_of(word, k) == line[k] }
}

proof fn short_numbers(bay: Bay) { claim signed_decimal(bay).size <= 5 }
