import random
import ./aircraft
import ./samples { Sketch, graph_of }

test "each of the four kinds of header says which weights follow" {
  expect parse("1 3\n1 3\n") == graph_of([1, 1, 1], [(1, [0, 2])])
  expect parse("1 3 0\n1 3\n") == graph_of([1, 1, 1], [(1, [0, 2])])
  expect parse("1 3 1\n7 1 3\n") == graph_of([1, 1, 1], [(7, [0, 2])])
  expect parse("1 3 10\n1 3\n4\n0\n6\n") == graph_of([4, 0, 6], [(1, [0, 2])])
  expect parse("1 2 11\n1000000000 1 2\n4\n1000000000\n")
    == graph_of([4, max_weight], [(max_weight, [0, 1])])
}

test "comments, blank lines, tabs, CR LF and repeated pins are accepted" {
  expect parse("% wiring\r\n\r\n1\t3 % header\r\n 3 1  3") == graph_of([1, 1, 1], [(1, [0, 2])])
  expect parse("0 0") == graph_of([], [])
}

fn refusal(text: Str) -> (Int, Problem)? {
  _ = parse(text) catch error { return (error.line_number, error.problem) }
  none
}

test "a mistake is reported with its line" {
  expect refusal("") == (0, :bad_header)
  expect refusal("% only\n5\n") == (2, :bad_header)
  expect refusal("1 2 3\n1 2\n") == (1, :bad_header)
  expect refusal("1 2000000001\n") == (1, :too_many)
  expect refusal("2000000001 1\n") == (1, :too_many)
  expect refusal("1 2\n1 -2\n") == (2, :bad_number)
  expect refusal("1 2\n1 99999999999999999999\n") == (2, :bad_number)
  expect refusal("1 2 1\n1000000001 1 2\n") == (2, :too_heavy)
  expect refusal("0 1 10\n1000000001\n") == (2, :too_heavy)
  expect refusal("1 2\n0 1\n") == (2, :no_such_part)
  expect refusal("1 2\n\n1 3\n") == (3, :no_such_part)
  expect refusal("1 2 1\n5\n") == (2, :empty_net)
  expect refusal("0 2 10\n1 1\n") == (2, :not_one_weight)
  expect refusal("2 2\n1 2\n") == (2, :ends_early)
  expect refusal("0 2000000000 10\n1\n") == (2, :ends_early)
  expect refusal("1 2\n1 2\n1 2\n") == (3, :extra_line)
}

test "what's written reads back the same" (sketch: Sketch) {
  expect parse(format(sketch.graph())) == sketch.graph()
}

test "damaged input is refused, or read as something that can be written" (at: u8, byte: u8?) {
  var text = copy "% nets\n2 3 11\n5 1 2\n6 2 3\n7\n8\n9\n".bytes
  index = at % text.size
  if byte is some(other) { text[index] = other } else { text.truncate(index) }
  graph = parse(text) catch _ { return }
  expect parse(format(graph)) == graph
}

fn expect_same_in_pieces(text: [u8], size: Int) {
  expected: Hypergraph? = parse_by_lines(text) catch _ { none }
  expect parse_in_pieces(text, size) == expected
}

test "pieces of any size give what whole lines do" (seed: u16, size: u16) {
  text = format(each(aircraft.generate(120, seed), samples.tangle(60, seed)))
  expect parse_in_pieces(text, 1 + size % 1000) == parse_by_lines(text)
}

test "they do for each kind of header, with CR LF, and with many numbers in a piece" {
  nets = List.filled_by(900, net => "{net + 1} {1000 + net * 1111} {1_000_000 + net}")
  weights = "7\n".repeat(3000)
  expect_same_in_pieces("900 1000900\r\n{nets.join("\r\n")}", 5000)
  expect_same_in_pieces("900 1000900 1\n{nets.join("\n")}", 50_000)
  expect_same_in_pieces("% none\n0 3000 10\n{weights}", 5000)
}

test "pieces refuse just what whole lines do, however the input is damaged" (seed: u64) {
  var rng = random.new(seed)
  tidy = format(aircraft.generate(60, seed))
  scraps = ["", " ", "\n", "\n ", "\r", "\t", "%", " %", "0", "9", "x", "-", ":", "/", " 60", " 61"]
  for scrap in scraps[..] + ["0000000", "00000000000", "16777215", "1000000001", "4294967297"] {
    var text = copy tidy
    at = rng.below(text.size)
    text.replace_range(at, at + rng.below(2), copy scrap.bytes)
    expect_same_in_pieces(text, rng.between(100, 900))
  }
}
