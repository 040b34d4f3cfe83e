import ./samples { listed }

test "nets read back as they were added, whatever their weights and sizes" {
  weight = each(0, heavy_weight - 1, heavy_weight, 1 << 61)
  size = each(1, long_size - 1, long_size, long_size + 1, 500)
  expected = [(weight, List.filled_by(size, part => Part(part))), (7, [Part(3)].list())].list()
  var nets = Nets()
  for (its_weight, pins) in expected { nets.add(its_weight, pins) }
  expect listed(nets) == expected and nets.pin_count() == size + 1
  for count in [0, 1, long_size - 2, long_size - 1] {
    expect nets.has_more_pins_than(0, count) == (size > count)
  }

  joined = Nets.joined([nets, Nets(), nets])
  expect listed(joined) == expected + expected and joined.count == 4
}

test "shares are cut between nets" {
  nets = samples.graph_of([1, 1, 1], [(1, [0, 1, 2]), (1, [0]), (1, [1]), (1, [1, 2])]).nets
  expect nets.bounds(3) == [0, 4, 6, 11] and Nets().bounds(3) == [0]
}

test "sorting pins drops repeats" (numbers: List<u8>) {
  var pins = numbers.map(n => Part(n))
  expected = Set.of(pins).keys().sorted()
  sort_and_dedup(edit pins)
  expect pins == expected
}
