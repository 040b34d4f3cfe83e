import ./samples { listed }

test "the seed decides the aircraft" {
  expect generate(300, 1) == generate(300, 1)
  expect generate(300, 1) != generate(300, 2)
}

test "an aircraft has the parts that were asked for, and each net joins some" (seed: u64) {
  part_count = each(2, 3, 9, 65)
  graph = generate(part_count, seed)
  expect graph.part_count() == part_count and graph.weights.list().all(weight => weight > 0)
  for (_, pins) in listed(graph.nets) { expect pins.size >= 2 }
}

test "most nets touch only a few parts, and a few are buses" {
  graph = generate(40_000, 1)
  sizes = listed(graph.nets).map(((_, pins)) => pins.size)
  expect sizes.size > 38_000 and graph.pin_count() < 4 * 40_000
  expect sizes.count(size => size <= 3) > 30_000
  expect 1 <= sizes.count(size => size >= 90) <= 20
}
