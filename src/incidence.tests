import ./samples { Sketch }

fn expect_plain_lists(nets: Nets, part_count: Size) {
  var expected = List.filled(part_count, List<Net>())
  nets.each((net, pins) => for part in pins { expected[part].push(net) })
  for lists in [indexed_directly(nets, part_count), indexed_by_groups(nets, part_count, 20)] {
    expect List.filled_by(part_count, part => lists.of(part).list()) == expected
  }
}

test "both ways of indexing match a plain version" (sketch: Sketch, spare_parts: u8) {
  graph = sketch.graph()
  expect_plain_lists(graph.nets, graph.part_count() + spare_parts)
}

test "they do with long nets, and with more parts than the widest groups hold" {
  expect_plain_lists(samples.tangle(300, 1).nets, each(300, 600_000))
}
