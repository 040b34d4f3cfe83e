import ./samples

test "runs cover the parts in order, each with its own nets" {
  graph = samples.tangle(400, each(0..3))
  var rest = List.filled_by(graph.part_count(), part => Part(part)), run = Run()
  while not rest.is_empty() {
    run.gather(graph, rest)
    for index in 0..run.part_count {
      (first, end) = (run.starts[index], run.starts[index + 1])
      expect run.nets[first..end] == graph.nets_of(rest[index])
      expect run.owners[first..end].all(owner => owner == rest[index])
    }

    expect run.part_count > 0
    rest.remove_range(0, run.part_count)
  }
}
