import ./aircraft
import ./hmetis

// Adding them one at a time would give the same answer, but more slowly.
test "ordinary nets can be packed where they are" {
  graph = aircraft.generate(500, 1)
  var runs = scanning.joined([scanning.scan(hmetis.format(graph))])
  _ = take_lines(edit runs, 1)
  expect take_lines(edit runs, graph.net_count()) is some(net_runs)
    and net_runs.all(run => is_nearly_packed(run.words, graph.part_count()))
}
