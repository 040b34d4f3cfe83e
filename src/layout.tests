import ./aircraft
import ./samples { Sketch, graph_of, plain_cost, plain_loads, random_bays }

const bay_count = 4

test "the cost, the loads and the gains stay exact as parts move" (
  sketch: Sketch,
  seed: u8,
  moves: List<(u8, u8)>,
) {
  graph = sketch.graph()
  var layout = Layout(graph, bay_count, random_bays(graph, bay_count, seed))
  var gains = Gains(bay_count)
  expect layout.cost == plain_cost(graph, layout.assignment())
  for (part_choice, bay_choice) in moves {
    (part, to) = (Part(part_choice % graph.part_count()), Bay(bay_choice % bay_count))
    gains.estimate(graph, layout, part)
    expected = layout.cost - if to == layout.bay_of(part) { 0 } else { gains.of_moving_to(to) }
    layout.move(graph, part, to)
    expect layout.bay_of(part) == to and layout.cost == expected
    expect layout.cost == plain_cost(graph, layout.assignment())
    expect layout.loads == plain_loads(graph, layout.assignment(), bay_count)
  }
}

test "a layout that's built in several pieces has the right cost" {
  graph = aircraft.generate(25_000, 1)
  bay_of = random_bays(graph, 300, 1)
  expect Layout(graph, 300, bay_of).cost == plain_cost(graph, bay_of)
}

test "the best neighbor is the allowed one with the most wiring" {
  graph = graph_of([1, 1, 1, 1], [(2, [0, 1]), (5, [0, 2]), (0, [0, 3])])
  var gains = Gains(4)
  gains.estimate(graph, Layout(graph, 4, [0, 1, 2, 3]), 0)
  expect gains.best_neighbor(_ => true) == 2 and gains.best_neighbor(bay => bay != 2) == 1
  expect gains.best_neighbor(bay => bay == 3) is none
}

test "a very wide net is left out of estimates, but not out of the cost" {
  count = widest_estimated_net + 1
  graph = graph_of(List.filled(count, 1), [(3, List.filled_by(count, part => Part(part)))])
  var layout = Layout(graph, count, List.filled_by(count, part => Bay(part))), gains = Gains(count)
  gains.estimate(graph, layout, 0)
  layout.move(graph, 0, 1)
  expect gains.of_moving_to(1) == 0 and layout.cost == 3 * (count - 2)
}
