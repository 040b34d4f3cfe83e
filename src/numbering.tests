import random
import ./partitioner
import ./samples { Sketch, plain_loads, plain_moves, some_bays }

test "bays are numbered in the order of their first parts" {
  expect in_order([2, 0, 2, 1, 0], [7; 3]) == [0, 1, 0, 2, 1]
  expect in_order([7, 7, 3], [7; 9]) == [0, 0, 1]
  expect in_order([], [7; 2]).is_empty()
}

test "a bay takes the lowest number of its kind, even from an empty bay" {
  expect in_order([4, 3, 2, 4, 1], [-1, 7, 9, 7, 9]) == [2, 1, 4, 2, 3]
  expect in_order([3, 4], [-1, 7, 9, 7, 9]) == [1, 2]
}

test "the most bays that there can be all get a number" {
  rising = List.filled_by(hypergraph.max_bays, bay => Bay(bay))
  expect in_order(rising.reversed() + rising, rising.map(_ => 7)) == rising + rising.reversed()
  expect in_order(rising.reversed(), rising.map(bay => Int(bay))) == rising.reversed()
}

test "a bay's number is how many bays appear before it" (bays: List<u8>) {
  bay_of = bays.map(bay => Bay(bay % 12))
  numbered = in_order(bay_of, [7; 12])
  expect numbered == bay_of.map(bay => {
    Bay(Set.of(bay_of[..bay_of.find(bay) else panic("it's in the list")]).size)
  })

  expect is_in_order(numbered) and is_in_order(bay_of) == (bay_of == numbered)
}

test "putting bays in order only trades the numbers of equal bays that no file names" (
  sketch: Sketch,
  seed: u16,
) {
  graph = sketch.graph()
  var rng = random.new(seed), terms = Terms {}
  count = rng.between(3, 6)
  (least, extra) = (graph.total_weight() / (count - 1) + rng.below(9), rng.below(9))
  capacities = List.filled_by(count, _ => least + extra * rng.below(2))
  if rng.below(3) == 0 { terms.fixed = some_bays(graph, count, 8, seed + 1) }
  if rng.below(2) == 0 {
    terms.earlier = some_bays(graph, count, [1, 2, 8][rng.below(3)], seed + 2)
    if rng.below(2) == 0 { terms.max_moves = rng.below(8) }
  }

  plain = partitioner.partition(graph, capacities, seed, terms) catch reason {
    _ = partitioner.partition(graph, capacities, seed, terms, in_order: true) catch again {
      expect again == reason
      return
    }

    panic("it was only refused without the option")
  }

  named = terms.fixed + (terms.earlier else [])
  wanted = plain.bay_of.map(bay => {
    if named.has(bay) { return bay }
    alike = List
      .filled_by(count, other => Bay(other))
      .filter(other => capacities[other] == capacities[bay] and not named.has(other))
    alike[
      Set.of(plain.bay_of).keys().filter(used => alike.has(used)).find(bay) else panic("it's used")
    ]
  })

  found = partitioner.partition(graph, capacities, seed, terms, in_order: true)
  expect found.bay_of.map(bay => capacities[bay]) == plain.bay_of.map(bay => capacities[bay])
  if terms.earlier is some(earlier) {
    expect plain_moves(earlier, found.bay_of) == plain_moves(earlier, plain.bay_of)
  }

  expect found.bay_of == wanted
  expect found.cost == plain.cost and found.loads == plain_loads(graph, found.bay_of, count)
}
