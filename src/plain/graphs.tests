// This folder has the plain version of the search: slow, on one thread, and easy to read. It fixes
// which plan a seed gives, and the tests hold the fast version to exactly its answers.
import /src/hypergraph { Hypergraph, Part }
import /src/mixing { mix }
import /src/samples { listed }

pub data Net { weight: Int, pins: List<Part> }
pub data Graph { weights: List<Int>, nets: List<Net>, nets_of: List<List<Int>> }

pub fn Graph.new(take weights: List<Int>, take nets: List<Net>) -> Graph {
  var nets_of = List.filled(weights.size, List<Int>())
  for index, net in nets {
    for part in net.pins { nets_of[part].push(index) }
  }

  Graph { weights, nets, nets_of }
}

pub fn Graph.of(graph: Hypergraph) -> Graph {
  Graph(graph.weights.list(), listed(graph.nets).map(((weight, pins)) => Net { weight, pins }))
}

pub fn Graph.pin_count(self) -> Int { @nets.sum(net => net.pins.size) }

pub fn Graph.heaviest(self) -> Int { @weights.max() else 0 }

// Returns each part's cluster. They're numbered in the order of their leaders.
pub fn cluster(graph: Graph, max_weight: Int, enough: Int, seed: u64) -> List<Int> {
  part_count = graph.weights.size
  var leader_of = List.filled_by(part_count, part => part), weights = copy graph.weights
  var members = List.filled(part_count, 1), count = part_count
  for round in 0..16 {
    var proposals = List<(Int, Int)>()
    for part in 0..part_count {
      if mix(seed, part) % 16 != u64(round) or members[part] != 1 { continue }
      var target = part, best: F32 = 0.0
      for leader, total in totals_around(graph, part, leader_of) {
        score = total / F32(members[leader])
        is_better =
          score > best or (score == best and mix(seed, leader ^ part) > mix(seed, target ^ part))
        if is_better and weights[leader] + weights[part] <= max_weight {
          (target, best) = (leader, score)
        }
      }

      proposals.push((part, target))
    }

    for (part, target) in proposals {
      leader = leader_of[target]
      if count <= enough or members[part] != 1 or leader == part { continue }
      if weights[leader] + weights[part] > max_weight { continue }
      leader_of[part] = leader
      weights[leader] += weights[part]
      members[leader] += 1
      members[part] = 0
      count -= 1
    }
  }

  leaders = Set.of(leader_of).keys().sorted()
  leader_of.map(leader => leaders.partition_point(other => other < leader))
}

fn totals_around(graph: Graph, part: Int, leader_of: [Int]) -> Map<Int, F32> {
  var totals = Map<Int, F32>()
  for index in graph.nets_of[part] {
    net = graph.nets[index]
    if net.pins.size > 64 { continue }
    for pin in net.pins {
      if pin == part { continue }
      totals.get_or_insert(leader_of[pin], 0.0) += F32(net.weight) / F32(net.pins.size - 1)
    }
  }

  totals
}

// A part whose cluster is negative is left out. The nets are put in groups by a hash, and their
// order settles later ties.
pub fn contract(graph: Graph, cluster_of: [Int]) -> Graph {
  var weights = List.filled((cluster_of.max() else -1) + 1, 0)
  for part, cluster in cluster_of {
    if cluster >= 0 { weights[cluster] += graph.weights[part] }
  }

  var merged = Map<List<Part>, Int>()
  for net in graph.nets {
    clusters = Set.of(net.pins.map(part => cluster_of[part]).filter(cluster => cluster >= 0))
    if clusters.size < 2 { continue }
    merged.get_or_insert(clusters.map(cluster => Part(cluster)).sorted(), 0) += net.weight
  }

  group_count = (graph.pin_count() / 16_384).clamp(1, 32)
  var nets = merged.map((pins, weight) => Net { weight, pins })
  nets.sort_by_int(net => {
    var hash: u64 = 0
    for part in net.pins { hash = mix(hash, part) }
    Int(hash.mul_high(u64(group_count)))
  })

  Graph(weights, nets)
}

// Returns the smaller graph, and each part's cluster.
pub fn coarsen(graph: Graph, enough: Int, seed: u64) -> (Graph, List<Int>)? {
  count = graph.weights.size
  if count <= enough { return none }
  max_weight = (3 * graph.weights.sum()).ceil_div(2 * enough)
  cluster_of = cluster(graph, max_weight, max(enough, count * 33 / 100), seed)
  if 100 * Set.of(cluster_of).size > 95 * count { return none }
  (contract(graph, cluster_of), cluster_of)
}
