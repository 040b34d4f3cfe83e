// Groups tightly wired parts into clusters, in synchronous rounds. In each round, threads propose a
// cluster for some of the parts, from a snapshot that none of them can change. The proposals are
// then settled one at a time, in the order of their parts.
import parallel
import ./clusters { Clusters, Proposal }
import ./contraction { Clustering }
import ./hypergraph { Hypergraph, Part }
import ./mixing { mix }
import ./scoring { Scorer }

// A hash gives each part its round. With more rounds, fewer proposals conflict.
const round_count = 16

// The parts are divided among proposers, each of which keeps its buffers from round to round.
const pins_per_proposer = 24_000
const max_proposers = 16

// No cluster of two or more parts weighs more than max_weight. It stops once there are only
// `enough` clusters. Anchors stay alone, and keep their numbers.
pub fn cluster(graph: Hypergraph, max_weight: Int, enough: Int, seed: u64) -> Clustering {
  var clusters = Clusters(graph, max_weight)
  count = (graph.pin_count() / pins_per_proposer).clamp(1, max_proposers)
  var proposers = parallel.filled_by(count, index => {
    Proposer(graph.part_count() * index / count, graph.part_count() * (index + 1) / count, seed)
  })

  for round in 0..round_count {
    if clusters.count <= enough { break }
    proposers.parallel_each((_, edit proposer) => proposer.propose(graph, clusters, round, seed))
    for proposer in proposers { clusters.settle(proposer.proposals, enough) }
  }

  var clustering = clusters.numbered()
  clustering.weights[..graph.anchors.size].fill(0)
  clustering
}

// One thread's share of the parts, and its buffers.
type Proposer {
  parts_by_round: List<List<Part>>,
  proposals: List<Proposal> = [],
  scorer: Scorer = Scorer(),
}

fn Proposer.new(first: Int, end: Int, seed: u64) -> Proposer {
  var parts_by_round = List.filled(round_count, List<Part>())
  for edit parts in parts_by_round { parts.reserve((end - first) / (round_count - 1) + 16) }
  for part in first..end {
    parts_by_round[Int(mix(seed, part) % round_count)].push(Part(part))
  }

  Proposer { parts_by_round }
}

fn Proposer.propose(edit self, graph: Hypergraph, clusters: Clusters, round: Int, seed: u64) {
  var parts = @parts_by_round[round].take(), count = 0
  for index in 0..parts.size {
    part = parts[index]
    parts[count] = part
    count += Int(clusters.is_alone(part))
  }

  @proposals.clear()
  @scorer.propose(graph, clusters, parts[..count], seed, edit @proposals)
}
