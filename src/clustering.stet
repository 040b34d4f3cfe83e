// Groups tightly wired parts into clusters, in synchronous rounds. In each round, threads propose a
// cluster for some of the parts, from a snapshot that none of them can change. The proposals are
// then settled one at a time, in the order of their parts.
import parallel
import ./contraction { Clustering }
import ./hypergraph { Hypergraph, Part }
import ./mixing { mix }

// A hash gives each part its round. With more rounds, fewer proposals conflict.
const round_count = 16
const parts_per_piece = 512

// A larger net says little about which of its pins belong together, and is slow to score.
const largest_scored_net = 64

// A cluster is named by its leader, the part that the others joined. Only a leader's weight and
// member count are kept up to date. They're beside the leader's name to save cache misses.
type Node { leader: Part, member_count: u32, weight: Int }

type Clusters { nodes: List<Node>, count: Int, max_weight: Int }

type Proposal { part: Part, target: Part }

// No cluster of two or more parts weighs more than max_weight. It stops once there are only
// `enough` clusters.
pub fn cluster(graph: Hypergraph, max_weight: Int, enough: Int, seed: u64) -> Clustering {
  var clusters = Clusters(graph.part_weights, max_weight)
  var rounds = List.filled(round_count, List<Part>())
  for part in 0..graph.part_count() { rounds[Int(mix(seed, part) % round_count)].push(Part(part)) }

  for parts in rounds {
    if clusters.count <= enough { break }
    alone = parallel.filter(parts, part => clusters.is_alone(part))
    buffers = parallel.map(alone.chunks(parts_per_piece).list(), piece => {
      propose(graph, clusters, piece, seed)
    })

    for proposal in buffers.flatten() {
      if clusters.count > enough { _ = clusters.join(proposal) }
    }
  }

  clusters.numbered()
}

fn Clusters.new(weights: [Int], max_weight: Int) -> Clusters {
  nodes = List.filled_by(weights.size, part => {
    Node { leader: Part(part), member_count: 1, weight: weights[part] }
  })

  Clusters { nodes, count: weights.size, max_weight }
}

inline fn Clusters.is_alone(self, part: Int) -> Bool {
  @nodes[part].leader == part and @nodes[part].member_count == 1
}

// Earlier proposals may have overtaken this one. A part that has been joined stays where it is, a
// target that has joined a cluster is followed there, and a cluster that has filled up refuses.
fn Clusters.join(edit self, proposal: Proposal) -> Bool {
  leader = @nodes[proposal.target].leader
  weight = @nodes[leader].weight + @nodes[proposal.part].weight
  if not @is_alone(proposal.part) or leader == proposal.part or weight > @max_weight {
    return false
  }

  @nodes[proposal.part].leader = leader
  @nodes[leader].weight = weight
  @nodes[leader].member_count += 1
  @count -= 1
  true
}

fn Clusters.numbered(self) -> Clustering {
  var number_of = List.filled(@nodes.size, Part(0)), cluster_count: Size = 0
  for part, node in @nodes {
    number_of[part] = Part(cluster_count)
    cluster_count += Int(node.leader == part)
  }

  Clustering { cluster_of: parallel.map(@nodes, node => number_of[node.leader]), cluster_count }
}

// Each net divides its weight among a part's neighbors on it. A cluster's score is what its members
// get, over how many they are, so that clusters grow evenly. A hash breaks ties.
fn propose(graph: Hypergraph, clusters: Clusters, parts: [Part], seed: u64) -> List<Proposal> {
  var proposals = List<Proposal>(), scores = Scores()
  for index, part in parts {
    clusters.prefetch(graph, parts[index..])
    for net in graph.nets_of(part) {
      pins = graph.pins(net)
      if not 2 <= pins.size <= largest_scored_net { continue }
      portion = F32(graph.nets.weight(net)) / F32(pins.size - 1)
      for pin in pins {
        if pin != part { scores.add(clusters.nodes[pin].leader, portion) }
      }
    }

    room = clusters.max_weight - graph.part_weights[part]
    var target = part, best_score: F32 = 0.0
    scores.drain((leader, total) => {
      node = clusters.nodes[leader]
      score = total / F32(node.member_count)
      is_better = score > best_score
        or (score == best_score and mix(seed, leader ^ part) > mix(seed, target ^ part))
      if is_better and node.weight <= room { (target, best_score) = (leader, score) }
    })

    if target != part { proposals.push(Proposal { part, target }) }
  }

  proposals
}

inline fn Clusters.prefetch(self, graph: Hypergraph, upcoming: [Part]) {
  graph.prefetch_nets(upcoming, net => graph.nets.words.prefetch(net))
  if upcoming.size <= 2 { return }
  for net in graph.nets_of(upcoming[2]) {
    for pin in graph.pins(net).first_items(8) { @nodes.prefetch(pin) }
  }
}

// A small hash table from a leader to a total, with open addressing. It stays in the cache, which
// an array with an item for each part wouldn't.
type Scores { slots: List<Score>, used: List<u32> = [] }
type Score { leader: Part, total: F32 }

const vacant = Score { leader: 0xffff_ffff, total: 0.0 }

fn Scores.new(slot_count: Size = 256) -> Scores {
  Scores { slots: List.filled(slot_count, vacant) }
}

inline fn Scores.add(edit self, leader: Part, amount: F32) {
  if 4 * @used.size >= @slots.size { @grow() }
  @add_within(leader, amount)
}

inline fn Scores.add_within(edit self, leader: Part, amount: F32) {
  mask = @slots.size - 1
  var at = Int((u64(leader) *% 0x9e37_79b9_7f4a_7c15) >> 30) & mask
  while @slots[at].leader != leader {
    if @slots[at].leader == vacant.leader {
      @slots[at].leader = leader
      @used.push(u32(at))
      break
    }

    at = (at + 1) & mask
  }

  @slots[at].total += amount
}

fn Scores.grow(edit self) {
  var larger = Scores(2 * @slots.size)
  @drain((leader, total) => larger.add_within(leader, total))
  self = larger
}

// Visits the totals in the order that they were begun, and empties the table.
inline fn Scores.drain(edit self, visit: fn(Part, F32)) {
  for at in @used {
    visit(@slots[at].leader, @slots[at].total)
    @slots[at] = vacant
  }

  @used.clear()
}
