// The clusters of one level, as they grow.
import parallel
import ./contraction { Clustering }
import ./gathering { lookahead }
import ./hypergraph { Hypergraph, Part }

// A cluster is named by its leader, the part that the others joined. A leader's tag is `leads` plus
// the number of members, and any other part's tag is its leader.
pub const leads: u32 = 0x8000_0000
const alone: u32 = leads + 1

// Only a leader's weight is kept up to date. `heaviest` is the most that any cluster weighs.
pub type Clusters {
  pub readonly tags: List<u32>,
  pub readonly weights: List<Int>,
  pub readonly count: Int,
  pub readonly heaviest: Int,
  pub readonly max_weight: Int,
}

// The weight is the part's own.
pub data Proposal { part: Part, target: Part, weight: Int }

pub fn Clusters.new(graph: Hypergraph, max_weight: Int) -> Clusters {
  count = graph.part_count()
  var clusters = Clusters {
    tags: parallel.filled_by(count, _ => alone),
    weights: graph.weights.list(),
    count,
    heaviest: graph.heaviest_weight(),
    max_weight,
  }

  // An anchor passes for an overfull cluster, so it neither joins another nor is joined.
  for anchor in 0..graph.anchors.size {
    clusters.tags[anchor] += 1
    clusters.weights[anchor] = max_weight + 1
    clusters.heaviest = max(clusters.heaviest, max_weight + 1)
  }

  clusters
}

pub inline fn Clusters.is_alone(self, part: Int) -> Bool { @tags[part] == alone }

pub inline fn leader_of(part: Part, tag: u32) -> Part {
  if tag >= leads { part } else { tag }
}

// Joins parts to clusters in order, until there are only `enough` clusters.
pub fn Clusters.settle(edit self, proposals: [Proposal], enough: Int) {
  for index, proposal in proposals {
    if proposals.get(index + lookahead) is some(later) {
      @tags.prefetch(later.part)
      @tags.prefetch(later.target)
      @weights.prefetch(later.target)
    }

    if @count > enough { _ = @join(proposal) }
  }
}

// Earlier proposals may have overtaken this one. A part that has been joined stays where it is, a
// target that has joined a cluster is followed there, and a cluster that has filled up refuses.
inline fn Clusters.join(edit self, proposal: Proposal) -> Bool {
  leader = leader_of(proposal.target, @tags[proposal.target])
  weight = @weights[leader] + proposal.weight
  if @tags[proposal.part] != alone or leader == proposal.part or weight > @max_weight {
    return false
  }

  @tags[proposal.part] = leader
  @tags[leader] += 1
  @weights[leader] = weight
  @heaviest = max(@heaviest, weight)
  @count -= 1
  true
}

// Numbers the clusters in the order of their leaders. A bit for each leader, and a running count
// for each word of those, stay in the cache where a number for each wouldn't.
pub fn Clusters.numbered(take self) -> Clustering {
  var tags = take @tags
  weights = take @weights
  marks =
    parallel.filled_by(tags.size.ceil_div(64), word => leader_bits(tags.chunk_up_to(word, 64)))
  var earlier = List.filled(marks.size + 1, u32(0))
  for word, bits in marks { earlier[word + 1] = earlier[word] + u32(bits.count_ones()) }

  words_per_piece = 256
  bounds = List.filled_by(marks.size.ceil_div(words_per_piece) + 1, piece => {
    Int(earlier[min(piece * words_per_piece, marks.size)])
  })

  var cluster_weights = List.filled(earlier[marks.size], 0)
  parallel.parts(edit cluster_weights, bounds, (piece, edit kept) => {
    first = piece * words_per_piece
    keep_marked(weights[64 * first..], marks[first..].first_items(words_per_piece), edit kept)
  })

  tags.parallel_chunks(64 * words_per_piece, (first, edit piece) => {
    renumber(edit piece, first, marks, earlier)
  })

  Clustering { cluster_of: tags, weights: cluster_weights }
}

fn leader_bits(tags: [u32]) -> u64 {
  var bits: u64 = 0
  for tag in reverse tags { bits = (bits <<% 1) | u64(tag >> 31) }
  bits
}

fn keep_marked(weights: [Int], marks: [u64], edit kept: [Int]) {
  var count = 0
  for word, marked in marks {
    var bits = marked
    while bits != 0 {
      kept[count] = weights[64 * word + bits.trailing_zeros()]
      count += 1
      bits &= bits - 1
    }
  }
}

simd fn renumber(edit tags: [u32], first: Int, marks: [u64], earlier: [u32]) {
  for index, edit tag in tags {
    leader = leader_of(Part(first + index), tag)
    below = marks[leader >> 6] & ((u64(1) << Int(leader & 63)) - 1)
    tag = earlier[leader >> 6] + u32(below.count_ones())
  }
}
