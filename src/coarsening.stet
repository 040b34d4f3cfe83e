// One step down the hierarchy of ever smaller hypergraphs, and the way back up.
import ./clustering
import ./contraction { Clustering }
import ./hypergraph { Hypergraph, Part }

// A level has at least this share of the parts of the one above it, so that refinement gets a turn
// at every scale. One that would keep over the larger share isn't worth building.
const least_kept_percent = 33
const most_kept_percent = 95

pub data Level { graph: Hypergraph, cluster_of: List<Part> }

// Returns none if the hypergraph has no more than `enough` free parts, or will hardly shrink.
pub fn coarsen(graph: Hypergraph, enough: Int, seed: u64) -> Level? {
  require enough >= 1

  if graph.part_count() <= enough + graph.anchors.size { return none }

  // A cluster may weigh half as much again as the smallest level's average.
  max_weight = (3 * graph.total_weight()).ceil_div(2 * enough)
  fewest = max(enough + graph.anchors.size, graph.part_count() * least_kept_percent / 100)
  clusters = clustering.cluster(graph, max_weight, fewest, seed)
  if 100 * clusters.weights.size > most_kept_percent * graph.part_count() { return none }
  Clustering { cluster_of, weights } = take clusters
  var coarse = contraction.contract(graph, cluster_of, weights)
  coarse.anchors = graph.anchors
  Level { graph: coarse, cluster_of }
}

// Gives each part of the finer hypergraph the place of its cluster.
pub fn Level.expand<T: Plain>(self, places: [T]) -> List<T> {
  @cluster_of.map(cluster => places[cluster])
}
