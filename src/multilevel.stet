// The multilevel search. It coarsens the hypergraph until it's small, partitions that, and then
// rebalances and refines the assignment at each level on the way back.
import parallel
import ./anchoring
import ./bisection
import ./capacity { spare_room }
import ./coarsening
import ./halves
import ./hypergraph { Hypergraph }
import ./layout { Layout }
import ./mixing { mix }
import ./rebalancing
import ./refinement

// Coarsening stops at this size.
const smallest_parts_per_bay = 160

// The smallest hypergraph is partitioned several times, as long as its parts and pins are few.
const max_starts = 4
const size_of_all_starts = 400_000

// Each stage mixes a number of its own into the seed, so that their random choices are unrelated.
// Other numbers would work as well, but would change every seed's plan.
table Stage      | number: Int {
  coarsening     | 0
  coarser_levels | 1
  this_level     | 2
  polishing      | 3
  first_start    | 4  // The other starts count on from here.
}

// The result may have overfull bays. A coarse level's often does, until its clusters come apart.
pub fn search(graph: Hypergraph, capacities: [Int], seed: u64) -> Layout {
  claim result.has_true_loads(graph)

  enough = smallest_parts_per_bay * capacities.size
  level = coarsening.coarsen(graph, enough, mix(seed, Stage.coarsening.number))
    else return best_start(graph, capacities, seed)
  coarse = search(level.graph, capacities, mix(seed, Stage.coarser_levels.number))
  cluster_of = take level.cluster_of
  _ = take level.graph
  finer = coarse.expanded(graph, cluster_of)
  rebalanced_and_refined(graph, capacities, mix(seed, Stage.this_level.number), finer)
}

// Finer levels only adjust the boundaries that are drawn here, so it's worth several tries.
fn best_start(graph: Hypergraph, capacities: [Int], seed: u64) -> Layout {
  claim result.has_true_loads(graph)

  count = (size_of_all_starts / (graph.part_count() + graph.pin_count() + 1)).clamp(1, max_starts)
  var starts = parallel.filled_by(count, number => {
    one_start(graph, capacities, mix(seed, Stage.first_start.number + number))
  })

  // Bisection supposes that bays with close numbers are neighbors, which anchors may not allow.
  if not graph.anchors.is_empty() {
    grown = Layout(graph, capacities.size, anchoring.grown(graph, capacities.size))
    starts.push(rebalanced_and_refined(graph, capacities, seed, grown))
  }

  loose = loosened(capacities, graph)
  starts.min_by(layout => (not layout.fits(loose), layout.cost))
    else panic("there's at least one start")
}

fn one_start(graph: Hypergraph, capacities: [Int], seed: u64) -> Layout {
  claim result.has_true_loads(graph)

  bay_of = bisection.assign(graph, capacities, seed)
  rebalanced_and_refined(graph, capacities, seed, Layout(graph, capacities.size, bay_of))
}

// This is the work of one level. It keeps to the loosened capacities, so bays may stay overfull.
fn rebalanced_and_refined(
  graph: Hypergraph,
  capacities: [Int],
  seed: u64,
  take layout: Layout,
) -> Layout {
  proved require layout.has_true_loads(graph)
  claim result.has_true_loads(graph)

  loose = loosened(capacities, graph)
  rebalancing.rebalance(graph, loose, edit layout)
  refinement.refine(graph, loose, seed, edit layout)
  layout
}

// Refines a layout once more, after the search is over and it has been made to fit. It still fits
// afterward, since the capacities aren't loosened.
pub fn polish(graph: Hypergraph, capacities: [Int], seed: u64, edit layout: Layout) {
  proved require layout.has_true_loads(graph)
  claim layout.has_true_loads(graph)

  refinement.refine(graph, capacities, mix(seed, Stage.polishing.number), edit layout)
}

// Parts can't move among bays that are all nearly full. So while it searches, each bay gets a
// little room beyond its share of the weight, even if that's over its capacity.
fn loosened(capacities: [Int], graph: Hypergraph) -> List<Int> {
  claim result.size == capacities.size
  claim if graph.wiring().weights.sum() <= capacities.sum() {
    every bay, capacity in capacities {
      capacity < 0 or capacity <= result[bay] <= capacity + capacity / 100
    }
  }

  spare = spare_room(graph, capacities) / capacities.size
  heaviest = graph.heaviest_weight()
  capacities.map(capacity => capacity + Int(max(halves.leeway(capacity, heaviest) - spare, 0)))
}
