// The rules for choosing between two plans that both fit. A change to any of these numbers would
// change some seeds' plans.
import ./hypergraph { Hypergraph }

// A plan is far dearer than another if it costs over a quarter more.
const far_dearer_divisor = 4

// A part is an outlier if it weighs over this many times the average.
const outlier_ratio = 3

// A plan from scratch moves most of the parts, so it needs a limit of at least half of them.
const most_parts_divisor = 2

pub fn is_far_dearer(cost: Int, other_cost: Int) -> Bool {
  cost - other_cost > other_cost / far_dearer_divisor
}

// The plan around the seated heavy parts is taken if they have spoiled the packed one. If there's
// an outlier, any saving shows that. If the parts are all much alike, only a large one does.
pub fn prefers_seated(graph: Hypergraph, packed_cost: Int, seated_cost: Int) -> Bool {
  has_outlier = graph.heaviest_weight() * graph.part_count() > outlier_ratio * graph.total_weight()
  if has_outlier { packed_cost > seated_cost } else { is_far_dearer(packed_cost, seated_cost) }
}

// Whether it's worth making a plan from scratch, to compare with a revision that was found.
pub fn lets_most_parts_move(limit: Int, part_count: Int) -> Bool {
  limit >= part_count / most_parts_divisor
}
