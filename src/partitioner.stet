// Finds a plan.
import ./hypergraph { Hypergraph }
import ./layout { Layout }
import ./packing
import ./plan { Plan }
import ./refinement

// The first two show that there's no plan. After `not_found` there may still be one.
pub table NoPlan  | message: LogLine {
  part_too_heavy  | "a part is heavier than the largest capacity"
  total_too_heavy | "the parts weigh more than all of the bays can hold"
  not_found       | "the parts didn't fit in any way that was tried, though there may be one"
}

// It uses no port, so it can't see the time or the number of threads.
pub fn partition(graph: Hypergraph, capacities: [Int], seed: u64) -> Plan uses nothing {
  require 1 <= capacities.size <= hypergraph.max_bays, capacities.all(capacity => capacity >= 0)
  claim if succeeds { plan.is_true_account(result, graph, capacities) }

  if obstacle(graph, capacities) is some(reason) { fail reason }
  bay_of = packing.pack(graph.part_weights, capacities) else fail NoPlan.not_found
  var layout = Layout(graph, capacities.size, bay_of)
  refinement.refine(graph, capacities, seed, edit layout)

  found = plan.audit(graph, capacities, layout.bay_of) else panic("the assignment is invalid")
  if found.cost != layout.cost { panic("the running cost differs from a fresh count") }
  found
}

fn obstacle(graph: Hypergraph, capacities: [Int]) -> NoPlan? {
  if graph.part_weights.max() is some(heaviest) and capacities.all(room => room < heaviest) {
    return :part_too_heavy
  }

  if graph.total_weight() > capacities.sum(capacity => i128(capacity)) { return :total_too_heavy }
  none
}

// Returns an even share of the weight, rounded up, plus a percentage of that, rounded down. It's
// never above the whole weight, since no bay could use more.
pub fn even_capacity(total_weight: Int, bay_count: Int, slack_percent: u32) -> Int {
  require total_weight >= 0, bay_count >= 1

  share = i128(total_weight.ceil_div(bay_count))
  Int(min(share + share * slack_percent / 100, i128(total_weight)))
}
