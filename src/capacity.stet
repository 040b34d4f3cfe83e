// The bays' default capacity, and the room that their capacities leave.
import ./hypergraph { Hypergraph }

// Returns an even share of the weight, rounded up, plus a percentage of that, rounded down. It's
// never above the whole weight, since no bay could use more.
pub fn even_capacity(total_weight: Int, bay_count: Int, slack_percent: u32) -> Int {
  require total_weight >= 0, bay_count >= 1
  claim result == even_capacity_for(total_weight, bay_count, slack_percent)

  // Rounding never leaves too little room, or adds more than one unit before the margin.
  claim result * bay_count >= total_weight
  claim 100 * result <= (total_weight / bay_count + 1) * (100 + slack_percent)

  share = i128(total_weight.ceil_div(bay_count))
  Int(min(share + share * slack_percent / 100, i128(total_weight)))
}

pub spec fn even_capacity_for(total_weight: Int, bay_count: Int, slack_percent: Int) -> Int {
  if bay_count < 1 { return 0 }
  share = (total_weight + bay_count - 1) / bay_count
  min(share * (100 + slack_percent) / 100, total_weight)
}

// Returns how much more the bays hold in all than the parts weigh, which may be negative.
pub fn spare_room(graph: Hypergraph, capacities: [Int]) -> i128 {
  claim result == capacities.sum() - graph.wiring().weights.sum()

  capacities.sum(capacity => i128(capacity)) - graph.total_weight()
}
