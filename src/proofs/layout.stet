// Why a layout's running loads stay the true ones.
part of layout

proof fn one_part_moves(weights: [Int], bay_of: [Bay], part: Int, to: Bay, bay: Int) {
  require 0 <= part < bay_of.size, weights.size <= bay_of.size
  decreases weights.size

  spec weight = weights.get(part) else 0
  claim load_of(bay, weights, bay_of.with_item_at(part, to))
    == load_of(bay, weights, bay_of)
      + (if to == bay { weight } else { 0 })
      - if bay_of[part] == bay { weight } else { 0 }

  if weights.size > 0 {
    one_part_moves(weights[..weights.size - 1], bay_of, part, to, bay)
  }
}

proof fn loads_follow_moves(graph: Hypergraph, bay_of: [Bay], batch: [Move], bay: Int) {
  require bay_of.size == graph.wiring().weights.size
  require start_from(batch, bay_of), have_true_weights(batch, graph)
  decreases batch.size
  claim load_of(bay, graph.wiring().weights, moved(bay_of, batch))
    == load_of(bay, graph.wiring().weights, bay_of) + inflow(batch, bay)

  if batch.last() is some(move) {
    earlier = batch[..batch.size - 1]
    loads_follow_moves(graph, bay_of, earlier, bay)
    prove moved(bay_of, earlier)[move.part] == move.from
    one_part_moves(graph.wiring().weights, moved(bay_of, earlier), move.part, move.to, bay)
  }
}
