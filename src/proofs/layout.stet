// Why a layout's running loads stay the true ones.
part of layout

proof fn loads_follow_moves(graph: Hypergraph, bay_of: [Bay], batch: [Move], bay: Int) {
  require bay_of.size == graph.wiring().weights.size
  require start_from(batch, bay_of), have_true_weights(batch, graph)
  decreases batch.size
  claim load_of(bay, graph.wiring().weights, moved(bay_of, batch))
    == load_of(bay, graph.wiring().weights, bay_of) + inflow(batch, bay)

  if batch.last() is some(move) {
    earlier = batch[..batch.size - 1]
    loads_follow_moves(graph, bay_of, earlier, bay)
    prove moved(bay_of, earlier)[move.part] == move.from
  }
}
