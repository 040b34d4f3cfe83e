// Revises an earlier plan: it places the new parts, makes the plan fit, and then saves what wiring
// it can with the moves that are left.
import parallel
import ./anchoring { Anchored }
import ./draft { Draft }
import ./fitting
import ./hypergraph { Bay, Hypergraph, Part }
import ./layout { Layout }
import ./multilevel
import ./rebalancing { Toll }
import ./refinement
import ./saving
import ./seating
import ./trading

// What a move is taken to cost in each try at fitting, in nets of average weight. The last is so
// high that only the parts' weights count.
const prices = [0.01, 0.25, 1.0, 4.0, 32.0, 1.0e13]

// The result fits, and is within the limit on moves. Lighter parts make way for those in `heavy`,
// which lists them from the heaviest down.
pub fn revise(
  graph: Hypergraph,
  capacities: [Int],
  seed: u64,
  earlier: [Bay?],
  limit: Int,
  heavy: [Part] = [],
) -> Layout? {
  start = Layout(graph, capacities.size, with_new_parts(graph, capacities, seed, earlier))
  fits = ways_to_fit(graph, capacities, earlier, limit, heavy, start)

  // Refinement finds savings faster, but doesn't count its moves. So each way to fit is tried both
  // with it and without.
  drafts = parallel.filled_by(2 * fits.size, number => {
    var layout = Layout(graph, capacities.size, fits[number / 2])
    if number % 2 == 1 { refinement.refine(graph, capacities, seed, edit layout) }
    var draft = Draft(layout, capacities, earlier)
    saving.save(graph, earlier, limit, edit draft)
    draft
  })

  (try drafts.filter(draft => draft.moved <= limit).min_by(draft => draft.rank())).layout
}

// Revises a plan whose heavy parts have to go where there's no room yet. Seating only the heaviest
// usually takes fewer moves, but may leave no room for the others.
pub fn make_way(
  graph: Hypergraph,
  capacities: [Int],
  seed: u64,
  earlier: [Bay?],
  limit: Int,
) -> Layout? {
  heavy = seating.heavy_parts(graph, capacities)
  heaviest = heavy.filter(part => 2 * graph.weights.of(part) > graph.heaviest_weight())
  if heaviest.size < heavy.size
      and revise(graph, capacities, seed, earlier, limit, heaviest) is some(found) {
    return found
  }

  if heavy.is_empty() { none } else { revise(graph, capacities, seed, earlier, limit, heavy) }
}

// Places the new parts as if all the others were fixed. The result may overfill some bays.
fn with_new_parts(graph: Hypergraph, capacities: [Int], seed: u64, earlier: [Bay?]) -> List<Bay> {
  if earlier.all(bay => bay is not none) { return earlier.filter_map(bay => bay) }

  rest = Anchored(graph, capacities, earlier)
  searched = multilevel.search(rest.graph, rest.rooms, seed)
  bay_of = fitting.made_to_fit(rest.graph, rest.rooms, seed, searched).assignment() catch _ {
    with_bulky_parts(rest, capacities, searched.assignment())
  }

  rest.expand(bay_of)
}

// Old parts have to make way for a new one that no bay has room for. So such parts are dealt out,
// from the heaviest down, to the roomiest bays that could hold them.
fn with_bulky_parts(rest: Anchored, capacities: [Int], take bay_of: List<Bay>) -> List<Bay> {
  (weights, most) = (rest.graph.weights.list(), rest.rooms.max() else 0)
  var waiting = capacities.sorted_indexes((a, b) => a < b), open = Heap<(Int, Int)>()
  for part in weights.sorted_indexes((a, b) => a > b) {
    if weights[part] <= most { break }
    while waiting.last() is some(bay) and capacities[bay] >= weights[part] {
      open.push((rest.rooms[bay], Int(bay)), (a, b) => a > b)
      waiting.pop()
    }

    (room, roomiest) = open.pop((a, b) => a > b) else continue
    bay_of[part] = Bay(roomiest)
    open.push((room - weights[part], roomiest), (a, b) => a > b)
  }

  bay_of
}

// Of the tries that fit within the limit, returns the cheapest and the one with the fewest moves.
fn ways_to_fit(
  graph: Hypergraph,
  capacities: [Int],
  earlier: [Bay?],
  limit: Int,
  heavy: [Part],
  start: Layout,
) -> List<List<Bay>> {
  proved require start.has_true_loads(graph)

  if start.fits(capacities) { return [start.assignment()] }
  tries = parallel
    .filled_by(prices.size + 1, number => {
      var layout = copy start
      toll = Toll { earlier, price: prices[min(number, prices.size - 1)] * mean_net_weight(graph) }
      if not heavy.is_empty() and not seating.seat(graph, capacities, heavy, edit layout, toll) {
        return Draft(layout, capacities, earlier)
      }

      // One trade of heavy parts may do the work of many light ones, so the last try begins there.
      if number == prices.size { trading.trade(graph, capacities, edit layout) }
      rebalancing.rebalance(graph, capacities, edit layout, toll)
      if not layout.fits(capacities) {
        trading.trade(graph, capacities, edit layout)
        rebalancing.rebalance(graph, capacities, edit layout, toll)
      }

      Draft(layout, capacities, earlier)
    })
    .filter(draft => draft.layout.fits(capacities) and draft.moved <= limit)

  cheapest = tries.find_min_by(draft => draft.rank()) else return []
  fewest = tries.find_min_by(draft => (draft.moved, draft.layout.cost)) else return []
  Set.of([cheapest, fewest]).map(index => tries[index].layout.assignment())
}

// It's never 0.
fn mean_net_weight(graph: Hypergraph) -> F64 {
  var total = 1
  graph.nets.each((net, _) => { total += graph.nets.weight(net) })
  F64(total) / F64(graph.net_count() + 1)
}
