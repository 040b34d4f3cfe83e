// Revises an earlier plan. It places the new parts, tries each of the `tactics` to make the plan
// fit, and then saves what wiring it can with the moves that are left.
import parallel
import ./anchoring { Anchored }
import ./draft { Draft }
import ./fitting
import ./hypergraph { Bay, Hypergraph }
import ./layout { Layout }
import ./multilevel
import ./rebalancing { Toll }
import ./refinement
import ./saving
import ./seating
import ./trading

// One way to make a plan fit. The price is what a move is taken to cost, in nets of average weight.
data Tactic { price: F64, trades_first: Bool = false }

// This is so high that only the parts' weights count.
const prohibitive_price = 1.0e13

// They're all tried at once, and the earlier one wins a tie.
const tactics = [
  Tactic { price: 0.01 },
  Tactic { price: 0.25 },
  Tactic { price: 1.0 },
  Tactic { price: 4.0 },
  Tactic { price: 32.0 },
  Tactic { price: prohibitive_price },
  // One trade of heavy parts may do the work of many light ones.
  Tactic { price: prohibitive_price, trades_first: true },
]

// What all of a revision's tries have in common. The limit is on the moves.
type Revision { graph: read Hypergraph, capacities: [Int], seed: u64, earlier: [Bay?], limit: Int }

// The result fits, and is within the limit on moves.
pub fn revise(
  graph: Hypergraph,
  capacities: [Int],
  seed: u64,
  earlier: [Bay?],
  limit: Int,
) -> Layout? {
  revision = Revision { graph, capacities, seed, earlier, limit }
  start = revision.start()
  if start.fits(capacities) { return revision.best_finish([start.assignment()]) }

  drafts = parallel.map(tactics, tactic => revision.relieved(start, tactic, revision.toll(tactic)))
  revision.best_finish(shortlist(drafts))
}

// Does the same for a plan whose heavy parts have to go where there's no room yet. Each tactic
// begins by seating them, so that the light parts make way.
pub fn make_way(
  graph: Hypergraph,
  capacities: [Int],
  seed: u64,
  earlier: [Bay?],
  limit: Int,
) -> Layout? {
  groups = seating.groups_to_seat(graph, capacities)
  if groups.is_empty() { return none }

  revision = Revision { graph, capacities, seed, earlier, limit }
  start = revision.start()
  for heavy in groups {
    drafts = parallel.map(tactics, tactic => {
      var layout = copy start
      toll = revision.toll(tactic)
      if not seating.seat(graph, capacities, heavy, edit layout, toll) { return none }
      revision.relieved(layout, tactic, toll)
    })

    if revision.best_finish(shortlist(drafts)) is some(found) { return found }
  }

  none
}

// The earlier plan, with its new parts placed. It may overfill some bays.
fn Revision.start(self) -> Layout {
  claim result.has_true_loads(@graph)

  Layout(@graph, @capacities.size, with_new_parts(@graph, @capacities, @seed, @earlier))
}

// Places the new parts as if all the others were fixed.
fn with_new_parts(graph: Hypergraph, capacities: [Int], seed: u64, earlier: [Bay?]) -> List<Bay> {
  if earlier.all(bay => bay is not none) { return earlier.filter_map(bay => bay) }

  rest = Anchored(graph, capacities, earlier)
  searched = multilevel.search(rest.graph, rest.rooms, seed)
  bay_of = fitting.made_to_fit(rest.graph, rest.rooms, seed, searched).assignment() catch _ {
    seating.with_bulky_parts(rest, capacities, searched.assignment())
  }

  rest.expand(bay_of)
}

// Moves parts out of overfull bays, and trades some if that isn't enough. Returns none unless it
// then fits, and is within the limit.
fn Revision.relieved(self, take layout: Layout, tactic: Tactic, toll: Toll) -> Draft? {
  proved require layout.has_true_loads(@graph)

  if tactic.trades_first { trading.trade(@graph, @capacities, edit layout) }
  rebalancing.rebalance(@graph, @capacities, edit layout, toll)
  if not layout.fits(@capacities) {
    trading.trade(@graph, @capacities, edit layout)
    rebalancing.rebalance(@graph, @capacities, edit layout, toll)
  }

  draft = Draft(layout, @capacities, @earlier)
  if draft.layout.fits(@capacities) and draft.moved <= @limit { draft } else { none }
}

// Of the tactics that worked, only the cheapest and the one with the fewest moves are finished.
fn shortlist(take outcomes: List<Draft?>) -> List<List<Bay>> {
  var drafts = List<Draft>()
  for outcome in take outcomes {
    if take outcome is some(draft) { drafts.push(draft) }
  }

  cheapest = drafts.find_min_by(draft => draft.rank()) else return []
  fewest = drafts.find_min_by(draft => (draft.moved, draft.layout.cost)) else return []
  Set.of([cheapest, fewest]).map(index => drafts[index].layout.assignment())
}

// One way to finish an assignment that fits.
data Finish { bay_of: [Bay], refines_first: Bool }

// Refinement finds savings faster, but doesn't count its moves. So each assignment is finished both
// without it and with it. The best result that's within the limit wins, and the first of equals.
fn Revision.best_finish(self, assignments: [List<Bay>]) -> Layout? {
  var finishes = List<Finish>()
  for bay_of in assignments {
    finishes.push(Finish { bay_of, refines_first: false })
    finishes.push(Finish { bay_of, refines_first: true })
  }

  drafts = parallel.map(finishes, finish => @finished(finish))
  (try drafts.filter(draft => draft.moved <= @limit).min_by(draft => draft.rank())).layout
}

fn Revision.finished(self, finish: Finish) -> Draft {
  var layout = Layout(@graph, @capacities.size, finish.bay_of)
  if finish.refines_first { refinement.refine(@graph, @capacities, @seed, edit layout) }
  var draft = Draft(layout, @capacities, @earlier)
  saving.save(@graph, @earlier, @limit, edit draft)
  draft
}

fn Revision.toll(self, tactic: Tactic) -> Toll {
  Toll { earlier: @earlier, price: tactic.price * mean_net_weight(@graph) }
}

// It's never 0.
fn mean_net_weight(graph: Hypergraph) -> F64 {
  var total = 1
  graph.nets.each((net, _) => { total += graph.nets.weight(net) })
  F64(total) / F64(graph.net_count() + 1)
}
