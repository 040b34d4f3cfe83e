// Spends a revision's spare moves on the savings that are largest for each move. One saving may
// take a chain of moves, as when wired parts go together, or one part has to make way for another.
import parallel
import ./draft { Draft }
import ./hypergraph { Bay, Hypergraph, Part }
import ./layout { Gains, largest_small_net }

// It ends after a round that saves under a share of the wiring saved so far, and of the moves.
const max_rounds = 12
const negligible_share = 100

// In a poor plan nearly every part has a lead, which makes each round slow, so it gets fewer.
const max_leads = 1_500_000

const longest_chain = 12
const parts_per_piece = 4096

// A chain looks at this many parts to make way, and remembers this many of those that it passed.
const breadth = 12

// A round stops looking for chains once it has gone through this many of their parts' nets.
const effort_per_round = 1_000_000

// `extra_moves` is how many more parts the step leaves away from their earlier bays.
type Step { part: Part, to: Bay, gain: Int, extra_moves: Int }

// `worth` is the wiring that's saved for each move that's spent.
type Offer { first: Step, length: Int, worth: F64 }

// One part's best step to a bay with room, its best to any that it's wired to, and its step home.
type BestSteps { fitting: Step? = none, wired: Step? = none, home: Step? = none }

// The offers are of single steps. A lead is a step that may begin a chain, with what it would save
// if it left nothing behind. The others are parts with their gains from leaving, or going home.
type Prospects {
  offers: List<Offer> = [],
  leads: List<(Int, Step)> = [],
  leavers: List<(Int, Part)> = [],
  returners: List<(Int, Part)> = [],
}

// The draft has to fit. It still does afterward, and gets no further over the limit on moves.
pub fn save(graph: Hypergraph, earlier: [Bay?], limit: Int, edit draft: Draft) {
  proved require draft.layout.has_true_loads(graph)
  claim draft.layout.has_true_loads(graph)

  first_cost = draft.layout.cost
  var lead_count = 0
  for _ in 0..max_rounds {
    (cost, moved) = draft.rank()
    found = find_prospects(graph, earlier, draft)
    lead_count += found.leads.size
    take_offers(graph, earlier, max(limit, moved), found, edit draft)
    if lead_count > max_leads { break }
    if cost - draft.layout.cost <= (first_cost - cost) / negligible_share
        and moved - draft.moved <= moved / negligible_share {
      break
    }
  }
}

fn take_offers(
  graph: Hypergraph,
  earlier: [Bay?],
  limit: Int,
  take found: Prospects,
  edit draft: Draft,
) {
  proved require draft.layout.has_true_loads(graph)
  claim draft.layout.has_true_loads(graph)

  var round = Round(earlier, limit, draft, found), offers = take found.offers
  var leads = take found.leads
  leads.sort_by_int(((pull, _)) => -pull)
  for (_, first) in leads {
    if round.effort > effort_per_round { break }
    (chain, worth) = round.best_chain(graph, first, longest_chain, edit draft) else continue
    if chain.size > 1 { offers.push(Offer { first, length: chain.size, worth }) }
  }

  // Each offer is worked out again, since those before it may have spoiled it.
  allowance = max(round.effort, effort_per_round)
  offers.sort_by(offer => -offer.worth)
  for offer in offers {
    if draft.layout.bay_of(offer.first.part) == offer.first.to { continue }
    if offer.length > 1 and round.effort > 2 * allowance { continue }
    (chain, worth) = round.best_chain(graph, offer.first, offer.length, edit draft) else continue
    if worth < offer.worth / 2.0 { continue }
    for step in chain {
      draft.move(graph, earlier, step.part, step.to)
      round.has_moved[step.part] = true
    }
  }
}

// Returns none unless it saves wiring, or else saves moves and costs no wiring.
fn worth_of(saving: Int, extra_moves: Int) -> F64? {
  if (-saving, extra_moves) < (0, 0) { F64(saving) / max(F64(extra_moves), 0.5) } else { none }
}

fn find_prospects(graph: Hypergraph, earlier: [Bay?], draft: Draft) -> Prospects {
  pieces = parallel.filled_by(graph.part_count().ceil_div(parts_per_piece), piece => {
    var gains = Gains(draft.layout.loads.size), found = Prospects {}
    first = max(piece * parts_per_piece, graph.anchors.size)
    for number in first..min((piece + 1) * parts_per_piece, graph.part_count()) {
      part = Part(number)
      BestSteps { fitting, wired, home } = best_steps_of(graph, earlier, draft, part, edit gains)
      if fitting is some(step) and worth_of(step.gain, step.extra_moves) is some(worth) {
        found.offers.push(Offer { first: step, length: 1, worth })
      }

      if wired is some(step) { found.leads.push((step.gain - gains.of_leaving, step)) }
      if home is some(step) {
        found.returners.push((step.gain, part))
        if step.to != wired?.to { found.leads.push((step.gain - gains.of_leaving, step)) }
      }

      if graph.weights.of(part) > 0 {
        found.leavers.push((wired?.gain else gains.of_leaving, part))
      }
    }

    found
  })

  var all = Prospects {}
  for piece in take pieces {
    all.offers.extend(piece.offers)
    all.leads.extend(piece.leads)
    all.leavers.extend(piece.leavers)
    all.returners.extend(piece.returners)
  }

  all
}

fn best_steps_of(
  graph: Hypergraph,
  earlier: [Bay?],
  draft: Draft,
  part: Part,
  edit gains: Gains,
) -> BestSteps {
  gains.estimate(graph, draft.layout, part)
  (from, weight) = (draft.layout.bay_of(part), graph.weights.of(part))
  var best = BestSteps {}
  if gains.best_neighbor(_ => true) is some(to) {
    best.wired = step_to(to, part, from, earlier, gains)
  }

  to = gains.best_neighbor(bay => draft.rooms.of(bay) >= weight)
    else draft.rooms.roomiest_for(weight)
  if to is some(bay) and bay != from { best.fitting = step_to(bay, part, from, earlier, gains) }
  if earlier[part] is some(bay) and bay != from {
    home = step_to(bay, part, from, earlier, gains)
    best.home = home
    if draft.rooms.of(bay) >= weight and home.gain >= (best.fitting?.gain else home.gain) {
      best.fitting = home
    }
  }

  best
}

fn step_to(to: Bay, part: Part, from: Bay, earlier: [Bay?], gains: Gains) -> Step {
  extra_moves = Int(earlier[part] == from) - Int(earlier[part] == to)
  Step { part, to, gain: gains.of_moving_to(to), extra_moves }
}

type Round {
  earlier: [Bay?],
  limit: Int,
  // For each bay, the parts that could leave it, with those that lose least last.
  leavers: List<List<Part>>,
  // Likewise, the parts that could go home, and so give back a move.
  returners: List<Part>,
  has_moved: List<Bool>,
  gains: Gains,
  effort: Int = 0,
}

fn Round.new(earlier: [Bay?], limit: Int, draft: Draft, found: Prospects) -> Round {
  from earlier

  var leavers = List.filled(draft.layout.loads.size, List<(Int, Part)>())
  for (gain, part) in found.leavers { leavers[draft.layout.bay_of(part)].push((gain, part)) }
  Round {
    earlier,
    limit,
    leavers: parallel.map(leavers, parts => by_gain(parts)),
    returners: by_gain(found.returners),
    has_moved: List.filled(earlier.size, false),
    gains: Gains(leavers.size),
  }
}

fn by_gain(take parts: List<(Int, Part)>) -> List<Part> {
  parts.sort_by_int(((gain, _)) => gain)
  parts.map(((_, part)) => part)
}

// Tries a chain of steps, and undoes it. Returns its best start that fits and is within the limit,
// and what that's worth.
fn Round.best_chain(
  edit self,
  graph: Hypergraph,
  first: Step,
  length: Int,
  edit draft: Draft,
) -> (List<Step>, F64)? {
  proved require draft.layout.has_true_loads(graph)
  claim draft.layout.has_true_loads(graph)

  (cost, moved) = draft.rank()
  var chain = List<Step>(), origins = List<Bay>(), nearby = List<Part>()
  var next: Step? = first, best: (F64, Int)? = none
  while next is some(step) {
    origins.push(draft.layout.bay_of(step.part))
    draft.move(graph, @earlier, step.part, step.to)
    chain.push(step)
    overfull = chain.first_where(made => draft.rooms.of(made.to) < 0)?.to
    if overfull is none
        and draft.moved <= @limit
        and worth_of(cost - draft.layout.cost, draft.moved - moved) is some(worth)
        and worth >= (best?.0 else worth) {
      best = (worth, chain.size)
    }

    if chain.size == length { break }
    next = @next_step(graph, draft, chain, overfull, edit nearby)
  }

  for index, step in reverse chain { draft.move(graph, @earlier, step.part, origins[index]) }
  (worth, size) = try best
  (chain[..size].list(), worth)
}

// Relieves an overfull bay, or else gets back within the limit, or else follows the wiring.
fn Round.next_step(
  edit self,
  graph: Hypergraph,
  draft: Draft,
  chain: [Step],
  overfull: Bay?,
  edit nearby: List<Part>,
) -> Step? {
  for net in graph.nets_of(chain[chain.size - 1].part) {
    if not graph.nets.has_more_pins_than(net, largest_small_net) { nearby.extend(graph.pins(net)) }
  }

  if overfull is some(bay) {
    nearby.extend(last_unmoved(edit @leavers[bay], @has_moved))
  } else if draft.moved > @limit {
    nearby.extend(last_unmoved(edit @returners, @has_moved))
  }

  nearby.sort()
  nearby.dedup()
  var steps = List<Step>()
  for part in nearby {
    if part < graph.anchors.size or chain.any(made => made.part == part) { continue }
    if overfull is some(bay) and draft.layout.bay_of(part) != bay { continue }
    @effort += 1 + graph.nets_of(part).size
    best = best_steps_of(graph, @earlier, draft, part, edit @gains)
    choice = if overfull is not none {
      best.fitting
    } else if draft.moved > @limit {
      best.home
    } else {
      best.wired
    }

    if choice is some(step) { steps.push(step) }
  }

  excess = overfull.map(bay => -draft.rooms.of(bay)) else 0
  steps.sort_by(step => (graph.weights.of(step.part) < excess, -step.gain, step.extra_moves))
  nearby = steps.first_items(breadth).map(step => step.part)
  steps.first()
}

// Returns the last few parts that haven't moved in this round, and drops those after them that
// have.
fn last_unmoved(edit parts: List<Part>, has_moved: [Bool]) -> List<Part> {
  var found = List<Part>()
  while found.size < breadth and parts.pop() is some(part) {
    if not has_moved[part] { found.push(part) }
  }

  parts.extend(found.reversed())
  found
}
