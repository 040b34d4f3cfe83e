// Finds a plan by the multilevel method: it coarsens the hypergraph until it's small, partitions
// that, and then rebalances and refines the assignment at each level on the way back.
import ./anchoring { Anchored }
import ./hypergraph { Bay, Hypergraph }
import ./layout { Layout }
import ./multilevel
import ./numbering { ask_the_same, group_alike }
import ./packing
import ./plan { Plan }
import ./rebalancing
import ./refusals { NoPlan, Overload, has_too_heavy_part, have_room }
import ./revising
import ./seating
import ./terms { Terms, count_forced, count_moves }
import ./trading
import ./wiring { agrees_with, cost_of, forced_moves, is_valid, load_of, placed_load }

// It uses no port, so it can't see the time or the number of threads.
pub fn partition(
  graph: Hypergraph,
  capacities: [Int],
  seed: u64,
  terms: Terms = Terms {},
  in_order: Bool = false,
) -> Plan uses nothing {
  require 1 <= capacities.size <= hypergraph.max_bays, capacities.all(capacity => capacity >= 0)
  claim if succeeds { plan.is_true_account(result, graph.wiring(), capacities) }
  claim if succeeds { terms.allow(result.bay_of) }
  claim if fails :part_too_heavy or fails :total_too_heavy {
    every bay_of: List<Bay> { not is_valid(graph.wiring().weights, capacities, bay_of) }
  }

  // The reason that's given is the true one, since it tells the user what to change.
  claim (fails :part_too_heavy) == has_too_heavy_part(graph.wiring().weights, capacities)
  claim if fails :total_too_heavy { graph.wiring().weights.sum() > capacities.sum() }
  claim if fails :not_found { graph.wiring().weights.sum() <= capacities.sum() }

  // Each later reason is given only if none before it applies.
  spec weights = graph.wiring().weights
  claim if fails :fixed_too_heavy(Overload { bay, load, capacity }) {
    weights.sum() <= capacities.sum()
      and capacities.get(bay) == capacity
      and load == placed_load(bay, weights, terms.fixed)
      and load > capacity
      and have_room(weights, capacities[..bay], terms.fixed)
  }

  claim if fails :too_many_moves(forced, limit) {
    weights.sum() <= capacities.sum()
      and have_room(weights, capacities, terms.fixed)
      and terms.earlier is some(earlier)
      and terms.max_moves == limit
      and forced == forced_moves(earlier, terms.fixed)
      and forced > limit
  }

  claim if fails :not_found {
    have_room(weights, capacities, terms.fixed)
      and (terms.earlier is not some(earlier)
        or terms.max_moves is not some(limit)
        or forced_moves(earlier, terms.fixed) <= limit)
  }

  // A sound earlier plan is never refused, and is only changed for a cheaper one.
  claim every before: List<Bay> {
    if terms.has_sound_plan(before, weights, capacities) {
      succeeds and (result.bay_of == before or result.cost < cost_of(graph.wiring().nets, before))
    }
  }

  // Any other plan is the search's, in which nothing but the bays' numbers may have changed.
  claim if succeeds {
    (last sound_earlier_plan returned sound and sound == result)
      or (last audited_search returned found
        and group_alike(result.bay_of, found.bay_of)
        and ask_the_same(result.bay_of, found.bay_of, capacities, terms)
        and result.cost == found.cost
        and if in_order {
          last numbering.renumbered returned numbered and result == numbered
        } else {
          result == found
        })
  }

  // It doesn't give up before its last resort.
  claim if fails :not_found and terms.max_moves is none { packing.pack returned none }

  // Nobody is told that the fixed parts leave no plan when there is one.
  claim if fails :fixed_too_heavy(_) or fails :too_many_moves(_, _) {
    every bay_of: List<Bay> {
      not (is_valid(weights, capacities, bay_of) and terms.allow(bay_of))
    }
  }

  prove every bay_of: List<Bay> {
    if is_valid(weights, capacities, bay_of) and agrees_with(terms.fixed, bay_of) {
      have_room(weights, capacities, terms.fixed)
    }
  } by {
    prove every bay in 0..capacities.size {
      placed_load(bay, weights, terms.fixed) <= load_of(bay, weights, bay_of)
    } by {
      wiring.placed_parts_weigh_no_more(bay, weights, terms.fixed, bay_of)
    }
  }

  if refusals.obstacle(graph, capacities) is some(reason) { fail reason }
  if refusals.overloads(graph, capacities, terms.fixed).first() is some(overload) {
    fail NoPlan.fixed_too_heavy(overload)
  }

  if terms.earlier is some(earlier) and terms.max_moves is some(limit) {
    forced = count_forced(earlier, terms.fixed)
    if forced > limit { fail NoPlan.too_many_moves(forced, limit) }
  }

  // An earlier plan that's kept names all the bays that it uses, so none could get a new number.
  sound = sound_earlier_plan(graph, capacities, terms)
  if sound is some(kept) and terms.max_moves == 0 { return kept }
  found = audited_search(graph, capacities, seed, terms) catch reason {
    return sound else fail reason
  }

  if sound is some(kept) and found.cost >= kept.cost { return kept }
  if in_order { numbering.renumbered(graph, capacities, terms, found) } else { found }
}

// Returns the earlier plan, if it places every part, fits, and agrees with the fixed parts.
fn sound_earlier_plan(graph: Hypergraph, capacities: [Int], terms: Terms) -> Plan? {
  claim if result is some(kept) {
    plan.is_true_account(kept, graph.wiring(), capacities) and terms.allow(kept.bay_of)
  }

  claim every before: List<Bay> {
    if terms.has_sound_plan(before, graph.wiring().weights, capacities) {
      result is some(kept) and kept.bay_of == before
    }
  }

  earlier = try terms.earlier
  if earlier.any(bay => bay is none) { return none }
  bay_of = earlier.filter_map(bay => bay)
  if terms.are_met_by(bay_of) { plan.audit(graph, capacities, bay_of) } else { none }
}

fn audited_search(graph: Hypergraph, capacities: [Int], seed: u64, terms: Terms) -> Plan {
  claim if succeeds {
    plan.is_true_account(result, graph.wiring(), capacities) and terms.allow(result.bay_of)
  }

  claim if fails {
    fails :not_found and (terms.max_moves is not none or packing.pack returned none)
  }

  (bay_of, cost) = around_fixed_parts(graph, capacities, seed, terms)
  found = plan.audit(graph, capacities, bay_of) else panic("the assignment is invalid")
  if found.cost != cost { panic("the running cost differs from a fresh count") }
  if not terms.are_met_by(found.bay_of) { panic("the assignment breaks its terms") }
  found
}

// Returns an assignment, and its running cost.
fn around_fixed_parts(
  graph: Hypergraph,
  capacities: [Int],
  seed: u64,
  terms: Terms,
) -> (List<Bay>, Int) {
  claim if fails {
    fails :not_found and (terms.max_moves is not none or packing.pack returned none)
  }

  if terms.fixed.all(bay => bay is none) {
    layout = arranged(graph, capacities, seed, terms)
    return (layout.assignment(), layout.cost)
  }

  rest = Anchored(graph, capacities, terms.fixed)
  layout = arranged(rest.graph, rest.rooms, seed, rest.terms_left(terms))
  (rest.expand(layout.assignment()), layout.cost)
}

// A revision that finds nothing, or stays near a poor plan, gives way to a plan from scratch if
// that's within the limit on moves. If it isn't, light parts may yet make way for heavy ones.
fn arranged(graph: Hypergraph, capacities: [Int], seed: u64, terms: Terms) -> Layout {
  claim if fails {
    fails :not_found and (terms.max_moves is not none or packing.pack returned none)
  }

  earlier = terms.earlier else return from_scratch(graph, capacities, seed)
  limit = terms.max_moves else graph.part_count()
  revised = revising.revise(graph, capacities, seed, earlier, limit) else {
    fresh: Layout? = from_scratch(graph, capacities, seed) catch _ { none }
    if fresh is some(found)
        and (terms.max_moves is none or count_moves(earlier, found.assignment()) <= limit) {
      return found
    }

    return revising.make_way(graph, capacities, seed, earlier, limit) else fail NoPlan.not_found
  }

  // A plan from scratch moves most of the parts, which only a large saving is worth.
  if limit < graph.part_count() / 2 { return revised }
  fresh = from_scratch(graph, capacities, seed) catch _ { return revised }
  is_far_cheaper = revised.cost - fresh.cost > fresh.cost / 4
  if is_far_cheaper and count_moves(earlier, fresh.assignment()) <= limit { fresh } else { revised }
}

fn from_scratch(graph: Hypergraph, capacities: [Int], seed: u64) -> Layout {
  claim if fails { fails :not_found and packing.pack returned none }

  made_to_fit(graph, capacities, seed, multilevel.search(graph, capacities, seed))
}

// Tries ever blunter ways to get every bay within its capacity.
pub fn made_to_fit(graph: Hypergraph, capacities: [Int], seed: u64, take layout: Layout) -> Layout {
  proved require layout.has_true_loads(graph)
  claim if fails { fails :not_found and packing.pack returned none }

  if relieve(graph, capacities, seed, edit layout) { return layout }

  // Packing ignores the wiring, but may fit where nothing else does, or be lucky on a small input.
  seated = around_heavy_parts(graph, capacities, seed, layout)
  var bay_of = packing.pack(graph.weights.list(), capacities) else {
    return seated else fail NoPlan.not_found
  }

  bay_of[..graph.anchors.size].copy_from(graph.anchors)
  var packed = Layout(graph, capacities.size, bay_of)
  multilevel.polish(graph, capacities, seed, edit packed)
  if seated is some(other) and is_spoiled(graph, packed.cost, other.cost) { other } else { packed }
}

// A seed keeps its packed plan, unless heavy parts have spoiled it. If they're all much alike, only
// a large saving shows that.
fn is_spoiled(graph: Hypergraph, packed_cost: Int, seated_cost: Int) -> Bool {
  has_outlier = graph.heaviest_weight() * graph.part_count() > 3 * graph.total_weight()
  packed_cost - seated_cost > if has_outlier { 0 } else { seated_cost / 4 }
}

// Moves parts out of overfull bays, or else trades them. Returns whether the layout then fits.
fn relieve(graph: Hypergraph, capacities: [Int], seed: u64, edit layout: Layout) -> Bool {
  proved require layout.has_true_loads(graph)
  claim layout.has_true_loads(graph)

  if layout.fits(capacities) { return true }

  rebalancing.rebalance(graph, capacities, edit layout)
  if not layout.fits(capacities) { trading.trade(graph, capacities, edit layout) }
  if not layout.fits(capacities) { return false }
  multilevel.polish(graph, capacities, seed, edit layout)
  true
}

// Seats the heavy parts, and searches again as if they were fixed there. The result fits.
fn around_heavy_parts(
  graph: Hypergraph,
  capacities: [Int],
  seed: u64,
  take layout: Layout,
) -> Layout? {
  proved require layout.has_true_loads(graph)

  heavy = seating.heavy_parts(graph, capacities)
  if heavy.is_empty() or not seating.seat(graph, capacities, heavy, edit layout) { return none }
  var fixed = List.filled_by<Bay?>(graph.part_count(), part => graph.anchors.get(part))
  for part in heavy { fixed[part] = layout.bay_of(part) }

  rest = Anchored(graph, capacities, fixed)
  var light = multilevel.search(rest.graph, rest.rooms, seed)
  if not relieve(rest.graph, rest.rooms, seed, edit light) {
    light = try around_heavy_parts(rest.graph, rest.rooms, seed, light)
  }

  var whole = Layout(graph, capacities.size, rest.expand(light.assignment()))
  multilevel.polish(graph, capacities, seed, edit whole)
  whole
}
