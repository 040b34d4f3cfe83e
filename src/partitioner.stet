// Decides which plan the user gets: none, the earlier one, a revision of it or one from scratch.
// Its claims are the promises about that plan, which hold whatever the search comes up with.
import ./anchoring { Anchored }
import ./choosing
import ./fitting
import ./hypergraph { Bay, Hypergraph }
import ./layout { Layout }
import ./multilevel
import ./numbering { ask_the_same, group_alike }
import ./packing
import ./plan { Plan }
import ./refusals { NoPlan, Overload, has_too_heavy_part, have_room }
import ./revising
import ./terms { Terms, count_forced, count_moves }
import ./wiring { agrees_with, cost_of, forced_moves, is_valid, load_of, placed_load }

// It uses no port, so it can't see the time or the number of threads.
pub fn partition(
  graph: Hypergraph,
  capacities: [Int],
  seed: u64,
  terms: Terms = Terms {},
  in_order: Bool = false,
) -> Plan uses nothing {
  require 1 <= capacities.size <= hypergraph.max_bays, capacities.all(capacity => capacity >= 0)
  claim if succeeds { plan.is_true_account(result, graph.wiring(), capacities) }
  claim if succeeds { terms.allow(result.bay_of) }
  claim if fails :part_too_heavy or fails :total_too_heavy {
    every bay_of: List<Bay> { not is_valid(graph.wiring().weights, capacities, bay_of) }
  }

  // The reason that's given is the true one, since it tells the user what to change.
  claim (fails :part_too_heavy) == has_too_heavy_part(graph.wiring().weights, capacities)
  claim if fails :total_too_heavy { graph.wiring().weights.sum() > capacities.sum() }
  claim if fails :not_found { graph.wiring().weights.sum() <= capacities.sum() }

  // Each later reason is given only if none before it applies.
  spec weights = graph.wiring().weights
  claim if fails :fixed_too_heavy(Overload { bay, load, capacity }) {
    weights.sum() <= capacities.sum()
      and capacities.get(bay) == capacity
      and load == placed_load(bay, weights, terms.fixed)
      and load > capacity
      and have_room(weights, capacities[..bay], terms.fixed)
  }

  claim if fails :too_many_moves(forced, limit) {
    weights.sum() <= capacities.sum()
      and have_room(weights, capacities, terms.fixed)
      and terms.earlier is some(earlier)
      and terms.max_moves == limit
      and forced == forced_moves(earlier, terms.fixed)
      and forced > limit
  }

  claim if fails :not_found {
    have_room(weights, capacities, terms.fixed)
      and (terms.earlier is not some(earlier)
        or terms.max_moves is not some(limit)
        or forced_moves(earlier, terms.fixed) <= limit)
  }

  // A sound earlier plan is never refused, and is only changed for a cheaper one.
  claim every before: List<Bay> {
    if terms.has_sound_plan(before, weights, capacities) {
      succeeds and (result.bay_of == before or result.cost < cost_of(graph.wiring().nets, before))
    }
  }

  // Any other plan is the search's, in which nothing but the bays' numbers may have changed.
  claim if succeeds {
    (last sound_earlier_plan returned sound and sound == result)
      or (last audited_search returned found
        and group_alike(result.bay_of, found.bay_of)
        and ask_the_same(result.bay_of, found.bay_of, capacities, terms)
        and result.cost == found.cost
        and if in_order {
          last numbering.renumbered returned numbered and result == numbered
        } else {
          result == found
        })
  }

  // It doesn't give up before its last resort.
  claim if fails :not_found and terms.max_moves is none { packing.pack returned none }

  // Nobody is told that the fixed parts leave no plan when there is one.
  claim if fails :fixed_too_heavy(_) or fails :too_many_moves(_, _) {
    every bay_of: List<Bay> {
      not (is_valid(weights, capacities, bay_of) and terms.allow(bay_of))
    }
  }

  prove every bay_of: List<Bay> {
    if is_valid(weights, capacities, bay_of) and agrees_with(terms.fixed, bay_of) {
      have_room(weights, capacities, terms.fixed)
    }
  } by {
    prove every bay in 0..capacities.size {
      placed_load(bay, weights, terms.fixed) <= load_of(bay, weights, bay_of)
    } by {
      wiring.placed_parts_weigh_no_more(bay, weights, terms.fixed, bay_of)
    }
  }

  if refusals.obstacle(graph, capacities) is some(reason) { fail reason }
  if refusals.overloads(graph, capacities, terms.fixed).first() is some(overload) {
    fail NoPlan.fixed_too_heavy(overload)
  }

  if terms.earlier is some(earlier) and terms.max_moves is some(limit) {
    forced = count_forced(earlier, terms.fixed)
    if forced > limit { fail NoPlan.too_many_moves(forced, limit) }
  }

  // An earlier plan that's kept names all the bays that it uses, so none could get a new number.
  sound = sound_earlier_plan(graph, capacities, terms)
  if sound is some(kept) and terms.max_moves == 0 { return kept }
  found = audited_search(graph, capacities, seed, terms) catch reason {
    return sound else fail reason
  }

  if sound is some(kept) and found.cost >= kept.cost { return kept }
  if in_order { numbering.renumbered(graph, capacities, terms, found) } else { found }
}

// Returns the earlier plan, if it places every part, fits, and agrees with the fixed parts.
fn sound_earlier_plan(graph: Hypergraph, capacities: [Int], terms: Terms) -> Plan? {
  claim if result is some(kept) {
    plan.is_true_account(kept, graph.wiring(), capacities) and terms.allow(kept.bay_of)
  }

  claim every before: List<Bay> {
    if terms.has_sound_plan(before, graph.wiring().weights, capacities) {
      result is some(kept) and kept.bay_of == before
    }
  }

  earlier = try terms.earlier
  if earlier.any(bay => bay is none) { return none }
  bay_of = earlier.filter_map(bay => bay)
  if terms.are_met_by(bay_of) { plan.audit(graph, capacities, bay_of) } else { none }
}

fn audited_search(graph: Hypergraph, capacities: [Int], seed: u64, terms: Terms) -> Plan {
  claim if succeeds {
    plan.is_true_account(result, graph.wiring(), capacities) and terms.allow(result.bay_of)
  }

  claim if fails {
    fails :not_found and (terms.max_moves is not none or packing.pack returned none)
  }

  (bay_of, cost) = around_fixed_parts(graph, capacities, seed, terms)
  found = plan.audit(graph, capacities, bay_of) else panic("the assignment is invalid")
  if found.cost != cost { panic("the running cost differs from a fresh count") }
  if not terms.are_met_by(found.bay_of) { panic("the assignment breaks its terms") }
  found
}

// Returns an assignment, and its running cost.
fn around_fixed_parts(
  graph: Hypergraph,
  capacities: [Int],
  seed: u64,
  terms: Terms,
) -> (List<Bay>, Int) {
  claim if fails {
    fails :not_found and (terms.max_moves is not none or packing.pack returned none)
  }

  if terms.fixed.all(bay => bay is none) {
    layout = revised_or_fresh(graph, capacities, seed, terms)
    return (layout.assignment(), layout.cost)
  }

  rest = Anchored(graph, capacities, terms.fixed)
  layout = revised_or_fresh(rest.graph, rest.rooms, seed, rest.terms_left(terms))
  (rest.expand(layout.assignment()), layout.cost)
}

// Without an earlier plan, it makes one from scratch. With one, it takes the first of these.
// 1. A revision, unless it's far dearer than a plan from scratch that's within the limit on moves.
// 2. A plan from scratch that's within the limit.
// 3. A revision in which light parts make way for heavy ones.
fn revised_or_fresh(graph: Hypergraph, capacities: [Int], seed: u64, terms: Terms) -> Layout {
  claim if fails {
    fails :not_found and (terms.max_moves is not none or packing.pack returned none)
  }

  earlier = terms.earlier else return from_scratch(graph, capacities, seed)
  limit = terms.max_moves else graph.part_count()
  if revising.revise(graph, capacities, seed, earlier, limit) is some(revised) {
    if not choosing.lets_most_parts_move(limit, graph.part_count()) { return revised }
    fresh = from_scratch_within(graph, capacities, seed, terms) else return revised
    return if choosing.is_far_dearer(revised.cost, fresh.cost) { fresh } else { revised }
  }

  from_scratch_within(graph, capacities, seed, terms)
    else revising.make_way(graph, capacities, seed, earlier, limit)
    else fail NoPlan.not_found
}

// Returns none if no plan is found, or if it moves more parts than the terms allow.
fn from_scratch_within(graph: Hypergraph, capacities: [Int], seed: u64, terms: Terms) -> Layout? {
  claim if result is none and terms.max_moves is none { packing.pack returned none }

  fresh = from_scratch(graph, capacities, seed) catch _ { return none }
  if terms.earlier is some(earlier)
      and terms.max_moves is some(limit)
      and count_moves(earlier, fresh.assignment()) > limit {
    return none
  }

  fresh
}

fn from_scratch(graph: Hypergraph, capacities: [Int], seed: u64) -> Layout {
  claim if fails { fails :not_found and packing.pack returned none }

  fitting.made_to_fit(graph, capacities, seed, multilevel.search(graph, capacities, seed))
}
