// The reasons that there's no plan, and the tests for them that need no search.
import ./capacity { spare_room }
import ./hypergraph { Bay, Hypergraph }
import ./terms { count_loads }
import ./wiring { is_valid, placed_load }

// All but the last show that there's no plan. After `not_found` there may still be one.
pub type NoPlan =
  | part_too_heavy
  | total_too_heavy
  | fixed_too_heavy(Overload)
  | too_many_moves(forced: Int, limit: Int)
  | not_found

pub data Overload { bay: Int, load: Int, capacity: Int }

pub fn NoPlan.message(self) -> Text {
  match self {
    :part_too_heavy => "a part is heavier than the largest capacity"
    :total_too_heavy => "the parts weigh more than all of the bays can hold"
    :fixed_too_heavy(Overload { bay, load, capacity }) => {
      "the parts fixed in bay {bay} weigh {load}, over its capacity of {capacity}"
    }
    :too_many_moves(forced, limit) => "fixed parts force {forced} moves, and the limit is {limit}"
    :not_found => "the parts didn't fit in any way that was tried, though there may be one"
  }
}

// Returns a reason that the weights alone rule out every plan.
pub fn obstacle(graph: Hypergraph, capacities: [Int]) -> NoPlan? {
  require capacities.size > 0
  proved require every capacity in capacities { capacity >= 0 }

  // Nobody is told that there can't be a plan when there is one.
  claim if result is not none {
    every bay_of: List<Bay> { not is_valid(graph.wiring().weights, capacities, bay_of) }
  }

  spec weights = graph.wiring().weights
  claim (result == :part_too_heavy) == has_too_heavy_part(weights, capacities)
  claim result == :part_too_heavy
    or if weights.sum() > capacities.sum() { result == :total_too_heavy } else { result is none }

  prove every bay_of: List<Bay> {
    if is_valid(weights, capacities, bay_of) {
      weights.sum() <= capacities.sum() and every weight in weights {
        any capacity in capacities { weight <= capacity }
      }
    }
  } by {
    wiring.valid_plans_need_room(weights, capacities, bay_of)
  }

  heaviest = graph.heaviest_weight()
  if capacities.all(capacity => capacity < heaviest) { return :part_too_heavy }
  if spare_room(graph, capacities) < 0 { return :total_too_heavy }
  none
}

// Returns the bays that are overfilled by the parts that have a place, in order.
pub fn overloads(graph: Hypergraph, capacities: [Int], places: [Bay?]) -> List<Overload> {
  spec weights = graph.wiring().weights
  claim result.is_empty() == have_room(weights, capacities, places)
  claim if result.first() is some(Overload { bay, load, capacity }) {
    capacities.get(bay) == capacity
      and load == placed_load(bay, weights, places)
      and load > capacity
      and have_room(weights, capacities[..bay], places)
  }

  var found = List<Overload>()
  for bay, load in count_loads(graph.weights, places, capacities.size) {
    if load > capacities[bay] {
      found.push(Overload { bay, load, capacity: capacities[bay] })
    }
  }

  found
}

pub spec fn have_room(weights: [Int], capacities: [Int], places: [Bay?]) -> Bool {
  every bay, capacity in capacities { placed_load(bay, weights, places) <= capacity }
}

pub spec fn has_too_heavy_part(weights: [Int], capacities: [Int]) -> Bool {
  any weight in weights {
    every capacity in capacities { weight > capacity }
  }
}
