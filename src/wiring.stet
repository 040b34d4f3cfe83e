// What the claims are about: parts and nets as plain lists, and what a plan's loads and cost are.
// None of it runs, and none of it depends on how anything is stored.
import ./hypergraph { Bay, Part }

pub spec data Wiring { weights: List<Int>, nets: List<PlainNet> }
pub spec data PlainNet { weight: Int, pins: List<Part> }

pub spec fn pin_count_of(nets: [PlainNet]) -> Int { nets.sum(net => net.pins.size) }

// Every part is in exactly one of the bays, and no bay holds more than its capacity.
pub spec fn is_valid(weights: [Int], capacities: [Int], bay_of: [Bay]) -> Bool {
  bay_of.size == weights.size
    and (every bay in bay_of { bay < capacities.size })
    and every bay in 0..capacities.size { load_of(bay, weights, bay_of) <= capacities[bay] }
}

pub spec fn load_of(bay: Int, weights: [Int], bay_of: [Bay]) -> Int {
  range_list(0, weights.size).sum(part => {
    if bay_of.get(part) is some(home) and home == bay { weights.get(part) else 0 } else { 0 }
  })
}

// Each part that was given a place is in it.
pub spec fn agrees_with(places: [Bay?], bay_of: [Bay]) -> Bool {
  every part, place in places { place is not some(bay) or bay_of.get(part) == bay }
}

// A new part had no earlier bay, so it hasn't moved.
pub spec fn moves_from(earlier: [Bay?], bay_of: [Bay]) -> Int {
  range_list(0, earlier.size).count(part => earlier[part] is some(bay) and bay_of.get(part) != bay)
}

pub spec fn forced_moves(earlier: [Bay?], fixed: [Bay?]) -> Int {
  range_list(0, earlier.size).count(part => {
    part < fixed.size and earlier[part] is some(was) and fixed[part] is some(bay) and was != bay
  })
}

pub spec fn placed_load(bay: Int, weights: [Int], places: [Bay?]) -> Int {
  range_list(0, places.size).sum(part => {
    if places[part] is some(home) and home == bay { weights.get(part) else 0 } else { 0 }
  })
}

pub spec fn cost_of(nets: [PlainNet], bay_of: [Bay]) -> Int {
  nets.sum(net => cost_of_net(net.weight, net.pins, bay_of))
}

// A net pays its weight for every bay beyond its first.
pub spec fn cost_of_net(weight: Int, pins: [Part], bay_of: [Bay]) -> Int {
  weight * (bays_reached(pins, bay_of).size - 1)
}

// The bays that hold these parts, each listed once.
pub spec fn bays_reached(parts: [Part], bay_of: [Bay]) -> [Int] {
  claim result.all_distinct(bay => bay)
  claim every part in parts { part >= bay_of.size or result.has(Int(bay_of[part])) }
  claim every bay in result {
    any part in parts { part < bay_of.size and bay_of[part] == bay }
  }

  last = parts.last() else return []
  earlier = bays_reached(parts[..parts.size - 1], bay_of)
  bay = bay_of.get(last) else return earlier
  if earlier.has(Int(bay)) { earlier } else { earlier + [Int(bay)] }
}

// No weight is lost or counted twice: the bays' loads add up to that of all the parts.
pub proof fn loads_add_up(weights: [Int], bay_count: Int, bay_of: [Bay]) {
  require weights.size <= bay_of.size, every bay in bay_of { bay < bay_count }
  decreases weights.size
  claim range_list(0, bay_count).sum(bay => load_of(bay, weights, bay_of)) == weights.sum()

  if weights.size > 0 {
    last = weights.size - 1
    loads_add_up(weights[..last], bay_count, bay_of)
    prove every bay in 0..bay_count {
      load_of(bay, weights, bay_of)
        == load_of(bay, weights[..last], bay_of)
          + if bay == bay_of[last] { weights[last] } else { 0 }
    }

    prove every end in 0..bay_count + 1 {
      range_list(0, end).sum(bay => load_of(bay, weights, bay_of))
        == range_list(0, end).sum(bay => load_of(bay, weights[..last], bay_of))
          + if bay_of[last] < end { weights[last] } else { 0 }
    }
  }
}

pub proof fn valid_plans_need_room(weights: [Int], capacities: [Int], bay_of: [Bay]) {
  require is_valid(weights, capacities, bay_of), every weight in weights { weight >= 0 }
  claim weights.sum() <= capacities.sum()
  claim every part, weight in weights { weight <= capacities[bay_of[part]] }

  loads_add_up(weights, capacities.size, bay_of)
}

// The parts that are fixed in a bay are among those that any plan which honors them puts there.
pub proof fn placed_parts_weigh_no_more(bay: Int, weights: [Int], places: [Bay?], bay_of: [Bay]) {
  require agrees_with(places, bay_of), every weight in weights { weight >= 0 }
  decreases places.size + weights.size
  claim placed_load(bay, weights, places) <= load_of(bay, weights, bay_of)

  if places.size > weights.size {
    placed_parts_weigh_no_more(bay, weights, places[..places.size - 1], bay_of)
  } else if weights.size > 0 {
    last = weights.size - 1
    placed_parts_weigh_no_more(bay, weights[..last], places[..min(places.size, last)], bay_of)
  }
}
