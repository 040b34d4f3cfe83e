// Numbers a plan's bays in the order of their first parts, so that plans can be compared.
import ./hypergraph { Bay, Hypergraph, Part }
import ./plan { Plan }
import ./terms { Terms, has_bay }
import ./wiring { PlainNet, bays_reached, cost_of, moves_from }

// Puts the bays in order, as far as they're free to trade numbers.
pub fn renumbered(graph: Hypergraph, capacities: [Int], terms: Terms, found: Plan) -> Plan {
  require capacities.size <= hypergraph.max_bays
  proved require every capacity in capacities { capacity >= 0 }
  proved require plan.is_true_account(found, graph.wiring(), capacities), terms.allow(found.bay_of)
  claim plan.is_true_account(result, graph.wiring(), capacities) and terms.allow(result.bay_of)
  claim group_alike(result.bay_of, found.bay_of) and result.cost == found.cost
  claim ask_the_same(result.bay_of, found.bay_of, capacities, terms)

  // A bay that's named neither loses its number nor, if it's empty, gives it up.
  claim every part, bay in found.bay_of {
    result.bay_of[part] == bay or not (terms.name(bay) or terms.name(result.bay_of[part]))
  }

  // No other is used before a lower one that it could trade with.
  claim every part, bay in result.bay_of {
    terms.name(bay) or every lower in 0..Int(bay) {
      terms.name(lower)
        or capacities[lower] != capacities[bay]
        or any before in 0..part { result.bay_of[before] == lower }
    }
  }

  bay_of = in_order(found.bay_of, kinds_of_bays(capacities, terms))
  proof numbers_cost_nothing(graph.wiring().nets, bay_of, found.bay_of)
  plan.audit(graph, capacities, bay_of) else panic("the renumbered assignment is invalid")
}

// A bay's kind is its capacity. One that the terms name is a kind of its own, which is negative.
fn kinds_of_bays(capacities: [Int], terms: Terms) -> List<Int> {
  claim result.size == capacities.size
  claim every bay, kind in result {
    kind == if terms.name(bay) { -1 - bay } else { capacities[bay] }
  }

  var kinds = capacities.list()
  set_apart(terms.fixed, edit kinds)
  if terms.earlier is some(earlier) { set_apart(earlier, edit kinds) }
  kinds
}

fn set_apart(places: [Bay?], edit kinds: [Int]) {
  claim every bay, kind in kinds {
    kind == if has_bay(places, bay) { -1 - bay } else { (old kinds)[bay] }
  }

  for place in places {
    if place is some(bay) { kinds[bay] = -1 - Int(bay) }
  }
}

// A bay only trades numbers with others of its kind. Among those, the ones that hold no part are
// left with the last numbers.
fn in_order(bay_of: [Bay], kinds: [Int]) -> List<Bay> {
  require kinds.size <= hypergraph.max_bays
  claim group_alike(result, bay_of) and keep_kinds(result, bay_of, kinds)
  claim is_in_order_by_kind(result, kinds)

  (next_alike, firsts) = chained(kinds)
  var lowest_free = firsts, number_of = List.filled_by<Bay?>(kinds.size, _ => none)
  var numbered = List<Bay>()
  numbered.reserve(bay_of.size)
  for done, bay in bay_of {
    invariant numbered.size == done and number_of.size == kinds.size
    invariant every part in 0..done { number_of.get(bay_of[part]) == some(numbered[part]) }
    invariant every other, kind in kinds {
      lowest_free.get(kind) is some(free)
        and is_end_or_of_kind(free, kind, kinds)
        and (other < free) == numbered.has(Bay(other))
    }

    invariant every other, given in number_of {
      given is not some(number) or (kinds.get(number) == kinds[other] and numbered.has(number))
    }

    invariant every a in 0..kinds.size {
      every b in 0..kinds.size {
        a == b or number_of[a] is none or number_of[a] != number_of[b]
      }
    }

    if number_of[bay] is some(number) {
      numbered.push(number)
    } else {
      free = lowest_free.get(kinds[bay]) else panic("every kind has a first bay")
      lowest_free[kinds[bay]] = next_alike[free]
      number_of[bay] = Bay(free)
      numbered.push(Bay(free))
    }
  }

  numbered
}

// Returns the next bay of each one's kind, or else the number of bays, and each kind's first bay.
fn chained(kinds: [Int]) -> (List<Int>, Map<Int, Int>) {
  claim result.0.size == kinds.size
  claim every bay, kind in kinds {
    is_first_from(bay + 1, result.0[bay], kind, kinds)
      and result.1.get(kind) is some(first)
      and is_first_from(0, first, kind, kinds)
  }

  var next_alike = List.filled(kinds.size, 0), firsts = Map<Int, Int>()
  for bay, kind in reverse kinds {
    invariant every later in bay..kinds.size {
      is_first_from(later + 1, next_alike[later], kinds[later], kinds)
    }

    invariant every other in kinds {
      is_first_from(bay, firsts.get(other) else kinds.size, other, kinds)
    }

    next_alike[bay] = firsts.get(kind) else kinds.size
    firsts[kind] = bay
  }

  (next_alike, firsts)
}

spec fn is_first_from(start: Int, found: Int, kind: Int, kinds: [Int]) -> Bool {
  start <= found
    and is_end_or_of_kind(found, kind, kinds)
    and every between in start..found { kinds.get(between) != kind }
}

spec fn is_end_or_of_kind(bay: Int, kind: Int, kinds: [Int]) -> Bool {
  bay == kinds.size or kinds.get(bay) == kind
}

// No bay is used until all of the lower ones of its kind have been.
spec fn is_in_order_by_kind(bay_of: [Bay], kinds: [Int]) -> Bool {
  every part, bay in bay_of {
    every lower in 0..Int(bay) {
      kinds.get(lower) != kinds.get(bay) or any before in 0..part { bay_of[before] == lower }
    }
  }
}

// Each part's bay is of the same kind in both plans.
spec fn keep_kinds(one: [Bay], other: [Bay], kinds: [Int]) -> Bool {
  every part, bay in one {
    other.get(part) is some(its_other)
      and bay < kinds.size
      and kinds.get(bay) == kinds.get(its_other)
  }
}

pub fn is_in_order(bay_of: [Bay]) -> Bool {
  // No bay but the first is used until the one before it has been.
  claim result == every part, bay in bay_of {
    bay == 0 or any before in 0..part { bay_of[before] == bay - 1 }
  }

  var used = 0
  for done, bay in bay_of {
    invariant every part in 0..done { bay_of[part] < used }
    invariant every lower in 0..used {
      any before in 0..done { bay_of[before] == lower }
    }

    if bay > used { return false }
    if bay == used { used += 1 }
  }

  true
}

// The same parts share a bay in both plans.
pub spec fn group_alike(one: [Bay], other: [Bay]) -> Bool {
  one.size == other.size and every a in 0..one.size {
    every b in 0..one.size { (one[a] == one[b]) == (other[a] == other[b]) }
  }
}

// Both plans move as many parts, and give each part a bay of the same capacity.
pub spec fn ask_the_same(one: [Bay], other: [Bay], capacities: [Int], terms: Terms) -> Bool {
  (terms.earlier is not some(earlier) or moves_from(earlier, one) == moves_from(earlier, other))
    and every part, bay in one {
      other.get(part) is some(its_other) and capacities.get(bay) == capacities.get(its_other)
    }
}

proof fn numbers_cost_nothing(nets: [PlainNet], one: [Bay], other: [Bay]) {
  require group_alike(one, other)
  claim cost_of(nets, one) == cost_of(nets, other)

  prove every net in nets {
    bays_reached(net.pins, one).size == bays_reached(net.pins, other).size
  } by {
    as_many_bays_are_reached(net.pins, one, other)
  }
}

proof fn as_many_bays_are_reached(parts: [Part], one: [Bay], other: [Bay]) {
  require group_alike(one, other)
  decreases parts.size
  claim bays_reached(parts, one).size == bays_reached(parts, other).size

  if parts.size > 0 {
    as_many_bays_are_reached(parts[..parts.size - 1], one, other)
  }
}
