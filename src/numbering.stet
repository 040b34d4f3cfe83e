// Numbers a plan's bays in the order of their first parts, so that plans can be compared.
import ./hypergraph { Bay, Part }
import ./wiring { PlainNet, bays_reached, cost_of }

// Bays that hold no part are left with the last numbers.
pub fn in_order(bay_of: [Bay], bay_count: Size) -> List<Bay> {
  claim is_in_order(result) and group_alike(result, bay_of)

  var number_of = List.filled_by<Bay?>(bay_count, _ => none), used = 0
  var numbered = List<Bay>()
  numbered.reserve(bay_of.size)
  for done, bay in bay_of {
    invariant numbered.size == done and used >= 0 and number_of.size == bay_count
    invariant every part in 0..done { number_of.get(bay_of[part]) == some(numbered[part]) }
    invariant every given in number_of { given is not some(number) or number < used }
    invariant used == 0 or numbered.has(Bay(used - 1))
    invariant every a in 0..bay_count {
      every b in 0..bay_count {
        a == b or number_of[a] is none or number_of[a] != number_of[b]
      }
    }

    number = number_of[bay] else Bay(used)
    if number == used {
      number_of[bay] = number
      used += 1
    }

    numbered.push(number)
  }

  numbered
}

// No bay but the first is used until the one before it has been.
pub spec fn is_in_order(bay_of: [Bay]) -> Bool {
  every part, bay in bay_of {
    bay == 0 or any before in 0..part { bay_of[before] == bay - 1 }
  }
}

// The same parts share a bay in both plans.
pub spec fn group_alike(one: [Bay], other: [Bay]) -> Bool {
  one.size == other.size and every a in 0..one.size {
    every b in 0..one.size { (one[a] == one[b]) == (other[a] == other[b]) }
  }
}

pub proof fn numbers_cost_nothing(nets: [PlainNet], one: [Bay], other: [Bay]) {
  require group_alike(one, other)
  claim cost_of(nets, one) == cost_of(nets, other)

  prove every net in nets {
    bays_reached(net.pins, one).size == bays_reached(net.pins, other).size
  } by {
    as_many_bays_are_reached(net.pins, one, other)
  }
}

proof fn as_many_bays_are_reached(parts: [Part], one: [Bay], other: [Bay]) {
  require group_alike(one, other)
  decreases parts.size
  claim bays_reached(parts, one).size == bays_reached(parts, other).size

  if parts.size > 0 {
    as_many_bays_are_reached(parts[..parts.size - 1], one, other)
  }
}
