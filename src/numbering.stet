// Numbers a plan's bays in the order of their first parts, so that plans can be compared.
import ./hypergraph { Bay }

// Bays that hold no part are left with the last numbers.
pub fn in_order(bay_of: [Bay], bay_count: Size) -> List<Bay> {
  var number_of = List.filled_by<Bay?>(bay_count, _ => none), used = 0
  var numbered = List<Bay>()
  numbered.reserve(bay_of.size)
  for bay in bay_of {
    number = number_of[bay] else Bay(used)
    if number == used {
      number_of[bay] = number
      used += 1
    }

    numbered.push(number)
  }

  numbered
}
