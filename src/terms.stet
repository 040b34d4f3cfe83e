// What a plan has to honor, besides the capacities.
import ./hypergraph { Bay }
import ./weights { Weights }
import ./wiring { agrees_with, placed_load }

// `fixed` has an item for each part, or else is empty.
pub data Terms { fixed: List<Bay?> = [] }

pub fn Terms.are_met_by(self, bay_of: [Bay]) -> Bool {
  claim result == @allow(bay_of)

  every part, place in @fixed { place is not some(bay) or bay_of.get(part) == bay }
}

pub spec fn Terms.allow(self, bay_of: [Bay]) -> Bool { agrees_with(@fixed, bay_of) }

// Returns what each bay holds of the parts that have a place.
pub fn count_loads(weights: Weights, places: [Bay?], bay_count: Size) -> List<Int> {
  claim result.size == bay_count
  claim every bay in 0..bay_count { result[bay] == placed_load(bay, weights.listed(), places) }

  var loads = List.filled(bay_count, 0)
  for part, place in places {
    if place is some(bay) { loads[bay] += weights.of(part) }
  }

  loads
}
