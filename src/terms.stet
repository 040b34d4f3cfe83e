// What a plan has to honor, besides the capacities.
import ./hypergraph { Bay }
import ./weights { Weights }
import ./wiring { agrees_with, forced_moves, is_valid, moves_from, placed_load }

// `fixed` has an item for each part, or else is empty. `earlier` is the plan to revise.
pub data Terms { fixed: List<Bay?> = [], earlier: List<Bay?>? = none, max_moves: Int? = none }

pub fn Terms.are_met_by(self, bay_of: [Bay]) -> Bool {
  claim result == @allow(bay_of)

  if @earlier is some(earlier)
      and @max_moves is some(limit)
      and count_moves(earlier, bay_of) > limit {
    return false
  }

  every part, place in @fixed { place is not some(bay) or bay_of.get(part) == bay }
}

pub spec fn Terms.allow(self, bay_of: [Bay]) -> Bool {
  agrees_with(@fixed, bay_of)
    and (@earlier is not some(earlier)
      or @max_moves is not some(limit)
      or moves_from(earlier, bay_of) <= limit)
}

// Whether the fixed parts or the earlier plan have this bay.
pub spec fn Terms.name(self, bay: Int) -> Bool {
  has_bay(@fixed, bay) or (@earlier is some(earlier) and has_bay(earlier, bay))
}

pub spec fn has_bay(places: [Bay?], bay: Int) -> Bool {
  any place in places { place is some(given) and given == bay }
}

// The earlier plan is `before`, which places every part, fits, and agrees with the fixed parts.
pub spec fn Terms.has_sound_plan(self, before: [Bay], weights: [Int], capacities: [Int]) -> Bool {
  @earlier is some(earlier)
    and earlier.size == before.size
    and (every part, bay in before { earlier[part] == bay })
    and is_valid(weights, capacities, before)
    and agrees_with(@fixed, before)
    and (@max_moves else 0) >= 0
}

pub fn count_moves(earlier: [Bay?], bay_of: [Bay]) -> Int {
  claim result == moves_from(earlier, bay_of)

  var count = 0
  for part, place in earlier { count += Int(place is some(bay) and bay_of.get(part) != bay) }
  count
}

pub fn count_forced(earlier: [Bay?], fixed: [Bay?]) -> Int {
  claim result == forced_moves(earlier, fixed)

  var count = 0
  for part, place in earlier {
    count += Int(
      part < fixed.size and place is some(was) and fixed[part] is some(bay) and was != bay
    )
  }

  count
}

// Returns what each bay holds of the parts that have a place.
pub fn count_loads(weights: Weights, places: [Bay?], bay_count: Size) -> List<Int> {
  claim result.size == bay_count
  claim every bay in 0..bay_count { result[bay] == placed_load(bay, weights.listed(), places) }

  var loads = List.filled(bay_count, 0)
  for part, place in places {
    if place is some(bay) { loads[bay] += weights.of(part) }
  }

  loads
}
