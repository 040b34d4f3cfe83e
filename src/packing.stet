// Fits parts into bays with no thought for their wiring.
import ./hypergraph { Bay, Part }
import ./rooms { Rooms }

// Puts each part, from the heaviest down, in the first bay that has room for it. Returns none if
// one is left over, though some other packing might fit.
pub fn pack(weights: [Int], capacities: [Int]) -> List<Bay>? {
  var parts = List.filled_by(weights.size, part => Part(part))
  parts.sort_by_int(part => -weights[part])

  var rooms = Rooms(capacities), bay_of = List.filled(weights.size, Bay(0))
  for part in parts {
    bay = try rooms.first_for(weights[part])
    bay_of[part] = bay
    rooms.add(bay, -weights[part])
  }

  bay_of
}
