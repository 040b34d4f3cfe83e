// Fits parts into bays with no thought for their wiring.
import ./hypergraph { Bay, Part }
import ./rooms { Rooms }

// Puts each part, from the heaviest down, in the first bay that has room for it. Returns none if
// one is left over, though some other packing might fit.
pub fn pack(weights: [Int], capacities: [Int]) -> List<Bay>? {
  var parts = List.filled_by(weights.size, part => Part(part))
  parts.sort_by_int(part => -weights[part])

  var bay_of = List.filled(weights.size, Bay(0))
  for index, bay in try first_fit(parts.map(part => weights[part]), capacities) {
    bay_of[parts[index]] = bay
  }

  bay_of
}

// Does the same for weights that are in order already.
pub fn first_fit(weights: [Int], capacities: [Int]) -> List<Bay>? {
  var rooms = Rooms(capacities), bays = List<Bay>()
  for weight in weights {
    bay = try rooms.first_for(weight)
    bays.push(bay)
    rooms.add(bay, -weight)
  }

  bays
}
