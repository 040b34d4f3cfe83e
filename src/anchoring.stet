// Takes fixed parts out of the search. All those in a bay become one anchor, which keeps their
// wiring, and their weight comes off that bay's capacity.
import ./contraction
import ./hypergraph { Bay, Hypergraph, Part }

// `part_for` has what each of the original parts has become. The free ones keep their order.
pub data Anchored { graph: Hypergraph, rooms: List<Int>, part_for: List<Part> }

// A bay that its fixed parts overfill is left with no room.
pub fn Anchored.new(graph: Hypergraph, capacities: [Int], fixed: [Bay?]) -> Anchored {
  require fixed.size == graph.part_count()

  anchors = Set.of(fixed.filter_map(bay => bay)).keys().sorted()
  var rooms = capacities.list(), weights = List.filled(anchors.size, 0), part_for = List<Part>()
  for part, place in fixed {
    if place is some(bay) {
      part_for.push(Part(anchors.partition_point(other => other < bay)))
      rooms[bay] = max(rooms[bay] - graph.weights.of(part), 0)
    } else {
      part_for.push(Part(weights.size))
      weights.push(graph.weights.of(part))
    }
  }

  var rest = contraction.contract(graph, part_for, weights)
  rest.anchors = anchors
  Anchored { graph: rest, rooms, part_for }
}

// Returns the bays of the original parts.
pub fn Anchored.expand(self, bay_of: [Bay]) -> List<Bay> { @part_for.map(part => bay_of[part]) }
