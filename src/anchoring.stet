// Takes fixed parts out of the search. All those in a bay become one anchor, which keeps their
// wiring, and their weight comes off that bay's capacity.
import ./contraction
import ./hypergraph { Bay, Hypergraph, Part }
import ./layout { Gains, Layout }
import ./terms { Terms, count_forced }

// `part_for` has what each of the original parts has become. The free ones keep their order.
pub data Anchored { graph: Hypergraph, rooms: List<Int>, part_for: List<Part> }

// A bay that its fixed parts overfill is left with no room.
pub fn Anchored.new(graph: Hypergraph, capacities: [Int], fixed: [Bay?]) -> Anchored {
  require fixed.size == graph.part_count()

  anchors = Set.of(fixed.filter_map(bay => bay)).keys().sorted()
  var rooms = capacities.list(), weights = List.filled(anchors.size, 0), part_for = List<Part>()
  for part, place in fixed {
    if place is some(bay) {
      part_for.push(Part(anchors.partition_point(other => other < bay)))
      rooms[bay] = max(rooms[bay] - graph.weights.of(part), 0)
    } else {
      part_for.push(Part(weights.size))
      weights.push(graph.weights.of(part))
    }
  }

  var rest = contraction.contract(graph, part_for, weights)
  rest.anchors = anchors
  Anchored { graph: rest, rooms, part_for }
}

// Returns the earlier plan for the rest, and the moves that the fixed parts have left for it.
pub fn Anchored.terms_left(self, terms: Terms) -> Terms {
  given = terms.earlier else return Terms {}
  var earlier = List<Bay?>()
  for bay in @graph.anchors { earlier.push(bay) }
  for part, place in given {
    if terms.fixed[part] is none { earlier.push(place) }
  }

  Terms {
    earlier,
    max_moves: terms.max_moves.map(limit => limit - count_forced(given, terms.fixed)),
  }
}

// Returns the bays of the original parts.
pub fn Anchored.expand(self, bay_of: [Bay]) -> List<Bay> { @part_for.map(part => bay_of[part]) }

// Grows all the bays from their anchors at once. Each round places the quarter of the waiting parts
// that are most surely drawn to one. The result may overfill some bays.
pub fn grown(graph: Hypergraph, bay_count: Size) -> List<Bay> {
  require graph.anchors.size > 0

  // The parts wait in one more bay.
  first = graph.anchors.size
  var waiting = List.filled_by(graph.part_count() - first, index => Part(first + index))
  var layout = Layout(graph, bay_count + 1, graph.anchors + waiting.map(_ => Bay(bay_count)))
  var gains = Gains(bay_count + 1)
  while not waiting.is_empty() {
    var pulls = waiting.map(part => {
      gains.estimate(graph, layout, part)
      bay = gains.best_neighbor(_ => true) else graph.anchors[part % first]
      pull = gains.of_moving_to(bay) - gains.of_leaving
      Pull { part, bay, sureness: F64(pull) / F64(1 - gains.of_leaving) }
    })

    pulls.sort_by(pull => -pull.sureness)
    waiting = pulls.split_off(pulls.size.ceil_div(4)).map(pull => pull.part)
    for pull in pulls { layout.move(graph, pull.part, pull.bay) }
  }

  layout.assignment()
}

type Pull { part: Part, bay: Bay, sureness: F64 }
