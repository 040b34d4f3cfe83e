// Relieves overfull bays whose parts are all too heavy for the room that's left, by trading a part
// for a slightly lighter one. Few trades are usually needed, so it picks them by weight alone.
import ./hypergraph { Bay, Hypergraph, Part }
import ./layout { Layout }
import ./rooms { Rooms }

// An overfull bay gives up after this many partners with which no trade helps.
const patience = 16

// The positions of two parts in their bays' lists, and how much heavier the given one is.
type Trade { given: Int, taken: Int, relief: Int }

// It never adds to a bay beyond its capacity, but some may still be overfull afterward.
pub fn trade(graph: Hypergraph, capacities: [Int], edit layout: Layout) {
  proved require layout.has_true_loads(graph)
  claim layout.has_true_loads(graph)

  weights = graph.weights.list()
  var parts_in = List.filled(capacities.size, List<Part>())
  for part, bay in layout.assignment() { parts_in[bay].push(Part(part)) }
  parts_in.parallel_each((_, edit parts) => parts.sort_by_int(part => weights[part]))

  var rooms = Rooms(List.filled_by(capacities.size, bay => capacities[bay] - layout.loads[bay]))
  for index in 0..capacities.size {
    full = Bay(index)

    // A partner that can't help has its room hidden, so that the next roomiest is found.
    var hidden = List<(Bay, Int)>()
    while rooms.of(full) < 0 and hidden.size < patience and rooms.roomiest_for(1) is some(partner) {
      room = rooms.of(partner)
      best = best_trade(weights, parts_in[full], parts_in[partner], -rooms.of(full), room) else {
        hidden.push((partner, room))
        rooms.add(partner, -room)
        continue
      }

      given = parts_in[full].remove(best.given)
      taken = parts_in[partner].remove(best.taken)
      for (part, to) in [(given, partner), (taken, full)] {
        layout.move(graph, part, to)
        at = parts_in[to].partition_point(other => weights[other] <= weights[part])
        parts_in[to].insert(at, part)
      }

      rooms.add(full, best.relief)
      rooms.add(partner, -best.relief)
    }

    for (partner, room) in hidden { rooms.add(partner, room) }
  }
}

// Both lists are in rising order of weight. It finds the most relief that fits in the room, but
// settles for any that covers the excess.
fn best_trade(weights: [Int], givers: [Part], takers: [Part], excess: Int, room: Int) -> Trade? {
  var best: Trade? = none, taken = 0
  for given, part in givers {
    while taken < takers.size and weights[part] - weights[takers[taken]] > room { taken += 1 }
    if taken == takers.size { break }
    relief = weights[part] - weights[takers[taken]]
    if relief > (best?.relief else 0) { best = Trade { given, taken, relief } }
    if relief >= excess { break }
  }

  best
}
