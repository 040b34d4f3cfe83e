// Moves parts out of overfull bays, at the least cost in wiring that it can find.
import parallel
import ./hypergraph { Bay, Hypergraph, Part }
import ./layout { Gains, Layout }
import ./rooms { Rooms }

const parts_per_piece = 4096

type Candidate { part: Part, loss_per_weight: F64 }

// In a revision, taking a part out of its earlier bay counts as this much more wiring.
pub data Toll { earlier: [Bay?], price: F64 }

// It never adds to a bay beyond its capacity. It ends when no part of an overfull bay fits in any
// other bay, so some may still be overfull.
pub fn rebalance(graph: Hypergraph, capacities: [Int], edit layout: Layout, toll: Toll? = none) {
  proved require layout.has_true_loads(graph)
  claim layout.has_true_loads(graph)

  while not layout.fits(capacities) and move_out(graph, capacities, edit layout, toll) {}
}

// Tries each part of the overfull bays once. Returns whether any moved.
fn move_out(graph: Hypergraph, capacities: [Int], edit layout: Layout, toll: Toll?) -> Bool {
  proved require layout.has_true_loads(graph)
  claim layout.has_true_loads(graph)

  var rooms = layout.rooms(capacities)
  var gains = Gains(capacities.size), has_moved = false
  for Candidate { part, .. } in rank_candidates(graph, capacities, layout, rooms, toll) {
    (from, weight) = (layout.bay_of(part), graph.weights.of(part))
    if rooms.of(from) >= 0 { continue }

    // Earlier moves may have changed its gains, or filled the bay that it was ranked by.
    gains.estimate(graph, layout, part)
    to = destination(weight, gains, rooms) else continue
    layout.move(graph, part, to)
    rooms.add(from, weight)
    rooms.add(to, -weight)
    has_moved = true
  }

  has_moved
}

// Returns the parts that could relieve an overfull bay, with those that lose least first.
fn rank_candidates(
  graph: Hypergraph,
  capacities: [Int],
  layout: Layout,
  rooms: Rooms,
  toll: Toll?,
) -> List<Candidate> {
  buffers = parallel.filled_by(graph.part_count().ceil_div(parts_per_piece), piece => {
    var gains = Gains(capacities.size), candidates = List<Candidate>()
    for part in piece * parts_per_piece..min((piece + 1) * parts_per_piece, graph.part_count()) {
      weight = graph.weights.of(part)
      if rooms.of(layout.bay_of(part)) >= 0 or weight == 0 { continue }
      gains.estimate(graph, layout, part)
      to = destination(weight, gains, rooms) else continue
      (from, loss) = (layout.bay_of(part), F64(-gains.of_moving_to(to)))
      loss_per_weight = if toll is some(Toll { earlier, price }) {
        // Weight beyond the bay's excess saves no moves.
        (loss + price * F64(Int(earlier[part] == from))) / F64(min(weight, -rooms.of(from)))
      } else {
        loss / F64(weight)
      }

      candidates.push(Candidate { part: Part(part), loss_per_weight })
    }

    candidates
  })

  var candidates = buffers.flatten()
  parallel.sort_with(edit candidates, (a, b) => a.loss_per_weight < b.loss_per_weight)
  candidates
}

fn destination(weight: Int, gains: Gains, rooms: Rooms) -> Bay? {
  gains.best_neighbor(bay => rooms.of(bay) >= weight) else rooms.roomiest_for(weight)
}
