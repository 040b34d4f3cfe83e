// Finds bays for parts that have no room, as if the others would make way. Rebalancing can't, since
// it only moves a part to where there's room already. There are two ways, for two different jobs.
// - `seat` is for a whole layout that moves and trades couldn't fit. It may move any heavy part,
//   goes by the wiring and the moves, and fails if the heavy parts don't fit among themselves.
// - `with_bulky_parts` gives a revision's new parts their first bays. The old parts are anchors by
//   then, so it can't move them or tell which are heavy. It goes by room alone, and never fails.
import ./anchoring { Anchored }
import ./capacity { spare_room }
import ./hypergraph { Bay, Hypergraph, Part }
import ./layout { Gains, Layout }
import ./packing
import ./rebalancing { Toll }
import ./rooms { Rooms }

// A part that has to move looks at this many bays, besides those that it's wired to.
const breadth = 256

// A part stands out if fewer than this many like it make up a bay's share of the lighter parts.
const parts_per_share = 100

// Returns the parts that rebalancing may find no room for, from the heaviest down. Some bay always
// has room for an even share of what's spare.
pub fn heavy_parts(graph: Hypergraph, capacities: [Int]) -> List<Part> {
  spare = max(spare_room(graph, capacities), 0)
  var parts = List.filled_by(graph.part_count(), part => Part(part))
  parts.retain(part => graph.weights.of(part) > spare / capacities.size)
  parts.sort_by_int(part => -graph.weights.of(part))

  // With next to nothing spare, that's most of the parts. If a few stand out, it's just those.
  var rest = graph.total_weight()
  for index, part in parts {
    weight = graph.weights.of(part)
    if weight <= rest / capacities.size / parts_per_share {
      if index > 0 { parts.truncate(index) }
      break
    }

    rest -= weight
  }

  parts
}

// Returns the lists of heavy parts for a revision to seat, in the order to try them. Seating only
// those of over half the greatest weight usually takes fewer moves, but may leave the rest no room.
pub fn groups_to_seat(graph: Hypergraph, capacities: [Int]) -> List<List<Part>> {
  heavy = heavy_parts(graph, capacities)
  if heavy.is_empty() { return [] }
  heaviest = heavy.filter(part => 2 * graph.weights.of(part) > graph.heaviest_weight())
  if heaviest.size < heavy.size { [heaviest, heavy] } else { [heavy] }
}

// Moves heavy parts until those in each bay are within its capacity, and returns whether it could.
// `heavy` lists them from the heaviest down. The others stay, so bays may be overfull afterward.
pub fn seat(
  graph: Hypergraph,
  capacities: [Int],
  heavy: [Part],
  edit layout: Layout,
  toll: Toll? = none,
) -> Bool {
  proved require layout.has_true_loads(graph)
  claim layout.has_true_loads(graph)

  var seats = Seats(graph, capacities, heavy, layout), gains = Gains(capacities.size)
  for alike in heavy.chunks_by(part => graph.weights.of(part)) {
    weight = graph.weights.of(alike[0])

    // Those that would lose most by leaving get the first chance to stay.
    var leavers = List<Part>()
    ranked = alike.map(part => (loss_of_leaving(graph, layout, part, toll, edit gains), part))
    for (_, part) in ranked.sorted_by(((loss, _)) => -loss) {
      bay = layout.bay_of(part)
      if seats.free.of(bay) >= weight { seats.free.add(bay, -weight) } else { leavers.push(part) }
    }

    for part in leavers {
      gains.estimate(graph, layout, part)
      from = layout.bay_of(part)
      to = seats.best_for(weight, from, gains, toll?.price else 0.0)
        else return repack(graph, capacities, heavy, edit layout)
      layout.move(graph, part, to)
      seats.free.add(to, -weight)
      seats.beside_heavy[from] += weight
      seats.beside_heavy[to] -= weight
    }
  }

  true
}

fn loss_of_leaving(
  graph: Hypergraph,
  layout: Layout,
  part: Part,
  toll: Toll?,
  edit gains: Gains,
) -> F64 {
  gains.estimate(graph, layout, part)
  gain = gains.best_neighbor(_ => true).map(bay => gains.of_moving_to(bay)) else gains.of_leaving
  if toll is some(Toll { earlier, price }) and earlier[part] == layout.bay_of(part) {
    price - F64(gain)
  } else {
    F64(-gain)
  }
}

// Packing may fit the heavy parts where keeping most of them in their bays doesn't.
fn repack(graph: Hypergraph, capacities: [Int], heavy: [Part], edit layout: Layout) -> Bool {
  proved require layout.has_true_loads(graph)
  claim layout.has_true_loads(graph)

  bays = packing.first_fit(heavy.map(part => graph.weights.of(part)), capacities) else return false
  for index, part in heavy { layout.move(graph, part, bays[index]) }
  true
}

type Seats {
  // Each bay's capacity, less the parts that have been seated in it.
  free: Rooms,
  // Its capacity less all of its heavy parts, even those whose turn hasn't come.
  beside_heavy: List<Int>,
  light_loads: List<Int>,
  light_counts: List<Int>,
}

fn Seats.new(graph: Hypergraph, capacities: [Int], heavy: [Part], layout: Layout) -> Seats {
  var beside_heavy = capacities.list(), light_loads = copy layout.loads
  var light_counts = List.filled(capacities.size, 0)
  for part in 0..graph.part_count() {
    light_counts[layout.bay_of(part)] += Int(graph.weights.of(part) > 0)
  }

  for part in heavy {
    bay = layout.bay_of(part)
    beside_heavy[bay] -= graph.weights.of(part)
    light_loads[bay] -= graph.weights.of(part)
    light_counts[bay] -= 1
  }

  Seats { free: Rooms(capacities), beside_heavy, light_loads, light_counts }
}

// It unseats as little of other heavy parts as it can. Then it goes by the wiring, with this price
// for each light part that has to make way.
fn Seats.best_for(self, weight: Int, from: Bay, gains: Gains, price: F64) -> Bay? {
  count = @beside_heavy.size
  var bays = List.filled_by(min(count, breadth), step => Bay((from + step) % count))
  bays.extend(gains.neighbors)
  bays.push(try @free.roomiest_for(weight))
  bays.retain(bay => @free.of(bay) >= weight)
  bays.min_by(bay => {
    (unseated, moves) = (max(weight - @beside_heavy[bay], 0), @moves_to_make_way(bay, weight))
    (unseated, price * moves - F64(gains.of_moving_to(bay)), moves)
  })
}

// About how many more of a bay's light parts would have to leave, if it took this weight.
fn Seats.moves_to_make_way(self, bay: Bay, weight: Int) -> F64 {
  displaced = weight - (@beside_heavy[bay] - @light_loads[bay]).clamp(0, weight)
  F64(displaced) * F64(@light_counts[bay]) / F64(max(@light_loads[bay], 1))
}

// Old parts have to make way for a new one that no bay has room for. So such parts are dealt out,
// from the heaviest down, to the roomiest bays that could hold them.
pub fn with_bulky_parts(rest: Anchored, capacities: [Int], take bay_of: List<Bay>) -> List<Bay> {
  (weights, most) = (rest.graph.weights.list(), rest.rooms.max() else 0)
  var waiting = capacities.sorted_indexes((a, b) => a < b), open = Heap<(Int, Int)>()
  for part in weights.sorted_indexes((a, b) => a > b) {
    if weights[part] <= most { break }
    while waiting.last() is some(bay) and capacities[bay] >= weights[part] {
      open.push((rest.rooms[bay], Int(bay)), (a, b) => a > b)
      waiting.pop()
    }

    (room, roomiest) = open.pop((a, b) => a > b) else continue
    bay_of[part] = Bay(roomiest)
    open.push((room - weights[part], roomiest), (a, b) => a > b)
  }

  bay_of
}
