// A layout that's being revised. It keeps count of the room in each bay, and of the parts that are
// away from their earlier bays.
import ./hypergraph { Bay, Hypergraph, Part }
import ./layout { Layout }
import ./rooms { Rooms }
import ./terms { count_moves }

pub type Draft { pub readonly layout: Layout, pub readonly rooms: Rooms, pub readonly moved: Int }

pub fn Draft.new(take layout: Layout, capacities: [Int], earlier: [Bay?]) -> Draft {
  claim result.layout == old layout

  rooms = layout.rooms(capacities)
  Draft { moved: count_moves(earlier, layout.assignment()), layout, rooms }
}

pub fn Draft.move(edit self, graph: Hypergraph, earlier: [Bay?], part: Part, to: Bay) {
  proved require @layout.has_true_loads(graph)
  claim @layout.has_true_loads(graph)

  from = @layout.bay_of(part)
  @layout.move(graph, part, to)
  @rooms.add(from, graph.weights.of(part))
  @rooms.add(to, -graph.weights.of(part))
  @moved += Int(earlier[part] == from) - Int(earlier[part] == to)
}

// Lower is better.
pub fn Draft.rank(self) -> (Int, Int) { (@layout.cost, @moved) }
