// The room that's left in each bay, in a tree that finds a bay with enough in logarithmic time.
import ./hypergraph { Bay }

// The leaves are the second half of `most`. Node i has the larger of nodes 2i and 2i + 1.
pub type Rooms { most: List<Int> }

// A bay's room is negative if it's overfull.
pub fn Rooms.new(rooms: [Int]) -> Rooms {
  require rooms.size > 0

  leaf_count = 1 << (rooms.size - 1).bit_width()
  var most = List.filled(2 * leaf_count, Int.min_value())
  most[leaf_count..leaf_count + rooms.size].copy_from(rooms)
  for node in reverse 1..leaf_count { most[node] = max(most[2 * node], most[2 * node + 1]) }
  Rooms { most }
}

pub fn Rooms.of(self, bay: Bay) -> Int { @most[@most.size / 2 + bay] }

pub fn Rooms.add(edit self, bay: Bay, amount: Int) {
  var node = @most.size / 2 + bay
  @most[node] += amount
  while node > 1 {
    node /= 2
    @most[node] = max(@most[2 * node], @most[2 * node + 1])
  }
}

// Returns the lowest-numbered bay that has room for this weight.
pub fn Rooms.first_for(self, weight: Int) -> Bay? {
  if @most[1] < weight { return none }
  var node = 1
  while node < @most.size / 2 { node = 2 * node + Int(@most[2 * node] < weight) }
  Bay(node - @most.size / 2)
}

// Returns the bay with the most room, if that's enough for this weight.
pub fn Rooms.roomiest_for(self, weight: Int) -> Bay? { @first_for(max(weight, @most[1])) }
