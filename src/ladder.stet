// A set of weights in rising order. It's kept in blocks, so that a change shifts few of them, and
// it's searched from a place, so that a walk through it costs little more than one through a list.

const block_size = 512

// No block is empty.
pub type Ladder { pub readonly size: Int = 0, blocks: List<List<Int>> = [] }

// It only holds until the ladder changes.
pub type Place { block: Int = 0, index: Int = 0 }

pub fn Ladder.new() -> Ladder { Ladder {} }

// This is the lowest.
pub fn Place.new() -> Place { Place {} }

// The weight mustn't be in it yet.
pub fn Ladder.add(edit self, weight: Int) {
  @size += 1
  if @blocks.is_empty() {
    @blocks.push([weight])
    return
  }

  at = @block_for(weight)
  @blocks[at].insert(@blocks[at].partition_point(other => other < weight), weight)
  if @blocks[at].size == 2 * block_size {
    upper = @blocks[at].split_off(block_size)
    @blocks.insert(at + 1, upper)
  }
}

// The weight has to be in it.
pub fn Ladder.remove(edit self, weight: Int) {
  @size -= 1
  at = @block_for(weight)
  @blocks[at].remove(@blocks[at].partition_point(other => other < weight))
  if @blocks[at].is_empty() { @blocks.remove(at) }
}

fn Ladder.block_for(self, weight: Int) -> Int {
  @blocks[1..].partition_point(block => block[0] <= weight)
}

// Moves the place up past the weights that are too light, and returns the one that it stops at.
pub inline fn Ladder.climb(self, edit place: Place, is_too_light: fn(Int) -> Bool) -> Int? {
  passed = count_leading(@blocks[place.block..], block => is_too_light(block[block.size - 1]))
  if passed > 0 { place = Place { block: place.block + passed } }
  block = try @blocks.get(place.block)
  place.index += count_leading(block[place.index..], is_too_light)
  block[place.index]
}

// Returns the weight just below a place, which mustn't be the lowest.
pub inline fn Ladder.below(self, place: Place) -> Int {
  if place.index > 0 { return @blocks[place.block][place.index - 1] }
  block = @blocks[place.block - 1]
  block[block.size - 1]
}

// Gives the same as `partition_point`, in a time that depends only on the answer.
inline fn count_leading<T>(items: [T], test: fn(T) -> Bool) -> Int {
  var end = 1
  while end <= items.size and test(items[end - 1]) { end *= 2 }
  end / 2 + items[end / 2..min(end - 1, items.size)].partition_point(test)
}
