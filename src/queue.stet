// The parts that haven't moved yet in a pass, by side and by gain.
//
// Each side has a heap, in which each part has an entry with at least its real gain. One whose gain
// has fallen is only put right when it comes to the top. The order in which it gives up equal
// gains decides between equally good moves.
//
// But a small hypergraph's best gain is quicker to find by looking at them all, and there's seldom
// a tie. So there the work on a heap is only written down, and is done when it has a tie to break.
import ./hypergraph { Part }
import ./ranking { Entry, Ranking }
import ./rows { use_vectors }

const most_scanned_parts = 512

// This stands for the gain of a part that has moved.
pub const locked_gain = Int.min_value()

pub type Queues {
  sides: List<u8> = [],
  heaps: [Ranking?; 2] = [none, none],
  is_lazy: Bool = false,
  // All the parts' gains at the start and after each move, and the parts whose gains rose.
  history: List<Int> = [],
  risen: List<Part> = [],
  chores: [List<Chore>; 2] = [[], []],
}

// `when` is where the gains of that time begin in the history.
type Chore { when: Size, work: Work }
type Work = push(first: Size, end: Size) | find_best

pub fn Queues.new() -> Queues { Queues {} }

pub fn Queues.start(edit self, sides: [u8], gains: [Int], most_scanned: Int = most_scanned_parts) {
  @sides = sides
  @is_lazy = sides.size <= most_scanned
  @history.clear()
  @risen.clear()
  if @is_lazy { @history.extend(gains) }
  for side in 0..2 {
    @chores[side].clear()
    @heaps[side] = if @is_lazy { none } else { heap_of(sides, side, gains) }
  }
}

fn heap_of(sides: [u8], side: Int, gains: [Int]) -> Ranking {
  var entries = List.filled(sides.size + 1, Entry { gain: 0, part: 0 }), count = 0
  for part, its_side in sides {
    entries[count] = Entry { gain: gains[part], part: Part(part) }
    count += Int(its_side == side)
  }

  entries.truncate(count)
  Ranking(entries)
}

// Takes the gains after a part has left this side, and those of its parts whose gains rose.
pub fn Queues.note_move(edit self, side: Int, risen: [Part], gains: [Int]) {
  if @is_lazy {
    first = @risen.size
    @risen.extend(risen)
    @chores[side].push(Chore { when: @history.size, work: :push(first, @risen.size) })
    @history.extend(gains)
  } else if edit @heaps[side] is some(heap) {
    push_all(edit heap, risen, gains)
  }
}

// Returns none if all of the side's parts have moved.
pub fn Queues.best_gain(edit self, side: Int, gains: [Int]) -> Int? {
  if not @is_lazy {
    edit heap = try @heaps[side]
    return gains[try find_best(edit heap, gains)]
  }

  @chores[side].push(Chore { when: @history.size - gains.size, work: :find_best })
  best = highest(@sides, u8(side), gains)
  if best == locked_gain { none } else { best }
}

// Returns the part that should move, given the gain that `best_gain` has just returned.
pub fn Queues.best_part(edit self, side: Int, gain: Int, gains: [Int]) -> Part {
  if @is_lazy {
    if only_part_with(@sides, u8(side), gains, gain) is some(part) { return part }
    @do_chores(side)
  }

  @heaps[side]?.first()?.part else panic("a side with a best gain has a part")
}

fn Queues.do_chores(edit self, side: Int) {
  var heap = @heaps[side].take() else heap_of(@sides, side, @history)
  for Chore { when, work } in @chores[side] {
    gains = @history[when..when + @sides.size]
    match work {
      :push(first, end) => push_all(edit heap, @risen[first..end], gains)
      :find_best => _ = find_best(edit heap, gains)
    }
  }

  @chores[side].clear()
  @heaps[side] = heap
}

fn push_all(edit heap: Ranking, parts: [Part], gains: [Int]) {
  for part in parts { heap.push(Entry { gain: gains[part], part }) }
}

fn find_best(edit heap: Ranking, gains: [Int]) -> Part? {
  loop {
    Entry { gain, part } = try heap.first()
    if gain == gains[part] { return part }
    if gains[part] == locked_gain {
      heap.pop()
    } else {
      heap.replace_first(Entry { gain: gains[part], part })
    }
  }
}

simd fn highest(sides: [u8], side: u8, gains: [Int]) -> Int {
  require sides.size == gains.size

  use_vectors()
  var best = locked_gain
  for part, gain in gains {
    best = max(best, if sides[part] == side { gain } else { locked_gain })
  }

  best
}

simd fn only_part_with(sides: [u8], side: u8, gains: [Int], wanted: Int) -> Part? {
  require sides.size == gains.size

  use_vectors()
  var count = 0, last = 0
  for part, gain in gains {
    is_match = (sides[part] == side) & (gain == wanted)
    count += Int(is_match)
    last = max(last, if is_match { part } else { 0 })
  }

  if count == 1 { Part(last) } else { none }
}
