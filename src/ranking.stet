// A binary heap of parts, with the highest gain first.
//
// The order in which it gives up equal gains decides between equally good moves, and so which plan
// a seed gives. That's why this isn't the prelude's Heap, which promises no such order. Each
// comparison here is part of the order, as is the different way in which `pop` fills the top.
import ./hypergraph { Part }

pub data Entry { gain: Int, part: Part }

// The children of entry i are entries 2i + 1 and 2i + 2, and neither has a higher gain.
pub type Ranking { entries: List<Entry> }

pub fn Ranking.new(take entries: List<Entry>) -> Ranking {
  for at in reverse 0..entries.size / 2 { sink(edit entries, at, copy entries[at]) }
  Ranking { entries }
}

pub inline fn Ranking.first(self) -> Entry? { @entries.first() }

pub inline fn Ranking.push(edit self, entry: Entry) {
  @entries.push(entry)
  rise(edit @entries, @entries.size - 1, entry)
}

pub inline fn Ranking.replace_first(edit self, entry: Entry) { sink(edit @entries, 0, entry) }

// Removes the first entry. Its place goes all the way down, and the last entry rises from there.
pub inline fn Ranking.pop(edit self) {
  last = @entries.pop() else return
  if @entries.is_empty() { return }

  edit entries = @entries[..]
  var at: Size = 0
  while 2 * at + 1 < entries.size {
    child = better_child(entries, at)
    entries[at] = entries[child]
    at = child
  }

  rise(edit entries, at, last)
}

// Puts an entry at this place or above it. It only passes lower gains.
inline fn rise(edit entries: [Entry], from: Size, entry: Entry) {
  var at = from
  while at > 0 and entry.gain > entries[(at - 1) / 2].gain {
    entries[at] = entries[(at - 1) / 2]
    at = (at - 1) / 2
  }

  entries[at] = entry
}

// Puts an entry at this place or below it. It only passes higher gains.
inline fn sink(edit entries: [Entry], from: Size, entry: Entry) {
  var at = from
  while 2 * at + 1 < entries.size {
    child = better_child(entries, at)
    if entries[child].gain <= entry.gain { break }
    entries[at] = entries[child]
    at = child
  }

  entries[at] = entry
}

// The left one wins a tie.
inline fn better_child(entries: [Entry], parent: Size) -> Size {
  left = 2 * parent + 1
  if left + 1 < entries.size {
    left + Int(entries[left + 1].gain > entries[left].gain)
  } else {
    left
  }
}
