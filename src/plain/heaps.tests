// The plain version of a ranking: a binary heap in a list. Each entry is a gain and a part.

pub fn arranged(take heap: List<(Int, Int)>) -> List<(Int, Int)> {
  for at in reverse 0..heap.size { sink(edit heap, at) }
  heap
}

pub fn push(edit heap: List<(Int, Int)>, entry: (Int, Int)) {
  heap.push(entry)
  rise(edit heap, heap.size - 1)
}

pub fn replace_first(edit heap: List<(Int, Int)>, entry: (Int, Int)) {
  heap[0] = entry
  sink(edit heap, 0)
}

pub fn pop(edit heap: List<(Int, Int)>) {
  _ = heap.swap_remove(0)
  var at = 0
  while best_child(heap, at) is some(child) {
    heap.swap(at, child)
    at = child
  }

  rise(edit heap, at)
}

fn rise(edit heap: List<(Int, Int)>, at: Int) {
  parent = (at - 1) / 2
  if at == 0 or heap[at].0 <= heap[parent].0 { return }
  heap.swap(at, parent)
  rise(edit heap, parent)
}

fn sink(edit heap: List<(Int, Int)>, at: Int) {
  child = best_child(heap, at) else return
  if heap[child].0 <= heap[at].0 { return }
  heap.swap(at, child)
  sink(edit heap, child)
}

fn best_child(heap: [(Int, Int)], parent: Int) -> Int? {
  (left, right) = (2 * parent + 1, 2 * parent + 2)
  if left >= heap.size { return none }
  if right < heap.size and heap[right].0 > heap[left].0 { right } else { left }
}
