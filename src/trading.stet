// Relieves overfull bays whose parts are all too heavy for the room that's left, by trading a part
// for a slightly lighter one. It picks them by weight alone. If the weights differ by little, most
// of a bay's parts may be traded, so one trade mustn't look through them all.
import parallel
import ./hypergraph { Bay, Hypergraph, Part }
import ./ladder { Ladder, Place }
import ./layout { Layout }

// An overfull bay gives up after this many partners with which no trade helps.
const patience = 16

// The weights of the part that an overfull bay gives, and of the one that it takes.
type Trade { given: Int, taken: Int }

fn Trade.relief(self) -> Int { @given - @taken }

// It never adds to a bay beyond its capacity, but some may still be overfull afterward.
pub fn trade(graph: Hypergraph, capacities: [Int], edit layout: Layout) {
  proved require layout.has_true_loads(graph)
  claim layout.has_true_loads(graph)

  var parts_in = List.filled(capacities.size, List<Part>())
  for part in graph.anchors.size..graph.part_count() {
    parts_in[layout.bay_of(part)].push(Part(part))
  }

  var stocks = parallel.map(parts_in, parts => Stock(graph, parts))

  var rooms = layout.rooms(capacities)
  for index in 0..capacities.size {
    full = Bay(index)

    // A partner that can't help has its room hidden, so that the next roomiest is found.
    var hidden = List<(Bay, Int)>(), trades = List<Trade>(), last_with = Map<Bay, Int>()
    while rooms.of(full) < 0 and hidden.size < patience and rooms.roomiest_for(1) is some(partner) {
      (excess, room) = (-rooms.of(full), rooms.of(partner))
      recent = trades[(last_with.get(partner) else trades.size)..]
      best = next_trade(stocks[full].weights, stocks[partner].weights, excess, room, recent) else {
        hidden.push((partner, room))
        rooms.add(partner, -room)
        continue
      }

      for (weight, from, to) in [(best.given, full, partner), (best.taken, partner, full)] {
        part = stocks[from].remove(weight)
        stocks[to].add(weight, part)
        layout.move(graph, part, to)
      }

      rooms.add(full, best.relief())
      rooms.add(partner, -best.relief())
      last_with[partner] = trades.size
      trades.push(best)
    }

    for (partner, room) in hidden { rooms.add(partner, room) }
  }
}

// Gives the same as `best_trade`. `recent` has the last trade with this partner, and the overfull
// bay's trades since. A partner's trades never raise the relief that it offers for any weight. So
// if none that has been taken since can match the last trade, the search resumes where that was
// found.
fn next_trade(givers: Ladder, takers: Ladder, excess: Int, room: Int, recent: [Trade]) -> Trade? {
  is_worth_resuming = recent.size <= min(givers.size, takers.size)
  if is_worth_resuming and recent.first() is some(last) and last.relief() <= excess {
    if not can_be_traded_again(recent, takers, last.relief(), room)
        and best_trade(givers, last.given, takers, last.relief(), room) is some(found)
        and found.relief() >= last.relief() {
      return found
    }
  }

  best_trade(givers, 0, takers, excess, room)
}

// Whether a part that one of these trades took could be given for at least this relief.
fn can_be_traded_again(trades: [Trade], takers: Ladder, relief: Int, room: Int) -> Bool {
  var taker = Place(), previous = 0
  for Trade { taken: given, .. } in trades {
    if given < previous { taker = Place() }
    previous = given
    taken = takers.climb(edit taker, weight => given - weight > room) else continue
    if given - taken >= relief { return true }
  }

  false
}

// It finds the most relief that fits in the room, but settles for any that covers the excess. It
// prefers lighter givers, and leaves out those under `lightest`.
fn best_trade(givers: Ladder, lightest: Int, takers: Ladder, excess: Int, room: Int) -> Trade? {
  var best: Trade? = none, giver = Place(), taker = Place()
  var next = givers.climb(edit giver, weight => weight < lightest)
  while next is some(first) {
    taken = takers.climb(edit taker, weight => first - weight > room) else break

    // A whole run of givers would choose this taker, and only one of them can win.
    next = givers.climb(edit giver, weight => weight - taken < min(excess, room))
    if next is some(given) and given - taken <= room { return Trade { given, taken } }
    given = givers.below(giver)
    if given - taken > (best?.relief() else 0) { best = Trade { given, taken } }
  }

  best
}

// A bay's different weights, and the parts of each in the order that they came.
type Stock { weights: Ladder = Ladder(), parts: Map<Int, Deque<Part>> = Map() }

fn Stock.new(graph: Hypergraph, take parts: List<Part>) -> Stock {
  parts.sort_by_int(part => graph.weights.of(part))
  var stock = Stock {}
  for part in parts { stock.add(graph.weights.of(part), part) }
  stock
}

fn Stock.add(edit self, weight: Int, part: Part) {
  if not @parts.has(weight) { @weights.add(weight) }
  @parts.get_or_insert(weight, Deque()).push_back(part)
}

// Removes the first part of this weight.
fn Stock.remove(edit self, weight: Int) -> Part {
  edit parts = @parts.get(weight) else panic("a traded weight is in stock")
  part = parts.pop_front() else panic("a weight in stock has a part")
  if parts.is_empty() {
    _ = @parts.swap_remove(weight)
    @weights.remove(weight)
  }

  part
}
