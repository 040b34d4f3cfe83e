// The plain version of trading, which tries every part of an overfull bay for each trade.
import /src/hypergraph { Bay }

pub fn trade(weights: [Int], capacities: [Int], edit bay_of: List<Bay>) {
  var rooms = capacities.list(), parts_in = capacities.map(_ => List<Int>())
  for part, bay in bay_of {
    rooms[bay] -= weights[part]
    parts_in[bay].push(part)
  }

  for full in 0..capacities.size {
    var untried = List.filled_by(capacities.size, bay => bay)
    while rooms[full] < 0 and capacities.size - untried.size < 16 {
      partner = copy (untried.min_by(bay => -rooms[bay]) else break)
      if rooms[partner] <= 0 { break }

      takers = parts_in[partner].sorted_by(part => weights[part])
      var best: (Int, Int)? = none, relief = 0
      for giver in parts_in[full].sorted_by(part => weights[part]) {
        taker =
          takers.first_where(part => weights[giver] - weights[part] <= rooms[partner]) else continue
        if relief < min(weights[giver] - weights[taker], -rooms[full]) {
          (best, relief) = ((giver, taker), weights[giver] - weights[taker])
        }
      }

      (given, taken) = best else {
        untried.retain(bay => bay != partner)
        continue
      }

      for (part, from, to) in [(given, full, partner), (taken, partner, full)] {
        parts_in[from].retain(other => other != part)
        parts_in[to].push(part)
        bay_of[part] = Bay(to)
        rooms[from] += weights[part]
        rooms[to] -= weights[part]
      }
    }
  }
}
