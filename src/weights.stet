// The weights of a hypergraph's parts, in half the room that Ints would take.
import parallel

const weights_per_piece = 65_536

// An input's weights fit in 32 bits, but a cluster's may not. `highs` is empty if they all do.
pub type Weights {
  pub readonly lows: List<u32>,
  pub readonly highs: List<u32>,
  pub readonly total: Int,
  pub readonly heaviest: Int,  // It's 0 if there are no parts.
}
  claim @highs.size == 0 or @highs.size == @lows.size
  claim @total == @listed().sum()
  claim is_heaviest(@heaviest, @listed())

// What the halves stand for.
pub spec fn Weights.listed(self) -> [Int] { joined_halves(@lows, @highs) }

spec fn joined_halves(lows: [u32], highs: [u32]) -> [Int] {
  claim result.size == lows.size

  range_list(0, lows.size).map(part => {
    Int(highs.get(part) else 0) * 0x1_0000_0000 + Int(lows.get(part) else 0)
  })
}

pub spec fn is_heaviest(heaviest: Int, weights: [Int]) -> Bool {
  (every weight in weights { 0 <= weight <= heaviest }) and (heaviest == 0 or weights.has(heaviest))
}

pub fn Weights.new(weights: [Int]) -> Weights {
  claim result.listed() == weights

  var lows = List.filled(weights.size, u32(0))
  var totals = List.filled(weights.size.ceil_div(weights_per_piece), (0, 0))
  parallel.each_index(totals.size, piece => {
    spec done = min(piece * weights_per_piece, weights.size)

    invariant every part in 0..done { lows[part] == weights[part] % 0x1_0000_0000 }
    invariant totals[..piece].sum(both => both.0) == weights[..done].sum()
    invariant every part in 0..done { 0 <= weights[part] <= totals[part / weights_per_piece].1 }
    invariant every both in totals { both.1 == 0 or weights.has(both.1) }

    totals[piece] = split(
      weights.chunk_up_to(piece, weights_per_piece),
      edit lows.chunk_up_to(piece, weights_per_piece),
    )
  })

  heaviest = totals.map(both => both.1).max() else 0
  highs: List<u32> = if heaviest >> 32 == 0 { [] } else { weights.map(weight => u32(weight >> 32)) }
  prove totals.sum(both => both.0) == weights.sum()
  prove is_heaviest(heaviest, weights)
  prove joined_halves(lows, highs) == weights
  Weights { lows, highs, total: totals.sum(both => both.0), heaviest }
}

// Keeps the low half of each weight, and returns their total and the heaviest.
fn split(weights: [Int], edit lows: [u32]) -> (Int, Int) {
  require weights.size == lows.size
  claim every part in 0..weights.size { lows[part] == weights[part] % 0x1_0000_0000 }
  claim result.0 == weights.sum() and is_heaviest(result.1, weights)

  var total = 0, heaviest = 0
  for part, weight in weights {
    if weight < 0 { panic("a weight is negative") }
    lows[part] = u32.wrap(weight)
    (total, heaviest) = (total + weight, max(heaviest, weight))
  }

  (total, heaviest)
}

pub inline fn Weights.of(self, part: Int) -> Int {
  claim 0 <= part < @lows.size and result == @listed()[part]

  if @highs.is_empty() { @lows[part] } else { Int(@highs[part]) * 0x1_0000_0000 + @lows[part] }
}

pub fn Weights.list(self) -> List<Int> {
  claim result == @listed()

  parallel.filled_by(@lows.size, part => @of(part))
}
