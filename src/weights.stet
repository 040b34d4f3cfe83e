// The weights of a hypergraph's parts, in half the room that Ints would take.
import parallel

const weights_per_piece = 65_536

// An input's weights fit in 32 bits, but a cluster's may not. `highs` is empty if they all do.
pub type Weights {
  pub readonly lows: List<u32>,
  pub readonly highs: List<u32>,
  pub readonly total: Int,
  pub readonly heaviest: Int,  // It's 0 if there are no parts.
}

pub fn Weights.new(weights: [Int]) -> Weights {
  var lows = List.filled(weights.size, u32(0))
  var totals = List.filled(weights.size.ceil_div(weights_per_piece), (0, 0))
  parallel.each_index(totals.size, piece => {
    totals[piece] = split(
      weights.chunk_up_to(piece, weights_per_piece),
      edit lows.chunk_up_to(piece, weights_per_piece),
    )
  })

  heaviest = totals.map(both => both.1).max() else 0
  highs: List<u32> = if heaviest >> 32 == 0 { [] } else { weights.map(weight => u32(weight >> 32)) }
  Weights { lows, highs, total: totals.sum(both => both.0), heaviest }
}

// Keeps the low half of each weight, and returns their total and the heaviest.
fn split(weights: [Int], edit lows: [u32]) -> (Int, Int) {
  require weights.size == lows.size

  var total = 0, heaviest = 0
  for part, weight in weights {
    if weight < 0 { panic("a weight is negative") }
    lows[part] = u32.wrap(weight)
    (total, heaviest) = (total + weight, max(heaviest, weight))
  }

  (total, heaviest)
}

pub inline fn Weights.of(self, part: Int) -> Int {
  if @highs.is_empty() { @lows[part] } else { Int(@highs[part]) * 0x1_0000_0000 + @lows[part] }
}

pub fn Weights.list(self) -> List<Int> { parallel.filled_by(@lows.size, part => @of(part)) }
