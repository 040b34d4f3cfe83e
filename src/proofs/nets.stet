// Why putting packed nets end to end keeps them all.
part of nets

// The heavy weights of any nets in the words before `first` stay as they were.
spec fn keeps_before(before: [Int], first: Int, after: [Int]) -> Bool {
  after.size >= before.size
    and every at in 0..min(first / 2, before.size) { after[at] == before[at] }
}

// A whole has the heavy weights of a piece whose words begin at `first`.
spec fn has_heavy_weights(words: [u32], heavy_weights: [Int], first: Int, whole: [Int]) -> Bool {
  every net in 0..words.size {
    if is_heavy_at(words, net) { whole.get((first + net) / 2) == heavy_weights.get(net / 2) }
  }
}

proof fn one_net(head: u32, weight: Int, pins: [Part]) {
  require weight >= 0, pins.size > 0
  require head == 0x8000_0000 + min(weight, 0xff_ffff) * 128 + min(pins.size, 127)
  claim if every pin in pins { pin < 0x8000_0000 } {
    are_packed([head] + pins, [weight])
      and nets_before([head] + pins, [weight], pins.size + 1) == [PlainNet { weight, pins }]
  }
}

proof fn nets_join(left: [u32], left_heavy: [Int], right: [u32], right_heavy: [Int], heavy: [Int]) {
  claim if are_packed(left, left_heavy)
      and are_packed(right, right_heavy)
      and keeps_before(left_heavy, left.size, heavy)
      and has_heavy_weights(right, right_heavy, left.size, heavy) {
    are_packed(left + right, heavy)
      and nets_before(left + right, heavy, left.size + right.size)
        == nets_before(left, left_heavy, left.size) + nets_before(right, right_heavy, right.size)
  }

  if are_packed(left, left_heavy)
      and are_packed(right, right_heavy)
      and keeps_before(left_heavy, left.size, heavy)
      and has_heavy_weights(right, right_heavy, left.size, heavy) {
    piece_is_kept(left + right, heavy, 0, left, left_heavy, left.size)
    piece_is_kept(left + right, heavy, left.size, right, right_heavy, right.size)
  }
}

proof fn piece_is_kept(
  whole: [u32],
  heavy: [Int],
  first: Int,
  piece: [u32],
  piece_heavy: [Int],
  end: Int,
) {
  require 0 <= first, first + piece.size <= whole.size, 0 <= end <= piece.size
  require every at in 0..piece.size { whole[first + at] == piece[at] }
  require first + piece.size == whole.size or is_head_at(whole, first + piece.size)
  require are_packed(piece, piece_heavy), has_heavy_weights(piece, piece_heavy, first, heavy)
  decreases end
  claim nets_before(whole, heavy, first + end)
    == nets_before(whole, heavy, first) + nets_before(piece, piece_heavy, end)
  claim every net in first..first + end { is_packed_at(whole, heavy, net) }

  if end > 0 {
    piece_is_kept(whole, heavy, first, piece, piece_heavy, end - 1)
    next_head_is_kept(whole, first, piece, end)
  }
}

pub proof fn next_head_is_kept(whole: [u32], first: Int, piece: [u32], at: Int) {
  require 0 <= first, first + piece.size <= whole.size, 0 <= at <= piece.size
  require every index in 0..piece.size { whole[first + index] == piece[index] }
  require first + piece.size == whole.size or is_head_at(whole, first + piece.size)
  decreases piece.size - at
  claim head_from(whole, first + at) == first + head_from(piece, at)
  claim pins_from(whole, first + at) == pins_from(piece, at)

  if at < piece.size { next_head_is_kept(whole, first, piece, at + 1) }
}

// The nets that begin before a word take up all the words up to the next head.
proof fn words_add_up(words: [u32], heavy_weights: [Int], end: Int) {
  require 0 <= end <= words.size
  claim if are_packed(words, heavy_weights) {
    pin_count_of(nets_before(words, heavy_weights, end))
        + nets_before(words, heavy_weights, end).size
      == head_from(words, end)
  }

  if end > 0 { words_add_up(words, heavy_weights, end - 1) }
}
