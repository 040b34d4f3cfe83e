test "weights read back as they were given, however heavy" (lows: List<u32>) {
  given = lows.map(low => Int(low)) + [each(0, 0xffff_ffff, 1 << 32, (1 << 60) + 7)]
  weights = Weights(given)
  expect weights.list() == given
    and weights.total == given.sum()
    and weights.heaviest == given.max()
}

expect Weights([]).heaviest == 0
