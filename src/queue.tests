import random

test "putting the work off doesn't change which part is best" (seed: u64) {
  var rng = random.new(seed)
  spread = each(3, 40)
  sides = List.filled_by(30, _ => u8(rng.below(2)))
  var gains = sides.map(_ => rng.below(spread)), eager = Queues(), lazy = Queues()
  eager.start(sides, gains, most_scanned: 0)
  lazy.start(sides, gains)
  for _ in 0..60 {
    side = rng.below(2)
    free = List
      .filled_by(30, part => Part(part))
      .filter(part => sides[part] == side and gains[part] != locked_gain)
    best = free.map(part => gains[part]).max()
    expect eager.best_gain(side, gains) == best and lazy.best_gain(side, gains) == best
    gain = best else continue
    if rng.below(3) == 0 { continue }

    part = eager.best_part(side, gain, gains)
    expect lazy.best_part(side, gain, gains) == part and free.has(part) and gains[part] == gain
    gains[part] = locked_gain
    risen = free.filter(other => other != part and rng.below(3) == 0)
    for other in risen { gains[other] += rng.below(3) }
    for edit other in gains {
      if other != locked_gain { other -= Int(rng.below(4) == 0) }
    }

    eager.note_move(side, risen, gains)
    lazy.note_move(side, risen, gains)
  }
}
