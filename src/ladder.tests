import random

test "it has the same weights as a sorted list, as its blocks fill and empty" {
  var rng = random.new(each(1, 2)), ladder = Ladder(), plain = List<Int>()

  // It grows by several blocks, loses those in the middle and then all the rest, and grows again.
  for (low, high, is_adding) in [
    (0, 4000, true),
    (500, 3500, false),
    (0, 4000, false),
    (0, 9, true),
  ] {
    var weights = List.filled_by(high - low, at => 3 * (low + at))
    rng.shuffle(edit weights)
    for weight in weights {
      at = plain.partition_point(other => other < weight)
      if is_adding {
        ladder.add(weight)
        plain.insert(at, weight)
      } else if plain.get(at) == weight {
        ladder.remove(weight)
        plain.remove(at)
      }
    }

    expect ladder.size == plain.size
    for stride in [1, 100, 4000] {
      var place = Place()
      for least in 0..16_001 by stride {
        at = plain.partition_point(weight => weight < least)
        expect ladder.climb(edit place, weight => weight < least) == plain.get(at)
        expect at == 0 or ladder.below(place) == plain[at - 1]
      }
    }
  }
}
