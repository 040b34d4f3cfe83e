test "bays are numbered in the order of their first parts" {
  expect in_order([2, 0, 2, 1, 0], [7; 3]) == [0, 1, 0, 2, 1]
  expect in_order([7, 7, 3], [7; 9]) == [0, 0, 1]
  expect in_order([], [7; 2]).is_empty()
}

test "a bay takes the lowest number of its kind, even from an empty bay" {
  expect in_order([4, 3, 2, 4, 1], [-1, 7, 9, 7, 9]) == [2, 1, 4, 2, 3]
  expect in_order([3, 4], [-1, 7, 9, 7, 9]) == [1, 2]
}

test "the most bays that there can be all get a number" {
  rising = List.filled_by(hypergraph.max_bays, bay => Bay(bay))
  expect in_order(rising.reversed() + rising, rising.map(_ => 7)) == rising + rising.reversed()
  expect in_order(rising.reversed(), rising.map(bay => Int(bay))) == rising.reversed()
}

test "a bay's number is how many bays appear before it" (bays: List<u8>) {
  bay_of = bays.map(bay => Bay(bay % 12))
  numbered = in_order(bay_of, [7; 12])
  expect numbered == bay_of.map(bay => {
    Bay(Set.of(bay_of[..bay_of.find(bay) else panic("it's in the list")]).size)
  })

  expect is_in_order(numbered) and is_in_order(bay_of) == (bay_of == numbered)
}
