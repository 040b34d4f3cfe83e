test "bays are numbered in the order of their first parts" {
  expect in_order([2, 0, 2, 1, 0], 3) == [0, 1, 0, 2, 1]
  expect in_order([7, 7, 3], 9) == [0, 0, 1]
  expect in_order([], 2).is_empty()
}

test "the most bays that there can be all get a number" {
  rising = List.filled_by(hypergraph.max_bays, bay => Bay(bay))
  expect in_order(rising.reversed() + rising, rising.size) == rising + rising.reversed()
}

test "a bay's number is how many bays appear before it" (bays: List<u8>) {
  bay_of = bays.map(bay => Bay(bay % 12))
  expect in_order(bay_of, 12) == bay_of.map(bay => {
    Bay(Set.of(bay_of[..bay_of.find(bay) else panic("it's in the list")]).size)
  })
}
