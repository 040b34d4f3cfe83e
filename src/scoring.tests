test "totals add up as in a Map, and leave the table empty" (numbers: List<u8>) {
  var leaders = numbers.map(number => Part(number) * 9973).repeat(each(1, 60))
  var portions = leaders.map(_ => F32(0.5)), table = Table {}, expected = Map<Part, F32>()
  for leader in leaders { expected.get_or_insert(leader, 0.0) += 0.5 }

  count = table.add_up(edit leaders, edit portions)
  expect leaders[..count] == expected.keys() and portions[..count] == expected.values()
  expect table.slots.all(slot => slot == vacant)
}
