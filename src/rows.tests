fn rows_of(lists: [List<u32>]) -> Rows {
  var rows = Rows()
  for list in lists { rows.push(list) }
  rows
}

fn widened(lists: [List<u8>]) -> List<List<u32>> { lists.map(list => list.map(n => u32(n))) }

test "appended rows read back as they were pushed" (first: List<List<u8>>, more: List<List<u8>>) {
  var rows = rows_of(widened(first))
  rows.append(rows_of(widened(more)))
  expect List.filled_by(rows.count(), index => rows.row(index).list()) == widened(first + more)
}

test "transposing matches a plain version" (lists: List<List<u8>>, spare_columns: u8) {
  column_count = (lists.flatten().map(n => Int(n) + 1).max() else 0) + spare_columns
  var expected = List.filled(column_count, List<u32>())
  for row, list in lists {
    for column in list { expected[column].push(u32(row)) }
  }

  expect rows_of(widened(lists)).transposed(column_count) == rows_of(expected)
}
