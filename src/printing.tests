test "a long assignment has one line for each part, in order" {
  bay_of = List.filled_by(70_000, part => Bay(part % 65_535))
  expect format_assignment(bay_of, 65_535).flatten() == bay_of.map(bay => "{bay}\n").join("").bytes
}
