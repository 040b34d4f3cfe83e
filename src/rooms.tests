test "it finds the same bays as a scan" (first: i8, more: List<i8>, steps: List<(u8, i8, u8)>) {
  var plain = ([first] + more).map(room => Int(room))
  var rooms = Rooms(plain)
  for (choice, amount, weight) in steps {
    bay = choice % plain.size
    plain[bay] += amount
    rooms.add(Bay(bay), amount)
    expect rooms.first_for(weight) == plain.find_where(room => room >= weight).map(at => Bay(at))
    expect rooms.roomiest_for(weight)
      == plain.find_where(room => room >= weight and room == plain.max()).map(at => Bay(at))
  }
}
