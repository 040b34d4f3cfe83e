test "an even capacity has room for every part" {
  expect even_capacity(1000, 4, 3) == 257 and even_capacity(7, 2, 0) == 4
  expect even_capacity(1000, 4, u32.max_value()) == 1000 and even_capacity(0, 4, 3) == 0
}
