// The slower scanner would give the same answer, so only the speed would show that it had run.
test "ordinary lines are scanned in vectors" {
  lines = "1 20\t300 4000 \r\n\n50000 600000  7000000\n9999999\n".repeat(each(1, 300))
  text = "% start\n{lines}{" ".repeat(block_size)}"
  expect scan_tidy(text, 8, 8 + lines.size) == scan_any(lines)
}
