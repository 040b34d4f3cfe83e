import ./samples { graph_of }

test is_far_dearer {
  125, 100 => false
  126, 100 => true
  0, 0     => false
  1, 0     => true
}

test "any saving counts only if a part weighs over three times the average" {
  (alike, outlier) = (graph_of([9, 1, 1, 1], []), graph_of([10, 1, 1, 1], []))
  expect prefers_seated(alike, 126, 100) and not prefers_seated(alike, 125, 100)
  expect prefers_seated(outlier, 101, 100) and not prefers_seated(outlier, 100, 100)
}

test lets_most_parts_move {
  49, 101 => false
  50, 101 => true
}
