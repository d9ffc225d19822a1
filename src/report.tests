test "a fold is drawn with its bonds" {
  expect drawing([(0, 0), (-1, 0), (-1, -1), (0, -1), (1, -1)]) == "  H-p-p\n  |\n  p-p\n"
}

test "a share of nothing is a dash, and a tiny loss has no sign" {
  expect percent(1, 8) == "12.5%" and percent(-1, 8) == "-12.5%"
  expect percent(0, 0) == "-" and percent(-1, 1_000_000) == "0.0%"
}
