test "a region is aligned, and its ragged end gets smaller pages" {
  var space = AddressSpace()
  expect space.add_region(3) == 0
  expect space.add_region(15) == 3
  expect space.add_region(17) == 32
  expect space.add_region(256 + 16 + 1) == 256
  expect space.pages() == 529
  expect [0, 16, 32, 47, 48].map(page => space.largest_size(page).pages) == [1, 1, 16, 16, 1]
  expect [256, 511, 512, 527, 528].map(page => space.largest_size(page).pages)
    == [256, 256, 16, 16, 1]
}
