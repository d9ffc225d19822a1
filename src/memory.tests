fn checksum_of(values: [u32]) -> u64 {
  var memory = Checksummed.new(PlainMemory.new(1))
  for value in values {
    memory.store(7, value)
    expect memory.load(7) == value
  }

  memory.checksum
}

test "one wrong load changes the checksum" (before: List<u32>, a: u32, b: u32, after: List<u32>) {
  expect (checksum_of(before + [a] + after) == checksum_of(before + [b] + after)) == (a == b)
}
