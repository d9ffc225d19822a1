import ./visit { Access }

fn checksum_of(before: [Access], found: u32, after: [Access]) -> u64 {
  var ram = Ram.new(2)
  for access in before { ram.visit(0, Visit(0, access)) }
  ram.words[1] = found
  ram.visit(1, Visit(1, :load))
  for access in after { ram.visit(0, Visit(0, access)) }
  ram.checksum
}

test "one wrong load changes the checksum" (
  before: List<Access>,
  a: u32,
  b: u32,
  after: List<Access>,
) {
  expect (checksum_of(before, a, after) == checksum_of(before, b, after)) == (a == b)
}

test "each store gives a page a new word, and a load doesn't" (accesses: List<Access>) {
  var ram = Ram.new(1), seen = Set.of([u32(0)])
  for access in accesses {
    ram.visit(0, Visit(0, access))
    expect seen.add(ram.words[0]) == (access is :store)
  }
}

test "a page's first store changes the checksum" {
  var ram = Ram.new(4)
  ram.visit(3, Visit(3, :store))
  expect ram.checksum != Ram.new(4).checksum
}

test "reading two pages that have changed places changes the checksum" {
  var right = Ram.new(4)
  for page in [2, 3, 3] { right.visit(page, Visit(page, :store)) }
  var mixed = copy right
  mixed.words.swap(2, 3)
  for page in [2, 3] {
    right.visit(page, Visit(page, :load))
    mixed.visit(page, Visit(page, :load))
  }

  expect mixed.checksum != right.checksum
}
