import ./page_tables { Entry }
import ./pages { PageSize }

fn mapping_at(page: Page, size: PageSize) -> Mapping {
  entry = Entry { first_frame: 0, referenced: true, dirty: false }
  Mapping { extent: Extent.around(page, size), entry }
}

type FewPages = Int where 0 <= it < 6
type FewEntries = Int where 1 <= it <= 4

test "a page hits if it's among the last few used" (capacity: FewEntries, pages: List<FewPages>) {
  var tlb = Tlb.new(capacity), last_use = Map<Int, Int>()
  for now, page in pages {
    is_recent =
      last_use.get(page) is some(then) and last_use.count((_, other) => other > then) < capacity
    expect tlb.lookup(page) == if is_recent { mapping_at(page, :small) } else { none }
    if not is_recent { tlb.insert(mapping_at(page, :small)) }
    last_use[page] = now
  }
}

test "one entry covers a whole superpage" {
  var tlb = Tlb.new(1)
  tlb.insert(mapping_at(256, :large))
  for page in 0..600 { expect (tlb.lookup(page) is not none) == (256 <= page < 512) }
}

test "invalidating drops what's inside or around an extent, and nothing else" {
  var tlb = Tlb.new(8)
  for page in [15, 16, 31, 32] { tlb.insert(mapping_at(page, :small)) }
  tlb.insert(mapping_at(256, :large))
  tlb.invalidate(Extent.around(16, :medium))
  tlb.invalidate(Extent.around(300, :small))
  expect tlb.entries == [mapping_at(32, :small), mapping_at(15, :small)]
}
