// The translation cache. It's fully associative, and each entry holds a mapping of any size.
import ../pages { Extent, Page }
import ./page_tables { Mapping }

pub type Capacity = Int where it >= 1

// The most recently used entry is first, so a search for a hot page is short.
pub type Tlb { capacity: Capacity, pub readonly entries: List<Mapping> }

pub fn Tlb.new(capacity: Capacity) -> Tlb { Tlb { capacity, entries: [] } }

pub inline fn Tlb.lookup(edit self, page: Page) -> Mapping? {
  at = try @entries.find_where(cached => cached.extent.has(page))
  found = @entries[at]
  if at > 0 {
    @entries.copy_items(0, 1, at)
    @entries[0] = found
  }

  found
}

// If the cache is full, the least recently used entry makes room.
pub fn Tlb.insert(edit self, mapping: Mapping) {
  @entries.truncate(@capacity - 1)
  @entries.insert(0, mapping)
}

// Forgets every translation of the extent's pages.
pub fn Tlb.invalidate(edit self, extent: Extent) {
  @entries.retain(cached => not cached.extent.overlaps(extent))
}
