import random
import ./pages { PageSize }

type FewPages = Int where 0 <= it < 6
type FewEntries = Int where 1 <= it <= 4

test "a page hits if it's among the last few used" (capacity: FewEntries, pages: List<FewPages>) {
  // The log is compacted often, and the clock is soon set back.
  var tlb = Tlb.new(6, capacity, slack: 2), last_use = Map<Int, Int>()
  tlb.start = latest_start - 10
  for now, page in pages {
    is_recent =
      last_use.get(page) is some(then) and last_use.count((_, other) => other > then) < capacity
    extent = Extent.around(page, :small)
    expect tlb.has(extent) == is_recent
    expect tlb.touch(extent) == is_recent and tlb.has(extent)
    last_use[page] = now
  }
}

test "one entry covers a whole superpage" {
  var tlb = Tlb.new(600, 1)
  _ = tlb.touch(Extent.around(256, :large))
  for page in 0..600 {
    expect tlb.has(Extent.around(page, :large)) == (256 <= page < 512)
  }
}

test "invalidating drops one entry, and leaves room for another" {
  var tlb = Tlb.new(8, 3)
  for page in [0, 1, 2] { _ = tlb.touch(Extent.around(page, :small)) }
  for page in [1, 5] { tlb.invalidate(Extent.around(page, :small)) }
  for page in [3, 4] { _ = tlb.touch(Extent.around(page, :small)) }
  for page in 0..8 {
    expect tlb.has(Extent.around(page, :small)) == (2 <= page <= 4)
  }
}

test "extents of different sizes never share a key" {
  pages = each(1, 256, 3839, 3840, 3841, 50_000, 1 << 20)
  tlb = Tlb.new(pages, 1)
  sizes = [PageSize.large, PageSize.medium, PageSize.small]
  firsts = sizes.map(size => tlb.key(Extent.around(0, size)))
  lasts = sizes.map(size => tlb.key(Extent.around(pages - 1, size)))
  expect no_key < firsts[0] and lasts[0] < firsts[1] and lasts[1] < firsts[2]
}

// Pages 0 and 1 are in one superpage, and the others are small.
const mixed_pages = [0, 1, 16, 17, 18, 19, 20, 21, 22, 23]

fn extent_of(page: Int) -> Extent {
  Extent.around(page, if page < 16 { :medium } else { :small })
}

test "a batch of bursts has the misses of its accesses" (seed: u64, extra: FewPages) {
  var rng = random.new(seed), capacity = 3 + extra, touches = Touches {}
  var batched = Tlb.new(24, capacity, slack: 50), single = Tlb.new(24, capacity)
  batched.start = latest_start - 200
  for _ in 0..10 {
    var visits = List<Visit>(), orders = [u32(0); batch_size], misses = 0
    for _ in 0..rng.below(60) {
      firsts = rng.sample(mixed_pages, 1 + rng.below(3))
      var lasts = copy firsts
      rng.shuffle(edit lasts)
      for page in firsts + lasts { misses += Int(not single.touch(extent_of(page))) }
      for first, page in firsts {
        orders[visits.size] = u32(extent_of(page).size.order)
        visits.push(Visit(page, :load, first, lasts.find(page) else panic("it was shuffled")))
      }
    }

    count = visits.size
    visits.grow_by(row_size, Visit(0, :load))
    expect batched.touch_batch(visits, count, orders, edit touches) == misses
    for page in mixed_pages {
      expect batched.has(extent_of(page)) == single.has(extent_of(page))
    }

    dropped = extent_of(mixed_pages[rng.below(10)])
    batched.invalidate(dropped)
    single.invalidate(dropped)
  }
}

type ManyEntries = Int where 8 <= it <= 200

// Pages below 512 are in superpages, of both sizes.
fn extent_among_many(page: Int) -> Extent {
  Extent.around(page, if page < 256 { :large } else if page < 512 { :medium } else { :small })
}

// Returns whether the extent was in the list, whose newest entry is last.
fn touch_in_list(edit recent: List<Extent>, capacity: Int, extent: Extent) -> Bool {
  is_hit = recent.has(extent)
  recent.retain(other => other != extent)
  if recent.size == capacity { _ = recent.remove(0) }
  recent.push(extent)
  is_hit
}

// These caches span several windows, and the batches are as large as they can be.
test "full batches miss as an LRU list does" (seed: u64, capacity: ManyEntries) {
  var rng = random.new(seed), tlb = Tlb.new(1024, capacity, slack: 1000), touches = Touches {}
  var recent = List<Extent>()
  for _ in 0..3 {
    // The fewer pages a batch uses, the more of its visits hit.
    pages = rng.sample(List.filled_by(1024, page => page), 8 + rng.below(4 * capacity))
    var visits = List<Visit>(), orders = [u32(0); batch_size], misses = 0
    while visits.size < batch_size {
      firsts = rng.sample(pages, min(1 + rng.below(8), batch_size - visits.size))
      var lasts = copy firsts
      rng.shuffle(edit lasts)
      for page in firsts + lasts {
        misses += Int(not touch_in_list(edit recent, capacity, extent_among_many(page)))
      }

      for first, page in firsts {
        orders[visits.size] = u32(extent_among_many(page).size.order)
        visits.push(Visit(page, :load, first, lasts.find(page) else panic("it was shuffled")))
      }
    }

    expect tlb.touch_batch(visits, batch_size, orders, edit touches) == misses
    expect tlb.unused_entries == capacity - recent.size
    for page in 0..1024 {
      expect tlb.has(extent_among_many(page)) == recent.has(extent_among_many(page))
    }
  }
}
