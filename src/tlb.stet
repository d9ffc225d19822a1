// The translation cache. It's fully associative, each entry holds a mapping of any size, and the
// least recently used entry makes room for a new one. A cached translation is the same as the one
// in the tables, so this only records which extents are cached, and when each was last used.
import ./pages { Extent, PageCount }

pub type Capacity = Int where it >= 1

// An extent of any size has a key, which is never this.
const no_key: u32 = 0

// The clock is set back before it can overflow.
const latest_start = 1 << 31

// Each use adds a key to the log, and erases that key's earlier place. So the keys that are left in
// log[oldest..now] are the cache's entries, in their order of use.
pub type Tlb {
  first_small_key: Size,
  last_uses: List<u32>,  // for each key, `start` plus its place in the log, or 0 once it's invalid
  log: List<u32>,
  start: Size = 0,
  oldest: Size = 1,
  now: Size = 1,
  unused_entries: Size,
}

// The log is compacted at most once in `slack` uses.
pub fn Tlb.new(pages: PageCount, capacity: Capacity, slack: Size = 8192) -> Tlb {
  first_small_key = (pages / 15 + 256).round_up(256)
  Tlb {
    first_small_key,
    last_uses: List.filled(first_small_key + pages, 0),
    log: List.filled(2 * min(capacity, pages) + slack, no_key),
    unused_entries: capacity,
  }
}

// The keys of the large extents come first, then the medium ones', and then the small ones'.
inline fn Tlb.key(self, extent: Extent) -> Int {
  (@first_small_key >> extent.size.order) + extent.index
}

pub fn Tlb.has(self, extent: Extent) -> Bool { @last_uses[@key(extent)] >= @start + @oldest }

// Makes the extent the most recently used entry, and returns whether it was already cached.
pub inline fn Tlb.touch(edit self, extent: Extent) -> Bool {
  if @now == @log.size { @compact() }

  key = @key(extent)
  place = Int(@last_uses[key]) - @start
  is_hit = place >= @oldest
  if is_hit {
    @log[place] = no_key
  } else if @unused_entries > 0 {
    @unused_entries -= 1
  } else {
    while @log[@oldest] == no_key { @oldest += 1 }
    @oldest += 1
  }

  @log[@now] = u32(key)
  @last_uses[key] = u32(@start + @now)
  @now += 1
  is_hit
}

// Forgets the extent's own entry, if it has one.
pub fn Tlb.invalidate(edit self, extent: Extent) {
  key = @key(extent)
  place = Int(@last_uses[key]) - @start
  @last_uses[key] = 0
  if place >= @oldest {
    @log[place] = no_key
    @unused_entries += 1
  }
}

// Moves the entries to the front of the log, with new times that are later than any other key's.
fn Tlb.compact(edit self) {
  var end = 1
  for place in @oldest..@now {
    key = @log[place]
    @log[end] = key
    end += Int(key != no_key)
  }

  @start += @now
  if @start > latest_start {
    @last_uses.fill(0)
    @start = 0
  }

  for place in 1..end { @last_uses[@log[place]] = u32(@start + place) }
  (@oldest, @now) = (1, end)
}
