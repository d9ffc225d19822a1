// The translation cache. It's fully associative, each entry holds a mapping of any size, and the
// least recently used entry makes room for a new one. A cached translation is the same as the one
// in the tables, so this only records which extents are cached, and when each was last used.
import masks
import ./pages { Extent, PageCount }
import ./visit { Visit, batch_size }

pub type Capacity = Int where it >= 1

// An extent of any size has a key, which is never this.
const no_key: u32 = 0

// The clock is set back before it can overflow.
const latest_start = 1 << 31

// A batch looks at this many of the log's oldest places at a time, as the bits of a u64.
const window_places = 63

// The log keeps room at its end for a batch, and for a window to be read.
const reserved_places = batch_size + 64

// Each use adds a key to the log, and erases that key's earlier place. So the keys that are left in
// log[oldest..now] are the cache's entries, in their order of use.
pub type Tlb {
  pub readonly capacity: Capacity,
  first_small_key: Size,
  last_uses: List<u32>,  // for each key, `start` plus its place in the log, or 0 once it's invalid
  log: List<u32>,
  start: Size = 0,
  oldest: Size = 1,
  now: Size = 1,
  unused_entries: Size,
}

// The log is compacted at most once in `slack` uses.
pub fn Tlb.new(pages: PageCount, capacity: Capacity, slack: Size = 8192) -> Tlb {
  first_small_key = (pages / 15 + 256).round_up(256)
  Tlb {
    capacity,
    first_small_key,
    last_uses: List.filled(first_small_key + pages, 0),
    log: List.filled(2 * min(capacity, pages) + slack + reserved_places, no_key),
    unused_entries: capacity,
  }
}

// The keys of the large extents come first, then the medium ones', and then the small ones'.
inline fn Tlb.key(self, extent: Extent) -> Int {
  (@first_small_key >> extent.size.order) + extent.index
}

pub fn Tlb.has(self, extent: Extent) -> Bool { @last_uses[@key(extent)] >= @start + @oldest }

// Makes the extent the most recently used entry, and returns whether it was already cached.
pub inline fn Tlb.touch(edit self, extent: Extent) -> Bool {
  if @now + reserved_places > @log.size { @compact() }

  key = @key(extent)
  place = Int(@last_uses[key]) - @start
  is_hit = place >= @oldest
  if is_hit {
    @log[place] = no_key
  } else if @unused_entries > 0 {
    @unused_entries -= 1
  } else {
    while @log[@oldest] == no_key { @oldest += 1 }
    @oldest += 1
  }

  @log[@now] = u32(key)
  @last_uses[key] = u32(@start + @now)
  @now += 1
  is_hit
}

// Touches the extents of whole bursts, and returns how many missed. No burst may be larger than the
// cache. `orders` has the size of each visit's extent.
pub inline fn Tlb.touch_batch(edit self, visits: [Visit], orders: [u32; batch_size]) -> Int {
  require visits.size <= batch_size

  if @now + reserved_places > @log.size { @compact() }

  var keys = [u32(0); batch_size], times = [u32(0); batch_size]
  (first_key, start, now) = (u32(@first_small_key), u32(@start), u32(@start + @now))
  for at, visit in visits {
    keys[at] = (first_key +% u32(visit.page())) >> Int(orders[at] & 31)
    times[at] = now +% u32(at) +% u32(visit.last_turn()) -% u32(visit.first_turn())
  }

  // Two of a burst's pages may be in one superpage, which then keeps the later time.
  var places = [u32(0); batch_size]
  edit last_uses = @last_uses[..]
  for at in 0..visits.size {
    last_use = last_uses[keys[at]]
    times[at] = max(times[at], last_use)
    last_uses[keys[at]] = times[at]
    places[at] = last_use
  }

  for at in 0..visits.size { places[at] = max(places[at], start) - start }

  edit log = @log[..]
  var at: Size = 0, misses = 0, oldest = @oldest
  unused_entries = @unused_entries
  while at < visits.size and misses < unused_entries {
    misses += Int(places[at] < oldest)
    log[places[at]] = no_key
    log[times[at] -% start] = keys[at]
    at += 1
  }

  @unused_entries -= misses

  // The cache is full from here on. The window ends before any place that's still to be filled.
  while at < visits.size {
    width = min(window_places, @now + at - visits[at].first_turn() - oldest)
    window = log[oldest..oldest + 64]
    var live = masks.bitmask_x64(k => window[k] != no_key) & ((u64(1) << width) - 1)
    while live != 0 and at < visits.size {
      // This clears the first entry from that place on: its own for a hit, and else the oldest.
      offset = Int(places[at]) - oldest
      misses += Int(offset < live.trailing_zeros())
      live &= live -% (u64(1) << offset.clamp(0, window_places))
      log[places[at]] = no_key
      log[times[at] -% start] = keys[at]
      at += 1
    }

    oldest += min(live.trailing_zeros(), width)
  }

  @oldest = oldest
  @now += visits.size
  misses
}

// Forgets the extent's own entry, if it has one.
pub fn Tlb.invalidate(edit self, extent: Extent) {
  key = @key(extent)
  place = Int(@last_uses[key]) - @start
  @last_uses[key] = 0
  if place >= @oldest {
    @log[place] = no_key
    @unused_entries += 1
  }
}

// Moves the entries to the front of the log, with new times that are later than any other key's.
fn Tlb.compact(edit self) {
  var end = 1
  for place in @oldest..@now {
    key = @log[place]
    @log[end] = key
    end += Int(key != no_key)
  }

  @log[end..@now].fill(no_key)  // A batch may leave some of its places empty.
  @start += @now
  if @start > latest_start {
    @last_uses.fill(0)
    @start = 0
  }

  for place in 1..end { @last_uses[@log[place]] = u32(@start + place) }
  (@oldest, @now) = (1, end)
}
