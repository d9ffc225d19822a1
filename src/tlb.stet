// The translation cache. It's fully associative, each entry holds a mapping of any size, and the
// least recently used entry makes room for a new one. A cached translation is the same as the one
// in the tables, so this only records which extents are cached, and when each was last used.
import masks
import cpu/simd
import ./pages { Extent, PageCount }
import ./visit { BatchSize, Visit, batch_size, row_size }

pub type Capacity = Int where it >= 1

// An extent of any size has a key, which is never this.
const no_key: u32 = 0

// The clock is set back before it can overflow.
const latest_start = 1 << 31

// A batch looks at this many of the log's oldest places at a time, as the bits of a u64.
const window_places = 64

// A batch fetches the last use of the key that's this many visits ahead.
const lookahead = 8

// The log keeps room at its end for a batch, and for a window to be read.
const reserved_places = batch_size + 64

type Place = Size where it >= 1

// Each use adds a key to the log, and erases that key's earlier place. So the keys that are left in
// log[oldest..now] are the cache's entries, in their order of use. Place 0 is never read.
pub type Tlb {
  pub readonly capacity: Capacity,
  first_small_key: Size,
  last_uses: List<u32>,  // for each key, `start` plus its place in the log, or 0 once it's invalid
  log: List<u32>,
  start: Size = 0,
  oldest: Place = 1,
  now: Size = 1,
  unused_entries: Int,
}

// The log is compacted at most once in `slack` uses.
pub fn Tlb.new(pages: PageCount, capacity: Capacity, slack: Size = 8192) -> Tlb {
  first_small_key = (pages / 15 + 256).round_up(256)
  Tlb {
    capacity,
    first_small_key,
    last_uses: List.filled(first_small_key + pages, 0),
    log: List.filled(2 * min(capacity, pages) + slack + reserved_places, no_key),
    unused_entries: capacity,
  }
}

// The keys of the large extents come first, then the medium ones', and then the small ones'.
inline fn Tlb.key(self, extent: Extent) -> Int {
  (@first_small_key >> extent.size.order) + extent.index
}

pub fn Tlb.has(self, extent: Extent) -> Bool { @last_uses[@key(extent)] >= @start + @oldest }

// Makes the extent the most recently used entry, and returns whether it was already cached.
pub inline fn Tlb.touch(edit self, extent: Extent) -> Bool {
  if @now + reserved_places > @log.size { @compact() }

  key = @key(extent)
  place = Int(@last_uses[key]) - @start
  is_hit = place >= @oldest
  if is_hit {
    @log[place] = no_key
  } else if @unused_entries > 0 {
    @unused_entries -= 1
  } else {
    while @log[@oldest] == no_key { @oldest += 1 }
    @oldest += 1
  }

  @log[@now] = u32(key)
  @last_uses[key] = u32(@start + @now)
  @now += 1
  is_hit
}

// The key of each visit in a batch, and the time of its last access.
pub data Touches {
  keys: [u32; batch_size + lookahead] = [no_key; batch_size + lookahead],
  times: [u32; batch_size] = [0; batch_size],
}

// Touches the extents of the first `count` visits, and returns how many missed. Those have to be
// whole bursts, none larger than the cache. `orders` has the size of each visit's extent.
pub inline fn Tlb.touch_batch(
  edit self,
  visits: [Visit],
  count: BatchSize,
  orders: [u32; batch_size],
  edit touches: Touches,
) -> Int {
  if @now + reserved_places > @log.size { @compact() }
  @log_batch(visits, count, orders, edit touches)

  edit last_uses = @last_uses[..]
  edit log = @log[..]
  (start, unused_entries) = (@start, @unused_entries)
  var at: Size = 0, misses = 0, oldest = @oldest
  while at < count and misses < unused_entries {
    misses += Int(supersede(touches, at, start, edit last_uses, edit log) < oldest)
    at += 1
  }

  @unused_entries -= misses

  // The cache is full from here on. `live` has a bit for each entry in a window at the log's old
  // end, and each bit that's cleared is a miss, unless that entry itself was used.
  while at < count {
    window = log[oldest..oldest + window_places]
    var live = masks.bitmask_x64(k => window[k] != no_key)
    misses += live.count_ones()
    while live != 0 and at < count {
      offset = u64.wrap(supersede(touches, at, start, edit last_uses, edit log) - oldest)
      at += 1
      if offset < window_places {
        // This clears the first entry from that place on: its own for a hit, and else the oldest.
        bit = u64(1) << Int(offset)
        misses -= Int((live & bit) != 0)
        live &= live -% bit
      } else {
        live &= live -% (offset >> 63)
      }
    }

    misses -= live.count_ones()
    oldest += live.trailing_zeros()
  }

  @oldest = oldest
  misses
}

// Adds the visits' keys to the log, each burst's in the order of their last accesses.
inline fn Tlb.log_batch(
  edit self,
  visits: [Visit],
  count: BatchSize,
  orders: [u32; batch_size],
  edit touches: Touches,
) {
  simd.enable_gathers()
  (first_key, start, now) = (u32(@first_small_key), u32(@start), u32(@now))
  edit log = @log[..]
  for at in 0..count by row_size {
    (row, row_orders) = (visits[at..at + row_size], orders[at..at + row_size])
    var keys = [no_key; row_size], places = [u32(0); row_size]
    for k in 0..row_size {
      keys[k] = (first_key +% u32(row[k].page())) >> Int(row_orders[k] & 31)
      place = now +% u32(at + k) +% u32(row[k].last_turn()) -% u32(row[k].first_turn())
      places[k] = if u32(k) < u32(count - at) { place } else { 0 }
    }

    for k in 0..row_size { log[Int(places[k])] = keys[k] }
    edit row_keys = touches.keys[at..at + row_size]
    edit row_times = touches.times[at..at + row_size]
    for k in 0..row_size { row_keys[k] = keys[k] }
    for k in 0..row_size { row_times[k] = start +% places[k] }
  }

  @now += count
}

// A key that has been logged again is at two places. This erases and returns the earlier, which is
// the new one if another of the burst's pages is in the same superpage and is accessed later.
inline fn supersede(
  touches: Touches,
  at: Size,
  start: Size,
  edit last_uses: [u32],
  edit log: [u32],
) -> Int {
  (key, time) = (touches.keys[at], touches.times[at])
  last_uses.prefetch(touches.keys[at + lookahead])
  last_use = last_uses[key]
  last_uses[key] = max(last_use, time)
  place = max(Int(min(last_use, time)) - start, 0)
  log[place] = no_key
  place
}

// Forgets the extent's own entry, if it has one.
pub fn Tlb.invalidate(edit self, extent: Extent) {
  claim not @has(extent)

  key = @key(extent)
  place = Int(@last_uses[key]) - @start
  @last_uses[key] = 0
  if place >= @oldest {
    @log[place] = no_key
    @unused_entries += 1
  }
}

// Moves the entries to the front of the log, with new times that are later than any other key's.
fn Tlb.compact(edit self) {
  var end = 1
  for place in @oldest..@now {
    key = @log[place]
    @log[end] = key
    end += Int(key != no_key)
  }

  @log[end..@now].fill(no_key)  // A window may reach past the newest entry.
  @start += @now
  if @start > latest_start {
    @last_uses.fill(0)
    @start = 0
  }

  for place in 1..end { @last_uses[@log[place]] = u32(@start + place) }
  (@oldest, @now) = (1, end)
}
