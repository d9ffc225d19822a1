// The translation cache. It's fully associative, each entry holds a mapping of any size, and the
// least recently used entry makes room for a new one. A cached translation is the same as the one
// in the tables, so this only records which extents are cached, and when each was last used.
part proofs/tlb

import masks
import cpu/simd
import ./pages { Extent, PageCount }
import ./visit { BatchSize, Visit, batch_size, row_size }

pub type Capacity = Int where it >= 1

// An extent of any size has a key, which is never this.
const no_key: u32 = 0

// The clock is set back before it can overflow.
const latest_start = 1 << 31

// A batch looks at this many of the log's oldest places at a time, as the bits of a u64.
const window_places = 64

// A batch fetches the last use of the key that's this many visits ahead.
const lookahead = 8

// The log keeps room at its end for a batch, and for a window to be read.
const reserved_places = batch_size + 64

type Place = Size where it >= 1

// Each use adds a key to the log, and erases that key's earlier place. So the keys that are left in
// log[oldest..now] are the cache's entries, in their order of use. Place 0 is never read.
pub type Tlb {
  pub readonly capacity: Capacity,
  first_small_key: Size,
  last_uses: List<u32>,  // for each key, `start` plus its place in the log, or 0 once it's invalid
  log: List<u32>,
  start: Size = 0,
  oldest: Place = 1,
  now: Size = 1,
  unused_entries: Int,
}
  // There are enough keys below the small extents' for all of the larger ones.
  claim @first_small_key % 256 == 0 and 0 <= @pages() <= 15 * @first_small_key - 256
  claim @last_uses.size <= 1 << 21 and @start <= latest_start
  claim @oldest <= @now <= @log.size <= 1 << 22
  // The log and the last uses agree about which keys are cached, and where.
  claim every place in @oldest..@log.size {
    @log[place] == no_key or (place < @now and is_last_use(@last_uses, @log[place], @start + place))
  }
  claim every key in 1..@last_uses.size {
    if @holds(key) { is_logged(@log[..@now], key, @last_uses[key] - @start) }
  }

pub spec fn Tlb.pages(self) -> Int { @last_uses.size - @first_small_key }
pub spec fn Tlb.covers(self, extent: Extent) -> Bool { extent.first() < @pages() }

// Says whether the cache has an entry for the extent, as `has` does, but never panics.
pub spec fn Tlb.caches(self, extent: Extent) -> Bool { @covers(extent) and @holds(@key(extent)) }

spec fn Tlb.holds(self, key: Int) -> Bool { @last_uses[key] >= @start + @oldest }

// Says whether both extents are cached, and the first has gone longer without a use.
pub spec fn Tlb.is_older(self, first: Extent, second: Extent) -> Bool {
  @caches(first) and @caches(second) and @last_uses[@key(first)] < @last_uses[@key(second)]
}

// The log is compacted at most once in `slack` uses.
pub fn Tlb.new(pages: PageCount, capacity: Capacity, slack: PageCount = 8192) -> Tlb {
  claim result.pages() == pages and every extent: Extent { not result.caches(extent) }

  first_small_key = (pages / 15 + 256).round_up(256)
  Tlb {
    capacity,
    first_small_key,
    last_uses: List.filled(first_small_key + pages, 0),
    log: List.filled(2 * min(capacity, pages) + slack + reserved_places, no_key),
    unused_entries: capacity,
  }
}

// The keys of the large extents come first, then the medium ones', and then the small ones'.
inline fn Tlb.key(self, extent: Extent) -> Int {
  (@first_small_key >> extent.size.order) + extent.index
}

pub fn Tlb.has(self, extent: Extent) -> Bool {
  claim if @covers(extent) { result == @caches(extent) }

  @last_uses[@key(extent)] >= @start + @oldest
}

// Makes the extent the most recently used entry, and returns whether it was already cached.
pub inline fn Tlb.touch(edit self, extent: Extent) -> Bool {
  proved require @covers(extent)
  claim result == (old self).caches(extent) and @caches(extent)

  // Nothing else is added. Only a miss in a full cache drops an entry, and that's the oldest.
  claim every other: Extent {
    if other != extent and @caches(other) { (old self).caches(other) and @is_older(other, extent) }
  }

  claim every dropped: Extent, other: Extent {
    if (old self).caches(dropped) and not @caches(dropped) {
      not result and old @unused_entries <= 0 and not (old self).is_older(other, dropped)
    }
  }

  // The others keep their order, so the oldest is the one that has gone longest without a use.
  claim every a: Extent, b: Extent {
    if @is_older(a, b) and b != extent { (old self).is_older(a, b) }
  }

  if @now + reserved_places > @log.size { @compact() }

  key = @key(extent)
  place = Int(@last_uses[key]) - @start
  is_hit = place >= @oldest
  if is_hit {
    @log[place] = no_key
  } else if @unused_entries > 0 {
    @unused_entries -= 1
  } else {
    while @log[@oldest] == no_key { @oldest += 1 }
    @oldest += 1
  }

  @log[@now] = u32(key)
  @last_uses[key] = u32(@start + @now)
  @now += 1
  is_hit
}

// The key of each visit in a batch, and the time of its last access.
pub data Touches {
  keys: [u32; batch_size + lookahead] = [no_key; batch_size + lookahead],
  times: [u32; batch_size] = [0; batch_size],
}

pub spec fn is_visited(extent: Extent, visits: [Visit], orders: [u32; batch_size]) -> Bool {
  any at in 0..min(visits.size, batch_size) {
    extent.has(visits[at].page()) and orders[at] == extent.size.order
  }
}

// Touches the extents of the first `count` visits, and returns how many missed. Those have to be
// whole bursts, none larger than the cache. `orders` has the size of each visit's extent.
pub inline fn Tlb.touch_batch(
  edit self,
  visits: [Visit],
  count: BatchSize,
  orders: [u32; batch_size],
  edit touches: Touches,
) -> Int {
  proved require count <= visits.size
    and every at in 0..count { visits[at].page() < @pages() and orders[at] is 0 | 4 | 8 }

  // Only the visits' extents are added.
  claim every extent: Extent {
    if @caches(extent) and not (old self).caches(extent) {
      is_visited(extent, visits[..count], orders)
    }
  }

  // They become newer than any entry that wasn't visited.
  claim every visited: Extent, other: Extent {
    if is_visited(visited, visits[..count], orders)
        and @caches(other)
        and not is_visited(other, visits[..count], orders) {
      @is_older(other, visited)
    }
  }

  // Those keep their order.
  claim every a: Extent, b: Extent {
    if @is_older(a, b) and not is_visited(b, visits[..count], orders) { (old self).is_older(a, b) }
  }

  // An entry only outlasts a newer one if it was visited.
  claim every kept: Extent, dropped: Extent {
    if (old self).is_older(kept, dropped) and @caches(kept) and not @caches(dropped) {
      is_visited(kept, visits[..count], orders)
    }
  }

  if @now + reserved_places > @log.size { @compact() }
  log_batch(
    edit @log,
    u32(@first_small_key),
    u32(@start),
    u32(@now),
    visits,
    count,
    orders,
    edit touches,
  )
  @now += count

  spec before = @last_uses
  prove every at in 0..count { touches.times[at] >= @start + @now - count }
  spec span = Span { start: @start, oldest: @oldest, now: @now }
  edit last_uses = @last_uses[..]
  edit log = @log[..]
  (start, unused_entries) = (@start, @unused_entries)
  var at: Size = 0, misses = 0, oldest = @oldest
  while at < count and misses < unused_entries {
    misses += Int(supersede(touches, at, start, edit last_uses, edit log) < oldest)
    at += 1
  }

  @unused_entries -= misses

  // The cache is full from here on. `live` has a bit for each entry in a window at the log's old
  // end, and each bit that's cleared is a miss, unless that entry itself was used.
  while at < count {
    invariant is_superseded_to(at, count, touches, span, before, last_uses, log)
    invariant oldest >= span.oldest

    window = log[oldest..oldest + window_places]
    var live = masks.bitmask_x64(k => window[k] != no_key)
    misses += live.count_ones()
    while live != 0 and at < count {
      offset = u64.wrap(supersede(touches, at, start, edit last_uses, edit log) - oldest)
      at += 1
      if offset < window_places {
        // This clears the first entry from that place on: its own for a hit, and else the oldest.
        bit = u64(1) << Int(offset)
        misses -= Int((live & bit) != 0)
        live &= live -% bit
      } else {
        live &= live -% (offset >> 63)
      }
    }

    misses -= live.count_ones()
    oldest += live.trailing_zeros()
  }

  if oldest > @now { panic("the cache can hold each burst") }
  @oldest = oldest
  misses
}

// Adds the visits' keys to the log, each burst's in the order of their last accesses.
inline fn log_batch(
  edit log: [u32],
  first_key: u32,
  start: u32,
  now: u32,
  visits: [Visit],
  count: BatchSize,
  orders: [u32; batch_size],
  edit touches: Touches,
) {
  require now + count <= log.size
  proved require 1 <= now <= log.size <= 1 << 22 and start <= latest_start
  proved require 256 <= first_key <= 1 << 21 and count <= visits.size
  proved require every place in now..log.size { log[place] == no_key }
  proved require every at in 0..count { orders[at] is 0 | 4 | 8 }
  claim is_logged_to(count, count, touches, start, now, old log, log)
  claim every at in 0..count {
    touches.keys[at] == key_of(first_key, visits[at], orders[at])
  }

  simd.enable_gathers()
  for at in 0..count by row_size {
    invariant every done in 0..at {
      touches.keys[done] == key_of(first_key, visits[done], orders[done])
    }

    (row, row_orders) = (visits[at..at + row_size], orders[at..at + row_size])
    var keys = [no_key; row_size], places = [u32(0); row_size]
    for k in 0..row_size {
      keys[k] = (first_key +% u32(row[k].page())) >> Int(row_orders[k] & 31)
      place = now +% u32(at + k) +% u32(row[k].last_turn()) -% u32(row[k].first_turn())
      places[k] = if u32(k) < u32(count - at) { place } else { 0 }
    }

    edit row_keys = touches.keys[at..at + row_size]
    edit row_times = touches.times[at..at + row_size]
    for k in 0..row_size { row_keys[k] = keys[k] }
    for k in 0..row_size { row_times[k] = start +% places[k] }
    for k in 0..row_size {
      invariant may_be_logged_to(min(at + k, count), count, touches, start, now, old log, log)

      log[Int(places[k])] = keys[k]
    }
  }

  // Turns that clash, or that point outside the batch, would leave a gap.
  filled = log[now..now + count].count(key => key != no_key)
  if filled != count { panic("the visits are whole bursts") }
}

// A key that has been logged again is at two places. This erases and returns the earlier, which is
// the new one if another of the burst's pages is in the same superpage and is accessed later.
inline fn supersede(
  touches: Touches,
  at: Size,
  start: Size,
  edit last_uses: [u32],
  edit log: [u32],
) -> Int {
  (key, time) = (touches.keys[at], touches.times[at])
  last_uses.prefetch(touches.keys[at + lookahead])
  last_use = last_uses[key]
  last_uses[key] = max(last_use, time)
  place = max(Int(min(last_use, time)) - start, 0)
  log[place] = no_key
  place
}

// Forgets the extent's own entry, if it has one.
pub fn Tlb.invalidate(edit self, extent: Extent) {
  proved require @covers(extent)
  claim every other: Extent {
    @caches(other) == (other != extent and (old self).caches(other))
  }

  // The others keep their order.
  claim every a: Extent, b: Extent {
    if @is_older(a, b) { (old self).is_older(a, b) }
  }

  key = @key(extent)
  place = Int(@last_uses[key]) - @start
  @last_uses[key] = 0
  if place >= @oldest {
    @log[place] = no_key
    @unused_entries += 1
  }
}

// Moves the entries to the front of the log, with new times that are later than any other key's.
fn Tlb.compact(edit self) {
  claim every key in 1..@last_uses.size { @holds(key) == (old self).holds(key) }
  claim every a in 1..@last_uses.size {
    every b in 1..@last_uses.size {
      if @holds(a) and @holds(b) and (old @last_uses)[a] < (old @last_uses)[b] {
        @last_uses[a] < @last_uses[b]
      }
    }
  }

  var end = 1
  for place in @oldest..@now {
    invariant 1 <= end <= place and @log[place..] == (old @log)[place..]
    invariant are_in_order(@log, end, @last_uses, @start + @oldest, @start + place)
    invariant every key in 1..@last_uses.size {
      if @holds(key) and @last_uses[key] < @start + place {
        any at in 1..end { @log[at] == key }
      }
    }

    key = @log[place]
    @log[end] = key
    end += Int(key != no_key)
  }

  @log[end..@now].fill(no_key)  // A window may reach past the newest entry.
  @start += @now
  if @start > latest_start {
    @last_uses.fill(0)
    @start = 0
  }

  for place in 1..end { @last_uses[@log[place]] = u32(@start + place) }

  (@oldest, @now) = (1, end)
}
