// A visit stands for one or more of the workload's accesses to a page.
//
// A move goes back and forth among a few pages, and its visits to them make a burst. If the cache
// can hold them all and nothing faults or is promoted, the order of their first accesses decides
// which of them miss, and the order of their last ones is how the cache ends up.
import ./pages { Page }

pub type Access = load | store

pub const max_burst_size = 8

// This counts a burst's visits from 0.
pub type Turn = Int where 0 <= it < max_burst_size

// From the lowest bit, it has: 1 for a store, the first turn, the last turn, and the page.
pub type Visit { pub readonly bits: u32 where it < 1 << 27 }

// It's a store if any of its accesses is. By default, it's a burst by itself.
pub inline fn Visit.new(page: Page, access: Access, first: Turn = 0, last: Turn = 0) -> Visit {
  Visit { bits: u32(128 * page + 16 * last + 2 * first + Int(access is :store)) }
}

pub inline fn Visit.page(self) -> Page { Int(@bits / 128) }

pub inline fn Visit.access(self) -> Access {
  if @bits % 2 == 1 { :store } else { :load }
}

// These are its places in those two orders. A burst is listed in the first.
pub inline fn Visit.first_turn(self) -> Turn { Int(@bits / 2 % 8) }
pub inline fn Visit.last_turn(self) -> Turn { Int(@bits / 16 % 8) }

// Bursts are translated in batches of up to this many visits, and vector code takes a row at a
// time.
pub const batch_size = 768
pub const row_size = 16

pub type BatchSize = Int where 0 <= it <= batch_size

// Returns the burst that the visits begin with.
pub fn first_burst(visits: [Visit]) -> [Visit] {
  var end = 1
  while end < visits.size and visits[end].first_turn() > 0 { end += 1 }
  visits[..end]
}
