// The buddy allocator's free blocks, in a list for each order. A block goes by its first frame.
import ./pages { Frame, PageCount, max_pages }

pub const max_order = 8

pub type Order = Int where 0 <= it <= max_order

data Links { older: u32, newer: u32 }
data FreeList { newest: u32, size: Size = 0 }

pub type FreeLists {
  lists: [FreeList; max_order + 1],
  stocked_orders: u32 = 0,  // a bit for each list that isn't empty
  marks: List<u8>,  // for a free block's first frame, 1 more than its order, and otherwise 0

  // A pair of frames shares its links, since two free blocks there would merge. The last item takes
  // the writes that fall off either end of a list.
  links: List<Links>,
}
  claim @end() <= max_pages and @end() % (1 << max_order) == 0 and @links.size == @end() / 2 + 1
  claim every mark in @marks { mark <= max_order + 1 }
  claim every first in 0..@end() {
    if @marks[first] != 0 { @marks[pair_of(first)] == 0 and @is_linked(first) }
  }
  claim every order: Order {
    newest = @lists[order].newest
    newest == @end() or (@has(newest, order) and @links[newest / 2].newer == @end())
  }
  claim every order: Order {
    @lists[order].size == @marks.count(mark => mark == order + 1)
  }
  claim @stocked_orders < 2 << max_order
  claim every order: Order {
    ((@stocked_orders >> order) % 2 == 1) == (@lists[order].size > 0)
  }

// This is past the last frame, and a link to it ends a list.
pub spec fn FreeLists.end(self) -> Size { @marks.size }

pub spec fn FreeLists.has(self, first: Int, order: Order) -> Bool {
  0 <= first < @end() and @marks[first] == order + 1
}

pub spec fn pair_of(frame: Int) -> Int {
  if frame % 2 == 0 { frame + 1 } else { frame - 1 }
}

// The block's neighbors in its list are blocks of the same order, and link back to it.
spec fn FreeLists.is_linked(self, first: Int) -> Bool {
  require 0 <= first < @end() < 2 * @links.size - 1 and 1 <= @marks[first] <= max_order + 1

  Links { older, newer } = @links[first / 2]
  order = @marks[first] - 1
  (older == @end() or (@has(older, order) and @links[older / 2].newer == first))
    and if newer == @end() {
      @lists[order].newest == first
    } else {
      @has(newer, order) and @links[newer / 2].older == first
    }
}

// Makes empty lists, for blocks among this many frames.
pub fn FreeLists.new(frames: PageCount) -> FreeLists {
  claim result.end() >= frames
  claim every first: Int, order: Order { not result.has(first, order) }

  end = frames.round_up(1 << max_order)
  FreeLists {
    lists: [FreeList { newest: u32(end) }; max_order + 1],
    marks: List.filled(end, 0),
    links: List.filled(end / 2 + 1, Links { older: 0, newer: 0 }),
  }
}

pub inline fn FreeLists.is_listed(self, first: Int, order: Order) -> Bool {
  claim result == @has(first, order)

  @marks[first] == order + 1
}

pub inline fn FreeLists.push(edit self, first: Frame, order: Order) {
  proved require every other: Order { not @has(first, other) and not @has(pair_of(first), other) }
  claim @end() == old @end()
  claim every at: Int, other: Order {
    @has(at, other) == ((at == first and other == order) or (old self).has(at, other))
  }

  older = replace(edit @lists[order].newest, u32(first))
  @links[first / 2] = Links { older, newer: u32(@marks.size) }
  @links[older / 2].newer = u32(first)
  @marks[first] = u8(order + 1)
  @lists[order].size += 1
  @stocked_orders |= u32(1) << order
}

pub inline fn FreeLists.remove(edit self, first: Frame, order: Order) {
  proved require @has(first, order)
  claim @end() == old @end()
  claim every at: Int, other: Order {
    @has(at, other) == (at != first and (old self).has(at, other))
  }

  Links { older, newer } = @links[first / 2]
  @links[older / 2].newer = newer
  @links[newer / 2].older = older
  @marks[first] = 0
  edit list = @lists[order]
  list.newest = if list.newest == first { older } else { list.newest }
  list.size -= 1
  @stocked_orders ^= u32(list.size == 0) << order
}

pub data Block { first: Frame, order: Order }

// Returns the newest block of the smallest order that has one, from this order up.
pub inline fn FreeLists.smallest(self, at_least: Order) -> Block? {
  claim match result {
    some(block) => block.order >= at_least and @has(block.first, block.order)
    none => every first: Int, order: Order { order < at_least or not @has(first, order) }
  }

  large_enough = @stocked_orders >> at_least
  if large_enough == 0 { return none }

  order = at_least + large_enough.trailing_zeros()
  first = Int(@lists[order].newest)
  if first == @marks.size { panic("a list that isn't empty has a newest block") }
  Block { first, order }
}

pub fn FreeLists.count(self, order: Order) -> Size { @lists[order].size }
