// A buddy allocator of frames. A block of order n has 2^n frames, and starts at a multiple of that.
import ./pages { Frame, PageCount }

pub const max_order = 8

pub type Order = Int where 0 <= it <= max_order

// The free blocks of one order are in a list, linked by their first frames.
data Links { older: u32, newer: u32 }
data FreeList { newest: u32, size: Size = 0 }

pub type Buddy {
  lists: [FreeList; max_order + 1],
  stocked_orders: u32 = 0,  // a bit for each list that isn't empty
  marks: List<u8>,  // for a free block's first frame, 1 more than its order, and otherwise 0

  // A pair of frames shares its links, since two free blocks there would merge. The last item takes
  // the writes that fall off either end of a list.
  links: List<Links>,
}

pub fn Buddy.new(frames: PageCount) -> Buddy {
  end = frames.round_up(1 << max_order)
  var buddy = Buddy {
    lists: [FreeList { newest: u32(end) }; max_order + 1],
    marks: List.filled(end, 0),
    links: List.filled(end / 2 + 1, Links { older: 0, newer: 0 }),
  }

  // The newest block is used first, so going down makes allocation start at frame 0.
  var first = frames
  while first > 0 {
    order = min(first.trailing_zeros(), max_order)
    first -= 1 << order
    buddy.push(first, order)
  }

  buddy
}

inline fn Buddy.push(edit self, first: Frame, order: Order) {
  older = replace(edit @lists[order].newest, u32(first))
  @links[first / 2] = Links { older, newer: u32(@marks.size) }
  @links[older / 2].newer = u32(first)
  @marks[first] = u8(order + 1)
  @lists[order].size += 1
  @stocked_orders |= u32(1) << order
}

inline fn Buddy.remove(edit self, first: Frame, order: Order) {
  Links { older, newer } = @links[first / 2]
  @links[older / 2].newer = newer
  @links[newer / 2].older = older
  @marks[first] = 0
  edit list = @lists[order]
  list.newest = if list.newest == first { older } else { list.newest }
  list.size -= 1
  @stocked_orders ^= u32(list.size == 0) << order
}

// Returns a block's first frame. A larger block is split only if no smaller one will do.
pub fn Buddy.allocate(edit self, order: Order) -> Frame? {
  claim if result is some(first) { first % (1 << order) == 0 }

  large_enough = @stocked_orders >> order
  if large_enough == 0 { return none }

  found = order + large_enough.trailing_zeros()
  block = Int(@lists[found].newest) >> order
  @remove(block << order, found)
  for smaller in reverse order..found { @push((block << order) + (1 << smaller), smaller) }
  block << order
}

// Frees a block, which may be just a part of one that was allocated.
pub fn Buddy.release(edit self, first: Frame, order: Order) {
  require (first & ((1 << order) - 1)) == 0, @marks[first] == 0

  var start = first, merged = order
  while merged < max_order and @marks[start ^ (1 << merged)] == merged + 1 {
    @remove(start ^ (1 << merged), merged)
    start &= ~(1 << merged)
    merged += 1
  }

  @push(start, merged)
}

pub fn Buddy.is_empty(self) -> Bool { @stocked_orders == 0 }

// Counts the free frames that are in blocks of this order or above.
pub fn Buddy.free_frames(self, at_least: Order = 0) -> Int {
  var frames = 0
  for order in at_least..=max_order { frames += @lists[order].size << order }
  frames
}
