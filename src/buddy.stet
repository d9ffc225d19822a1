// A buddy allocator of frames. A block of order n has 2^n frames, and starts at a multiple of that.
part proofs/buddy

import ./free_lists { Block, FreeLists, Order, max_order, pair_of }
import ./pages { Frame, PageCount }

pub type Buddy { blocks: FreeLists }
  // The free blocks are aligned, and no two overlap.
  claim every first: Frame, order: Order {
    if @blocks.has(first, order) { first % (1 << order) == 0 }
  }
  claim every a: Frame, order: Order, b: Frame, other: Order {
    if a < b and @blocks.has(a, order) and @blocks.has(b, other) { a + (1 << order) <= b }
  }

pub spec fn is_within(frame: Int, first: Int, order: Order) -> Bool {
  first <= frame < first + (1 << order)
}

pub spec fn Buddy.is_free(self, frame: Int) -> Bool {
  any first: Frame, order: Order { @blocks.has(first, order) and is_within(frame, first, order) }
}

pub spec fn Buddy.has_nothing(self) -> Bool {
  every frame: Frame { not @is_free(frame) }
}

pub spec fn Buddy.has_none_of(self, first: Int, order: Order) -> Bool {
  every frame: Frame { not (is_within(frame, first, order) and @is_free(frame)) }
}

// Says whether the free frames are just those of `other` and those of the block.
pub spec fn Buddy.is_with_block(self, other: Buddy, first: Int, order: Order) -> Bool {
  every frame: Frame {
    @is_free(frame) == (other.is_free(frame) or is_within(frame, first, order))
  }
}

pub fn Buddy.new(frames: PageCount) -> Buddy {
  claim every frame: Frame { result.is_free(frame) == (frame < frames) }

  // The newest block is used first, so going down makes allocation start at frame 0.
  var buddy = Buddy { blocks: FreeLists.new(frames) }, first = frames
  while first > 0 {
    invariant first == frames or first % 2 == 0
    invariant every frame: Frame { buddy.is_free(frame) == (first <= frame < frames) }

    order = min(first.trailing_zeros(), max_order)
    prove first % (1 << order) == 0 and (order > 0 or first % 2 == 1)
    first -= 1 << order
    prove order > 0 or not buddy.is_free(first + 1)
    buddy.add_block(first, order)
  }

  buddy
}

fn Buddy.add_block(edit self, first: Frame, order: Order) {
  proved require first % (1 << order) == 0 and @has_none_of(first, order)
  proved require order > 0 or not @blocks.has(pair_of(first), 0)
  claim @is_with_block(old self, first, order)

  prove is_within(first, first, order) and (order == 0 or is_within(pair_of(first), first, order))
  @blocks.push(first, order)
}

fn Buddy.remove_block(edit self, first: Frame, order: Order) {
  proved require @blocks.has(first, order)
  claim first % (1 << order) == 0 and @has_none_of(first, order)
  claim (old self).is_with_block(self, first, order)

  @blocks.remove(first, order)
}

// Returns a block's first frame. A larger block is split only if no smaller one will do.
pub fn Buddy.allocate(edit self, order: Order) -> Frame? {
  claim if result is some(first) { first % (1 << order) == 0 }

  // All of the block's frames were free, and they're the only ones that no longer are.
  claim if result is some(first) {
    @has_none_of(first, order) and (old self).is_with_block(self, first, order)
  }

  claim if result is none { self == old self and (order > 0 or @has_nothing()) }

  Block { first, order: found } = try @blocks.smallest(at_least: order)
  @remove_block(first, found)
  for smaller in reverse order..found {
    // The block that's taken halves each time, and its upper half goes back.
    invariant first % (1 << smaller) == 0 and @has_none_of(first, smaller)

    // Nothing else has changed.
    invariant (old self).is_with_block(self, first, smaller)

    prove not @is_free(first)
    @add_block(first + (1 << smaller), smaller)
  }

  first
}

// Frees a block, which may be just a part of one that was allocated.
pub fn Buddy.release(edit self, first: Frame, order: Order) {
  require (first & ((1 << order) - 1)) == 0
  proved require @has_none_of(first, order)
  claim @is_with_block(old self, first, order)

  var start = first, merged = order
  while merged < max_order and @blocks.is_listed(start ^ (1 << merged), merged) {
    // The merged block is aligned, and is out of the lists until the end.
    invariant start % (1 << merged) == 0 and @has_none_of(start, merged)
    invariant every frame: Frame {
      (@is_free(frame) or is_within(frame, start, merged))
        == ((old self).is_free(frame) or is_within(frame, first, order))
    }

    proof buddies_make_a_block(start, merged)
    @remove_block(start ^ (1 << merged), merged)
    start &= ~(1 << merged)
    merged += 1
  }

  @add_block(start, merged)
}

pub fn Buddy.has_block(self, order: Order) -> Bool {
  claim order > 0 or result != @has_nothing()

  @blocks.smallest(at_least: order) is not none
}

// Counts the free frames that are in blocks of this order or above.
pub fn Buddy.free_frames(self, at_least: Order = 0) -> Int {
  var frames = 0
  for order in at_least..=max_order { frames += @blocks.count(order) << order }
  frames
}
