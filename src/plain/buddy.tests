// A buddy allocator of frames. A block of order n has 2^n frames, and starts at a multiple of that.
import ../pages { Frame, PageCount }
import ./index_queue { IndexQueue }

pub const max_order = 8

pub type Order = Int where 0 <= it <= max_order

// free[n] has the free blocks of order n, each as its first frame divided by its size.
pub type Buddy { free: List<IndexQueue> }

pub fn Buddy.new(frames: PageCount) -> Buddy {
  var buddy = Buddy {
    free: List.filled_by(max_order + 1, order => IndexQueue.new(frames >> order)),
  }

  // The newest block is used first, so going down makes allocation start at frame 0.
  for frame in reverse 0..frames { buddy.release(frame, 0) }
  buddy
}

// Returns a block's first frame. A larger block is split only if no smaller one will do.
pub fn Buddy.allocate(edit self, order: Order) -> Frame? {
  for found in order..=max_order {
    var block = @free[found].newest() else continue
    @free[found].remove(block)
    for smaller in reverse order..found {
      block *= 2
      @free[smaller].push(block + 1)
    }

    return block << order
  }

  none
}

// Frees a block, which may be just a part of one that was allocated.
pub fn Buddy.release(edit self, first: Frame, order: Order) {
  require first % (1 << order) == 0

  var block = first >> order, merged = order
  while merged < max_order and @free[merged].has(block ^ 1) {
    @free[merged].remove(block ^ 1)
    block /= 2
    merged += 1
  }

  @free[merged].push(block)
}

// Counts the free frames that are in blocks of this order or above.
pub fn Buddy.free_frames(self, at_least: Order = 0) -> Int {
  var frames = 0
  for order in at_least..=max_order { frames += @free[order].size << order }
  frames
}
