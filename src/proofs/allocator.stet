// What's true when a block is given out, while reservations are being broken up, and once every
// frame holds a page.
part of allocator

// The buddy allocator doesn't know the size of memory. But the frames that it has just given out
// were free, and only a frame that exists can be.
proof fn a_free_block_is_in_memory(
  before: Allocator,
  after: Buddy,
  first_frame: Frame,
  size: PageSize,
) {
  require first_frame % size.pages == 0, before.buddy.is_with_block(after, first_frame, size.order)
  claim every frame: Frame {
    if first_frame <= frame < first_frame + size.pages { before.buddy.is_free(frame) }
  }

  claim first_frame + size.pages <= before.frames

  prove before.buddy.is_free(first_frame + size.pages - 1)
}

// A block's frames aren't free any more, so to show that none is lost, this names the page that
// each one is for.
proof fn each_frame_has_a_page(placements: Placements, extent: Extent, first_frame: Frame) {
  require extent.end() <= max_pages
  require every page: Page {
    if extent.has(page) {
      placements.frame_for(page) == first_frame + page - extent.first()
    }
  }

  claim every frame: Frame {
    if first_frame <= frame < first_frame + extent.size.pages {
      placements.frame_for(extent.first() + frame - first_frame) == frame
    }
  }
}

// Says whether the same pages have the same frames, and no other page has become reserved.
spec fn Allocator.has_only_split(self, before: Allocator) -> Bool {
  every page: Page {
    @placements.is_filled(page) == before.placements.is_filled(page)
      and @frame_of(page) == before.frame_of(page)
      and (@placements.reserved_size(page) is none
        or before.placements.reserved_size(page) is not none)
  }
}

// Breaking up a reservation leaves a free frame, or else a smaller reservation.
spec fn Allocator.has_gained_from(self, size: PageSize) -> Bool {
  not @buddy.has_nothing() or (size is :large and @reserves(:medium))
}

spec fn Allocator.reserves(self, size: PageSize) -> Bool {
  any page: Page { @placements.reserved_size(page) == size }
}

// The reservation is gone, and its first `done` pages' parts have been freed or reserved again.
spec fn is_split_to(
  placements: Placements,
  buddy: Buddy,
  before: Allocator,
  extent: Extent,
  first_frame: Int,
  done: Int,
) -> Bool {
  (every page: Page {
    extent.has(page) or placements.agrees(before.placements, page)
  })
    and (every page: Page {
      if extent.has(page) {
        frame = first_frame + page - extent.first()
        is_done = page < extent.first() + done
        placements.is_filled(page) == before.placements.is_filled(page)
          and match placements.reserved_size(page) {
            some(size) => is_done
              and size is :medium
              and extent.size is :large
              and placements.is_partly_filled(Extent.around(page, size))
            none => true
          }
          and match placements.frame_for(page) {
            some(kept) => kept == frame and not buddy.is_free(frame)
            none => buddy.is_free(frame) == is_done
          }
      }
    })
    and every frame: Frame {
      first_frame <= frame < first_frame + extent.size.pages
        or buddy.is_free(frame) == before.buddy.is_free(frame)
    }
}

proof fn frame_holds_a_page(allocator: Allocator, frame: Frame) {
  require allocator.is_exhausted(), frame < allocator.frames
  claim any page: Page { allocator.frame_of(page) == frame }
}

// A reservation lacks a page, whose frame holds no other.
proof fn a_reservation_leaves_room(allocator: Allocator, page: Page) {
  claim allocator.placements.reserved_size(page) is none or not allocator.is_exhausted()

  reservations_are_whole(allocator.placements)
  prove every other: Page {
    if allocator.is_exhausted() and allocator.placements.frame_for(other) is not none {
      allocator.placements.is_filled(other)
    }
  } by {
    frame_holds_a_page(allocator, allocator.placements.frame_for(other) else 0)
  }
}

// If a page comes in for one that's evicted, the only frame that it can have is the victim's.
pub proof fn stays_exhausted(before: Allocator, after: Allocator, victim: Page, page: Page) {
  require before.is_exhausted(), after.frames == before.frames
  require before.frame_of(page) is none, after.frame_of(page) is not none
  require every other: Page {
    other == page or other == victim or after.frame_of(other) == before.frame_of(other)
  }

  claim after.is_exhausted()

  frame_holds_a_page(before, after.frame_of(page) else 0)
  prove after.frame_of(page) == before.frame_of(victim)
}
