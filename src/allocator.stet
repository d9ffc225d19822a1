// Chooses a frame for each page that faults. The first touch of an empty extent reserves an aligned
// run of frames for all of its pages, so that it can become a superpage without any copying.
part proofs/allocator

import ./buddy { Buddy }
import ./pages { Extent, Frame, Page, PageCount, PageSize, max_pages }
import ./placements { Placements, reservations_are_whole }

const superpage_sizes = [PageSize.large, PageSize.medium]

// A superpage has this many parts of the next size down.
const parts_per_superpage = 16

pub data Counts { reservations: Int = 0, breakups: Int = 0 }

pub type Allocator {
  pub readonly buddy: Buddy,
  placements: Placements,
  pub readonly counts: Counts = Counts {},
  pub readonly frames: ProofOnly<PageCount>,
}
  // Each frame is either free, or is for a page that has it or has it reserved. None is lost.
  claim every frame: Frame {
    (frame < @frames)
      == (@buddy.is_free(frame) or any page: Page { @placements.frame_for(page) == frame })
  }
  claim every page: Page {
    if @placements.frame_for(page) is some(frame) {
      0 <= frame < @frames and not @buddy.is_free(frame)
    }
  }
  // No frame is for two pages.
  claim every a: Page, b: Page {
    if a != b and @placements.frame_for(a) is some(frame) { @placements.frame_for(b) != frame }
  }
  // A reservation has at least one page that's resident, and one that isn't.
  claim every page: Page {
    if @placements.reserved_size(page) is some(size) {
      @placements.is_partly_filled(Extent.around(page, size))
    }
  }

// The frame that the page has been given.
pub spec fn Allocator.frame_of(self, page: Page) -> Int? {
  if @placements.is_filled(page) { @placements.frame_for(page) } else { none }
}

// Says whether every frame holds a page, so that none is free or only reserved.
pub spec fn Allocator.is_exhausted(self) -> Bool {
  every frame: Frame {
    frame >= @frames or any page: Page { @frame_of(page) == frame }
  }
}

pub spec fn Allocator.reserves_nothing(self) -> Bool {
  every page: Page { @placements.reserved_size(page) is none }
}

// Says whether just the extent's pages have new frames: an aligned block, which no page had before.
pub spec fn Allocator.has_given_block(
  self,
  before: Allocator,
  extent: Extent,
  first_frame: Int,
) -> Bool {
  first_frame % extent.size.pages == 0
    and first_frame + extent.size.pages <= @frames
    and (every page: Page {
      @frame_of(page)
        == if extent.has(page) {
          first_frame + page - extent.first()
        } else {
          before.frame_of(page)
        }
    })
    and every page: Page {
      if before.frame_of(page) is some(frame) {
        frame < first_frame or frame >= first_frame + extent.size.pages
      }
    }
}

pub fn Allocator.new(pages: PageCount, frames: PageCount) -> Allocator {
  claim result.frames == frames and every page: Page { result.frame_of(page) is none }
  claim result.reserves_nothing()

  Allocator {
    buddy: Buddy.new(frames),
    placements: Placements.new(pages),
    frames: proof_only(frames),
  }
}

pub fn Allocator.idle_frames(self) -> Size { @placements.idle_frames }

pub fn Allocator.reservation_of(self, page: Page) -> Extent? {
  claim if result is some(extent) {
    extent.has(page) and not @reserves_nothing() and not @is_exhausted()
  }

  proof a_reservation_leaves_room(self, page)
  @placements.reservation_of(page)
}

pub fn Allocator.filled_pages(self, extent: Extent) -> Size {
  extent.size.pages - @placements.unfilled_pages(extent)
}

// `largest` is the largest reservation to try. Returns none only if every frame holds a page.
pub fn Allocator.allocate(edit self, page: Page, largest: PageSize) -> Frame? {
  require not @placements.has_frame(page)
  claim @frame_of(page) == result
  claim every other: Page {
    other == page or @frame_of(other) == (old self).frame_of(other)
  }

  claim if result is some(frame) {
    frame < @frames and every other: Page { (old self).frame_of(other) != frame }
  } else {
    @is_exhausted()
  }

  claim if largest is :small and (old self).reserves_nothing() { @reserves_nothing() }

  if @placements.reservation_of(page) is some(extent) { return @placements.fill(extent, page) }
  if largest is not :small and @reserve(page, largest) is some(frame) { return frame }

  if not @buddy.has_block(0) { @make_room(:small) }
  frame = try @buddy.allocate(0)
  proof reservations_are_whole(@placements)
  @placements.place(page, proof_only(frame))
  frame
}

// Gives a block to all of an extent's pages at once, and returns its first frame. Returns none if
// any of them has a frame, or if no block is free.
pub fn Allocator.allocate_all(edit self, extent: Extent) -> Frame? {
  proved require extent.size is not :small and @reserves_nothing()
  claim @reserves_nothing()
  claim if result is some(first_frame) {
    @has_given_block(old self, extent, first_frame) and every page: Page {
      if extent.has(page) { (old self).frame_of(page) is none }
    }
  } else {
    self == old self
  }

  if @placements.unfilled_pages(extent) < extent.size.pages { return none }
  first_frame = try @buddy.allocate(extent.size.order)
  proof a_free_block_is_in_memory(old self, @buddy, first_frame, extent.size)
  @placements.place_all(extent, proof_only(first_frame))
  proof each_frame_has_a_page(@placements, extent, first_frame)
  first_frame
}

// Takes a block for an extent's pages, and then frees their old frames, which are in page order.
// Returns the block's first frame, or none if no block is free.
pub fn Allocator.move_all(edit self, extent: Extent, old_frames: [Frame]) -> Frame? {
  proved require extent.size is not :small and @reserves_nothing()
  proved require extent.end() <= max_pages and old_frames.size == extent.size.pages
  proved require every page: Page {
    if extent.has(page) { @frame_of(page) == old_frames[page - extent.first()] }
  }

  claim @reserves_nothing()
  claim if result is some(first_frame) { @has_given_block(old self, extent, first_frame) }

  first_frame = try @buddy.allocate(extent.size.order)
  proof a_free_block_is_in_memory(old self, @buddy, first_frame, extent.size)
  spec before_freeing = @buddy
  for done, frame in old_frames {
    // Just the old frames of the pages that are done have been freed.
    invariant every other: Frame {
      @buddy.is_free(other)
        == (before_freeing.is_free(other) or any page: Page {
          extent.first() <= page < extent.first() + done and @placements.frame_for(page) == other
        })
    }

    @buddy.release(frame, 0)
  }

  @placements.place_all(extent, proof_only(first_frame))
  proof each_frame_has_a_page(@placements, extent, first_frame)
  first_frame
}

// An extent that's losing pages isn't about to fill, so its reservation is given up.
pub fn Allocator.release(edit self, page: Page, frame: Frame) {
  require @placements.has_frame(page)
  proved require @frame_of(page) == frame
  claim every other: Page {
    @frame_of(other) == if other == page { none } else { (old self).frame_of(other) }
  }

  claim if (old self).reserves_nothing() { @reserves_nothing() }

  while @placements.reservation_of(page) is some(extent) {
    invariant @has_only_split(old self)

    @break_up(extent)
  }

  proof reservations_are_whole(@placements)
  @placements.clear(page)
  @buddy.release(frame, 0)
}

// Reserves the largest empty extent around the page that there's a block for, if there is one, and
// returns the page's frame in it.
fn Allocator.reserve(edit self, page: Page, largest: PageSize) -> Frame? {
  proved require @placements.frame_for(page) is none
  claim @frame_of(page) == result and (result is not none or @has_only_split(old self))
  claim every other: Page {
    other == page or @frame_of(other) == (old self).frame_of(other)
  }

  for size in superpage_sizes {
    invariant @has_only_split(old self)

    extent = Extent.around(page, size)
    if size.pages > largest.pages or @placements.unfilled_pages(extent) < size.pages { continue }
    if not @buddy.has_block(size.order) { @make_room(size) }
    if @start_reservation(extent, page) is some(frame) { return frame }
  }

  none
}

fn Allocator.start_reservation(edit self, extent: Extent, page: Page) -> Frame? {
  proved require extent.has(page) and extent.size is not :small
  proved require every other: Page {
    if extent.has(other) { @placements.frame_for(other) is none }
  }

  claim @frame_of(page) == result and (result is not none or self == old self)
  claim every other: Page {
    other == page or @frame_of(other) == (old self).frame_of(other)
  }

  first_frame = try @buddy.allocate(extent.size.order)
  proof a_free_block_is_in_memory(old self, @buddy, first_frame, extent.size)
  @counts.reservations += 1
  @placements.add(extent, first_frame)
  frame = @placements.fill(extent, page)

  proof reservations_are_whole(old @placements)
  prove @placements.is_full(extent) or @placements.is_partly_filled(extent)
  prove every other: Page {
    if (old @placements).reserved_size(other) is some(size) {
      not Extent.around(other, size).has(page)
        and @placements.is_partly_filled(Extent.around(other, size))
    }
  }

  proof each_frame_has_a_page(@placements, extent, first_frame)
  frame
}

// Breaks up the oldest reservation of the next size up, for lack of a free block. That always frees
// a single frame, but a large one may have no empty 64 KiB. It doesn't try another then, since one
// fault could go through them all.
fn Allocator.make_room(edit self, size: PageSize) {
  claim @has_only_split(old self)
  claim if size is :small and @buddy.has_nothing() {
    not @reserves(:large) and not @reserves(:medium)
  }

  match size {
    :large => {}
    :medium => @break_up_oldest(:large)
    :small => {
      if @placements.oldest(:medium) is none { @break_up_oldest(:large) }
      if not @buddy.has_block(0) { @break_up_oldest(:medium) }
    }
  }
}

fn Allocator.break_up_oldest(edit self, size: PageSize) {
  claim @has_only_split(old self)
  claim self == old self or @has_gained_from(size)
  claim if (old self).reserves(size) { @has_gained_from(size) }

  @break_up(@placements.oldest(size) else return)
  @counts.breakups += 1
}

// Splits a reservation into its parts. Empty parts are freed, and partly filled ones stay reserved.
fn Allocator.break_up(edit self, extent: Extent) {
  claim @has_only_split(old self) and @has_gained_from(extent.size)

  first_frame = @placements.remove(extent)
  size: PageSize = if extent.size is :large { :medium } else { :small }
  for number in 0..parts_per_superpage {
    invariant is_split_to(@placements, @buddy, old self, extent, first_frame, number * size.pages)

    offset = number * size.pages
    part = Extent.around(extent.first() + offset, size)
    unfilled = @placements.unfilled_pages(part)
    if unfilled == size.pages {
      @buddy.release(first_frame + offset, size.order)
    } else if unfilled > 0 {
      @placements.add(part, first_frame + offset)
    }
  }

  prove (old @placements).reserved_size(extent.first()) == extent.size
  prove not (old @placements).is_full(extent)
}
