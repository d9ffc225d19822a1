// Chooses a frame for each page that faults. The first touch of an empty extent reserves an aligned
// run of frames for all of its pages, so that it can become a superpage without any copying.
import ./buddy { Buddy }
import ./pages { Extent, Frame, Page, PageCount, PageSize }
import ./placements { Placements }

const superpage_sizes = [PageSize.large, PageSize.medium]

// A superpage has this many parts of the next size down.
const parts_per_superpage = 16

pub data Counts { reservations: Int = 0, breakups: Int = 0 }

// Every frame is free, or holds a page, or is idle in one reservation.
pub type Allocator {
  pub readonly buddy: Buddy,
  placements: Placements,
  pub readonly counts: Counts = Counts {},
}

pub fn Allocator.new(pages: PageCount, frames: PageCount) -> Allocator {
  Allocator { buddy: Buddy.new(frames), placements: Placements.new(pages) }
}

pub fn Allocator.idle_frames(self) -> Size { @placements.idle_frames }

// `largest` is the largest reservation to try. Returns none only if every frame holds a page.
pub fn Allocator.allocate(edit self, page: Page, largest: PageSize) -> Frame? {
  require not @placements.has_frame(page)

  if @placements.reservation_of(page) is some(extent) { return @placements.fill(extent, page) }
  if largest is not :small and @reserve(page, largest) is some(frame) { return frame }

  if not @buddy.has_block(0) { @make_room(:small) }
  frame = try @buddy.allocate(0)
  @placements.toggle_frame(page)
  frame
}

// An extent that's losing pages isn't about to fill, so its reservation is given up.
pub fn Allocator.release(edit self, page: Page, frame: Frame) {
  require @placements.has_frame(page)

  while @placements.reservation_of(page) is some(extent) { @break_up(extent) }
  @placements.toggle_frame(page)
  @buddy.release(frame, 0)
}

// Reserves the largest empty extent around the page that there's a block for, if there is one, and
// returns the page's frame in it.
fn Allocator.reserve(edit self, page: Page, largest: PageSize) -> Frame? {
  for size in superpage_sizes {
    extent = Extent.around(page, size)
    if size.pages > largest.pages or @placements.unfilled_pages(extent) < size.pages { continue }
    if not @buddy.has_block(size.order) { @make_room(size) }
    first_frame = @buddy.allocate(size.order) else continue
    @placements.add(extent, first_frame)
    @counts.reservations += 1
    return @placements.fill(extent, page)
  }

  none
}

// Breaks up the oldest reservation of the next size up, for lack of a free block. That always frees
// a single frame, but a large one may have no empty 64 KiB. It doesn't try another then, since one
// fault could go through them all.
fn Allocator.make_room(edit self, size: PageSize) {
  match size {
    :large => {}
    :medium => @break_up_oldest(:large)
    :small => {
      if @placements.oldest(:medium) is none { @break_up_oldest(:large) }
      if not @buddy.has_block(0) { @break_up_oldest(:medium) }
    }
  }
}

fn Allocator.break_up_oldest(edit self, size: PageSize) {
  @break_up(@placements.oldest(size) else return)
  @counts.breakups += 1
}

// Splits a reservation into its parts. Empty parts are freed, and partly filled ones stay reserved.
fn Allocator.break_up(edit self, extent: Extent) {
  first_frame = @placements.remove(extent)
  size: PageSize = if extent.size is :large { :medium } else { :small }
  for number in 0..parts_per_superpage {
    offset = number * size.pages
    part = Extent.around(extent.first() + offset, size)
    unfilled = @placements.unfilled_pages(part)
    if unfilled == size.pages {
      @buddy.release(first_frame + offset, size.order)
    } else if unfilled > 0 {
      @placements.add(part, first_frame + offset)
    }
  }
}
