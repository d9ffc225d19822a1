// Chooses a frame for each page that faults. The first touch of an empty extent reserves an aligned
// run of frames for all of its pages, so that it can become a superpage without any copying.
import ../allocator { Counts }
import ../pages { Extent, Frame, Page, PageCount, PageSize }
import ./buddy { Buddy }
import ./index_queue { IndexQueue }

const superpage_sizes = [PageSize.large, PageSize.medium]

// The reservations of one size, by their extents' indexes. Each has at least one page that's
// resident and one that isn't. The oldest has gone longest without a fault since it was made or
// split off, so it's the least likely to fill.
data Reservations { queue: IndexQueue, first_frames: List<Frame> }

fn Reservations.new(extents: Size) -> Reservations {
  Reservations { queue: IndexQueue.new(extents), first_frames: List.filled(extents, 0) }
}

// Every frame is free, or holds a page, or is idle in one reservation.
pub type Allocator {
  pub readonly buddy: Buddy,
  large: Reservations,
  medium: Reservations,
  has_frame: List<Bool>,  // for each page
  pub readonly idle_frames: Size = 0,
  pub readonly counts: Counts = Counts {},
}

pub fn Allocator.new(pages: PageCount, frames: PageCount) -> Allocator {
  Allocator {
    buddy: Buddy.new(frames),
    large: Reservations.new(pages / PageSize.large.pages),
    medium: Reservations.new(pages / PageSize.medium.pages),
    has_frame: List.filled(pages, false),
  }
}

// `largest` is the largest reservation to try. Returns none only if every frame holds a page.
pub fn Allocator.allocate(edit self, page: Page, largest: PageSize) -> Frame? {
  require not @has_frame[page]

  if @reservation_of(page) is none { @reserve(page, largest) }
  if @reservation_of(page) is some(extent) { return @fill(extent, page) }

  frame = try @allocate_block(:small)
  @has_frame[page] = true
  frame
}

// Gives every page of the extent its place in a block, if one is free.
pub fn Allocator.take_block(edit self, extent: Extent) -> Frame? {
  first_frame = try @allocate_block(extent.size)
  @has_frame[extent.first()..extent.end()].fill(true)
  first_frame
}

// Frees a frame whose page has been copied to another.
pub fn Allocator.free_frame(edit self, frame: Frame) { @buddy.release(frame, 0) }

// An extent that's losing pages isn't about to fill, so its reservation is given up.
pub fn Allocator.release(edit self, page: Page, frame: Frame) {
  require @has_frame[page]

  while @reservation_of(page) is some(extent) { @break_up(extent) }
  @has_frame[page] = false
  @buddy.release(frame, 0)
}

fn Allocator.of_size(self, size: PageSize) -> edit Reservations {
  match size {
    :large => @large
    :medium => @medium
    :small => panic("only superpages are reserved")
  }
}

pub fn Allocator.reservation_of(self, page: Page) -> Extent? {
  for size in superpage_sizes {
    extent = Extent.around(page, size)
    if @of_size(size).queue.has(extent.index) { return extent }
  }

  none
}

fn Allocator.unfilled_pages(self, extent: Extent) -> Size {
  @has_frame[extent.first()..extent.end()].count(is_filled => not is_filled)
}

// Reserves the largest empty extent around the page that there's a block for, if there is one.
fn Allocator.reserve(edit self, page: Page, largest: PageSize) {
  for size in superpage_sizes {
    extent = Extent.around(page, size)
    if size.pages > largest.pages or @unfilled_pages(extent) < size.pages { continue }
    first_frame = @allocate_block(size) else continue
    @add(extent, first_frame)
    @counts.reservations += 1
    return
  }
}

fn Allocator.add(edit self, extent: Extent, first_frame: Frame) {
  @idle_frames += @unfilled_pages(extent)
  edit reservations = @of_size(extent.size)
  reservations.queue.push(extent.index)
  reservations.first_frames[extent.index] = first_frame
}

// Returns the reservation's first frame.
fn Allocator.remove(edit self, extent: Extent) -> Frame {
  @idle_frames -= @unfilled_pages(extent)
  edit reservations = @of_size(extent.size)
  reservations.queue.remove(extent.index)
  reservations.first_frames[extent.index]
}

// Gives the page its place in the reservation, which then becomes the newest, or ends if it's full.
fn Allocator.fill(edit self, extent: Extent, page: Page) -> Frame {
  first_frame = @remove(extent)
  @has_frame[page] = true
  if @unfilled_pages(extent) > 0 { @add(extent, first_frame) }
  first_frame + page - extent.first()
}

// If no block is free, this breaks up the oldest reservation of the next size up. That always frees
// a single frame, but a large one may have no empty 64 KiB. It doesn't try another then, since one
// fault could go through them all.
fn Allocator.allocate_block(edit self, size: PageSize) -> Frame? {
  if @buddy.allocate(size.order) is some(first_frame) { return first_frame }

  match size {
    :large => {}
    :medium => @break_up_oldest(:large)
    :small => {
      if @medium.queue.size == 0 { @break_up_oldest(:large) }
      if @buddy.free_frames() == 0 { @break_up_oldest(:medium) }
    }
  }

  @buddy.allocate(size.order)
}

fn Allocator.break_up_oldest(edit self, size: PageSize) {
  index = @of_size(size).queue.oldest() else return
  @break_up(Extent { size, index })
  @counts.breakups += 1
}

// Splits a reservation into 16 parts. Empty parts are freed, and partly filled ones stay reserved.
fn Allocator.break_up(edit self, extent: Extent) {
  first_frame = @remove(extent)
  size: PageSize = if extent.size is :large { :medium } else { :small }
  for offset in 0..extent.size.pages by size.pages {
    part = Extent.around(extent.first() + offset, size)
    unfilled = @unfilled_pages(part)
    if unfilled == size.pages {
      @buddy.release(first_frame + offset, size.order)
    } else if unfilled > 0 {
      @add(part, first_frame + offset)
    }
  }
}
