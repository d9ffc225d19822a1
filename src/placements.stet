// Which pages have frames, and which extents have a run of frames reserved for their pages.
import ./index_queue { IndexQueue }
import ./pages { Extent, Frame, Page, PageCount, PageSize }

// The reservations of one size, by their extents' indexes. The oldest has gone longest without a
// fault, so it's the least likely to fill.
data Reservations { queue: IndexQueue, first_frames: List<Frame> }

fn Reservations.new(extents: Size) -> Reservations {
  Reservations { queue: IndexQueue.new(extents), first_frames: List.filled(extents, 0) }
}

const group_pages = PageSize.medium.pages

// For one medium extent, this has a bit for each page that has a frame, and the size of the
// reservation that it's in.
data Group { filled: u16 = 0, reserved: PageSize? = none }

pub type Placements {
  large: Reservations,
  medium: Reservations,
  groups: List<Group>,
  pub readonly idle_frames: Size = 0,
}

pub fn Placements.new(pages: PageCount) -> Placements {
  Placements {
    large: Reservations.new(pages / PageSize.large.pages),
    medium: Reservations.new(pages / PageSize.medium.pages),
    groups: List.filled(pages.ceil_div(group_pages), Group {}),
  }
}

fn Placements.of_size(self, size: PageSize) -> edit Reservations {
  match size {
    :large => @large
    :medium => @medium
    :small => panic("only superpages are reserved")
  }
}

fn Placements.groups_in(self, superpage: Extent) -> edit [Group] {
  @groups[superpage.first() / group_pages..superpage.end() / group_pages]
}

pub inline fn Placements.has_frame(self, page: Page) -> Bool {
  (@groups[page / group_pages].filled >> (page % group_pages)) % 2 == 1
}

pub inline fn Placements.reservation_of(self, page: Page) -> Extent? {
  Extent.around(page, try @groups[page / group_pages].reserved)
}

pub fn Placements.oldest(self, size: PageSize) -> Extent? {
  Extent { size, index: try @of_size(size).queue.oldest() }
}

pub fn Placements.unfilled_pages(self, extent: Extent) -> Size {
  if extent.size is :small { return Int(not @has_frame(extent.index)) }
  extent.size.pages - @groups_in(extent).sum(group => group.filled.count_ones())
}

// Notes that a page outside any reservation has been given a frame, or has lost it.
pub inline fn Placements.toggle_frame(edit self, page: Page) {
  @groups[page / group_pages].filled ^= u16(1) << (page % group_pages)
}

pub fn Placements.add(edit self, extent: Extent, first_frame: Frame) {
  @idle_frames += @unfilled_pages(extent)
  for edit group in @groups_in(extent) { group.reserved = extent.size }
  edit reservations = @of_size(extent.size)
  reservations.queue.push(extent.index)
  reservations.first_frames[extent.index] = first_frame
}

// Returns the reservation's first frame.
pub fn Placements.remove(edit self, extent: Extent) -> Frame {
  @idle_frames -= @unfilled_pages(extent)
  for edit group in @groups_in(extent) { group.reserved = none }
  edit reservations = @of_size(extent.size)
  reservations.queue.remove(extent.index)
  reservations.first_frames[extent.index]
}

// Gives the page its place in the reservation, which then becomes the newest, or ends if it's full.
pub fn Placements.fill(edit self, extent: Extent, page: Page) -> Frame {
  @toggle_frame(page)
  @idle_frames -= 1
  edit reservations = @of_size(extent.size)
  reservations.queue.remove(extent.index)
  reservations.queue.push(extent.index)
  first_frame = reservations.first_frames[extent.index]
  is_group_full = @groups[page / group_pages].filled == u16.max_value()
  if is_group_full and @unfilled_pages(extent) == 0 { _ = @remove(extent) }
  first_frame + page - extent.first()
}
