// Which pages have frames, and which extents have a run of frames reserved for their pages.
part proofs/placements

import ./index_queue { IndexQueue }
import ./pages { Extent, Frame, Page, PageCount, PageSize, max_pages }

// The reservations of one size, by their extents' indexes. The oldest has gone longest without a
// fault since it was made or split off, so it's the least likely to fill.
data Reservations { queue: IndexQueue, first_frames: List<Frame> }

fn Reservations.new(extents: Size) -> Reservations {
  Reservations { queue: IndexQueue.new(extents), first_frames: List.filled(extents, 0) }
}

const group_pages = PageSize.medium.pages

// For one medium extent, this has a bit for each page that has a frame, and the size of the
// reservation that it's in.
data Group { filled: u16 = 0, reserved: PageSize? = none }

pub type Placements {
  large: Reservations,
  medium: Reservations,
  groups: List<Group>,
  pub readonly idle_frames: Size = 0,
  unreserved_frames: ProofOnly<List<Int>>,  // for each page that has one outside a reservation
}
  claim @unreserved_frames.size == @pages() <= max_pages
  claim @large.first_frames.size == @large.queue.limit() <= @groups.size / 16
  claim @medium.first_frames.size == @medium.queue.limit() <= @groups.size
  // The groups and the queues agree about what's reserved.
  claim every at, group in @groups {
    group.reserved != :small
      and (group.reserved == :large) == @large.queue.has(at / 16)
      and (group.reserved == :medium) == @medium.queue.has(at)
  }

pub spec fn Placements.pages(self) -> Int { @groups.size * group_pages }

pub spec fn Placements.is_filled(self, page: Int) -> Bool {
  0 <= page < @pages() and (@groups[page / group_pages].filled >> (page % group_pages)) % 2 == 1
}

pub spec fn Placements.reserved_size(self, page: Int) -> PageSize? {
  if 0 <= page < @pages() { @groups[page / group_pages].reserved } else { none }
}

// The frame that the page has, or that's reserved for it.
pub spec fn Placements.frame_for(self, page: Page) -> Int? {
  match @reserved_size(page) {
    some(:large) => @large.first_frames[page / 256] + page % 256
    some(_) => @medium.first_frames[page / 16] + page % 16
    none => if @is_filled(page) { @unreserved_frames[page] } else { none }
  }
}

pub spec fn Placements.is_reserved(self, extent: Extent) -> Bool {
  every page: Page {
    if extent.has(page) { @reserved_size(page) == extent.size }
  } and extent.end() <= @pages()
}

pub spec fn Placements.is_empty(self, extent: Extent) -> Bool {
  every page: Page { not (extent.has(page) and @is_filled(page)) }
}

pub spec fn Placements.is_full(self, extent: Extent) -> Bool {
  every page: Page { not extent.has(page) or @is_filled(page) }
}

pub spec fn Placements.is_partly_filled(self, extent: Extent) -> Bool {
  not @is_empty(extent) and not @is_full(extent)
}

// Says whether nothing about the page differs.
pub spec fn Placements.agrees(self, other: Placements, page: Page) -> Bool {
  @is_filled(page) == other.is_filled(page)
    and @reserved_size(page) == other.reserved_size(page)
    and @frame_for(page) == other.frame_for(page)
}

pub proof fn reservations_are_whole(placements: Placements) {
  claim every page: Page {
    if placements.reserved_size(page) is some(size) {
      placements.is_reserved(Extent.around(page, size))
    }
  }
}

pub fn Placements.new(pages: PageCount) -> Placements {
  claim every page: Page {
    not result.is_filled(page) and result.reserved_size(page) is none
  }

  Placements {
    large: Reservations.new(pages / PageSize.large.pages),
    medium: Reservations.new(pages / PageSize.medium.pages),
    groups: List.filled(pages.ceil_div(group_pages), Group {}),
    unreserved_frames: proof_only(List.filled(pages.round_up(group_pages), 0)),
  }
}

fn Placements.of_size(self, size: PageSize) -> edit Reservations {
  match size {
    :large => @large
    :medium => @medium
    :small => panic("only superpages are reserved")
  }
}

fn Placements.groups_in(self, superpage: Extent) -> edit [Group] {
  @groups[superpage.first() / group_pages..superpage.end() / group_pages]
}

pub inline fn Placements.has_frame(self, page: Page) -> Bool {
  claim result == @is_filled(page)

  (@groups[page / group_pages].filled >> (page % group_pages)) % 2 == 1
}

pub inline fn Placements.reservation_of(self, page: Page) -> Extent? {
  claim match result {
    some(extent) => extent.has(page) and @is_reserved(extent)
    none => @reserved_size(page) is none
  }

  Extent.around(page, try @groups[page / group_pages].reserved)
}

pub fn Placements.oldest(self, size: PageSize) -> Extent? {
  claim match result {
    some(extent) => extent.size == size
    none => every page: Page { @reserved_size(page) != size }
  }

  Extent { size, index: try @of_size(size).queue.oldest() }
}

pub fn Placements.unfilled_pages(self, extent: Extent) -> Size {
  claim extent.end() <= @pages()
  claim (result == 0) == @is_full(extent)
  claim result <= extent.size.pages and (result == extent.size.pages) == @is_empty(extent)

  if extent.size is :small { return Int(not @has_frame(extent.index)) }
  groups = @groups_in(extent)
  proof count_shows_extremes(groups)
  proof groups_show_extremes(self, extent)
  extent.size.pages - groups.sum(group => group.filled.count_ones())
}

// Gives a frame to a page that's outside any reservation.
pub inline fn Placements.place(edit self, page: Page, frame: ProofOnly<Frame>) {
  proved require @frame_for(page) is none
  claim @is_filled(page) and @reserved_size(page) is none and @frame_for(page) == frame
  claim every other: Page { other == page or @agrees(old self, other) }

  @toggle_frame(page)
  @unreserved_frames = proof_only(@unreserved_frames.with_item_at(page, frame))
}

// Takes it away again.
pub inline fn Placements.clear(edit self, page: Page) {
  proved require @is_filled(page) and @reserved_size(page) is none
  claim @frame_for(page) is none
  claim every other: Page { other == page or @agrees(old self, other) }

  @toggle_frame(page)
}

// Gives a run of frames to all of an unreserved extent's pages, in place of any that they had.
pub fn Placements.place_all(edit self, extent: Extent, first_frame: ProofOnly<Frame>) {
  proved require extent.size is not :small
  proved require every page: Page {
    if extent.has(page) { @reserved_size(page) is none }
  }

  claim extent.end() <= @pages()
  claim every page: Page {
    if extent.has(page) {
      @is_filled(page)
        and @reserved_size(page) is none
        and @frame_for(page) == first_frame + page - extent.first()
    } else {
      @agrees(old self, page)
    }
  }

  mark_filled(edit @groups_in(extent))
  @unreserved_frames = proof_only(with_run(@unreserved_frames, extent, first_frame))
}

inline fn Placements.toggle_frame(edit self, page: Page) {
  claim every other: Page {
    @is_filled(other) == ((old self).is_filled(other) != (other == page))
  }

  claim every other: Page { @reserved_size(other) == (old self).reserved_size(other) }

  @groups[page / group_pages].filled ^= u16(1) << (page % group_pages)
}

inline fn mark_reserved(edit groups: [Group], size: PageSize?) {
  claim every at, group in groups { group == Group { ..(old groups)[at], reserved: size } }

  for edit group in groups { group.reserved = size }
}

inline fn mark_filled(edit groups: [Group]) {
  claim every at, group in groups { group == Group { ..(old groups)[at], filled: 0xffff } }

  for edit group in groups { group.filled = u16.max_value() }
}

pub fn Placements.add(edit self, extent: Extent, first_frame: Frame) {
  proved require every page: Page {
    if extent.has(page) { @reserved_size(page) is none }
  }

  claim @is_reserved(extent)
  claim every page: Page {
    if extent.has(page) {
      @is_filled(page) == (old self).is_filled(page)
        and @frame_for(page) == first_frame + page - extent.first()
    } else {
      @agrees(old self, page)
    }
  }

  @idle_frames += @unfilled_pages(extent)
  prove every at in extent.first() / 16..extent.end() / 16 { @reserved_size(16 * at) is none }
  mark_reserved(edit @groups_in(extent), extent.size)
  edit reservations = @of_size(extent.size)
  reservations.queue.push(extent.index)
  reservations.first_frames[extent.index] = first_frame
}

// Returns the reservation's first frame.
pub fn Placements.remove(edit self, extent: Extent) -> Frame {
  claim (old self).is_reserved(extent) and extent.size is not :small
  claim every page: Page {
    if extent.has(page) {
      (old self).frame_for(page) == result + page - extent.first()
        and @is_filled(page) == (old self).is_filled(page)
        and @reserved_size(page) is none
        and (not @is_filled(page) or @frame_for(page) == (old self).frame_for(page))
    } else {
      @agrees(old self, page)
    }
  }

  @idle_frames -= @unfilled_pages(extent)
  mark_reserved(edit @groups_in(extent), none)
  edit reservations = @of_size(extent.size)
  reservations.queue.remove(extent.index)
  first_frame = reservations.first_frames[extent.index]
  @unreserved_frames = proof_only(with_run(@unreserved_frames, extent, first_frame))
  first_frame
}

// Gives the page its place in the reservation, which then becomes the newest, or ends if it's full.
pub fn Placements.fill(edit self, extent: Extent, page: Page) -> Frame {
  proved require extent.has(page) and @is_reserved(extent) and not @is_filled(page)
  claim @frame_for(page) == result
  claim every other: Page {
    @frame_for(other) == (old self).frame_for(other)
      and @is_filled(other) == (other == page or (old self).is_filled(other))
      and @reserved_size(other)
        == if extent.has(other) and @is_full(extent) {
          none
        } else {
          (old self).reserved_size(other)
        }
  }

  @toggle_frame(page)
  @idle_frames -= 1
  edit reservations = @of_size(extent.size)
  reservations.queue.remove(extent.index)
  reservations.queue.push(extent.index)
  first_frame = reservations.first_frames[extent.index]
  proof group_shows_extremes(self, page / group_pages)
  is_group_full = @groups[page / group_pages].filled == u16.max_value()
  if is_group_full and @unfilled_pages(extent) == 0 { _ = @remove(extent) }
  first_frame + page - extent.first()
}
