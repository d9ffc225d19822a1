// The page tables, their cache, and the owner of each frame. Only this module can change them, so
// its claims hold whatever the memory manager does.
import ./page_tables { Entry, Mapping, PageTables, Walks }
import ./pages { Extent, Frame, Page, PageCount, PageSize, max_pages }
import ./tlb { Capacity, Tlb, Touches, is_visited }
import ./visit { Access, BatchSize, Visit, batch_size, max_burst_size }

pub type Mmu {
  pub readonly tables: PageTables,
  pub readonly tlb: Tlb,
  owners: List<u32>,  // 1 more than the page that's in each frame, or 0
}
  claim @tlb.pages() == @tables.pages()
  // A cached extent is one that a fresh walk finds, and its referenced bit is set.
  claim every page: Page, size: PageSize {
    if @tlb.caches(Extent.around(page, size)) {
      @tables.walk(page) is some(found) and found.extent.size == size and found.entry.referenced
    }
  }
  // The cache keeps no frames of its own, so it has to drop a page's entry if the page moves.
  claim every method {
    every page: Page, size: PageSize {
      if (old @tlb).caches(Extent.around(page, size)) and @tlb.caches(Extent.around(page, size)) {
        @tables.frame_of(page) == (old @tables).frame_of(page)
      }
    }
  }
  // All of a superpage's pages have the same entry, so it's contiguous.
  claim every page: Page, other: Page {
    if @tables.walk(page) is some(mapping) and mapping.extent.has(other) {
      @tables.walk(other) == mapping
    }
  }
  // Every mapping is aligned in physical memory.
  claim every page: Page {
    if @tables.walk(page) is some(mapping) {
      mapping.entry.first_frame % mapping.extent.size.pages == 0
    }
  }
  claim @owners.size <= max_pages
  // A frame's owner is in that frame.
  claim every frame in 0..@owners.size {
    if @owner_of(frame) is some(page) { page < max_pages and @tables.frame_of(page) == frame }
  }
  // A page's frame exists, and that page is its owner.
  claim every page: Page {
    if @tables.frame_of(page) is some(frame) {
      0 <= frame < @owners.size and @owner_of(frame) == page
    }
  }

pub proof fn no_frame_is_shared(mmu: Mmu, a: Page, b: Page) {
  claim if a != b and mmu.tables.frame_of(a) is some(frame) { mmu.tables.frame_of(b) != frame }
}

pub fn Mmu.new(pages: PageCount, frames: PageCount, tlb_entries: Capacity) -> Mmu {
  Mmu {
    tables: PageTables.new(pages),
    tlb: Tlb.new(pages, tlb_entries),
    owners: List.filled(frames, 0),
  }
}

pub fn Mmu.frames(self) -> Size { @owners.size }

pub inline fn Mmu.owner_of(self, frame: Int) -> Int? {
  if @owners[frame] == 0 { none } else { Int(@owners[frame]) - 1 }
}

pub inline fn Mmu.mapping_of(self, page: Page) -> Mapping {
  @tables.walk(page) else panic("the page is resident")
}

// Says whether a run of frames is aligned for its size, and holds no page.
pub spec fn Mmu.is_unused_block(self, first_frame: Int, size: PageSize) -> Bool {
  first_frame % size.pages == 0 and every page: Page {
    if @tables.frame_of(page) is some(frame) {
      frame < first_frame or frame >= first_frame + size.pages
    }
  }
}

pub data Translation { frame: Frame, is_hit: Bool }

// Translates a resident page, records the access in its entry, and caches that.
pub inline fn Mmu.translate(edit self, page: Page, access: Access) -> Translation {
  claim (old @tables).frame_of(page) == result.frame
  claim every other: Page { @tables.frame_of(other) == (old @tables).frame_of(other) }
  claim @tables.walk(page) is some(mapping)
    and mapping.entry.referenced
    and (mapping.entry.dirty or access is :load)
  claim @tables.is_dirty_after(old @tables, page, access)

  // It hits if the cache had the page's entry, and either way the cache now has it.
  claim @tables.walk(page) is some(mapping)
    and result.is_hit == (old @tlb).caches(mapping.extent)
    and @tlb.caches(mapping.extent)

  mapping = @mark_used(page, access)
  Translation { frame: mapping.frame_of(page), is_hit: @tlb.touch(mapping.extent) }
}

// Sets the bits that an access to a resident page sets, and returns its mapping.
pub inline fn Mmu.mark_used(edit self, page: Page, access: Access) -> ignorable Mapping {
  claim @tables.walk(page) == result and result.entry.referenced and @tlb == old @tlb
  claim every other: Page { @tables.frame_of(other) == (old @tables).frame_of(other) }
  claim @tables.is_dirty_after(old @tables, page, access)

  Mapping { extent, entry } = @mapping_of(page)
  used = Entry { ..entry, referenced: true, dirty: entry.dirty | (access is :store) }
  if used != entry { @tables.set(extent, used) }
  Mapping { extent, entry: used }
}

// Room for a batch's work, which is kept so that it needn't be cleared each time.
pub data Scratch { walks: Walks = Walks {}, touches: Touches = Touches {} }

pub data Batch { visits: BatchSize, misses: Int }

// Translates whole bursts among the first `available` visits, and leaves their frames in `scratch`.
// It stops at one that would fault or set a bit in the tables, or that the cache can't hold. There
// has to be a row of visits to spare.
pub simd fn Mmu.translate_batch(
  edit self,
  visits: [Visit],
  available: Size,
  edit scratch: Scratch,
) -> Batch {
  claim @tables == old @tables
  claim every at in 0..result.visits {
    @tables.frame_of(visits[at].page()) == Int(scratch.walks.frames[at])
      and @tables.is_marked_for(visits[at])
  }

  // Each visit's entry becomes newer than any that the batch didn't use.
  claim every at in 0..result.visits {
    @tables.walk(visits[at].page()) is some(mapping) and every other: Extent {
      is_unused = not is_visited(other, visits[..result.visits], scratch.walks.orders)
      not (is_unused and @tlb.caches(other)) or @tlb.is_older(other, mapping.extent)
    }
  }

  var count: BatchSize = min(available, batch_size)
  if @tlb.capacity < max_burst_size {
    count = visits[..count].find_where(visit => visit.first_turn() >= @tlb.capacity) else count
  }

  count = @tables.walk_batch(visits, count, edit scratch.walks)
  if count < available { count -= visits[count].first_turn() }
  if count == 0 { return Batch { visits: 0, misses: 0 } }
  misses = @tlb.touch_batch(visits, count, scratch.walks.orders, edit scratch.touches)
  Batch { visits: count, misses }
}

// Maps a small page, which counts as referenced because it's about to be used.
pub fn Mmu.map(edit self, page: Page, frame: Frame) {
  require @tables.walk(page) is none, @owner_of(frame) is none
  proved require @tables.walk(page) is none
    and every other: Page { @tables.frame_of(other) != frame }
  claim @tables.frame_of(page) == frame and not @tables.is_dirty(page)
  claim every other: Page {
    other == page or @tables.walk(other) == (old @tables).walk(other)
  }

  @tables.set(Extent.around(page, :small), Entry {
    first_frame: frame,
    referenced: true,
    dirty: false,
  })

  @owners[frame] = u32(page + 1)
}

// Maps all of an extent's pages by one entry, which is referenced and clean.
pub fn Mmu.map_all(edit self, extent: Extent, first_frame: Frame) {
  proved require extent.end() <= max_pages and @is_unused_block(first_frame, extent.size)
  proved require every page: Page {
    if extent.has(page) { @tables.walk(page) is none }
  }

  claim extent.end() <= @tables.pages()
  claim every page: Page {
    @tables.walk(page)
      == if extent.has(page) {
        Mapping { extent, entry: Entry { first_frame, referenced: true, dirty: false } }
      } else {
        (old @tables).walk(page)
      }
  }

  @tables.set(extent, Entry { first_frame, referenced: true, dirty: false })
  set_owners(edit @owners, extent, first_frame)
}

fn set_owners(edit owners: [u32], extent: Extent, first_frame: Frame) {
  claim first_frame + extent.size.pages <= owners.size
  claim every frame in 0..owners.size {
    Int(owners[frame])
      == if first_frame <= frame < first_frame + extent.size.pages {
        extent.first() + frame - first_frame + 1
      } else {
        Int((old owners)[frame])
      }
  }

  for offset in 0..extent.size.pages {
    invariant offset == 0 or first_frame + offset <= owners.size

    owners[first_frame + offset] = u32(extent.first() + offset + 1)
  }
}

// Unmaps a small page, and returns its last entry.
pub inline fn Mmu.unmap(edit self, page: Page) -> Entry {
  claim (old @tables).frame_of(page) == result.first_frame
  claim (old @tables).is_dirty(page) == result.dirty
  claim every other: Page {
    @tables.walk(other) == if other == page { none } else { (old @tables).walk(other) }
  }

  Mapping { extent, entry } = @mapping_of(page)
  if extent.size is not :small {
    panic("a superpage is demoted before a page is taken from it")
  }

  @tlb.invalidate(extent)
  @tables.set(extent, none)
  @owners[entry.first_frame] = 0
  entry
}

// It's dropped from the cache too, or the next access would never reach the entry to set the bit.
pub fn Mmu.set_referenced(edit self, page: Page, referenced: Bool) {
  claim @tables.walk(page) is some(mapping) and mapping.entry.referenced == referenced
  claim every other: Page { @tables.frame_of(other) == (old @tables).frame_of(other) }
  claim every other: Page { @tables.is_dirty(other) == (old @tables).is_dirty(other) }

  Mapping { extent, entry } = @mapping_of(page)
  @tlb.invalidate(extent)
  @tables.set(extent, Entry { ..entry, referenced })
}

// Maps an extent by one entry, if its pages are all resident and referenced, and lie in order in an
// aligned run of frames. If it did, returns how many of them were small pages.
pub fn Mmu.promote(edit self, extent: Extent) -> Size? {
  // No page moves, and none that was dirty becomes clean, which would lose its stores at an
  // eviction.
  claim every page: Page { @tables.frame_of(page) == (old @tables).frame_of(page) }
  claim every page: Page {
    if (old @tables).is_dirty(page) { @tables.is_dirty(page) }
  }

  // It's promoted if it can be.
  claim (result is not none) == (old @tables).can_promote(extent)
  claim if result is not none {
    @tables.walk(extent.first()) is some(mapping) and mapping.extent == extent
  }

  // Part of a larger superpage can't have an entry of its own.
  if (try @tables.walk(extent.first())).extent.size.pages > extent.size.pages { return none }

  entry = try @joined_entry(extent)
  var small_pages: Size = 0
  for page in extent.first()..extent.end() {
    invariant every done in extent.first()..page {
      every size: PageSize { not @tlb.caches(Extent.around(done, size)) }
    }

    part = (@tables.walk(page) else panic("the page is resident")).extent
    @tlb.invalidate(part)
    small_pages += Int(part.size is :small)
  }

  @tables.set(extent, entry)
  small_pages
}

fn Mmu.joined_entry(self, extent: Extent) -> Entry? {
  claim if result is some(entry) {
    entry.first_frame % extent.size.pages == 0 and every page in extent.first()..extent.end() {
      @tables.frame_of(page) == entry.first_frame + page - extent.first()
        and (entry.dirty or not @tables.is_dirty(page))
    }
  }

  claim (result is not none) == @tables.is_ready(extent)

  first_frame = try @tables.frame_of(extent.first())
  if first_frame % extent.size.pages != 0 { return none }

  var dirty = false
  for page in extent.first()..extent.end() {
    mapping = try @tables.walk(page)
    is_in_place = mapping.frame_of(page) == first_frame + page - extent.first()
    if not is_in_place or not mapping.entry.referenced { return none }
    dirty = dirty or mapping.entry.dirty
  }

  Entry { first_frame, referenced: true, dirty }
}

// Lists the frames of an extent's pages, if they're all resident and referenced.
pub fn Mmu.referenced_frames(self, extent: Extent) -> List<Frame>? {
  claim if result is some(frames) {
    extent.end() <= max_pages and frames.size == extent.size.pages and every page: Page {
      if extent.has(page) { @tables.frame_of(page) == frames[page - extent.first()] }
    }
  }

  var frames = List<Frame>()
  for page in extent.first()..extent.end() {
    mapping = try @tables.walk(page)
    if not mapping.entry.referenced { return none }
    frames.push(mapping.frame_of(page))
  }

  frames
}

// Promotes an extent whose pages have been copied to a block, and returns how many were small
// pages.
pub fn Mmu.move_all(edit self, extent: Extent, first_frame: Frame) -> Size {
  proved require extent.end() <= max_pages and @is_unused_block(first_frame, extent.size)
  proved require every page: Page {
    if extent.has(page) {
      @tables.walk(page) is some(mapping) and mapping.extent.size.pages <= extent.size.pages
    }
  }

  claim every page: Page {
    if extent.has(page) {
      @tables.frame_of(page) == first_frame + page - extent.first()
        and @tables.order_of(page) == extent.size.order
        and (@tables.is_dirty(page) or not (old @tables).is_dirty(page))
    } else {
      @tables.walk(page) == (old @tables).walk(page)
    }
  }

  var small_pages: Size = 0, dirty = false
  for page in extent.first()..extent.end() {
    invariant every done in extent.first()..page {
      every size: PageSize { not @tlb.caches(Extent.around(done, size)) }
    }

    invariant dirty or every done in extent.first()..page { not @tables.is_dirty(done) }

    // Just the frames of the pages that are done have lost their owners.
    invariant @owners.size == (old @owners).size and every frame in 0..@owners.size {
      @owners[frame]
        == if extent.first() < (old @owners)[frame] <= page { 0 } else { (old @owners)[frame] }
    }

    mapping = @tables.walk(page) else panic("the page is resident")
    @tlb.invalidate(mapping.extent)
    @owners[mapping.frame_of(page)] = 0
    small_pages += Int(mapping.extent.size is :small)
    dirty = dirty or mapping.entry.dirty
  }

  @tables.set(extent, Entry { first_frame, referenced: true, dirty })
  set_owners(edit @owners, extent, first_frame)
  small_pages
}

// Splits the superpage that holds this page into small pages, which stay in their frames.
pub fn Mmu.demote(edit self, page: Page) {
  claim every other: Page { @tables.frame_of(other) == (old @tables).frame_of(other) }
  claim every other: Page { @tables.is_dirty(other) == (old @tables).is_dirty(other) }
  claim @tables.walk(page) is some(mapping) and mapping.extent.size is :small

  mapping = @mapping_of(page)
  @tlb.invalidate(mapping.extent)
  @tables.split(page)
}
