// The page tables, their cache, and the owner of each frame.
import ../pages { Extent, Frame, Page, PageCount }
import ./page_tables { Entry, Mapping, PageTables }
import ./tlb { Capacity, Tlb }

pub type Access = load | store

pub type Mmu {
  pub readonly tables: PageTables,
  pub readonly tlb: Tlb,
  pub readonly owners: List<Page?>,  // the page that's in each frame
}

pub fn Mmu.new(pages: PageCount, frames: PageCount, tlb_entries: Capacity) -> Mmu {
  Mmu {
    tables: PageTables.new(pages),
    tlb: Tlb.new(tlb_entries),
    owners: List.filled(frames, none),
  }
}

pub fn Mmu.mapping_of(self, page: Page) -> Mapping {
  @tables.walk(page) else panic("the page is resident")
}

// Translates a page by the cache. Returns none for a miss.
pub inline fn Mmu.lookup(edit self, page: Page, access: Access) -> Frame? {
  cached = try @tlb.lookup(page)
  if access is :store and not cached.entry.dirty { return @refill(page, access) }
  cached.frame_of(page)
}

// Translates a page by a walk, records the access in its entry, and caches that.
pub fn Mmu.refill(edit self, page: Page, access: Access) -> Frame {
  Mapping { extent, entry } = @mapping_of(page)
  used = Entry { ..entry, referenced: true, dirty: entry.dirty or access is :store }
  if used != entry {
    @tlb.invalidate(extent)
    @tables.set(extent, used)
  }

  mapping = Mapping { extent, entry: used }
  @tlb.insert(mapping)
  mapping.frame_of(page)
}

// Maps a small page, which counts as referenced because it's about to be used.
pub fn Mmu.map(edit self, page: Page, frame: Frame) {
  require @tables.walk(page) is none, @owners[frame] is none

  @tables.set(Extent.around(page, :small), Entry {
    first_frame: frame,
    referenced: true,
    dirty: false,
  })

  @owners[frame] = page
}

// Unmaps a small page, and returns its last entry.
pub fn Mmu.unmap(edit self, page: Page) -> Entry {
  Mapping { extent, entry } = @mapping_of(page)
  if extent.size is not :small {
    panic("a superpage is demoted before a page is taken from it")
  }

  @tlb.invalidate(extent)
  @tables.set(extent, none)
  @owners[entry.first_frame] = none
  entry
}

// The cached copy is dropped too, or the next access would never reach the entry to set the bit.
pub fn Mmu.set_referenced(edit self, page: Page, referenced: Bool) {
  Mapping { extent, entry } = @mapping_of(page)
  @tlb.invalidate(extent)
  @tables.set(extent, Entry { ..entry, referenced })
}

// Maps an extent by one entry, if its pages are all resident and referenced, and lie in order in an
// aligned run of frames. Returns whether it did.
pub fn Mmu.promote(edit self, extent: Extent) -> Bool {
  entry = @joined_entry(extent) else return false
  @tlb.invalidate(extent)
  @tables.set(extent, entry)
  true
}

// Gives a small page another frame, and keeps its bits. Returns the frame that it had.
pub fn Mmu.move_page(edit self, page: Page, frame: Frame) -> Frame {
  entry = @unmap(page)
  @map(page, frame)
  @tables.set(Extent.around(page, :small), Entry { ..entry, first_frame: frame })
  entry.first_frame
}

fn Mmu.joined_entry(self, extent: Extent) -> Entry? {
  first_frame = try @tables.frame_of(extent.first())
  if first_frame % extent.size.pages != 0 { return none }

  var dirty = false
  for page in extent.first()..extent.end() {
    mapping = try @tables.walk(page)
    is_in_place = mapping.frame_of(page) == first_frame + page - extent.first()
    if not is_in_place or not mapping.entry.referenced { return none }
    dirty = dirty or mapping.entry.dirty
  }

  Entry { first_frame, referenced: true, dirty }
}

// Splits the superpage that holds this page into small pages, which stay in their frames.
pub fn Mmu.demote(edit self, page: Page) {
  mapping = @mapping_of(page)
  @tlb.invalidate(mapping.extent)
  @tables.split(page)
}
