// Three levels of page tables. An entry at the top maps 1 MiB, or else leaves that to the 16
// entries below it, which each map 64 KiB or leave it to 16 more. Each level is one array, so the
// entries below a given one are at a fixed place, and need no pointer.
import ../pages { Extent, Frame, Page, PageCount, PageSize }

// A superpage has just one entry, and so one referenced bit and one dirty bit for all of its pages.
pub data Entry { first_frame: Frame, referenced: Bool, dirty: Bool }

// What a walk of the tables finds.
pub data Mapping { extent: Extent, entry: Entry }

pub fn Mapping.frame_of(self, page: Page) -> Int { @entry.first_frame + page - @extent.first() }

fn Mapping.piece(self, page: Page) -> Mapping {
  entry = Entry { ..@entry, first_frame: @frame_of(page) }
  Mapping { extent: Extent.around(page, :small), entry }
}

pub type PageTables { large: List<Entry?>, medium: List<Entry?>, small: List<Entry?> }
  where medium.size == 16 * large.size and small.size == 16 * medium.size

// Makes empty tables for at least this many pages.
pub fn PageTables.new(pages: PageCount) -> PageTables {
  top = pages.ceil_div(256)
  PageTables {
    large: List.filled(top, none),
    medium: List.filled(16 * top, none),
    small: List.filled(256 * top, none),
  }
}

pub fn PageTables.pages(self) -> Size { @small.size }

// The walk stops at the first entry that maps the page, so a superpage hides the entries below it.
pub fn PageTables.walk(self, page: Page) -> Mapping? {
  if page >= @pages() { return none }

  if @large[page / 256] is some(entry) {
    return Mapping { extent: Extent.around(page, :large), entry }
  }

  if @medium[page / 16] is some(entry) {
    return Mapping { extent: Extent.around(page, :medium), entry }
  }

  Mapping { extent: Extent.around(page, :small), entry: try @small[page] }
}

pub fn PageTables.frame_of(self, page: Page) -> Int? { (try @walk(page)).frame_of(page) }

pub fn PageTables.pages_in_superpages(self) -> Int {
  var pages = 0
  for index, entry in @large {
    below = @medium[16 * index..16 * (index + 1)]
    pages += if entry is none { 16 * below.count(part => part is not none) } else { 256 }
  }

  pages
}

// Writes or clears the extent's own entry.
pub fn PageTables.set(edit self, extent: Extent, entry: Entry?) {
  match extent.size {
    :small => @small[extent.index] = entry
    :medium => @medium[extent.index] = entry
    :large => @large[extent.index] = entry
  }
}

// Replaces the page's mapping with small ones, on the same frames. Nothing says which of its pages
// were used or written, so each inherits both bits.
pub fn PageTables.split(edit self, page: Page) {
  whole = @walk(page) else panic("the page is resident")
  first = whole.extent.first()
  end = whole.extent.end()
  for part in first..end { @small[part] = whole.piece(part).entry }
  @medium[first / 16..end.ceil_div(16)].fill(none)
  @large[first / 256] = none
}
