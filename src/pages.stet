// The invented machine's units. It has 32-bit words, and 4 GiB each of virtual and physical
// addresses. A page is a piece of virtual memory, and a frame is a piece of physical memory.

pub const bytes_per_page = 4096
pub const words_per_page = 1024
pub const max_pages = 1 << 20

pub type Page = Int where 0 <= it < max_pages
pub type Frame = Int where 0 <= it < max_pages
pub type PageCount = Int where 0 <= it <= max_pages

// A virtual address counts words.
pub type Address = Int where 0 <= it < max_pages * words_per_page

// The two larger sizes are the superpages. A size has 2^order pages.
pub table PageSize | order: Int | pages: Int {
  small            | 0          | 1
  medium           | 4          | 16
  large            | 8          | 256
}

// An aligned run of pages, which a single entry in the page tables could map. The extents of each
// size are numbered from 0.
pub data Extent { size: PageSize, index: Page }

pub fn Extent.around(page: Page, size: PageSize) -> Extent {
  claim result.size == size and result.has(page)

  Extent { size, index: page >> size.order }
}

pub fn Extent.first(self) -> Int { @index * @size.pages }
pub fn Extent.end(self) -> Int { @first() + @size.pages }
pub fn Extent.has(self, page: Int) -> Bool { @first() <= page < @end() }

pub fn Extent.overlaps(self, other: Extent) -> Bool {
  @first() < other.end() and other.first() < @end()
}
