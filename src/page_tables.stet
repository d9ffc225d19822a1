// The page tables have a word for each page. A superpage's entry is repeated in the words of all
// its pages, as on the Alpha, so a walk is a single load.
import ./pages { Extent, Frame, Page, PageCount, PageSize }
import ./visit { Visit, batch_size }

// A superpage has just one entry, and so one referenced bit and one dirty bit for all of its pages.
pub data Entry { first_frame: Frame, referenced: Bool, dirty: Bool }

// What a walk of the tables finds.
pub data Mapping { extent: Extent, entry: Entry }

pub fn Mapping.frame_of(self, page: Page) -> Int { @entry.first_frame + page - @extent.first() }

spec fn Mapping.piece(self, page: Page) -> Mapping {
  entry = Entry { ..@entry, first_frame: @frame_of(page) }
  Mapping { extent: Extent.around(page, :small), entry }
}

// From its lowest bit, a word has: dirty, referenced, two bits for the size, resident, and the
// first frame. It's 0 for a page that isn't resident.
type Word = u32 where it < 1 << 25

inline fn encode(size: PageSize, entry: Entry) -> Word {
  u32(32 * entry.first_frame + 16 + size.order + 2 * Int(entry.referenced) + Int(entry.dirty))
}

inline fn decode(word: Word, page: Page) -> Mapping? {
  if word == 0 { return none }

  size: PageSize = if word % 16 >= 8 { :large } else if word % 16 >= 4 { :medium } else { :small }
  entry = Entry { first_frame: Int(word / 32), referenced: word % 4 >= 2, dirty: word % 2 == 1 }
  Mapping { extent: Extent.around(page, size), entry }
}

pub type PageTables { words: List<Word> }

// Makes empty tables for this many pages.
pub fn PageTables.new(pages: PageCount) -> PageTables {
  PageTables { words: List.filled(pages, 0) }
}

pub fn PageTables.pages(self) -> Size { @words.size }

pub inline fn PageTables.walk(self, page: Page) -> Mapping? {
  if page < @pages() { decode(@words[page], page) } else { none }
}

pub fn PageTables.frame_of(self, page: Page) -> Int? { (try @walk(page)).frame_of(page) }

pub spec fn PageTables.is_dirty(self, page: Page) -> Bool {
  @walk(page) is some(mapping) and mapping.entry.dirty
}

// What the walks for a batch of visits found: each page's frame, and the order of its extent.
pub data Walks {
  frames: [u32; batch_size] = [0; batch_size],
  orders: [u32; batch_size] = [0; batch_size],
}

// Walks for each visit, until one would fault or set a bit. Returns how many came before that.
pub inline fn PageTables.walk_batch(self, visits: [Visit], edit walks: Walks) -> Size {
  require visits.size <= batch_size

  var count = visits.size
  for at, visit in visits {
    word = @words[visit.page()]
    if (~word & (2 | (visit.bits & 1))) != 0 {
      count = at
      break
    }

    walks.frames[at] = word
  }

  for at, visit in visits[..count] {
    word = walks.frames[at]
    order = word & 12
    walks.orders[at] = order
    walks.frames[at] = (word / 32) | (u32(visit.page()) & ((u32(1) << Int(order)) - 1))
  }

  count
}

// Maps or unmaps all of the extent's pages.
pub inline fn PageTables.set(edit self, extent: Extent, entry: Entry?) {
  word: Word = if entry is some(mapped) { encode(extent.size, mapped) } else { 0 }
  if extent.size is :small {
    @words[extent.index] = word
  } else {
    @words[extent.first()..extent.end()].fill(word)
  }
}

// Replaces the page's mapping with small ones, on the same frames. Nothing says which of its pages
// were used or written, so each inherits both bits.
pub fn PageTables.split(edit self, page: Page) {
  tested claim every other: Page {
    @walk(other)
      == if (old @walk(page)) is some(whole) and whole.extent.has(other) {
        whole.piece(other)
      } else {
        old @walk(other)
      }
  }

  whole = @walk(page) else panic("the page is resident")
  for part in whole.extent.first()..whole.extent.end() {
    @words[part] = encode(:small, Entry { ..whole.entry, first_frame: whole.frame_of(part) })
  }
}
