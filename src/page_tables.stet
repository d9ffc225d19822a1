// The page tables have a word for each page. A superpage's entry is repeated in the words of all
// its pages, as on the Alpha, so a walk is a single load.
import masks
import cpu/simd
import ./pages { Extent, Frame, Page, PageCount, PageSize, max_pages }
import ./visit { Access, BatchSize, Visit, batch_size, row_size }

// A superpage has just one entry, and so one referenced bit and one dirty bit for all of its pages.
pub data Entry { first_frame: Frame, referenced: Bool, dirty: Bool }

// What a walk of the tables finds.
pub data Mapping { extent: Extent, entry: Entry }

pub fn Mapping.frame_of(self, page: Page) -> Int { @entry.first_frame + page - @extent.first() }

spec fn Mapping.piece(self, page: Page) -> Mapping {
  entry = Entry { ..@entry, first_frame: @frame_of(page) }
  Mapping { extent: Extent.around(page, :small), entry }
}

// From its lowest bit, a word has: dirty, referenced, two bits for the size, resident, and the
// first frame. It's 0 for a page that isn't resident.
type Word = u32 where it < 1 << 25

inline fn encode(size: PageSize, entry: Entry) -> Word {
  u32(32 * entry.first_frame + 16 + size.order + 2 * Int(entry.referenced) + Int(entry.dirty))
}

inline fn decode(word: Word, page: Page) -> Mapping? {
  if word == 0 { return none }

  size: PageSize = if word % 16 >= 8 { :large } else if word % 16 >= 4 { :medium } else { :small }
  entry = Entry { first_frame: Int(word / 32), referenced: word % 4 >= 2, dirty: word % 2 == 1 }
  Mapping { extent: Extent.around(page, size), entry }
}

// A walk finds just the entry that was written.
pub proof fn a_word_keeps_its_entry(size: PageSize, entry: Entry, page: Page) {
  claim decode(encode(size, entry), page) == Mapping { extent: Extent.around(page, size), entry }
}

pub type PageTables { words: List<Word> }

// Makes empty tables for this many pages.
pub fn PageTables.new(pages: PageCount) -> PageTables {
  PageTables { words: List.filled(pages, 0) }
}

pub fn PageTables.pages(self) -> Size { @words.size }

pub inline fn PageTables.walk(self, page: Page) -> Mapping? {
  if page < @pages() { decode(@words[page], page) } else { none }
}

pub fn PageTables.frame_of(self, page: Page) -> Int? { (try @walk(page)).frame_of(page) }

pub spec fn PageTables.order_of(self, page: Page) -> Int? { (try @walk(page)).extent.size.order }

pub spec fn PageTables.is_dirty(self, page: Page) -> Bool {
  @walk(page) is some(mapping) and mapping.entry.dirty
}

// Says whether the extent's pages are all referenced, and lie in order in an aligned run of frames.
pub spec fn PageTables.is_ready(self, extent: Extent) -> Bool {
  extent.end() <= max_pages
    and @frame_of(extent.first()) is some(first_frame)
    and first_frame % extent.size.pages == 0
    and every page in extent.first()..extent.end() {
      @walk(page) is some(mapping)
        and mapping.entry.referenced
        and mapping.frame_of(page) == first_frame + page - extent.first()
    }
}

pub spec fn PageTables.can_promote(self, extent: Extent) -> Bool {
  @is_ready(extent)
    and @walk(extent.first()) is some(first)
    and first.extent.size.pages <= extent.size.pages
}

// A store dirties the pages that share the page's entry. An access changes no other dirty bit.
pub spec fn PageTables.is_dirty_after(
  self,
  before: PageTables,
  page: Page,
  access: Access,
) -> Bool {
  every other: Page {
    is_stored =
      access is :store and before.walk(page) is some(mapping) and mapping.extent.has(other)
    @is_dirty(other) == (before.is_dirty(other) or is_stored)
  }
}

// Says whether the visit's page already has the bits that the visit would set.
pub spec fn PageTables.is_marked_for(self, visit: Visit) -> Bool {
  @walk(visit.page()) is some(mapping)
    and mapping.entry.referenced
    and (mapping.entry.dirty or visit.access() is :load)
}

// These read a word as decode does, but in ways that suit vector code.
inline fn lacks_marks(word: u32, visit: Visit) -> Bool {
  claim result == (word % 4 < 2 or (word % 2 == 0 and visit.bits % 2 == 1))

  (~word & (2 | (visit.bits & 1))) != 0
}

inline fn order_in(word: u32) -> u32 {
  claim result == if word % 16 >= 8 { 8 } else if word % 16 >= 4 { 4 } else { 0 }

  min(word & 12, 8)
}

inline fn frame_in(word: u32, page: u32) -> u32 {
  claim result
    == word / 32 + if word % 16 >= 8 { page % 256 } else if word % 16 >= 4 { page % 16 } else { 0 }

  word / 32 + (page & 255 & ~(u32.max_value() <<% Int(order_in(word))))
}

// What the walks for a batch of visits found: each page's frame, and the order of its extent.
pub data Walks {
  frames: [u32; batch_size] = [0; batch_size],
  orders: [u32; batch_size] = [0; batch_size],
}

// Walks for the first `count` visits, until one would fault or set a bit, and returns how many came
// before that. The visits have to go on to the end of a row.
pub inline fn PageTables.walk_batch(
  self,
  visits: [Visit],
  count: BatchSize,
  edit walks: Walks,
) -> BatchSize {
  claim result <= count and result <= visits.size
  claim every at in 0..result {
    @frame_of(visits[at].page()) == Int(walks.frames[at]) and @is_marked_for(visits[at])
  }

  claim every at in 0..result { @order_of(visits[at].page()) == Int(walks.orders[at]) }

  simd.enable_gathers()
  var at: Size = 0
  while at < count {
    invariant at <= visits.size and at <= batch_size
    invariant every done in 0..at {
      @frame_of(visits[done].page()) == Int(walks.frames[done]) and @is_marked_for(visits[done])
    }

    invariant every done in 0..at { @order_of(visits[done].page()) == Int(walks.orders[done]) }

    row = visits[at..at + row_size]
    var pages = [u32(0); row_size], words = [u32(0); row_size]
    for k in 0..row_size { pages[k] = u32(row[k].page()) }
    for k in 0..row_size { words[k] = @words[Int(pages[k])] }

    edit frames = walks.frames[at..at + row_size]
    edit orders = walks.orders[at..at + row_size]
    unready = masks.bitmask_x16(k => lacks_marks(words[k], row[k]))
    for k in 0..row_size { orders[k] = order_in(words[k]) }
    for k in 0..row_size { frames[k] = frame_in(words[k], pages[k]) }

    if unready != 0 { return min(at + unready.trailing_zeros(), count) }
    at += row_size
  }

  count
}

// Maps or unmaps all of the extent's pages.
pub inline fn PageTables.set(edit self, extent: Extent, entry: Entry?) {
  word: Word = if entry is some(mapped) { encode(extent.size, mapped) } else { 0 }
  if extent.size is :small {
    @words[extent.index] = word
  } else {
    @words[extent.first()..extent.end()].fill(word)
  }
}

// Replaces the page's mapping with small ones, on the same frames. Nothing says which of its pages
// were used or written, so each inherits both bits.
pub fn PageTables.split(edit self, page: Page) {
  claim every other: Page {
    @walk(other)
      == if (old @walk(page)) is some(whole) and whole.extent.has(other) {
        whole.piece(other)
      } else {
        old @walk(other)
      }
  }

  whole = @walk(page) else panic("the page is resident")
  for part in whole.extent.first()..whole.extent.end() {
    @words[part] = encode(:small, Entry { ..whole.entry, first_frame: whole.frame_of(part) })
  }
}
