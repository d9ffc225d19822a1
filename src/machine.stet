// The invented machine and its kernel: loads and stores, page faults, and the promotion and
// demotion that all of the manager's policies share.
part machine/replay, machine/clock, proofs/machine

import bitset { BitSet }
import ./address_space { AddressSpace }
import ./allocator { Allocator, stays_exhausted }
import ./mmu { Mmu, Scratch, Translation }
import ./moves
import ./page_tables { Mapping, PageTables }
import ./pages { Address, Extent, Frame, Page, PageCount, PageSize, max_pages, words_per_page }
import ./policy { Percent, Policy }
import ./ram { Ram }
import ./recording { Recording }
import ./tlb { Capacity }
import ./usage { Usage }
import ./visit { Access, Visit, first_burst }
import ./words/contents { Contents, PageWords }

pub type FrameCount = PageCount where it >= 1

// With no policy there's no manager, so every page is small and nothing is reserved.
pub data Config {
  frames: FrameCount,
  tlb_entries: Capacity,
  policy: Policy?,
  promote_at: Percent = 100,
}

pub data Counts {
  misses: Int = 0,
  faults: Int = 0,
  evictions: Int = 0,
  page_ins: Int = 0,
  page_outs: Int = 0,
  zeroed: Int = 0,  // pages that became resident without being read in
  copied: Int = 0,
  promotions: Int = 0,
  demotions: Int = 0,
  repromotions: Int = 0,
  longest_scan: Int = 0,  // the most entries that the clock passed in one fault
}

pub type Machine {
  space: AddressSpace,
  policy: Policy?,
  promote_at: Percent,
  mmu: Mmu,
  pub readonly allocator: Allocator,
  pub readonly ram: Ram,
  backing_store: List<u32>,  // each page's word when it was last written out
  written_out: BitSet,       // the pages that are in the backing store
  hand: Frame = 0,           // the next frame that the clock will look at
  demotion_credit: Size = 0,
  pages_in_superpages: Size = 0,
  samples: Usage = Usage {},
  pub readonly counts: Counts = Counts {},

  // This has had the same visits and discards, but has a word for each page and never moves one.
  plain: ProofOnly<Ram>,

  // A machine may also hold every word, for loads and stores to use in place of visits. Those reach
  // `plain_pages` too, which never moves a page.
  contents: Contents?,
  plain_pages: ProofOnly<List<PageWords>>,
}
  claim @ram.words.size == @mmu.frames()
  claim @backing_store.size == @plain.words.size == @mmu.tables.pages()
  // The allocator and the page tables agree about which frame each page has.
  claim @allocator.frames == @mmu.frames()
  claim every page: Page { @allocator.frame_of(page) == @mmu.tables.frame_of(page) }
  // Neither rival reserves, and nor does a machine without the manager.
  claim @policy == :reserve or @allocator.reserves_nothing()
  // The visits have read what they would have in plain memory.
  claim @ram.checksum == @plain.checksum
  // A resident page's frame has what was last written to it.
  claim every page: Page {
    if @mmu.tables.frame_of(page) is some(frame) { @ram.words[frame] == @plain.words[page] }
  }
  // Any page that isn't dirty, resident or not, can be read in again.
  claim every page: Page {
    if page < @plain.words.size and not @mmu.tables.is_dirty(page) {
      @saved_word(page) == @plain.words[page]
    }
  }
  // The last two hold of all of a page's words, if the machine has them.
  claim @plain_pages.size == @plain.words.size
  claim if @contents is some(held) {
    held.frames.size == @mmu.frames() and held.backing_store.size == @plain_pages.size
  }
  claim every page: Page {
    if @contents is some(held) and @mmu.tables.frame_of(page) is some(frame) {
      held.frames[frame] == @plain_pages[page]
    }
  }
  claim every page: Page {
    if @contents is some(held) and page < @plain_pages.size and not @mmu.tables.is_dirty(page) {
      @plain_pages[page]
        == if @written_out.has(page) { held.backing_store[page] } else { PageWords.zeros() }
    }
  }

spec fn Machine.saved_word(self, page: Int) -> u32 {
  if @written_out.has(page) { @backing_store[page] } else { 0 }
}

// This is the last value that was stored at an address, or 0 if its page is new or discarded.
spec fn Machine.last_stored(self, address: Address) -> u32 {
  page = address / words_per_page
  if page < @plain_pages.size { @plain_pages[page].get(address % words_per_page) } else { 0 }
}

pub fn Machine.new(
  take space: AddressSpace,
  config: Config,
  holds_every_word: Bool = false,
) -> Machine {
  claim every address: Address { result.last_stored(address) == 0 }

  Machine {
    mmu: Mmu.new(space.pages(), config.frames, config.tlb_entries),
    policy: config.policy,
    promote_at: config.promote_at,
    allocator: Allocator.new(space.pages(), config.frames),
    ram: Ram.new(config.frames),
    backing_store: List.filled(space.pages(), 0),
    written_out: BitSet.of_words(List.filled(space.pages().ceil_div(64), 0)),
    plain: proof_only(Ram.new(space.pages())),
    contents: if holds_every_word { Contents.new(config.frames, space.pages()) } else { none },
    plain_pages: proof_only(range_list(0, space.pages()).map(_ => PageWords.zeros())),
    space,
  }
}

pub fn Machine.load_word(edit self, address: Address) -> u32 {
  claim result == @last_stored(address) and @plain_pages == old @plain_pages

  frame = @translate(address / words_per_page, :load)
  held = @contents else panic("the machine holds every word")
  held.frames[frame].get(address % words_per_page)
}

pub fn Machine.store_word(edit self, address: Address, value: u32) {
  claim every other: Address {
    @last_stored(other) == if other == address { value } else { (old self).last_stored(other) }
  }

  page = address / words_per_page
  frame = @translate(page, :store)
  edit held = @contents else panic("the machine holds every word")
  held.frames[frame].set(address % words_per_page, value)
  @plain_pages = proof_only(@plain_pages.with_item_at(page, held.frames[frame]))
}

// Gives a page back to the system. It's all zeros again.
pub fn Machine.discard(edit self, page: Page) {
  claim @plain == (old @plain).cleared(page)
  claim every address: Address {
    @last_stored(address)
      == if address / words_per_page == page { 0 } else { (old self).last_stored(address) }
  }

  claim @has_moved_nothing(old self)

  if @mmu.tables.walk(page) is not none {
    @demote_around(page)
    @allocator.release(page, @mmu.unmap(page).first_frame)
  }

  @written_out.remove(page)
  @plain = proof_only(@plain.cleared(page))
  @plain_pages = proof_only(
    if page < @plain_pages.size {
      @plain_pages.with_item_at(page, PageWords.zeros())
    } else {
      @plain_pages
    },
  )
}

pub fn Machine.take_sample(edit self) { @samples = @usage() }

// Returns the samples so far and one of this moment, so that even a short run has one.
pub fn Machine.usage(self) -> Usage {
  var total = @samples
  total.add_sample(@mmu.frames(), @pages_in_superpages, @allocator)
  total
}

fn Machine.translate(edit self, page: Page, access: Access) -> Frame {
  claim @mmu.tables.frame_of(page) == result and @mmu.tables.is_marked_for(Visit(page, access))

  // Faults, evictions, promotions and demotions don't change what any page holds.
  claim @plain == old @plain and @plain_pages == old @plain_pages

  // Only a fault moves a page, and only under the copy policy.
  claim (@policy == :copy and not (old self).has_frame(page)) or @has_moved_nothing(old self)

  match @mmu.tables.walk(page) {
    none => @handle_fault(page)
    some(mapping) => if not mapping.entry.referenced { @reference(page) }
  }

  Translation { frame, is_hit } = @mmu.translate(page, access)
  @counts.misses += Int(not is_hit)
  frame
}

// This may be the last page of a demoted superpage to show that it's still in use.
fn Machine.reference(edit self, page: Page) {
  @mmu.set_referenced(page, true)
  @counts.repromotions += @promote_around(page)
}

fn Machine.handle_fault(edit self, page: Page) {
  proved require @mmu.tables.walk(page) is none
  claim @mmu.tables.walk(page) is not none and @plain == old @plain

  // Nothing is evicted to make a superpage. One page may be, but only if every frame holds one.
  claim (old @allocator).is_exhausted() or @keeps_residents(old self)
  claim Machine.evict.calls.size <= 1

  // Nor is anything read in for one. Only eager and early promotion map other pages, and none from
  // the backing store.
  claim every other: Page {
    if other != page and @has_frame(other) and not (old self).has_frame(other) {
      (@policy == :eager or (@policy == :reserve and @promote_at < 100))
        and not (old @written_out).has(other)
    }
  }

  claim @policy == :copy or @has_moved_nothing(old self)

  @counts.faults += 1
  largest = @largest_size(page)
  is_rival = largest is not :small and @policy != :reserve
  if is_rival and @policy == :eager and @map_superpage_around(page, largest) { return }

  @map_one(page, to_reserve: if is_rival { :small } else { largest })
  if largest is :small { return }
  if @promote_at < 100 { @promote_early(page) }
  @counts.promotions += @promote_around(page)
  if @policy == :copy { @copy_around(page, largest) }
}

// Gives the page a single frame, which it fills with zeros or from the backing store.
inline fn Machine.map_one(edit self, page: Page, to_reserve: PageSize) {
  proved require not @has_frame(page) and (@policy == :reserve or to_reserve is :small)
  claim @has_frame(page) and @plain == old @plain and @plain_pages == old @plain_pages
  claim (old @allocator).is_exhausted() or @keeps_residents(old self)
  claim Machine.evict.calls.size <= 1

  // The page takes the frame that an eviction frees, so none is left to reserve.
  claim @allocator.is_exhausted()
    or (@keeps_residents(old self) and @written_out == old @written_out)
  claim every other: Page {
    if other != page and @has_frame(other) {
      @mmu.tables.frame_of(other) == (old @mmu).tables.frame_of(other)
    }
  }

  frame = @allocator.allocate(page, to_reserve) else {
    spec full = @allocator
    victim = @choose_victim()
    @evict(victim)
    freed = @allocator.allocate(page, to_reserve) else panic("an eviction frees a frame")
    proof stays_exhausted(full, @allocator, victim, page)
    freed
  }

  is_saved = @written_out.has(page)
  @ram.words[frame] = if is_saved { @backing_store[page] } else { 0 }
  if edit @contents is some(held) {
    held.frames[frame] = if is_saved { held.backing_store[page] } else { PageWords.zeros() }
  }

  @counts.page_ins += Int(is_saved)
  @counts.zeroed += Int(not is_saved)
  @mmu.map(page, frame)
}

// Looks at the page's medium extent and then its large one, as far as they're in its reservation.
// One that this fault has filled is over, and is left to promote_around.
fn Machine.promote_early(edit self, page: Page) {
  claim @has_only_zeroed(old self)
  claim (@policy == :reserve and not (old @allocator).is_exhausted()) or self == old self

  // No page outside the reservation becomes resident.
  claim every other: Page {
    @has_frame(other) == (old self).has_frame(other)
      or ((old @allocator).reservation_of(page) is some(reserved) and reserved.has(other))
  }

  reservation = @allocator.reservation_of(page) else return
  @promote_if_full_enough(Extent.around(page, :medium))
  if reservation.size is :large { @promote_if_full_enough(reservation) }
}

// Zeroes the pages that a reserved extent lacks, and promotes it. It has to wait while one of those
// is in the backing store, since that can neither be zeroed nor be read in for a superpage.
fn Machine.promote_if_full_enough(edit self, extent: Extent) {
  claim @has_only_zeroed(old self)
  claim every page: Page {
    extent.has(page) or @has_frame(page) == (old self).has_frame(page)
  }

  claim if (old self).is_due(extent) {
    @mmu.tables.walk(extent.first()) is some(mapping) and mapping.extent == extent
  } else {
    self == old self
  }

  if 100 * @allocator.filled_pages(extent) < @promote_at * extent.size.pages { return }
  for page in extent.first()..extent.end() {
    invariant every done in extent.first()..page { @has_frame(done) or not @written_out.has(done) }

    if @written_out.has(page) and @mmu.tables.walk(page) is none { return }
  }

  for page in extent.first()..extent.end() {
    invariant @has_only_zeroed(old self) and @written_out == old @written_out

    if @mmu.tables.walk(page) is none { @zero_reserved(page) }
  }

  @pages_in_superpages += @mmu.promote(extent) else panic("reserved pages are referenced, in order")
  @counts.promotions += 1
}

fn Machine.zero_reserved(edit self, page: Page) {
  proved require not @has_frame(page) and not @written_out.has(page)
  claim @has_frame(page) and not @mmu.tables.is_dirty(page)
  claim every other: Page {
    other == page or @mmu.tables.walk(other) == (old @mmu).tables.walk(other)
  }

  frame = @allocator.allocate(page, :small) else panic("the page has a frame reserved")
  @ram.words[frame] = 0
  if edit @contents is some(held) { held.frames[frame] = PageWords.zeros() }
  @counts.zeroed += 1
  @mmu.map(page, frame)
}

// Makes a superpage of zeros from the largest extent around the page that can be one, if any can.
fn Machine.map_superpage_around(edit self, page: Page, largest: PageSize) -> Bool {
  proved require @policy == :eager
  claim if result { @has_frame(page) } else { self == old self }
  claim @has_only_zeroed(old self)

  (largest is :large and @map_zeroed(Extent.around(page, :large)))
    or (largest is not :small and @map_zeroed(Extent.around(page, :medium)))
}

// Returns false if any of the pages is resident or in the backing store, or if no block is free.
fn Machine.map_zeroed(edit self, extent: Extent) -> Bool {
  proved require @policy == :eager and extent.size is not :small and extent.end() <= max_pages
  claim result or self == old self
  claim @has_only_zeroed(old self)
  claim every page: Page {
    if result and extent.has(page) {
      @mmu.tables.walk(page) is some(mapping)
        and mapping.extent == extent
        and mapping.entry.referenced
        and not mapping.entry.dirty
    }
  }

  if not @allocator.buddy.has_block(extent.size.order) { return false }
  for page in extent.first()..extent.end() {
    if @written_out.has(page) { return false }
  }

  first_frame = @allocator.allocate_all(extent) else return false
  end_frame = first_frame + extent.size.pages
  @ram.words[first_frame..end_frame].fill(0)
  if edit @contents is some(held) {
    for frame in first_frame..end_frame { held.frames[frame] = PageWords.zeros() }
  }

  @mmu.map_all(extent, first_frame)
  @pages_in_superpages += extent.size.pages
  @counts.zeroed += extent.size.pages
  @counts.promotions += 1
  true
}

// Promotes the page's medium extent and then its large one, if all that they lack is to lie in
// order.
fn Machine.copy_around(edit self, page: Page, largest: PageSize) {
  proved require @policy == :copy
  claim @has_same_residents(old self)

  for size in [PageSize.medium, PageSize.large] {
    invariant @has_same_residents(old self)

    if size.pages <= @mmu.mapping_of(page).extent.size.pages { continue }
    if size.pages > largest.pages or not @copy_to_block(Extent.around(page, size)) { break }

    // That block may be just the one that puts the large extent in order.
    @counts.promotions += 1 + @promote_around(page)
  }
}

// Returns false unless the pages are all resident and referenced, and a block is free.
fn Machine.copy_to_block(edit self, extent: Extent) -> Bool {
  proved require @policy == :copy and extent.size is not :small
  proved require every page: Page {
    if extent.has(page) and @mmu.tables.walk(page) is some(mapping) {
      mapping.extent.size.pages <= extent.size.pages
    }
  }

  claim @has_same_residents(old self)
  claim every page: Page {
    if (old @mmu).tables.is_dirty(page) { @mmu.tables.is_dirty(page) }
  }

  if not @allocator.buddy.has_block(extent.size.order) { return false }
  old_frames = @mmu.referenced_frames(extent) else return false
  first_frame = @allocator.move_all(extent, old_frames) else panic("a block is free")
  copy_frames(edit @ram.words, old_frames, first_frame)
  if edit @contents is some(held) { copy_frames(edit held.frames, old_frames, first_frame) }
  @pages_in_superpages += @mmu.move_all(extent, first_frame)
  @counts.copied += extent.size.pages
  true
}

fn copy_frames<T: Copy + Equal>(edit memory: [T], sources: [Frame], first_frame: Frame) {
  spec end_frame = first_frame + sources.size
  proved require every source in sources {
    source < memory.size and not (first_frame <= source < end_frame)
  }

  claim every frame in 0..memory.size {
    source = if first_frame <= frame < end_frame { sources[frame - first_frame] } else { frame }
    memory[frame] == (old memory)[source]
  }

  for offset, source in sources { memory[first_frame + offset] = memory[source] }
}

fn Machine.largest_size(self, page: Page) -> PageSize {
  largest = @space.largest_size(page)
  if @policy is none { :small } else { largest }
}

// Promotes the page's medium extent if it's ready, and then its large one. Returns how many it did.
// A reservation that has just filled is always ready: the clock only runs when nothing is reserved,
// so its pages are all still referenced.
fn Machine.promote_around(edit self, page: Page) -> Int {
  claim every other: Page {
    @mmu.tables.frame_of(other) == (old @mmu).tables.frame_of(other)
  }

  var promoted = 0
  for size in [PageSize.medium, PageSize.large] {
    if size.pages <= @mmu.mapping_of(page).extent.size.pages { continue }
    if size.pages > @largest_size(page).pages { break }
    @pages_in_superpages += @mmu.promote(Extent.around(page, size)) else break
    promoted += 1
  }

  promoted
}

// Makes sure that a resident page has an entry of its own.
fn Machine.demote_around(edit self, page: Page) {
  size = @mmu.mapping_of(page).extent.size
  if size is :small { return }
  @mmu.demote(page)
  @pages_in_superpages -= size.pages
  @counts.demotions += 1
}
