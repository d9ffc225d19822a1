// The invented machine and its kernel: loads and stores, page faults, and the promotion and
// demotion that the manager's policies share. Each policy's fault is in a part of its own.
part machine/reserve, machine/eager, machine/copying, machine/clock, machine/replay, proofs/machine

import bitset { BitSet }
import ./address_space { AddressSpace }
import ./allocator { Allocator, stays_exhausted }
import ./mmu { Mmu, Scratch, Translation }
import ./moves
import ./page_tables { Mapping, PageTables }
import ./pages { Address, Extent, Frame, Page, PageCount, PageSize, max_pages, words_per_page }
import ./policy { Percent, Policy, default_promote_at }
import ./ram { Ram }
import ./recording { Recording }
import ./tlb { Capacity }
import ./usage { Usage }
import ./visit { Access, Visit, first_burst }
import ./words/contents { Contents, PageWords }

pub type FrameCount = PageCount where it >= 1

// With no policy there's no manager, so every page is small and nothing is reserved.
pub data Config {
  frames: FrameCount,
  tlb_entries: Capacity,
  policy: Policy?,
  promote_at: Percent = default_promote_at,
}

pub data Counts {
  misses: Int = 0,
  faults: Int = 0,
  evictions: Int = 0,
  page_ins: Int = 0,
  page_outs: Int = 0,
  zeroed: Int = 0,  // pages that became resident without being read in
  copied: Int = 0,
  promotions: Int = 0,
  demotions: Int = 0,
  repromotions: Int = 0,
  longest_scan: Int = 0,  // the most entries that the clock passed in one fault
}

pub type Machine {
  space: AddressSpace,
  policy: Policy?,
  promote_at: Percent,
  mmu: Mmu,
  pub readonly allocator: Allocator,
  pub readonly ram: Ram,
  backing_store: List<u32>,  // each page's word when it was last written out
  written_out: BitSet,       // the pages that are in the backing store
  hand: Frame = 0,           // the next frame that the clock will look at
  demotion_credit: Size = 0,
  pages_in_superpages: Size = 0,
  samples: Usage = Usage {},
  pub readonly counts: Counts = Counts {},

  // Flat memory has had the same visits and discards, but has a word for each page and never moves
  // one.
  flat: ProofOnly<Ram>,

  // A machine may also hold every word, for loads and stores to use in place of visits. Those reach
  // `flat_pages` too, which never moves a page.
  contents: Contents?,
  flat_pages: ProofOnly<List<PageWords>>,
}
  claim @ram.words.size == @mmu.frames()
  claim @backing_store.size == @flat.words.size == @mmu.tables.pages()
  // The allocator and the page tables agree about which frame each page has.
  claim @allocator.frames == @mmu.frames()
  claim every page: Page { @allocator.frame_of(page) == @mmu.tables.frame_of(page) }
  // Neither rival reserves, and nor does a machine without the manager.
  claim @policy == :reserve or @allocator.reserves_nothing()
  // The visits have read what they would have in flat memory.
  claim @ram.checksum == @flat.checksum
  // A resident page's frame has what was last written to it.
  claim every page: Page {
    if @mmu.tables.frame_of(page) is some(frame) { @ram.words[frame] == @flat.words[page] }
  }
  // Any page that isn't dirty, resident or not, can be read in again.
  claim every page: Page {
    if page < @flat.words.size and not @mmu.tables.is_dirty(page) {
      @saved_word(page) == @flat.words[page]
    }
  }
  // The last two hold of all of a page's words, if the machine has them.
  claim @flat_pages.size == @flat.words.size
  claim if @contents is some(held) {
    held.frames.size == @mmu.frames() and held.backing_store.size == @flat_pages.size
  }
  claim every page: Page {
    if @contents is some(held) and @mmu.tables.frame_of(page) is some(frame) {
      held.frames[frame] == @flat_pages[page]
    }
  }
  claim every page: Page {
    if @contents is some(held) and page < @flat_pages.size and not @mmu.tables.is_dirty(page) {
      @flat_pages[page]
        == if @written_out.has(page) { held.backing_store[page] } else { PageWords.zeros() }
    }
  }

spec fn Machine.saved_word(self, page: Int) -> u32 {
  if @written_out.has(page) { @backing_store[page] } else { 0 }
}

// This is the last value that was stored at an address, or 0 if its page is new or discarded.
spec fn Machine.last_stored(self, address: Address) -> u32 {
  page = address / words_per_page
  if page < @flat_pages.size { @flat_pages[page].get(address % words_per_page) } else { 0 }
}

pub fn Machine.new(
  take space: AddressSpace,
  config: Config,
  holds_every_word: Bool = false,
) -> Machine {
  claim every address: Address { result.last_stored(address) == 0 }

  Machine {
    mmu: Mmu.new(space.pages(), config.frames, config.tlb_entries),
    policy: config.policy,
    promote_at: config.promote_at,
    allocator: Allocator.new(space.pages(), config.frames),
    ram: Ram.new(config.frames),
    backing_store: List.filled(space.pages(), 0),
    written_out: BitSet.of_words(List.filled(space.pages().ceil_div(64), 0)),
    flat: proof_only(Ram.new(space.pages())),
    contents: if holds_every_word { Contents.new(config.frames, space.pages()) } else { none },
    flat_pages: proof_only(range_list(0, space.pages()).map(_ => PageWords.zeros())),
    space,
  }
}

pub fn Machine.load_word(edit self, address: Address) -> u32 {
  claim result == @last_stored(address) and @flat_pages == old @flat_pages

  frame = @translate(address / words_per_page, :load)
  held = @contents else panic("the machine holds every word")
  held.frames[frame].get(address % words_per_page)
}

pub fn Machine.store_word(edit self, address: Address, value: u32) {
  claim every other: Address {
    @last_stored(other) == if other == address { value } else { (old self).last_stored(other) }
  }

  page = address / words_per_page
  frame = @translate(page, :store)
  edit held = @contents else panic("the machine holds every word")
  held.frames[frame].set(address % words_per_page, value)
  @flat_pages = proof_only(@flat_pages.with_item_at(page, held.frames[frame]))
}

// Gives a page back to the system. It's all zeros again.
pub fn Machine.discard(edit self, page: Page) {
  claim @flat == (old @flat).cleared(page)
  claim every address: Address {
    @last_stored(address)
      == if address / words_per_page == page { 0 } else { (old self).last_stored(address) }
  }

  claim @has_moved_nothing(old self)

  if @mmu.tables.walk(page) is not none {
    @demote_around(page)
    @allocator.release(page, @mmu.unmap(page).first_frame)
  }

  @written_out.remove(page)
  @flat = proof_only(@flat.cleared(page))
  @flat_pages = proof_only(
    if page < @flat_pages.size {
      @flat_pages.with_item_at(page, PageWords.zeros())
    } else {
      @flat_pages
    },
  )
}

pub fn Machine.take_sample(edit self) { @samples = @usage() }

// Returns the samples so far and one of this moment, so that even a short run has one.
pub fn Machine.usage(self) -> Usage {
  var total = @samples
  total.add_sample(@mmu.frames(), @pages_in_superpages, @allocator)
  total
}

fn Machine.translate(edit self, page: Page, access: Access) -> Frame {
  claim @mmu.tables.frame_of(page) == result and @mmu.tables.is_marked_for(Visit(page, access))

  // Faults, evictions, promotions and demotions don't change what any page holds.
  claim @flat == old @flat and @flat_pages == old @flat_pages

  // Only a fault moves a page, and only under the copy policy.
  claim (@policy == :copy and not (old self).has_frame(page)) or @has_moved_nothing(old self)

  match @mmu.tables.walk(page) {
    none => @handle_fault(page)
    some(mapping) => if not mapping.entry.referenced { @reference(page) }
  }

  Translation { frame, is_hit } = @mmu.translate(page, access)
  @counts.misses += Int(not is_hit)
  frame
}

// This may be the last page of a demoted superpage to show that it's still in use.
fn Machine.reference(edit self, page: Page) {
  @mmu.set_referenced(page, true)
  @counts.repromotions += @promote_around(page)
}

fn Machine.handle_fault(edit self, page: Page) {
  proved require @mmu.tables.walk(page) is none
  claim @mmu.tables.walk(page) is not none and @flat == old @flat

  // Nothing is evicted to make a superpage. One page may be, but only if every frame holds one.
  claim (old @allocator).is_exhausted() or @keeps_residents(old self)
  claim Machine.evict.calls.size <= 1

  // Nor is anything read in for one. Only eager and early promotion map other pages, and none from
  // the backing store.
  claim every other: Page {
    if other != page and @has_frame(other) and not (old self).has_frame(other) {
      (@policy == :eager or (@policy == :reserve and @promote_at < 100))
        and not (old @written_out).has(other)
    }
  }

  claim @policy == :copy or @has_moved_nothing(old self)

  @counts.faults += 1

  // With no manager, or no room for a superpage in the page's region, there's nothing to decide.
  largest = @space.largest_size(page)
  policy: Policy? = if largest is :small { none } else { @policy }
  match policy {
    none => @map_one(page, to_reserve: :small)
    some(:reserve) => @fault_under_reserve(page, largest)
    some(:eager) => @fault_under_eager(page, largest)
    some(:copy) => @fault_under_copy(page, largest)
  }
}

// Gives the page a single frame, which it fills with zeros or from the backing store.
inline fn Machine.map_one(edit self, page: Page, to_reserve: PageSize) {
  proved require not @has_frame(page) and (@policy == :reserve or to_reserve is :small)
  claim @has_frame(page) and @flat == old @flat and @flat_pages == old @flat_pages
  claim (old @allocator).is_exhausted() or @keeps_residents(old self)
  claim Machine.evict.calls.size <= 1

  // The page takes the frame that an eviction frees, so none is left to reserve.
  claim @allocator.is_exhausted()
    or (@keeps_residents(old self) and @written_out == old @written_out)
  claim every other: Page {
    if other != page and @has_frame(other) {
      @mmu.tables.frame_of(other) == (old @mmu).tables.frame_of(other)
    }
  }

  frame = @allocator.allocate(page, to_reserve) else {
    spec full = @allocator
    victim = @choose_victim()
    @evict(victim)
    freed = @allocator.allocate(page, to_reserve) else panic("an eviction frees a frame")
    proof stays_exhausted(full, @allocator, victim, page)
    freed
  }

  if @written_out.has(page) {
    @ram.words[frame] = @backing_store[page]
    if edit @contents is some(held) { held.frames[frame] = held.backing_store[page] }
    @counts.page_ins += 1
  } else {
    zero_frames(edit @ram, edit @contents, frame, 1)
    @counts.zeroed += 1
  }

  @mmu.map(page, frame)
}

// This can't be a method, since the machine's claims don't hold until the frames have been mapped.
inline fn zero_frames(edit ram: Ram, edit contents: Contents?, first: Frame, count: Int) {
  ram.words[first..first + count].fill(0)
  if edit contents is some(held) {
    for frame in first..first + count { held.frames[frame] = PageWords.zeros() }
  }
}

fn Machine.largest_size(self, page: Page) -> PageSize {
  largest = @space.largest_size(page)
  if @policy is none { :small } else { largest }
}

// Promotes the page's medium extent if it's ready, and then its large one. Returns how many it did.
// A reservation that has just filled is always ready: the clock only runs when nothing is reserved,
// so its pages are all still referenced.
fn Machine.promote_around(edit self, page: Page) -> Int {
  claim every other: Page {
    @mmu.tables.frame_of(other) == (old @mmu).tables.frame_of(other)
  }

  var promoted = 0
  for size in [PageSize.medium, PageSize.large] {
    if size.pages <= @mmu.mapping_of(page).extent.size.pages { continue }
    if size.pages > @largest_size(page).pages { break }
    @pages_in_superpages += @mmu.promote(Extent.around(page, size)) else break
    promoted += 1
  }

  promoted
}

// Makes sure that a resident page has an entry of its own.
fn Machine.demote_around(edit self, page: Page) {
  size = @mmu.mapping_of(page).extent.size
  if size is :small { return }
  @mmu.demote(page)
  @pages_in_superpages -= size.pages
  @counts.demotions += 1
}
