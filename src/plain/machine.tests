// The invented machine and its kernel: loads and stores, page faults, eviction, and the
// superpage manager's promotions and demotions.
import ../address_space { AddressSpace }
import ../machine { Config, Counts }
import ../pages { Address, Extent, Frame, Page, PageSize, words_per_page }
import ../policy { Percent, Policy }
import ../usage { Usage }
import ./allocator { Allocator }
import ../words/memory { Memory }
import ./mmu { Access, Mmu }
import ./page_tables { Mapping }

// After passing this many entries in one fault, the clock takes the next page even if it's in use.
// Otherwise, a fault would sweep all of memory whenever every page had been referenced.
const scan_limit = 64

// Each eviction lets the clock demote this many pages' worth of superpages that are in use. So a
// small shortage costs few superpages, and a lasting one goes on until it has found their cold
// parts.
const credit_per_eviction = 2

const accesses_per_sample = 1 << 16

pub type Machine {
  space: AddressSpace,
  policy: Policy?,
  promote_at: Percent,
  mmu: Mmu,
  pub readonly allocator: Allocator,
  ram: List<u32>,
  backing_store: List<List<u32>?>,  // each page's words when it was last written out
  hand: Frame = 0,                  // the next frame that the clock will look at
  demotion_credit: Size = 0,
  samples: Usage = Usage {},
  pub readonly accesses: Int = 0,
  pub readonly counts: Counts = Counts {},
}

pub fn Machine.new(take space: AddressSpace, config: Config) -> Machine {
  Machine {
    mmu: Mmu.new(space.pages(), config.frames, config.tlb_entries),
    policy: config.policy,
    promote_at: config.promote_at,
    allocator: Allocator.new(space.pages(), config.frames),
    ram: List.filled(config.frames * words_per_page, 0),
    backing_store: List.filled(space.pages(), none),
    space,
  }
}

pub Machine is Memory {
  fn load(edit self, address: Address) -> u32 {
    physical = @translate(address, :load)
    @ram[physical]
  }

  fn store(edit self, address: Address, value: u32) {
    physical = @translate(address, :store)
    @ram[physical] = value
  }

  fn discard(edit self, page: Page) {
    @backing_store[page] = none
    if @mmu.tables.walk(page) is none { return }
    @demote_around(page)
    @allocator.release(page, @mmu.unmap(page).first_frame)
  }
}

// Returns the samples so far and one of this moment, so that even a short run has one.
pub fn Machine.usage(self) -> Usage {
  var total = @samples
  free = @allocator.buddy.free_frames()
  total.frames += @mmu.owners.size
  total.in_superpages += @mmu.tables.pages_in_superpages()
  total.idle += @allocator.idle_frames
  total.free += free
  total.scattered += free - @allocator.buddy.free_frames(at_least: PageSize.large.order)
  total
}

inline fn Machine.translate(edit self, address: Address, access: Access) -> Int {
  @accesses += 1
  if @accesses % accesses_per_sample == 0 { @samples = @usage() }
  page = address / words_per_page
  frame = @mmu.lookup(page, access) else @handle_miss(page, access)
  frame * words_per_page + address % words_per_page
}

fn Machine.handle_miss(edit self, page: Page, access: Access) -> Frame {
  @counts.misses += 1
  match @mmu.tables.walk(page) {
    none => @handle_fault(page)
    some(mapping) => if not mapping.entry.referenced {
      // This may be the last page of a demoted superpage to show that it's still in use.
      @mmu.set_referenced(page, true)
      @counts.repromotions += @promote_around(page, may_copy: false)
    }
  }

  @mmu.refill(page, access)
}

fn Machine.handle_fault(edit self, page: Page) {
  @counts.faults += 1
  if @policy == :eager and @fault_eagerly(page) { return }

  largest: PageSize = if @policy == :reserve { @largest_size(page) } else { :small }
  earlier_reservation = @allocator.reservation_of(page)
  frame = @allocator.allocate(page, largest) else {
    @evict(@choose_victim())
    @allocator.allocate(page, largest) else panic("an eviction frees a frame")
  }

  edit words = @ram[frame * words_per_page..(frame + 1) * words_per_page]
  if @backing_store[page] is some(saved) {
    words.copy_from(saved)
    @counts.page_ins += 1
  } else {
    words.fill(0)
    @counts.zeroed += 1
  }

  @mmu.map(page, frame)
  if (earlier_reservation else @allocator.reservation_of(page)) is some(reservation) {
    @promote_reserved(Extent.around(page, :medium), page)
    if reservation.size is :large { @promote_reserved(Extent.around(page, :large), page) }
  }

  @counts.promotions += @promote_around(page, may_copy: @policy == :copy)
}

// Promotes an extent of the reservation that `page` has faulted in, if enough of it is resident and
// none of the rest is in the backing store.
fn Machine.promote_reserved(edit self, extent: Extent, page: Page) {
  lacking = pages_of(extent).filter(member => @mmu.tables.walk(member) is none)
  needed = (@promote_at * extent.size.pages).ceil_div(100)
  if extent.size.pages - lacking.size < needed { return }
  if lacking.any(member => @backing_store[member] is not none) { return }

  for member in lacking {
    frame = @mmu.mapping_of(page).frame_of(page) + member - page
    expect @allocator.reservation_of(member) is not none
    expect @allocator.allocate(member, :small) == frame
    @ram[frame * words_per_page..(frame + 1) * words_per_page].fill(0)
    @mmu.map(member, frame)
    @counts.zeroed += 1
  }

  expect @mmu.promote(extent)
  @counts.promotions += 1
}

fn pages_of(extent: Extent) -> List<Page> {
  List.filled_by(extent.size.pages, offset => extent.first() + offset)
}

// Takes the largest extent around the page that fits its region, has no page resident or in the
// backing store, and has a free block. Returns false if there's none.
fn Machine.fault_eagerly(edit self, page: Page) -> Bool {
  for size in [PageSize.large, PageSize.medium] {
    if size.pages > @largest_size(page).pages { continue }
    extent = Extent.around(page, size)
    members = pages_of(extent)
    if members.any(member => @mmu.tables.walk(member) is not none) { continue }
    if members.any(member => @backing_store[member] is not none) { continue }
    first_frame = @allocator.take_block(extent) else continue
    for offset, member in members {
      frame = first_frame + offset
      @ram[frame * words_per_page..(frame + 1) * words_per_page].fill(0)
      @mmu.map(member, frame)
      @counts.zeroed += 1
    }

    expect @mmu.promote(extent)
    @counts.promotions += 1
    return true
  }

  false
}

fn Machine.largest_size(self, page: Page) -> PageSize {
  largest = @space.largest_size(page)
  if @policy is none { :small } else { largest }
}

// Promotes the page's medium extent if it's ready, and then its large one. Returns how many it did.
// A reservation that has just filled is always ready: the clock only runs when nothing is reserved,
// so its pages are all still referenced.
fn Machine.promote_around(edit self, page: Page, may_copy: Bool) -> Int {
  var promoted = 0
  for size in [PageSize.medium, PageSize.large] {
    if size.pages <= @mmu.mapping_of(page).extent.size.pages { continue }
    if size.pages > @largest_size(page).pages { break }
    extent = Extent.around(page, size)
    if not (@mmu.promote(extent) or (may_copy and @promote_by_copying(extent))) { break }
    promoted += 1
  }

  promoted
}

// Returns false unless the extent would be promoted but for where its pages lie, and a block is
// free.
fn Machine.promote_by_copying(edit self, extent: Extent) -> Bool {
  members = pages_of(extent)
  if not members.all(member => @mmu.tables.walk(member) is some(found) and found.entry.referenced) {
    return false
  }

  first_frame = @allocator.take_block(extent) else return false
  for offset, member in members {
    if @mmu.mapping_of(member).extent.size is not :small { @mmu.demote(member) }
    frame = first_frame + offset
    old_frame = @mmu.move_page(member, frame)
    for word in 0..words_per_page {
      @ram[frame * words_per_page + word] = @ram[old_frame * words_per_page + word]
    }

    @allocator.free_frame(old_frame)
    @counts.copied += 1
  }

  expect @mmu.promote(extent)
  true
}

// Makes sure that a resident page has an entry of its own.
fn Machine.demote_around(edit self, page: Page) {
  if @mmu.mapping_of(page).extent.size is :small { return }
  @mmu.demote(page)
  @counts.demotions += 1
}

// The clock algorithm: the hand goes around the frames, and a page that has been referenced since
// its last visit gets another turn.
fn Machine.choose_victim(edit self) -> Page {
  var scanned = 0
  loop {
    page = @mmu.owners[@hand] else panic("a page is only evicted when every frame has one")
    Mapping { extent, entry } = @mmu.mapping_of(page)
    is_victim = not entry.referenced or scanned == scan_limit

    // A superpage's one bit can't say which of its pages are cold. Only demoting it can show that.
    if extent.size is not :small and (is_victim or @demotion_credit >= extent.size.pages) {
      @demotion_credit = max(@demotion_credit - extent.size.pages, 0)
      @demote_around(page)
      continue
    }

    @hand = (entry.first_frame + extent.size.pages) % @mmu.owners.size
    if is_victim {
      @counts.longest_scan = max(@counts.longest_scan, scanned)
      return page
    }

    @mmu.set_referenced(page, false)
    scanned += 1
  }
}

// A clean page isn't written, since it's still all zeros or the same as in the backing store.
fn Machine.evict(edit self, page: Page) {
  @counts.evictions += 1
  @demotion_credit += credit_per_eviction

  // Superpages that keep coming back could spend all of that. So each time that a whole memory's
  // worth has been evicted, the clock gets enough to demote them all.
  if @counts.evictions % @mmu.owners.size == 0 {
    @demotion_credit = max(@demotion_credit, @mmu.owners.size)
  }

  entry = @mmu.unmap(page)
  frame = entry.first_frame
  if entry.dirty {
    @backing_store[page] = copy @ram[frame * words_per_page..(frame + 1) * words_per_page]
    @counts.page_outs += 1
  }

  @allocator.release(page, frame)
}
