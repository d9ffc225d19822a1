import random
import ./moves { Layout }
import ./recording { Recorder }
import ./workload { Plan, Workload }

// Makes a machine with regions of these sizes, in order from page 0.
fn machine_with(
  regions: [PageCount],
  frames: FrameCount,
  policy: Policy? = none,
  promote_at: Percent = default_promote_at,
  tlb_entries: Capacity = 4,
  holds_every_word: Bool = false,
) -> Machine {
  var space = AddressSpace()
  for pages in regions { _ = space.add_region(pages) }
  Machine.new(space, Config { frames, tlb_entries, policy, promote_at }, holds_every_word)
}

fn Machine.load(edit self, page: Page) -> u32 {
  frame = @translate(page, :load)
  @ram.words[frame]
}

fn Machine.store(edit self, page: Page, word: u32) {
  frame = @translate(page, :store)
  @ram.words[frame] = word
}

// These write a number that's different for each page, and expect to read it back.
fn Machine.write_pages(edit self, first: Page, end: PageCount) {
  for page in first..end { @store(page, u32(page + 1)) }
}

fn Machine.read_pages(edit self, first: Page, end: PageCount) {
  for page in first..end { expect @load(page) == u32(page + 1) }
}

fn Machine.is_resident(self, page: Page) -> Bool { @mmu.tables.walk(page) is not none }

test "a page faults once, and misses only when it has left the cache" {
  var machine = machine_with(regions: [8], frames: 8)
  machine.write_pages(0, 5)
  machine.read_pages(1, 5)
  machine.read_pages(0, 1)
  expect machine.counts == Counts { misses: 6, faults: 5, zeroed: 5 }
}

test "only a page that has changed is written out" {
  var machine = machine_with(regions: [8], frames: 1)
  machine.write_pages(0, 2)
  machine.read_pages(0, 2)
  expect machine.load(5) == 0
  machine.read_pages(0, 1)
  expect machine.counts
    == Counts { ..machine.counts, faults: 6, evictions: 5, page_ins: 3, page_outs: 2 }
}

test "the clock spares a page that's in use" {
  var machine = machine_with(regions: [8], frames: 4)
  machine.write_pages(0, 5)
  machine.read_pages(1, 2)
  machine.write_pages(5, 6)
  expect [0, 1, 2, 3].map(page => machine.is_resident(page)) == [false, true, false, true]
}

test "a fault doesn't sweep memory, even if every page is in use" {
  // Small regions make more superpages than the hand may pass.
  policy: Policy? = if each(false, true) { each(Policy.all) } else { none }
  var machine = machine_with(regions: List.filled(129, 16), frames: 2048, policy)
  machine.write_pages(0, 2049)
  expect machine.counts.longest_scan == 64 and machine.counts.demotions <= 1
}

test "after 64 entries, the clock takes a page that's in use, though the next is cold" {
  var machine = machine_with(regions: [67], frames: 66)
  machine.write_pages(0, 66)
  in_use = machine.mmu.owner_of(64) else panic("memory is full")
  cold = machine.mmu.owner_of(65) else panic("memory is full")
  machine.mmu.set_referenced(cold, false)
  machine.write_pages(66, 67)
  expect machine.counts.longest_scan == 64
  expect not machine.is_resident(in_use) and machine.is_resident(cold)
}

fn Machine.size_at(self, page: Page) -> PageSize { @mmu.mapping_of(page).extent.size }

test "a reservation is promoted as it fills, and then seldom misses" {
  var machine = machine_with(regions: [256], frames: 256, policy: :reserve)
  machine.write_pages(1, 256)
  expect machine.size_at(15) == :small and machine.size_at(16) == :medium
  machine.write_pages(0, 1)
  expect machine.size_at(15) == :large
  machine.read_pages(0, 256)
  expect machine.counts == Counts { misses: 256, faults: 256, zeroed: 256, promotions: 17 }
}

test "usage tells superpages, idle frames and scattered free ones apart" {
  var machine = machine_with(regions: [512 + 16], frames: 1024, policy: :reserve)
  machine.write_pages(0, 256 + 17)
  machine.write_pages(512, 513)
  expect machine.usage()
    == Usage { frames: 1024, in_superpages: 272, idle: 239 + 15, free: 496, scattered: 240 }
  expect machine.usage().resident() == 274

  layout = Layout { records: 0, lattices: 0, traces: 0 }
  machine.replay(Recording { events: [:sample], layout })
  expect machine.usage().resident() == 2 * 274
}

test "a superpage never spans two regions" {
  var machine = machine_with(regions: [8, 8], frames: 16, policy: :reserve)
  machine.write_pages(0, 16)
  expect machine.counts.promotions == 0
}

test "reservations are broken up before anything is evicted" {
  var machine = machine_with(regions: [512], frames: 256, policy: :reserve)
  for page in 0..512 by 2 { machine.write_pages(page, page + 1) }
  expect machine.allocator.counts.breakups > 0 and machine.counts.evictions == 0
}

test "under pressure a superpage is demoted, and only its cold parts are evicted" {
  var machine = machine_with(regions: [32], frames: 16, policy: :reserve)
  machine.write_pages(0, 16)
  for page in 16..24 {
    machine.write_pages(page, page + 1)
    machine.read_pages(1, 8)
  }

  expect machine.counts == Counts { ..machine.counts, demotions: 1, evictions: 8, page_ins: 0 }
  machine.read_pages(0, 24)
}

test "a shortage of one page costs one superpage" {
  var machine = machine_with(regions: [1025], frames: 1024, policy: :reserve)
  machine.write_pages(0, 1025)
  machine.read_pages(256, 1024)
  expect machine.counts == Counts { ..machine.counts, demotions: 1, repromotions: 0 }
  expect [1, 256, 512, 768].map(page => machine.size_at(page).pages) == [1, 256, 256, 256]
}

test "a lasting shortage demotes a superpage that's always in use" {
  var machine = machine_with(regions: [16] + List.filled(400, 1), frames: 116, policy: :reserve)
  machine.write_pages(0, 16)
  for page in 16..416 {
    machine.write_pages(page, page + 1)
    machine.read_pages(3, 4)
  }

  expect machine.is_resident(3) and not machine.is_resident(4)
}

test "busy small superpages don't keep a large one's cold parts in memory" {
  regions: List<PageCount> = [256] + List.filled(8, 16) + List.filled(100, 1)
  var machine = machine_with(regions, frames: 464, policy: :reserve)
  machine.write_pages(0, 384)

  // This uses 229 pages, which is under half of the memory.
  for _ in 0..30 {
    for page in 384..484 {
      machine.write_pages(page, page + 1)
      machine.read_pages(3, 4)
      machine.read_pages(256, 384)
    }
  }

  expect machine.counts.evictions < 1000 and machine.size_at(3) == :small
}

test "a lasting shortage evicts every cold page, whatever the mix of superpages" (seed: u64) {
  set_time_limit(120s)

  // Each superpage stays in use, most of them in full and the rest by one page.
  var rng = random.new(seed), hot = List<Page>(), cold = List<Page>(), in_superpages = 0
  superpages: List<PageCount> = List.filled(rng.below(3), 256) + List.filled(1 + rng.below(20), 16)
  for pages in superpages {
    first = in_superpages
    in_superpages += pages
    (is_busy, used) = (rng.chance(0.7), first + rng.below(pages))
    for page in first..first + pages {
      if is_busy or page == used { hot.push(page) } else { cold.push(page) }
    }
  }

  // The pressure comes from small pages that are each used once.
  spare = rng.below(160)
  frames = in_superpages + spare
  others = spare + 3 * frames
  var machine = machine_with(regions: superpages + List.filled(others, 1), frames, policy: :reserve)
  machine.write_pages(0, in_superpages)
  for other in in_superpages..in_superpages + others {
    machine.store(other, 1)
    for page in hot { _ = machine.load(page) }
  }

  expect cold.count(page => machine.is_resident(page)) == 0
}

test "a demoted superpage comes back once all of its pages are used again" {
  var machine = machine_with(regions: [48], frames: 32, policy: :reserve)
  machine.demotion_credit = 32  // This is enough to demote both superpages.
  machine.write_pages(0, 33)
  machine.read_pages(16, 31)
  expect machine.size_at(16) == :small
  machine.read_pages(31, 32)
  expect machine.size_at(16) == :medium and machine.counts.repromotions == 1
}

test "discarding one page of a superpage keeps the others" {
  var machine = machine_with(regions: [16], frames: 16, policy: :reserve)
  machine.write_pages(0, 16)
  machine.discard(0)
  machine.read_pages(1, 16)
  expect machine.counts.demotions == 1 and machine.load(0) == 0
}

test "a reserved extent is promoted at the given percentage, with no rounding" {
  (promote_at, needed) =
    each((1, 1), (6, 1), (7, 2), (25, 4), (26, 5), (93, 15), (94, 16), (99, 16))
  var machine = machine_with(regions: [16], frames: 16, policy: :reserve, promote_at)
  machine.write_pages(0, needed - 1)
  expect machine.counts.promotions == 0
  machine.write_pages(needed - 1, needed)
  expect machine.size_at(0) == :medium
  expect machine.usage() == Usage { frames: 16, in_superpages: 16 }
  expect machine.allocator.reservation_of(0) is none

  machine.read_pages(0, needed)
  for page in needed..16 { expect machine.load(page) == 0 }
  expect machine.counts == Counts { misses: needed, faults: needed, zeroed: 16, promotions: 1 }
}

test "the pages zeroed for a part count toward its large extent, which is one promotion" {
  var machine = machine_with(regions: [256], frames: 256, policy: :reserve, promote_at: 25)
  for first in [0, 16, 32] { machine.write_pages(first, first + 4) }
  machine.write_pages(48, 51)
  expect machine.counts.promotions == 3 and machine.allocator.idle_frames() == 256 - 51
  machine.write_pages(51, 52)
  expect machine.counts == Counts { misses: 16, faults: 16, zeroed: 256, promotions: 5 }
  expect machine.size_at(255) == :large
  expect machine.usage() == Usage { frames: 256, in_superpages: 256 }
}

test "a large extent is promoted early even if the faulting page's part isn't" {
  var machine = machine_with(regions: [256], frames: 256, policy: :reserve, promote_at: 25)
  for first in [0, 16, 32] { machine.write_pages(first, first + 4) }
  for first in 48..128 by 16 { machine.write_pages(first, first + 3) }
  expect machine.counts.promotions == 3
  machine.write_pages(200, 201)
  expect machine.counts.promotions == 4 and machine.size_at(200) == :large
}

test "a large extent is promoted at the given percentage, with no rounding" {
  var machine = machine_with(regions: [256], frames: 256, policy: :reserve, promote_at: 93)
  for first in 0..256 by 16 { machine.write_pages(first, first + 14) }
  for first in 0..112 by 16 { machine.write_pages(first + 14, first + 15) }

  // 93 percent is 238.08 pages.
  expect machine.usage().resident() == 238 and machine.size_at(0) == :medium
  machine.write_pages(126, 127)
  expect machine.counts.promotions == 8 + 1 and machine.size_at(0) == :large
}

test "an early superpage is referenced, and dirty just if one of its pages was" {
  var machine = machine_with(regions: [256], frames: 256, policy: :reserve, promote_at: 7)
  was_dirty = each(false, true)
  if was_dirty { machine.store(200, 1) } else { _ = machine.load(200) }
  for page in [0, 1, 100] { _ = machine.load(page) }
  Mapping { extent, entry } = machine.mmu.mapping_of(50)
  expect extent.size == :large and entry.referenced and entry.dirty == was_dirty
}

test "nothing outside a reservation is promoted early" {
  // The medium reservations fill all but two frames, which leaves the last pages with none.
  var machine = machine_with(regions: [256], frames: 242, policy: :reserve, promote_at: 1)
  machine.write_pages(0, 242)
  expect machine.counts == Counts { misses: 17, faults: 17, zeroed: 242, promotions: 15 }
  expect machine.size_at(0) == :medium and machine.size_at(241) == :small
}

test "a part that stays reserved after a breakup is promoted early, but not its large extent" {
  var machine = machine_with(regions: [256], frames: 256, policy: :reserve, promote_at: 25)
  for first in [0, 16, 32] { machine.write_pages(first, first + 4) }
  for first in 48..112 by 16 { machine.write_pages(first, first + 3) }
  machine.discard(98)
  machine.write_pages(51, 52)
  expect machine.size_at(48) == :medium and not machine.is_resident(67)
}

test "an unreserved large extent is still promoted once early parts put it in order" {
  var machine = machine_with(regions: [256], frames: 256, policy: :reserve, promote_at: 25)

  // This gives up the large reservation, so each later part gets a block of its own.
  machine.write_pages(0, 4)
  machine.discard(15)
  machine.write_pages(15, 16)
  for first in 16..240 by 16 { machine.write_pages(first, first + 4) }
  machine.write_pages(240, 243)
  expect machine.size_at(0) == :medium
  machine.write_pages(243, 244)
  expect machine.size_at(0) == :large and machine.allocator.counts.reservations == 1 + 15
}

// Leaves old words in the frames, which are all free, and just this page in the backing store.
fn machine_with_saved(
  saved: Page,
  policy: Policy,
  promote_at: Percent = default_promote_at,
) -> Machine {
  var machine =
    machine_with(regions: [1024], frames: 256, policy, promote_at, holds_every_word: true)
  for page in 0..1024 {
    machine.write_pages(page, page + 1)
    machine.store_word(page * words_per_page + 9, 1)
  }

  for page in 0..1024 {
    if page != saved { machine.discard(page) }
  }

  expect machine.allocator.buddy.free_frames() == 256 and machine.written_out.has(saved)
  expect machine.counts.page_ins == 0
  machine.counts = Counts {}
  machine
}

test "an extent that lacks a page in the backing store waits until that's read in or freed" {
  saved = each(0, 21, 255)
  var machine = machine_with_saved(saved, :reserve, promote_at: 1)
  (sibling, cousin) = (saved ^ 1, saved ^ 16)
  expect machine.load(sibling) == 0 and machine.size_at(sibling) == :small
  expect machine.load(cousin) == 0 and machine.size_at(cousin) == :medium
  expect machine.counts == Counts { misses: 2, faults: 2, zeroed: 17, promotions: 1 }

  is_freed = each(false, true)
  if is_freed { machine.discard(saved) }
  expect machine.load(saved) == if is_freed { 0 } else { u32(saved + 1) }
  expect machine.size_at(saved) == :large and machine.counts.page_ins == Int(not is_freed)

  // The other pages are zeros, whatever their frames last held.
  for page in 0..256 {
    expect machine.load_word(page * words_per_page + 9)
      == if page == saved and not is_freed { 1 } else { 0 }
    if page != saved { expect machine.load(page) == 0 }
  }
}

test "eager maps the largest extent that fits its region, in one fault" {
  var machine = machine_with(regions: [256 + 16 + 3], frames: 1024, policy: :eager)
  for page in [100, 260, 273] { expect machine.load(page) == 0 }
  expect [0, 256, 273].map(page => machine.size_at(page).pages) == [256, 16, 1]
  expect machine.counts == Counts { misses: 3, faults: 3, zeroed: 273, promotions: 2 }
  expect machine.usage().resident() == 273 and machine.allocator.counts.reservations == 0
  entry = machine.mmu.mapping_of(0).entry
  expect entry.referenced and not entry.dirty
}

test "eager makes do with the blocks that are free, and evicts nothing for one" {
  var machine = machine_with(regions: [256], frames: 18, policy: :eager)
  for page in [0, 16, 32] { machine.store(page, 1) }
  expect [0, 16, 32].map(page => machine.size_at(page).pages) == [16, 1, 1]
  expect machine.counts.evictions == 0
}

test "eager passes over an extent that has a page resident" {
  var machine = machine_with(regions: [256], frames: 1024, policy: :eager)
  machine.write_pages(0, 256)
  for page in 0..31 { machine.discard(page) }
  expect machine.load(0) == 0 and machine.load(16) == 0
  expect machine.size_at(0) == :medium and machine.size_at(16) == :small
  machine.read_pages(31, 256)
}

test "eager passes over an extent that has a page in the backing store, until that's freed" {
  saved = each(0, 21, 255)
  var machine = machine_with_saved(saved, :eager)
  (sibling, cousin) = (saved ^ 1, saved ^ 16)
  if each(false, true) {
    machine.discard(saved)
    expect machine.load(sibling) == 0 and machine.size_at(saved) == :large
  } else {
    expect machine.load(sibling) == 0 and machine.size_at(sibling) == :small
    expect machine.load(cousin) == 0 and machine.size_at(cousin) == :medium
    expect machine.counts.page_ins == 0
    machine.read_pages(saved, saved + 1)
  }
}

test "a page that was evicted clean isn't in the backing store, so it doesn't stop eager" {
  var machine = machine_with(regions: [32], frames: 16, policy: :eager)
  for page in 0..32 { _ = machine.load(page) }
  for page in 16..32 { machine.discard(page) }
  expect not machine.is_resident(3)
  expect machine.load(3) == 0 and machine.size_at(3) == :medium
}

// Going down leaves the pages in the wrong order for a superpage.
fn Machine.write_backward(edit self, first: Page, end: PageCount) {
  for page in reverse first..end { @write_pages(page, page + 1) }
}

test "copy moves an extent into a block at its last fault, and frees the old frames" {
  var machine = machine_with(regions: [16], frames: 32, policy: :copy)
  machine.write_backward(0, 16)
  machine.read_pages(0, 16)
  expect machine.counts == Counts { misses: 16, faults: 16, zeroed: 16, copied: 16, promotions: 1 }
  expect machine.mmu.tables.frame_of(0) == 16 and machine.allocator.counts.reservations == 0
  expect machine.usage() == Usage { frames: 32, in_superpages: 16, free: 16, scattered: 16 }
}

test "a page is copied twice on its way into a large superpage" {
  var machine = machine_with(regions: [256], frames: 768, policy: :copy)
  machine.write_backward(0, 256)
  machine.read_pages(0, 256)
  expect machine.counts
    == Counts { misses: 256, faults: 256, zeroed: 256, copied: 512, promotions: 17 }
  expect machine.size_at(0) == :large and machine.usage().in_superpages == 256
}

test "pages that already lie in order aren't copied" {
  var machine = machine_with(regions: [256], frames: 768, policy: :copy)
  machine.write_pages(0, 256)
  expect machine.counts.promotions == 17 and machine.counts.copied == 0
}

test "a large extent isn't copied if the copying of its last part puts it in order" {
  var machine = machine_with(regions: [256 + 16], frames: 768, policy: :copy)

  // Other pages hold the last part's place while its first 15 pages fault.
  machine.write_pages(0, 240)
  machine.write_pages(256, 272)
  machine.write_backward(241, 256)
  for page in 256..272 { machine.discard(page) }
  machine.write_pages(240, 241)
  expect machine.size_at(0) == :large and machine.counts.copied == 16
  machine.read_pages(0, 256)
}

test "copy evicts nothing for a block, and only a fault makes it try again" {
  var machine = machine_with(regions: [32], frames: 32, policy: :copy)
  machine.write_backward(1, 16)
  machine.write_pages(16, 18)
  machine.discard(16)
  machine.write_pages(0, 1)
  expect machine.counts.copied == 0 and machine.counts.evictions == 0

  // Now a block is free, and the pages are all used again after the clock has passed them.
  machine.discard(17)
  expect machine.allocator.buddy.has_block(PageSize.medium.order)
  for page in 0..16 { machine.mmu.set_referenced(page, false) }
  machine.read_pages(0, 16)
  expect machine.counts.copied == 0 and machine.size_at(0) == :small

  machine.discard(0)
  machine.write_pages(0, 1)
  expect machine.counts.copied == 16 and machine.size_at(0) == :medium
}

test "an extent with a cold page isn't copied" {
  var machine = machine_with(regions: [16], frames: 32, policy: :copy)
  machine.write_backward(1, 16)
  machine.mmu.set_referenced(9, false)
  machine.write_pages(0, 1)
  expect machine.counts.copied == 0
}

test "a copied superpage is dirty just if one of its pages was" {
  var machine = machine_with(regions: [16], frames: 32, policy: :copy)
  was_dirty = each(false, true)
  if was_dirty { machine.store(9, 1) }
  for page in reverse 0..16 { _ = machine.load(page) }
  expect machine.counts.copied == 16 and machine.mmu.mapping_of(0).entry.dirty == was_dirty
}

// The generated steps run over two regions, which have room for every size of page.
const first_region = 256 + 16 + 3
const used_pages = first_region + 20
const step_regions: [PageCount] = [first_region, used_pages - first_region]

type UsedPage = Int where 0 <= it < used_pages
type FewFrames = Int where 1 <= it <= 320
type FewEntries = Int where 1 <= it <= 8
type Action = load | store | discard

// A step acts on a run of pages, since single ones would seldom fill a superpage.
data Step { action: Action, first: UsedPage, more: UsedPage, is_long: Bool, low_byte: u8 }

fn Step.pages(self) -> List<Page> {
  count = 1 + if @is_long { @more } else { @more % 20 }
  List.filled_by(count, offset => {
    used = (@first + offset) % used_pages
    if used < first_region { used } else { used - first_region + first_region.round_up(16) }
  })
}

// Says whether the page is the last one that a reservation is waiting for, judging by the frames
// alone: all of the extent's other pages are in place, and its own frame is neither used nor free.
fn Machine.would_fill(self, page: Page, size: PageSize) -> Bool {
  extent = Extent.around(page, size)
  sibling = if page == extent.first() { page + 1 } else { page - 1 }
  first_frame = (@mmu.tables.frame_of(sibling) else return false) - (sibling - extent.first())
  for other in extent.first()..extent.end() {
    expected: Int? = if other == page { none } else { first_frame + other - extent.first() }
    if @mmu.tables.frame_of(other) != expected { return false }
  }

  var allocator = copy @allocator
  frame = allocator.allocate(page, :small) else return false
  frame == first_frame + page - extent.first()
    and allocator.counts == @allocator.counts
    and allocator.idle_frames() == @allocator.idle_frames() - 1
}

// Takes the steps on a machine and on flat memory, and checks the rules on the way.
fn run_beside_flat_memory(edit machine: Machine, steps: [Step]) {
  var flat = List.filled(machine.space.pages(), u32(0)), stored = Set<Page>()
  for number, step in steps {
    for page in step.pages() {
      unused = machine.unused_frames()
      earlier = copy machine.counts
      filled = [PageSize.large, PageSize.medium].first_where(size => machine.would_fill(page, size))
      match step.action {
        :load => expect machine.load(page) == flat[page]
        :store => {
          value = u32(256 * (1000 * number + page + 1) + step.low_byte)
          machine.store(page, value)
          flat[page] = value
          stored.add(page)
        }
        :discard => {
          machine.discard(page)
          flat[page] = 0
          continue
        }
      }

      expect machine.counts.evictions - earlier.evictions <= if unused == 0 { 1 } else { 0 }
      faulted = machine.counts.faults > earlier.faults
      expect machine.counts.page_ins - earlier.page_ins
        == Int(faulted and machine.written_out.has(page))
      expect machine.counts.copied == earlier.copied or (faulted and machine.policy == :copy)
      if filled is some(size) { expect machine.size_at(page).pages >= size.pages }
    }

    owners = List.filled_by(machine.mmu.frames(), frame => machine.mmu.owner_of(frame))
    expect machine.unused_frames() == owners.count(owner => owner is none)
  }

  for page in stored { expect machine.load(page) == flat[page] }
}

fn Machine.unused_frames(self) -> Int { @allocator.buddy.free_frames() + @allocator.idle_frames() }

test "the machine reads back what flat memory does" (
  frames: FewFrames,
  tlb_entries: FewEntries,
  policy: Policy?,
  steps: List<Step>,
) {
  var machine = machine_with(step_regions, frames, policy, tlb_entries: tlb_entries)
  run_beside_flat_memory(edit machine, steps)
}

test "a machine that promotes early reads back what flat memory does" (
  frames: FewFrames,
  promote_at: Percent,
  steps: List<Step>,
) {
  var machine = machine_with(step_regions, frames, policy: :reserve, promote_at)
  run_beside_flat_memory(edit machine, steps)
}

// Generated runs are short, so these steps make sure that everything happens many times over.
fn many_steps() -> List<Step> {
  var rng = random.new(1), steps = List<Step>()
  for _ in 0..600 {
    steps.push(Step {
      action: [Action.load, Action.load, Action.store, Action.store, Action.discard][rng.below(5)],
      first: rng.below(used_pages),
      more: rng.below(used_pages),
      is_long: rng.chance(0.3),
      low_byte: u8(rng.below(2)),
    })
  }

  steps
}

test "reserve reads back through a long run of promotions, demotions and evictions" {
  (frames, promote_at) = (each(100, 280), each(100, 25))
  var machine = machine_with(step_regions, frames, policy: :reserve, promote_at)
  run_beside_flat_memory(edit machine, many_steps())
  counts = machine.counts
  expect counts.promotions > 50 and counts.demotions > 50
  expect counts.page_ins > 50 and counts.page_outs > 50

  // The smaller machine thrashes, so a demoted extent seldom stays whole for long enough.
  if frames == 280 { expect counts.repromotions > 50 }
}

test "eager and copy read back through a long run of promotions, demotions and evictions" {
  policy = each(Policy.eager, Policy.copy)
  var machine = machine_with(step_regions, frames: each(100, 280), policy)
  run_beside_flat_memory(edit machine, many_steps())
  counts = machine.counts
  expect counts.promotions > 50 and counts.demotions > 50
  expect counts.page_ins > 50 and counts.page_outs > 50
  if policy is :copy { expect counts.copied > 500 }
}

test "without the manager, the misses are those of an LRU list" (pages: List<FewEntries>) {
  var machine = machine_with(regions: [16], frames: 16), recent = List<Int>(), misses = 0
  for number, page in pages {
    if number % 3 == 2 { machine.store(page, 1) } else { _ = machine.load(page) }
    if not recent.last_items(4).has(page) { misses += 1 }
    recent.retain(other => other != page)
    recent.push(page)
  }

  expect machine.counts.misses == misses
}

test "a stale page in the backing store changes the checksum" {
  var workload = Workload.new(Plan { chains: 8, moves: 2000, neighbor_pages: 0, seed: 1 })
  var machine = Machine.new(workload.space, Config { frames: 8, tlb_entries: 8, policy: :reserve })
  var recorder = Recorder.new(workload.space.pages())
  var recording = Recording { layout: workload.layout }
  var part = 0
  loses_writes = each(false, true)
  while not workload.is_finished() {
    workload.advance(200, edit recording.activity)
    recorder.record(edit recording)
    earlier = copy machine.backing_store
    machine.replay(recording)
    if loses_writes and part == 1 { machine.backing_store = earlier }
    part += 1
  }

  expect (machine.ram.checksum != recorder.flat.checksum) == loses_writes
}

test "every word survives promotion, demotion and eviction, until its page is discarded" {
  words = 40 * words_per_page

  // Copying needs a second block.
  policy = each(Policy.all)
  frames = if policy is :copy { 36 } else { 20 }
  var machine = machine_with(regions: [40], frames, policy, holds_every_word: true)
  for address in 0..words { machine.store_word(address, u32(address + 1)) }

  // One of these is in the backing store, and the other is in a frame.
  for page in [0, 39] { machine.discard(page) }
  for address in 0..words {
    expected = if address / words_per_page is 0 | 39 { 0 } else { address + 1 }
    expect machine.load_word(address) == u32(expected)
  }

  expect machine.counts.promotions > 0 and machine.counts.demotions > 0
  expect machine.counts.page_ins > 0 and (machine.counts.copied > 0) == (policy is :copy)
}

test "every word of an eager superpage is zero, whatever its frames last held" {
  words = 16 * words_per_page
  var machine = machine_with(regions: [32], frames: 16, policy: :eager, holds_every_word: true)
  for address in 0..words { machine.store_word(address, 1) }
  for page in 0..16 { machine.discard(page) }
  for address in words..2 * words { expect machine.load_word(address) == 0 }
  expect machine.counts.faults == 2
}
