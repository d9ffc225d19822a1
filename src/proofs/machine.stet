// The terms that the machine's claims use, and a lemma.
part of machine

spec fn Machine.has_frame(self, page: Page) -> Bool { @mmu.tables.frame_of(page) is not none }

spec fn Machine.keeps_residents(self, before: Machine) -> Bool {
  every page: Page { @has_frame(page) or not before.has_frame(page) }
}

spec fn Machine.has_same_residents(self, before: Machine) -> Bool {
  every page: Page { @has_frame(page) == before.has_frame(page) }
}

// Says whether each page that's still resident is in the frame that it had.
spec fn Machine.has_moved_nothing(self, before: Machine) -> Bool {
  every page: Page {
    if @has_frame(page) and before.has_frame(page) {
      @mmu.tables.frame_of(page) == before.mmu.tables.frame_of(page)
    }
  }
}

// Says whether the resident pages have kept their frames, and no new one was in the backing store.
spec fn Machine.has_only_zeroed(self, before: Machine) -> Bool {
  every page: Page {
    @mmu.tables.frame_of(page) == before.mmu.tables.frame_of(page)
      or not (before.has_frame(page) or before.written_out.has(page))
  }
}

spec fn Machine.is_due(self, extent: Extent) -> Bool {
  100 * @allocator.filled_pages(extent) >= @promote_at * extent.size.pages and every page: Page {
    if extent.has(page) and @written_out.has(page) { @has_frame(page) }
  }
}

spec fn Machine.is_small_at_hand(self) -> Bool {
  any page: Page {
    @mmu.tables.frame_of(page) == @hand and @mmu.tables.order_of(page) == 0
  }
}

spec fn are_translated(tables: PageTables, visits: [Visit], frames: [u32]) -> Bool {
  frames.size == visits.size and every at in 0..visits.size {
    tables.frame_of(visits[at].page()) == Int(frames[at]) and tables.is_marked_for(visits[at])
  }
}

// A batch of visits to frames does what the same visits do to flat memory.
proof fn batch_matches_flat(
  machine: Machine,
  frames: [Int],
  pages: [Int],
  visits: [Visit],
  count: Int,
) {
  spec tables = machine.mmu.tables

  require 0 <= count <= visits.size, visits.size == frames.size == pages.size
  require every at in 0..visits.size {
    pages[at] == visits[at].page()
      and tables.frame_of(visits[at].page()) == frames[at]
      and tables.is_marked_for(visits[at])
  }

  spec ram = machine.ram.after_all(frames, visits, count)
  spec flat = machine.flat.after_all(pages, visits, count)
  claim ram.checksum == flat.checksum
  claim every page: Page {
    if tables.frame_of(page) is some(frame) { ram.words[frame] == flat.words[page] }
  }

  claim every page: Page {
    if page < flat.words.size and not tables.is_dirty(page) {
      flat.words[page] == machine.flat.words[page]
    }
  }

  if count > 0 {
    batch_matches_flat(machine, frames, pages, visits, count - 1)
  }
}
