// Chooses a page to evict and evicts it, in the same way under every policy.
part of machine

// After passing this many entries in one fault, the clock takes the next page even if it's in use.
// Otherwise, a fault would sweep all of memory whenever every page had been referenced.
const scan_limit = 64

// Each eviction lets the clock demote this many pages' worth of superpages that are in use. So a
// small shortage costs few superpages, and a lasting one goes on until it has found their cold
// parts.
const credit_per_eviction = 2

// The clock algorithm: the hand goes around the frames, and a page that has been referenced since
// its last visit gets another turn.
fn Machine.choose_victim(edit self) -> Page {
  // It looks at a frame at most twice for each entry that it reaches, however many frames there
  // are.
  claim Mmu.owner_of.calls.size <= 2 * (scan_limit + 1)
  claim every page: Page {
    @mmu.tables.frame_of(page) == (old @mmu).tables.frame_of(page)
  }

  var scanned = 0
  loop {
    // Each pass either scans an entry, or demotes the one at the hand so that the next pass can.
    invariant 0 <= scanned <= scan_limit
    invariant Mmu.owner_of.calls.size <= 2 * scanned + Int(@is_small_at_hand())

    page = @mmu.owner_of(@hand) else panic("a page is only evicted when every frame has one")
    Mapping { extent, entry } = @mmu.mapping_of(page)
    is_victim = not entry.referenced or scanned == scan_limit

    // A superpage's one bit can't say which of its pages are cold. Only demoting it can show that.
    if extent.size is not :small and (is_victim or @demotion_credit >= extent.size.pages) {
      @demotion_credit = max(@demotion_credit - extent.size.pages, 0)
      @demote_around(page)
      continue
    }

    next = entry.first_frame + extent.size.pages
    @hand = if next == @mmu.frames() { 0 } else { next }
    if is_victim {
      @counts.longest_scan = max(@counts.longest_scan, scanned)
      return page
    }

    @mmu.set_referenced(page, false)
    scanned += 1
  }
}

// A clean page isn't written, since it's still all zeros or the same as in the backing store.
fn Machine.evict(edit self, page: Page) {
  // No page is evicted while a frame is free or only reserved.
  proved require @allocator.is_exhausted()
  claim @flat == old @flat
  claim every other: Page {
    @mmu.tables.frame_of(other)
      == if other == page { none } else { (old @mmu).tables.frame_of(other) }
  }

  @counts.evictions += 1
  @demotion_credit += credit_per_eviction

  // Superpages that keep coming back could spend all of that. So each time that a whole memory's
  // worth has been evicted, the clock gets enough to demote them all.
  if @counts.evictions % @mmu.frames() == 0 {
    @demotion_credit = max(@demotion_credit, @mmu.frames())
  }

  entry = @mmu.unmap(page)
  frame = entry.first_frame
  if entry.dirty {
    @backing_store[page] = @ram.words[frame]
    if edit @contents is some(held) { held.backing_store[page] = held.frames[frame] }
    @written_out.add(page)
    @counts.page_outs += 1
  }

  @allocator.release(page, frame)
}
