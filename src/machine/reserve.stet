// The reserve policy. The allocator keeps a block for an extent from its first fault, so its pages
// lie in order as they come, and it's promoted once it's full enough.
part of machine

fn Machine.fault_under_reserve(edit self, page: Page, largest: PageSize) {
  proved require @policy == :reserve and not @has_frame(page)

  @map_one(page, to_reserve: largest)
  if @promote_at < 100 { @promote_early(page) }
  @counts.promotions += @promote_around(page)
}

// Looks at the page's medium extent and then its large one, as far as they're in its reservation.
// One that this fault has filled is over, and is left to promote_around.
fn Machine.promote_early(edit self, page: Page) {
  claim @has_only_zeroed(old self)
  claim (@policy == :reserve and not (old @allocator).is_exhausted()) or self == old self

  // No page outside the reservation becomes resident.
  claim every other: Page {
    @has_frame(other) == (old self).has_frame(other)
      or ((old @allocator).reservation_of(page) is some(reserved) and reserved.has(other))
  }

  reservation = @allocator.reservation_of(page) else return
  @promote_if_full_enough(Extent.around(page, :medium))
  if reservation.size is :large { @promote_if_full_enough(reservation) }
}

// Zeroes the pages that a reserved extent lacks, and promotes it. It has to wait while one of those
// is in the backing store, since that can neither be zeroed nor be read in for a superpage.
fn Machine.promote_if_full_enough(edit self, extent: Extent) {
  claim @has_only_zeroed(old self)
  claim every page: Page {
    extent.has(page) or @has_frame(page) == (old self).has_frame(page)
  }

  claim if (old self).is_due(extent) {
    @mmu.tables.walk(extent.first()) is some(mapping) and mapping.extent == extent
  } else {
    self == old self
  }

  if 100 * @allocator.filled_pages(extent) < @promote_at * extent.size.pages { return }
  for page in extent.first()..extent.end() {
    invariant every done in extent.first()..page { @has_frame(done) or not @written_out.has(done) }

    if @written_out.has(page) and @mmu.tables.walk(page) is none { return }
  }

  for page in extent.first()..extent.end() {
    invariant @has_only_zeroed(old self) and @written_out == old @written_out

    if @mmu.tables.walk(page) is none { @zero_reserved(page) }
  }

  @pages_in_superpages += @mmu.promote(extent) else panic("reserved pages are referenced, in order")
  @counts.promotions += 1
}

fn Machine.zero_reserved(edit self, page: Page) {
  proved require not @has_frame(page) and not @written_out.has(page)
  claim @has_frame(page) and not @mmu.tables.is_dirty(page)
  claim every other: Page {
    other == page or @mmu.tables.walk(other) == (old @mmu).tables.walk(other)
  }

  frame = @allocator.allocate(page, :small) else panic("the page has a frame reserved")
  zero_frames(edit @ram, edit @contents, frame, 1)
  @counts.zeroed += 1
  @mmu.map(page, frame)
}
