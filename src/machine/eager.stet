// The eager policy. A fault maps a whole superpage of zeros if it can, and a single page if not.
part of machine

fn Machine.fault_under_eager(edit self, page: Page, largest: PageSize) {
  proved require @policy == :eager and not @has_frame(page)

  if @map_superpage_around(page, largest) { return }
  @map_one(page, to_reserve: :small)
  @counts.promotions += @promote_around(page)
}

// Makes a superpage of zeros from the largest extent around the page that can be one, if any can.
fn Machine.map_superpage_around(edit self, page: Page, largest: PageSize) -> Bool {
  proved require @policy == :eager
  claim if result { @has_frame(page) } else { self == old self }
  claim @has_only_zeroed(old self)

  (largest is :large and @map_zeroed(Extent.around(page, :large)))
    or (largest is not :small and @map_zeroed(Extent.around(page, :medium)))
}

// Returns false if any of the pages is resident or in the backing store, or if no block is free.
fn Machine.map_zeroed(edit self, extent: Extent) -> Bool {
  proved require @policy == :eager and extent.size is not :small and extent.end() <= max_pages
  claim result or self == old self
  claim @has_only_zeroed(old self)
  claim every page: Page {
    if result and extent.has(page) {
      @mmu.tables.walk(page) is some(mapping)
        and mapping.extent == extent
        and mapping.entry.referenced
        and not mapping.entry.dirty
    }
  }

  if not @allocator.buddy.has_block(extent.size.order) { return false }
  for page in extent.first()..extent.end() {
    if @written_out.has(page) { return false }
  }

  first_frame = @allocator.allocate_all(extent) else return false
  zero_frames(edit @ram, edit @contents, first_frame, extent.size.pages)
  @mmu.map_all(extent, first_frame)
  @pages_in_superpages += extent.size.pages
  @counts.zeroed += extent.size.pages
  @counts.promotions += 1
  true
}
