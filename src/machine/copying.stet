// The copy policy. A fault maps a single page, and an extent that it fills is copied into a block,
// unless its pages already lie in order.
part of machine

fn Machine.fault_under_copy(edit self, page: Page, largest: PageSize) {
  proved require @policy == :copy and not @has_frame(page)

  @map_one(page, to_reserve: :small)
  @counts.promotions += @promote_around(page)
  @copy_around(page, largest)
}

// Promotes the page's medium extent and then its large one, if all that they lack is to lie in
// order.
fn Machine.copy_around(edit self, page: Page, largest: PageSize) {
  proved require @policy == :copy
  claim @has_same_residents(old self)

  for size in [PageSize.medium, PageSize.large] {
    invariant @has_same_residents(old self)

    if size.pages <= @mmu.mapping_of(page).extent.size.pages { continue }
    if size.pages > largest.pages or not @copy_to_block(Extent.around(page, size)) { break }

    // That block may be just the one that puts the large extent in order.
    @counts.promotions += 1 + @promote_around(page)
  }
}

// Returns false unless the pages are all resident and referenced, and a block is free.
fn Machine.copy_to_block(edit self, extent: Extent) -> Bool {
  proved require @policy == :copy and extent.size is not :small
  proved require every page: Page {
    if extent.has(page) and @mmu.tables.walk(page) is some(mapping) {
      mapping.extent.size.pages <= extent.size.pages
    }
  }

  claim @has_same_residents(old self)
  claim every page: Page {
    if (old @mmu).tables.is_dirty(page) { @mmu.tables.is_dirty(page) }
  }

  if not @allocator.buddy.has_block(extent.size.order) { return false }
  old_frames = @mmu.referenced_frames(extent) else return false
  first_frame = @allocator.move_all(extent, old_frames) else panic("a block is free")
  copy_frames(edit @ram.words, old_frames, first_frame)
  if edit @contents is some(held) { copy_frames(edit held.frames, old_frames, first_frame) }
  @pages_in_superpages += @mmu.move_all(extent, first_frame)
  @counts.copied += extent.size.pages
  true
}

fn copy_frames<T: Copy + Equal>(edit memory: [T], sources: [Frame], first_frame: Frame) {
  spec end_frame = first_frame + sources.size
  proved require every source in sources {
    source < memory.size and not (first_frame <= source < end_frame)
  }

  claim every frame in 0..memory.size {
    source = if first_frame <= frame < end_frame { sources[frame - first_frame] } else { frame }
    memory[frame] == (old memory)[source]
  }

  for offset, source in sources { memory[first_frame + offset] = memory[source] }
}
