// How the count of an extent's filled pages says whether it's full or empty.
part of placements

spec fn filled_pages(groups: [Group]) -> Int { groups.sum(group => group.filled.count_ones()) }

proof fn count_shows_extremes(groups: [Group]) {
  claim 0 <= filled_pages(groups) <= 16 * groups.size
  claim (filled_pages(groups) == 0) == every group in groups { group.filled == 0 }
  claim (filled_pages(groups) == 16 * groups.size)
    == every group in groups { group.filled == 0xffff }

  if groups.last() is some(last) {
    bits_show_extremes(last.filled)
    count_shows_extremes(groups[..groups.size - 1])
  }
}

proof fn bits_show_extremes(filled: u16) {
  claim (filled.count_ones() == 0) == (filled == 0)
  claim (filled.count_ones() == 16) == (filled == 0xffff)
}

proof fn group_shows_extremes(placements: Placements, at: Int) {
  require 0 <= at < placements.groups.size

  spec filled = placements.groups[at].filled
  claim (filled == 0) == every page: Page { not (page / 16 == at and placements.is_filled(page)) }
  claim (filled == 0xffff) == every page: Page { page / 16 != at or placements.is_filled(page) }

  prove filled == 0 or placements.is_filled(16 * at + filled.trailing_zeros())
  prove filled == 0xffff or not placements.is_filled(16 * at + (~filled).trailing_zeros())
}

proof fn groups_show_extremes(placements: Placements, extent: Extent) {
  require extent.size is not :small and extent.end() <= placements.pages()

  spec groups = placements.groups[extent.first() / 16..extent.end() / 16]
  claim placements.is_empty(extent) == every group in groups { group.filled == 0 }
  claim placements.is_full(extent) == every group in groups { group.filled == 0xffff }

  prove every at in extent.first() / 16..extent.end() / 16 {
    filled = placements.groups[at].filled
    (filled == 0) == (every page: Page { not (page / 16 == at and placements.is_filled(page)) })
      and (filled == 0xffff) == every page: Page { page / 16 != at or placements.is_filled(page) }
  } by {
    group_shows_extremes(placements, at)
  }
}

// Gives the extent's pages a run of frames.
spec fn with_run(frames: [Int], extent: Extent, first_frame: Int) -> List<Int> {
  opaque

  claim result.size == frames.size
  claim every page in 0..frames.size {
    result[page]
      == if extent.has(page) { first_frame + page - extent.first() } else { frames[page] }
  }

  range_list(0, frames.size)
    .map(page => if extent.has(page) { first_frame + page - extent.first() } else { frames[page] })
}
