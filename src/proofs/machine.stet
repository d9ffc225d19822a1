// Why a batch of visits to frames does what the same visits do to plain memory.
part of machine

spec fn are_translated(tables: PageTables, visits: [Visit], frames: [u32]) -> Bool {
  frames.size == visits.size and every at in 0..visits.size {
    tables.frame_of(visits[at].page()) == Int(frames[at]) and tables.is_marked_for(visits[at])
  }
}

proof fn batch_matches_plain(
  machine: Machine,
  frames: [Int],
  pages: [Int],
  visits: [Visit],
  count: Int,
) {
  spec tables = machine.mmu.tables

  require 0 <= count <= visits.size, visits.size == frames.size == pages.size
  require every at in 0..visits.size {
    pages[at] == visits[at].page()
      and tables.frame_of(visits[at].page()) == frames[at]
      and tables.is_marked_for(visits[at])
  }

  spec ram = machine.ram.after_all(frames, visits, count)
  spec plain = machine.plain.after_all(pages, visits, count)
  claim ram.checksum == plain.checksum
  claim every page: Page {
    if tables.frame_of(page) is some(frame) { ram.words[frame] == plain.words[page] }
  }

  claim every page: Page {
    if page < plain.words.size and not tables.is_dirty(page) {
      plain.words[page] == machine.plain.words[page]
    }
  }

  if count > 0 {
    batch_matches_plain(machine, frames, pages, visits, count - 1)
  }
}
