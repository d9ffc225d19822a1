fn Mmu.entry(self, page: Page) -> Entry { (@tables.walk(page) else panic("it's mapped")).entry }

test "a page misses until it's walked, and again once it's unmapped" {
  var mmu = Mmu.new(pages: 8, frames: 8, tlb_entries: 2)
  mmu.map(3, 5)
  expect mmu.lookup(3, :load) is none
  expect mmu.refill(3, :load) == 5 and mmu.lookup(3, :load) == 5
  expect mmu.unmap(3).first_frame == 5
  expect mmu.lookup(3, :load) is none and mmu.owners[5] is none
}

test "a store that hits still makes the page dirty" {
  var mmu = Mmu.new(pages: 8, frames: 8, tlb_entries: 2)
  mmu.map(3, 5)
  _ = mmu.refill(3, :load)
  expect not mmu.entry(3).dirty
  expect mmu.lookup(3, :store) == 5 and mmu.entry(3).dirty
  expect mmu.tlb.entries.size == 1
}

test "clearing the referenced bit makes the next access set it" {
  var mmu = Mmu.new(pages: 8, frames: 8, tlb_entries: 2)
  mmu.map(3, 5)
  _ = mmu.refill(3, :store)
  mmu.set_referenced(3, false)
  expect not mmu.entry(3).referenced and mmu.lookup(3, :load) is none
  _ = mmu.refill(3, :load)
  expect mmu.entry(3) == Entry { first_frame: 5, referenced: true, dirty: true }
}
