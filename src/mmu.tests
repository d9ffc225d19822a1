fn Mmu.entry(self, page: Page) -> Entry { (@tables.walk(page) else panic("it's mapped")).entry }

fn hit(frame: Frame) -> Translation { Translation { frame, is_hit: true } }
fn miss(frame: Frame) -> Translation { Translation { frame, is_hit: false } }

test "a page misses until it's walked, and again once it's unmapped" {
  var mmu = Mmu.new(pages: 8, frames: 8, tlb_entries: 2)
  mmu.map(3, 5)
  expect mmu.translate(3, :load) == miss(5) and mmu.translate(3, :load) == hit(5)
  expect mmu.unmap(3).first_frame == 5
  expect not mmu.tlb.has(Extent.around(3, :small)) and mmu.owner_of(5) is none
}

test "a store that hits still makes the page dirty" {
  var mmu = Mmu.new(pages: 8, frames: 8, tlb_entries: 2)
  for page in [2, 3] {
    mmu.map(page, page + 2)
    _ = mmu.translate(page, :load)
  }

  expect not mmu.entry(3).dirty
  expect mmu.translate(3, :store) == hit(5) and mmu.entry(3).dirty

  // It didn't take a second entry.
  expect mmu.translate(2, :load) == hit(4)
}

test "clearing the referenced bit makes the next access set it" {
  var mmu = Mmu.new(pages: 8, frames: 8, tlb_entries: 2)
  mmu.map(3, 5)
  _ = mmu.translate(3, :store)
  mmu.set_referenced(3, false)
  expect not mmu.entry(3).referenced and mmu.translate(3, :load) == miss(5)
  expect mmu.entry(3) == Entry { first_frame: 5, referenced: true, dirty: true }
}

const second_extent = Extent { size: :medium, index: 1 }

// Maps pages 16 to 31, or as many of them as there are frames for.
fn mapped_to(frames: [Int]) -> Mmu {
  var mmu = Mmu.new(pages: 256, frames: 256, tlb_entries: 4)
  for offset, frame in frames { mmu.map(16 + offset, frame) }
  mmu
}

fn run_from(first: Int) -> List<Int> { List.filled_by(16, offset => first + offset) }

test "a promoted extent needs one cache entry, and a demoted one needs its own again" {
  var mmu = mapped_to(run_from(32))
  _ = mmu.translate(20, :store)
  expect mmu.promote(second_extent) == 16
  expect mmu.translate(20, :load) == miss(36)
  for page in 16..32 { expect mmu.translate(page, :load) == hit(page + 16) }

  mmu.demote(25)
  expect mmu.translate(20, :load) == miss(36) and mmu.translate(21, :load) == miss(37)
  expect mmu.unmap(20).dirty and mmu.tables.frame_of(21) == 37
}

test "a misaligned, shuffled, unfilled or partly cold extent isn't promoted" {
  var shuffled = run_from(32)
  shuffled.swap(14, 15)
  var partly_cold = mapped_to(run_from(32))
  partly_cold.set_referenced(31, false)
  var mmu =
    each(mapped_to(run_from(40)), mapped_to(shuffled), mapped_to(run_from(32)[..15]), partly_cold)
  expect mmu.promote(second_extent) is none
}

test "a part of a large superpage isn't promoted by itself" {
  var mmu = Mmu.new(pages: 256, frames: 256, tlb_entries: 4)
  for page in 0..256 { mmu.map(page, page) }
  expect mmu.promote(Extent.around(0, :large)) == 256
  expect mmu.promote(second_extent) is none and mmu.mapping_of(20).extent.size == :large
}
