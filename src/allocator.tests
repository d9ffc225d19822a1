test "an extent's pages get their own places, in any order" {
  var allocator = Allocator.new(pages: 512, frames: 512)
  expect allocator.allocate(300, :large) == 44
  expect allocator.allocate(7, :large) == 263
  expect allocator.idle_frames() == 510
  for page in reverse 256..512 {
    if page != 300 { expect allocator.allocate(page, :large) == page - 256 }
  }

  expect allocator.placements.reservation_of(300) is none and allocator.idle_frames() == 255
  expect allocator.counts == Counts { reservations: 2, breakups: 0 }
}

test "without a large block, a medium one is reserved, and then none" {
  var allocator = Allocator.new(pages: 512, frames: 17)
  expect allocator.allocate(3, :large) == 3
  expect allocator.allocate(259, :large) == 16
  expect allocator.counts == Counts { reservations: 1, breakups: 0 }
}

test "the reservation that has gone longest without a fault is broken up first" {
  var allocator = Allocator.new(pages: 48, frames: 32)
  for page in [0, 16, 1, 32] { _ = allocator.allocate(page, :medium) }
  expect allocator.placements.reservation_of(0) is not none
    and allocator.placements.reservation_of(16) is none
}

test "a large reservation's started parts stay reserved when it's broken up" {
  var allocator = Allocator.new(pages: 512, frames: 256)
  for page in [0, 40, 256] { _ = allocator.allocate(page, :large) }
  expect allocator.counts == Counts { reservations: 2, breakups: 1 }
  expect allocator.allocate(47, :large) == 47 and allocator.idle_frames() == 15 + 14 + 15
}

// Counts each frame once if it's free, once for each page in it, and once if it's idle.
fn Allocator.expect_one_use_of_each_frame(self, frames: Size, resident: Map<Page, Frame>) {
  var uses = List.filled(frames, 0), idle = 0, buddy = copy @buddy
  while buddy.allocate(0) is some(frame) { uses[frame] += 1 }
  for _, frame in resident { uses[frame] += 1 }
  for page in 0..page_count {
    extent = @placements.reservation_of(page) else continue
    if page != extent.first() { continue }
    expect 0 < @placements.unfilled_pages(extent) < extent.size.pages

    var placements = copy @placements
    first_frame = placements.remove(extent)
    expect first_frame % extent.size.pages == 0
    for offset in 0..extent.size.pages {
      if resident.get(page + offset) is some(frame) {
        expect frame == first_frame + offset
      } else {
        uses[first_frame + offset] += 1
        idle += 1
      }
    }
  }

  expect uses.all(count => count == 1) and idle == @idle_frames()
}

const page_count = 768

type FewFrames = Int where 0 <= it <= 600
type AnyPage = Int where 0 <= it < page_count

// A stride of 17 leaves a page in each medium extent.
table Stride | pages: Int {
  dense      | 1
  sparse     | 17
}

data Step { releases: Bool, first: AnyPage, count: u8, stride: Stride, largest: PageSize }

test "each frame has one use, and a page is refused only if all hold pages" (
  frames: FewFrames,
  steps: List<Step>,
) {
  var allocator = Allocator.new(page_count, frames), resident = Map<Page, Frame>()
  for step in steps {
    for number in 0..=Int(step.count) {
      page = (step.first + number * step.stride.pages) % page_count
      if step.releases {
        if resident.swap_remove(page) is some(frame) { allocator.release(page, frame) }
      } else if not resident.has(page) {
        breakups = allocator.counts.breakups
        given = allocator.allocate(page, step.largest)
        expect (given is none) == (resident.size == frames)
        expect allocator.counts.breakups - breakups <= 3
        if given is some(frame) { resident[page] = frame }
      }
    }

    allocator.expect_one_use_of_each_frame(frames, resident)
  }
}
