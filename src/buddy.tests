type Frames = Int where 0 <= it <= 700
type Step = allocate(Order) | release(u8) | release_half(u8)

// Counts the frames in aligned runs that are wholly free, by looking at every frame.
fn frames_in_free_runs(taken: [Bool], order: Order) -> Int {
  run = 1 << order
  taken.chunks(run).filter(chunk => chunk.size == run and not chunk.has(true)).size * run
}

test "the buddy allocator agrees with a flag for each frame" (frames: Frames, steps: List<Step>) {
  var buddy = Buddy.new(frames), taken = List.filled(frames, false), held = List<(Frame, Order)>()
  for step in steps {
    match step {
      :allocate(order) => if buddy.allocate(order) is some(first) {
        edit run = taken[first..first + (1 << order)]
        expect not run.has(true)
        run.fill(true)
        held.push((first, order))
      } else {
        expect frames_in_free_runs(taken, order) == 0
      }
      :release(pick) | :release_half(pick) => if not held.is_empty() {
        (first, whole) = held.remove(Int(pick) % held.size)
        order = if step is :release_half(_) and whole > 0 { whole - 1 } else { whole }
        if order < whole { held.push((first + (1 << order), order)) }
        buddy.release(first, order)
        taken[first..first + (1 << order)].fill(false)
      }
    }

    for order in 0..=max_order {
      expect buddy.free_frames(order) == frames_in_free_runs(taken, order)
    }
  }
}

test "a small request leaves the large blocks whole" {
  var buddy = Buddy.new(256 + 16 + 1)
  expect buddy.allocate(0) == 272
  expect buddy.allocate(0) == 256
  expect buddy.allocate(8) == 0
  expect buddy.allocate(4) is none
}

test "frames that are freed one by one merge again" {
  var buddy = Buddy.new(256)
  for frame in 0..256 { expect buddy.allocate(0) == frame }
  expect buddy.allocate(0) is none
  for step in 0..256 { buddy.release(step * 37 % 256, 0) }
  expect buddy.allocate(8) == 0
}
