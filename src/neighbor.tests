import random
import ./machine { Config, Machine }
import ./moves { Layout }
import ./recording { Recorder, Recording }

test "a neighbor keeps about half of its pages, and leaves the rest in small pieces" {
  var space = AddressSpace(), activity = Activity {}
  var neighbor = Neighbor.new(edit space, 512, random.new(1))
  var machine = Machine.new(space, Config { frames: 512, tlb_entries: 4, policy: :reserve })
  for number in 0..64 { neighbor.fill_buffer(number, edit activity) }
  for number in 0..64 { neighbor.trim_buffer(number, edit activity) }
  for _ in 0..each(0, 100) { neighbor.take_turn(edit activity) }
  var recording = Recording { activity, layout: Layout { records: 0, lattices: 0, traces: 0 } }
  var recorder = Recorder.new(512)
  recorder.record(edit recording)
  machine.replay(recording)
  expect 200 < machine.allocator.buddy.free_frames() < 312
  expect machine.allocator.buddy.free_frames(at_least: 8) == 0
  expect machine.allocator.counts.reservations == 0 and machine.counts.evictions == 0
}
