import random
import ./machine { Config }
import ./plain/machine as plain_machine { Machine }
import ./plain/neighbor as plain_neighbor

test "a neighbor keeps about half of its pages, and leaves the rest in small pieces" {
  var space = AddressSpace(), rng = random.new(1)
  neighbor = plain_neighbor.Neighbor.new(edit space, 512)
  var machine = Machine.new(space, Config { frames: 512, tlb_entries: 4, has_manager: true })
  neighbor.start(edit machine, edit rng)
  for _ in 0..each(0, 100) { neighbor.take_turn(edit machine, edit rng) }
  expect 200 < machine.allocator.buddy.free_frames() < 312
  expect machine.allocator.buddy.free_frames(at_least: 8) == 0
  expect machine.allocator.counts.reservations == 0 and machine.counts.evictions == 0
}
