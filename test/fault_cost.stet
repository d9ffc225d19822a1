// Checks that a fault costs about the same however large the memory is. It goes by CPU time, since
// the machine's own counts wouldn't show a loop that nobody counted.
import unix { Process }
import /src/address_space { AddressSpace }
import /src/machine { Config, FrameCount, Machine }
import /src/moves { Layout }
import /src/policy { Percent, Policy, default_promote_at }
import /src/recording { Event, Recording }
import /src/visit { Visit }

const small_frames = 1 << 10
const large_frames = 1 << 19

// The host's caches make the large machine a little slower, and a sweep makes it hundreds of times
// slower.
const allowed_ratio = 8

// The large machine is timed this often, so that a sweep is reported long before it would finish.
const events_per_check = 1024

// These are taken in order, on twice as many pages as there are frames. Each has an event for each
// frame.
type Phase = fill | evict | read_back | discard | fill_backward | discard_again | scatter

fn Phase.event(self, number: Int, frames: FrameCount) -> Event {
  match self {
    :fill => :visit(Visit(number, :store))
    :evict => :visit(Visit(frames + number, :store))
    :read_back => :visit(Visit(number, :load))
    :discard | :discard_again => :discard(u32(number))

    // Going down leaves the pages out of order, so they have to be copied.
    :fill_backward => :visit(Visit(frames - 1 - number, :store))

    // A stride of 17 starts reservations that never fill, so they have to be broken up.
    :scatter => :visit(Visit(17 * number % (2 * frames), :store))
  }
}

data Manager { policy: Policy?, promote_at: Percent = default_promote_at }

fn new_machine(frames: FrameCount, manager: Manager) -> Machine {
  var space = AddressSpace()
  _ = space.add_region(2 * frames)
  Manager { policy, promote_at } = manager
  Machine.new(space, Config { frames, tlb_entries: 32, policy, promote_at })
}

// Returns the nanoseconds that the phase took, or stops early once they're over the limit.
fn time_phase(edit machine: Machine, frames: FrameCount, phase: Phase, limit: Int) -> Int {
  var spent = 0
  for first in 0..frames by events_per_check {
    events = List.filled_by(events_per_check, offset => phase.event(first + offset, frames))
    recording = Recording { events, layout: Layout { records: 0, lattices: 0, traces: 0 } }
    started = Process.read_clock(:thread)
    machine.replay(recording)
    spent += Process.read_clock(:thread) - started
    if spent > limit { break }
  }

  spent
}

// Returns the time of each phase on enough small machines to have as many events as a large one.
fn small_times(manager: Manager) -> List<Int> {
  var times = List.filled(Phase.all.size, 0)
  for _ in 0..large_frames / small_frames {
    var machine = new_machine(small_frames, manager)
    for at, phase in Phase.all {
      times[at] += time_phase(edit machine, small_frames, phase, limit: Int.max_value())
    }
  }

  times
}

// The times would say little if these hadn't happened.
fn has_done_enough(machine: Machine, manager: Manager) -> Bool {
  counts = machine.counts
  if counts.page_ins < large_frames / 2 { return false }
  policy = manager.policy else return true

  has_mapped_ahead = counts.zeroed + counts.page_ins >= counts.faults + large_frames
  if manager.promote_at < 100 and not has_mapped_ahead { return false }
  counts.promotions >= 1000 and counts.demotions >= 1000 and match policy {
    :reserve => machine.allocator.counts.breakups >= 1000
    :eager => has_mapped_ahead
    :copy => counts.copied >= large_frames
  }
}

fn main() -> u8 {
  var managers: List<Manager> = [Manager { policy: none }]
  for policy in Policy.all { managers.push(Manager { policy }) }
  managers.push(Manager { policy: :reserve, promote_at: 25 })
  for manager in managers {
    var machine = new_machine(large_frames, manager)
    for at, small in small_times(manager) {
      phase = Phase.all[at]
      large = time_phase(edit machine, large_frames, phase, limit: allowed_ratio * small)
      Console.print("{phase.name}: {small} ns on the small machines, and {large} on the large one")
      if large > allowed_ratio * small { return 1 }
    }

    if not has_done_enough(machine, manager) {
      Console.print("too little happened: {machine.counts} and {machine.allocator.counts}")
      return 1
    }
  }

  0
}
