import random
import ./machine { Config }
import ./workload { Plan }

fn new_workload() -> Workload {
  Workload.new(Plan { chains: 6, moves: 1200, neighbor_pages: 16, seed: 1 })
}

fn new_machines() -> List<Machine> {
  [25, 40, 200].map(frames => {
    Machine.new(new_workload().space, Config { frames, tlb_entries: 8, policy: :reserve })
  })
}

// A test's work_through runs one job at a time, so this one overlaps them by hand.
test "jobs that overlap and end in any order give the same results" (seed: u64) {
  var agenda = Agenda.new(new_workload(), new_machines(), part_size: 10)
  var rng = random.new(seed), running = List<Job>()
  loop {
    while agenda.next_job() is some(job) {
      running.push(job)
      if rng.chance(0.3) { break }
    }

    if running.is_empty() { break }
    agenda.add(running.swap_remove(rng.below(running.size)).run())
  }

  expect agenda.spare.size == recording_count
  overlapped = agenda.into_finished()
  in_one_part = run(new_workload(), new_machines(), part_size: 1_000_000)
  expect overlapped.recorder.accesses == in_one_part.recorder.accesses
  for at, machine in overlapped.machines {
    expect machine.counts == in_one_part.machines[at].counts
    expect machine.ram.checksum == in_one_part.recorder.flat.checksum
  }
}
