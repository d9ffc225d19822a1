// This folder is the simulator as it was before it was tuned, and says what the fast one's results
// have to be. It runs the workload on each machine, an access at a time, with real words in memory.
import ../experiment { Comparison, Results, Run }
import ../machine { Config, FrameCount }
import ../memory { PlainMemory }
import ../workload { Outcome, Plan, Workload }
import ./machine as plain_machine { Machine }
import ./tlb { Capacity }

pub fn run(plan: Plan, memories: [FrameCount], tlb_entries: Capacity) -> Results {
  workload = Workload.new(plan)
  var plain = PlainMemory.new(workload.space.pages())
  outcome = workload.run(edit plain)
  comparisons = memories.map(frames => Comparison {
    unmanaged: run_on(Config { frames, tlb_entries, has_manager: false }, workload, outcome),
    managed: run_on(Config { frames, tlb_entries, has_manager: true }, workload, outcome),
  })

  Results { plan, outcome, comparisons }
}

fn run_on(config: Config, workload: Workload, expected: Outcome) -> Run {
  var machine = Machine.new(workload.space, config)
  expect workload.run(edit machine) == expected
  Run {
    config,
    counts: machine.counts,
    allocator_counts: machine.allocator.counts,
    usage: machine.usage(),
  }
}
