// Runs one workload with and without the manager in each size of memory, and checks every run
// against plain memory.
import parallel
import ./allocator
import ./machine { Config, Counts, FrameCount, Machine }
import ./memory { Checksummed, PlainMemory }
import ./tlb { Capacity }
import ./usage { Usage }
import ./workload { Outcome, Plan, Workload }

pub data Run { config: Config, counts: Counts, allocator_counts: allocator.Counts, usage: Usage }
pub data Comparison { unmanaged: Run, managed: Run }
pub data Results { plan: Plan, outcome: Outcome, comparisons: List<Comparison> }

// A machine returned something other than what was stored, which is a bug in the simulator.
pub data Corrupted { config: Config }

pub fn run(plan: Plan, memories: [FrameCount], tlb_entries: Capacity) -> Results {
  workload = Workload.new(plan)
  var plain = Checksummed.new(PlainMemory.new(workload.space.pages()))
  outcome = workload.run(edit plain)
  checksum = plain.checksum

  var configs = List<Config>()
  for frames in memories {
    for has_manager in [false, true] { configs.push(Config { frames, tlb_entries, has_manager }) }
  }

  runs = parallel.map(configs, config => run_on(config, workload, checksum))
  comparisons = runs.chunks(2).map(pair => Comparison { unmanaged: pair[0], managed: pair[1] })
  Results { plan, outcome, comparisons }
}

fn run_on(config: Config, workload: Workload, expected_checksum: u64) -> Run {
  var checked = Checksummed.new(Machine.new(workload.space, config))
  _ = workload.run(edit checked)
  if checked.checksum != expected_checksum { fail Corrupted { config } }
  machine = checked.memory
  Run {
    config,
    counts: machine.counts,
    allocator_counts: machine.allocator.counts,
    usage: machine.usage(),
  }
}
