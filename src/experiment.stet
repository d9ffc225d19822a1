// Runs one workload with and without the manager in each size of memory, and checks every run
// against plain memory.
import parallel
import ./allocator
import ./machine { Config, Counts, FrameCount, Machine }
import ./pipeline { Finished }
import ./tlb { Capacity }
import ./usage { Usage }
import ./workload { Outcome, Plan, Workload }

// The workload runs in parts of about this many moves.
const part_size = 8192

pub data Run { config: Config, counts: Counts, allocator_counts: allocator.Counts, usage: Usage }
pub data Comparison { unmanaged: Run, managed: Run }
pub data Results { plan: Plan, outcome: Outcome, accesses: Int, comparisons: List<Comparison> }

// A machine returned something other than what was stored, which is a bug in the simulator.
pub data Corrupted { config: Config }

// Each size of memory has a machine without the manager, and then one with it.
pub fn configs_for(memories: [FrameCount], tlb_entries: Capacity) -> List<Config> {
  var configs = List<Config>()
  for frames in memories {
    for has_manager in [false, true] { configs.push(Config { frames, tlb_entries, has_manager }) }
  }

  configs
}

pub fn run(plan: Plan, memories: [FrameCount], tlb_entries: Capacity) -> Results {
  configs = configs_for(memories, tlb_entries)
  unstarted = Workload.new(plan)
  new_machines = parallel.map(configs, config => Machine.new(unstarted.space, config))
  Finished { workload, recorder, machines } = pipeline.run(unstarted, new_machines, part_size)

  checksum = recorder.plain.checksum
  runs = List.filled_by(configs.size, at => checked_run(configs[at], machines[at], checksum))
  comparisons = runs.chunks(2).map(pair => Comparison { unmanaged: pair[0], managed: pair[1] })
  Results { plan, outcome: workload.outcome(), accesses: recorder.accesses, comparisons }
}

fn checked_run(config: Config, machine: Machine, expected_checksum: u64) -> Run {
  if machine.ram.checksum != expected_checksum { fail Corrupted { config } }
  Run.of(config, machine)
}

pub fn Run.of(config: Config, machine: Machine) -> Run {
  Run {
    config,
    counts: machine.counts,
    allocator_counts: machine.allocator.counts,
    usage: machine.usage(),
  }
}
