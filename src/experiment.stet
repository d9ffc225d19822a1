// Runs one workload on several machines, and checks each against plain memory.
import parallel
import ./allocator
import ./machine { Config, Counts, Machine }
import ./memory { Checksummed, PlainMemory }
import ./workload { Outcome, Plan, Workload }

pub data Run { config: Config, counts: Counts, allocator_counts: allocator.Counts }
pub data Results { plan: Plan, outcome: Outcome, runs: List<Run> }

// A machine returned something other than what was stored, which is a bug in the simulator.
pub data Corrupted { config: Config }

pub fn run(plan: Plan, configs: [Config]) -> Results {
  workload = Workload.new(plan)
  var plain = Checksummed.new(PlainMemory.new(workload.space.pages()))
  outcome = workload.run(edit plain)
  checksum = plain.checksum
  Results {
    plan,
    outcome,
    runs: parallel.map(configs, config => run_on(config, workload, checksum)),
  }
}

fn run_on(config: Config, workload: Workload, expected_checksum: u64) -> Run {
  var machine = Checksummed.new(Machine.new(workload.space, config))
  _ = workload.run(edit machine)
  if machine.checksum != expected_checksum { fail Corrupted { config } }
  Run { config, counts: machine.memory.counts, allocator_counts: machine.memory.allocator.counts }
}
