// Runs one workload without the manager and under each policy, in each size of memory, and checks
// every run against flat memory.
import parallel
import ./allocator
import ./amount { Amount }
import ./machine { Config, Counts, FrameCount, Machine }
import ./pipeline { Finished }
import ./policy { Percent, Policy, default_promote_at }
import ./tlb { Capacity }
import ./usage { Usage }
import ./workload { Outcome, Plan, Workload }

// The workload runs in parts of about this many moves.
const part_size = 8192

pub data Settings {
  plan: Plan,
  memories: List<FrameCount>,
  tlb_entries: Capacity,
  policies: List<Policy>,
  promote_at: Percent? = none,  // A report only mentions this if it was chosen.
}

// Each size of memory has a machine without the manager, and then one for each policy.
pub fn Settings.configs(self) -> List<Config> {
  promote_at = @promote_at else default_promote_at
  var configs = List<Config>()
  for frames in @memories {
    unmanaged = Config { frames, tlb_entries: @tlb_entries, policy: none, promote_at }
    configs.push(unmanaged)
    for policy in @policies { configs.push(Config { ..unmanaged, policy }) }
  }

  configs
}

pub data Run { config: Config, counts: Counts, allocator_counts: allocator.Counts, usage: Usage }

// The runs in one size of memory.
pub data Comparison { unmanaged: Run, managed: List<Run> }

pub fn Comparison.runs(self) -> List<Run> { [@unmanaged] + @managed }

pub data Results {
  settings: Settings,
  outcome: Outcome,
  accesses: Int,
  comparisons: List<Comparison>,
}

// Lists the runs in the order of their settings' configs.
pub fn Results.runs(self) -> List<Run> {
  // None is left out, or --every-word wouldn't check all that's reported.
  claim every comparison in @comparisons {
    result.has(comparison.unmanaged) and every managed in comparison.managed { result.has(managed) }
  }

  @comparisons.flat_map(comparison => comparison.runs())
}

// A machine returned something other than what was stored, which is a bug in the simulator.
pub data Corrupted { config: Config }

pub fn Corrupted.message(self, is_race: Bool) -> LogLine {
  amount = Amount { pages: @config.frames }
  name: LogLine = if is_race { machine_name(@config, is_race) } else { "with {amount}" }
  "{name}, the workload didn't read back what it wrote"
}

// A bug's message names the policy just when the report would have.
pub fn machine_name(config: Config, is_race: Bool) -> LogLine {
  manager: LogLine = match config.policy {
    none => "without the manager"
    some(policy) => if is_race { "with the {policy.name} policy" } else { "with the manager" }
  }

  "in {Amount { pages: config.frames }} {manager}"
}

pub fn run(settings: Settings) -> Results {
  configs = settings.configs()
  unstarted = Workload.new(settings.plan)
  new_machines = parallel.map(configs, config => Machine.new(unstarted.space, config))
  Finished { workload, recorder, machines } = pipeline.run(unstarted, new_machines, part_size)

  checksum = recorder.flat.checksum
  runs = List.filled_by(configs.size, at => checked_run(configs[at], machines[at], checksum))
  comparisons = runs.chunks(1 + settings.policies.size).map(in_one_size => {
    Comparison { unmanaged: in_one_size[0], managed: in_one_size[1..] }
  })

  Results { settings, outcome: workload.outcome(), accesses: recorder.accesses, comparisons }
}

fn checked_run(config: Config, machine: Machine, expected_checksum: u64) -> Run {
  if machine.ram.checksum != expected_checksum { fail Corrupted { config } }
  Run.of(config, machine)
}

pub fn Run.of(config: Config, machine: Machine) -> Run {
  Run {
    config,
    counts: machine.counts,
    allocator_counts: machine.allocator.counts,
    usage: machine.usage(),
  }
}
