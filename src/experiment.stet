// Runs one workload with and without the manager in each size of memory, and checks every run
// against plain memory.
import parallel
import ./allocator
import ./machine { Config, Counts, FrameCount, Machine }
import ./memory { Memory, PlainMemory }
import ./pages { Address, Page, words_per_page }
import ./recording { Recorder, Recording }
import ./tlb { Capacity }
import ./usage { Usage }
import ./visit { Access, Visit }
import ./workload { Outcome, Plan, Workload }

pub data Run { config: Config, counts: Counts, allocator_counts: allocator.Counts, usage: Usage }
pub data Comparison { unmanaged: Run, managed: Run }
pub data Results { plan: Plan, outcome: Outcome, accesses: Int, comparisons: List<Comparison> }

// A machine returned something other than what was stored, which is a bug in the simulator.
pub data Corrupted { config: Config }

pub fn run(plan: Plan, memories: [FrameCount], tlb_entries: Capacity) -> Results {
  workload = Workload.new(plan)
  var configs = List<Config>()
  for frames in memories {
    for has_manager in [false, true] { configs.push(Config { frames, tlb_entries, has_manager }) }
  }

  var replay = Replay {
    memory: PlainMemory.new(workload.space.pages()),
    recorder: Recorder.new(workload.space.pages()),
    machines: parallel.map(configs, config => Machine.new(workload.space, config)),
  }

  outcome = workload.run(edit replay)
  replay.flush()

  checksum = replay.recorder.plain.checksum
  runs = List.filled_by(configs.size, at => checked_run(configs[at], replay.machines[at], checksum))
  comparisons = runs.chunks(2).map(pair => Comparison { unmanaged: pair[0], managed: pair[1] })
  Results { plan, outcome, accesses: replay.recorder.accesses, comparisons }
}

const events_per_recording = 1 << 18

// Records the workload's accesses, and has every machine replay them.
type Replay {
  memory: PlainMemory,
  recorder: Recorder,
  recording: Recording = Recording {},
  machines: List<Machine>,
}

Replay is Memory {
  fn load(edit self, address: Address) -> u32 {
    @add(address, :load)
    @memory.load(address)
  }

  fn store(edit self, address: Address, value: u32) {
    @add(address, :store)
    @memory.store(address, value)
  }

  fn discard(edit self, page: Page) {
    @recorder.add_discard(edit @recording, page)
    @memory.discard(page)
  }
}

fn Replay.add(edit self, address: Address, access: Access) {
  @recorder.add_run(edit @recording, Visit(address / words_per_page, access), 1)
  if @recording.events.size >= events_per_recording { @flush() }
}

fn Replay.flush(edit self) {
  recording = replace(edit @recording, Recording {})
  @machines.parallel_each((_, edit machine) => machine.replay(recording))
}

fn checked_run(config: Config, machine: Machine, expected_checksum: u64) -> Run {
  if machine.ram.checksum != expected_checksum { fail Corrupted { config } }
  Run {
    config,
    counts: machine.counts,
    allocator_counts: machine.allocator.counts,
    usage: machine.usage(),
  }
}
