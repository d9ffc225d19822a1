// The full check of an experiment. The workload runs on each machine, an access at a time, with its
// own data in the machine's memory. Every load has to be right, and the results have to be those of
// the ordinary run.
import parallel
import ./experiment { Results, Run, Settings, machine_name }
import ./machine { Config, Machine }
import ./pages { Address, Page, max_pages }
import ./recording { accesses_per_sample }
import ./words/checked { Checked }
import ./words/memory { Memory, WrongWord }
import ./words/workload as word_workload { Workload }
import ./workload { Outcome }

pub type Bug =
  | wrong_word(Config, WrongWord)
  | wrong_checksum(Config)  // in the ordinary run
  | wrong_counts(Config)
  | wrong_outcome  // the folds or the number of accesses, which no machine decides

pub fn Bug.message(self, is_race: Bool) -> LogLine {
  match self {
    :wrong_word(config, WrongWord { address, found, expected }) => {
      name = machine_name(config, is_race)
      "{name}, a word was wrong: address {address} gave {found}, not {expected}"
    }
    :wrong_checksum(config) =>
      "{machine_name(config, is_race)}, a word was wrong in the ordinary run"
    :wrong_counts(config) =>
      "{machine_name(config, is_race)}, the results were wrong: the ordinary run's counts differ"
    :wrong_outcome => "the results were wrong: the ordinary run's folds or accesses differ"
  }
}

data WordRun { run: Run, outcome: Outcome, accesses: Int }

pub fn run(settings: Settings) -> Results fails Bug {
  claim if succeeds { compare returned _ }

  workload = Workload.new(settings.plan)

  // A run may hold each of the workload's pages several times over. This keeps those that run
  // together to about the size of the largest workload, however many cores there are.
  at_once = max_pages / workload.space.pages()
  var word_runs = List<WordRun>()
  for configs in settings.configs().chunks(at_once) {
    word_runs.append(parallel.map(configs, config => run_on(config, workload)))
  }

  // This goes second, since a wrong word says more about a bug than a wrong checksum does.
  results = experiment.run(settings) catch e { fail Bug.wrong_checksum(e.config) }
  compare(word_runs, results)
  results
}

fn run_on(config: Config, workload: Workload) -> WordRun {
  claim if succeeds { Workload.run returned _ }

  machine = Machine.new(workload.space, config, holds_every_word: true)
  var checked = Checked.new(Sampled { machine }, workload.space.pages())
  outcome = workload.run(edit checked) catch wrong { fail Bug.wrong_word(config, wrong) }
  WordRun {
    run: Run.of(config, checked.memory.machine),
    outcome,
    accesses: checked.memory.accesses,
  }
}

fn compare(word_runs: [WordRun], results: Results) {
  require word_runs.size == results.runs().size
  claim succeeds
    == every at in 0..results.runs().size { agrees(word_runs[at], results.runs()[at], results) }

  for at, ordinary in results.runs() { compare_one(word_runs[at], ordinary, results) }
}

spec fn agrees(found: WordRun, ordinary: Run, results: Results) -> Bool {
  found == WordRun { run: ordinary, outcome: results.outcome, accesses: results.accesses }
}

fn compare_one(found: WordRun, ordinary: Run, results: Results) {
  if found.outcome != results.outcome or found.accesses != results.accesses {
    fail Bug.wrong_outcome
  }

  if found.run != ordinary { fail Bug.wrong_counts(ordinary.config) }
}

// Counts a machine's accesses, and samples its usage at the same points as a recording does.
data Sampled { machine: Machine, accesses: Size = 0 }

Sampled is Memory {
  fn load(edit self, address: Address) -> u32 {
    @count_access()
    @machine.load_word(address)
  }

  fn store(edit self, address: Address, value: u32) {
    @count_access()
    @machine.store_word(address, value)
  }

  fn discard(edit self, page: Page) { @machine.discard(page) }
}

inline fn Sampled.count_access(edit self) {
  @accesses += 1
  if @accesses % accesses_per_sample == 0 { @machine.take_sample() }
}
