import ./policy { Policy }
import ./workload { Plan }

fn expect_ordinary_results(settings: Settings) { expect run(settings) == experiment.run(settings) }

type FewChains = Int where 1 <= it <= 8
type FewMoves = Int where 0 <= it <= 400
type FewFrames = Int where 1 <= it <= 80
type FewEntries = Int where 1 <= it <= 40

test "a small experiment passes, with the ordinary run's results" (
  chains: FewChains,
  moves: FewMoves,
  neighbor_pages: u8,
  seed: u64,
  frames: FewFrames,
  tlb_entries: FewEntries,
) {
  set_time_limit(120s)
  plan = Plan { chains, moves, neighbor_pages, seed }
  expect_ordinary_results(Settings { plan, memories: [frames], tlb_entries, policies: Policy.all })
}

// This is enough for large superpages.
const larger_plan = Plan { chains: 130, moves: 12_000, neighbor_pages: 200, seed: 7 }

test "an experiment with large superpages passes, from ample memory to far too little" {
  set_time_limit(120s)
  expect_ordinary_results(Settings {
    plan: larger_plan,
    memories: [each(1500, 640, 90)],
    tlb_entries: 16,
    policies: Policy.all,
  })
}

test "an experiment that promotes early passes, with the ordinary run's results" {
  set_time_limit(120s)
  expect_ordinary_results(Settings {
    plan: larger_plan,
    memories: [1500, 640],
    tlb_entries: 16,
    policies: [:reserve],
    promote_at: 13,
  })
}

fn both_ways() -> (List<WordRun>, Results) {
  plan = Plan { chains: 2, moves: 100, neighbor_pages: 8, seed: 1 }
  settings = Settings { plan, memories: [4, 256], tlb_entries: 4, policies: Policy.all }
  workload = Workload.new(plan)
  (settings.configs().map(config => run_on(config, workload)), experiment.run(settings))
}

test "a difference in any machine's results is noticed, and that machine is named" {
  (right, results) = both_ways()
  at = each(0..right.size)
  var word_runs = copy right
  edit changed = word_runs[at].run
  match each(0..3) {
    0 => changed.counts.misses += 1
    1 => changed.allocator_counts.breakups += 1
    else => changed.usage.scattered += 1
  }

  expect bug_in(word_runs, results) == Bug.wrong_counts(right[at].run.config)
}

test "a difference in the folds, the traces or the number of accesses is noticed" {
  (right, results) = both_ways()
  var word_runs = copy right
  edit changed = word_runs[each(0..right.size)]
  match each(0..3) {
    0 => changed.outcome.winner_shape.reverse()
    1 => changed.outcome.traced_contacts += 1
    else => changed.accesses += 1
  }

  expect bug_in(word_runs, results) == Bug.wrong_outcome
}

fn bug_in(word_runs: [WordRun], results: Results) -> Bug? {
  compare(word_runs, results) catch bug { return bug }
  none
}

test "a bug says whether a word or the results were wrong, and on which machine" {
  managed = Config { frames: 640, tlb_entries: 4, policy: :reserve }
  unmanaged = Config { ..managed, policy: none }
  wrong = WrongWord { address: 9, found: 0, expected: 5 }
  expect "{Bug.wrong_word(managed, wrong).message(is_race: false)}"
    == "in 2560K with the manager, a word was wrong: address 9 gave 0, not 5"
  expect "{Bug.wrong_checksum(unmanaged).message(is_race: each(false, true))}"
    == "in 2560K without the manager, a word was wrong in the ordinary run"
  expect "{Bug.wrong_counts(managed).message(is_race: false)}"
    == "in 2560K with the manager, the results were wrong: the ordinary run's counts differ"
}

test "in a race, a bug names the policy" {
  policy = each(Policy.all)
  config = Config { frames: 640, tlb_entries: 4, policy }
  wrong = WrongWord { address: 9, found: 0, expected: 5 }
  bug = each(Bug.wrong_word(config, wrong), Bug.wrong_checksum(config), Bug.wrong_counts(config))
  message: Text = "{bug.message(is_race: true)}"
  expect message.starts_with("in 2560K with the {policy.name} policy, ")
}
