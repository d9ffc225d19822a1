import ./plain/experiment as plain_experiment

const small = Settings {
  plan: Plan { chains: 8, moves: 300, neighbor_pages: 16, seed: 1 },
  memories: [100],
  tlb_entries: 4,
  policies: Policy.all,
}

// This is enough for large superpages.
const larger_plan = Plan { chains: 130, moves: 12_000, neighbor_pages: 200, seed: 7 }

test "every machine sees the same accesses, down to one with a single frame" {
  set_time_limit(120s)
  settings = Settings { ..small, memories: [1, 20, 100] }
  expect_plain_results(settings)
  policy: Policy? = if each(false, true) { each(Policy.all) } else { none }
  runs = run(settings).runs().filter(one => one.config.policy == policy)
  expect runs[0].counts.page_ins > runs[1].counts.page_ins > 0
  expect runs[2].counts.evictions == 0
}

test "with memory to spare, the manager saves misses and costs no faults" {
  comparison = run(Settings { ..small, policies: [:reserve] }).comparisons[0]
  (unmanaged, managed) = (comparison.unmanaged, comparison.managed[0])
  expect unmanaged.counts.promotions == 0 and unmanaged.allocator_counts.reservations == 0
  expect managed.counts.misses < unmanaged.counts.misses
  expect managed.counts.faults == unmanaged.counts.faults
}

test "a run whose checksum is wrong is refused" {
  config = Config { frames: 100, tlb_entries: 4, policy: :reserve }
  machine = Machine.new(Workload.new(small.plan).space, config)
  expect checked_run(config, machine, expected_checksum: 1) fails Corrupted { .. }
}

test "a corrupted run's message names the policy only in a race" {
  corrupted = Corrupted { config: Config { frames: 256, tlb_entries: 4, policy: :reserve } }
  expect "{corrupted.message(is_race: false)}"
    == "with 1M, the workload didn't read back what it wrote"
  expect "{corrupted.message(is_race: true)}"
    == "in 1M with the reserve policy, the workload didn't read back what it wrote"
}

fn expect_plain_results(settings: Settings) {
  expect run(settings) == plain_experiment.run(settings)
}

type FewChains = Int where 1 <= it <= 20
type FewMoves = Int where 0 <= it <= 1000
type FewFrames = Int where 1 <= it <= 150
type FewEntries = Int where 1 <= it <= 40

test "a small experiment has the plain simulator's results" (
  chains: FewChains,
  moves: FewMoves,
  neighbor_pages: u8,
  seed: u64,
  frames: FewFrames,
  tlb_entries: FewEntries,
) {
  set_time_limit(120s)
  plan = Plan { chains, moves, neighbor_pages, seed }
  expect_plain_results(Settings { plan, memories: [frames], tlb_entries, policies: Policy.all })
}

test "large superpages give the plain simulator's results, from ample memory to far too little" {
  set_time_limit(120s)
  expect_plain_results(Settings {
    plan: larger_plan,
    memories: [1500, 740, 640, 500, 90],
    tlb_entries: each(4, 16, 100),
    policies: Policy.all,
  })
}

test "the smallest cache and the largest give the plain simulator's results" {
  set_time_limit(120s)
  tlb_entries = each(1, 2, 3, Int.max_value())
  expect_plain_results(Settings { ..small, memories: [3, 30, 100], tlb_entries })
}

test "a run is the same whichever other policies are chosen, and in whatever order" {
  settings = Settings { ..small, memories: [40, 100], policies: [:copy, :reserve, :eager] }
  together = run(settings).runs()
  policy = each(Policy.all)
  expect run(Settings { ..settings, policies: [policy] }).runs()
    == together.filter(one => one.config.policy is none or one.config.policy == policy)
}

test "a small experiment that promotes early has the plain simulator's results" (
  chains: FewChains,
  moves: FewMoves,
  neighbor_pages: u8,
  seed: u64,
  frames: FewFrames,
  promote_at: Percent,
) {
  set_time_limit(120s)
  expect_plain_results(Settings {
    plan: Plan { chains, moves, neighbor_pages, seed },
    memories: [frames],
    tlb_entries: 8,
    policies: [:reserve],
    promote_at,
  })
}

test "promoting large extents early gives the plain simulator's results" {
  set_time_limit(120s)
  expect_plain_results(Settings {
    plan: larger_plan,
    memories: [1500, 740, 500],
    tlb_entries: 16,
    policies: [:reserve],
    promote_at: each(1, 13, 60),
  })
}

test "promoting early changes only reserve's runs" (frames: FewFrames, promote_at: Percent) {
  set_time_limit(120s)
  usual = run(Settings { ..small, memories: [frames] })
  early = run(Settings { ..small, memories: [frames], promote_at })
  expect early.outcome == usual.outcome and early.accesses == usual.accesses
  for at, one in early.runs() {
    if one.config.policy != :reserve {
      expect Run { ..one, config: usual.runs()[at].config } == usual.runs()[at]
    }
  }
}
