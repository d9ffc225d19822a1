import ./plain/experiment as plain_experiment

const plan = Plan { chains: 8, moves: 300, neighbor_pages: 16, seed: 1 }

test "every machine sees the same accesses, down to one with a single frame" {
  set_time_limit(120s)
  expect_plain_results(plan, [1, 20, 100], tlb_entries: 4)
  policy: Policy? = if each(false, true) { each(Policy.all) } else { none }
  runs = run(plan, [1, 20, 100], 4, Policy.all).runs.filter(one => one.config.policy == policy)
  expect runs[0].counts.page_ins > runs[1].counts.page_ins > 0
  expect runs[2].counts.evictions == 0
}

test "with memory to spare, the manager saves misses and costs no faults" {
  runs = run(plan, [100], 4, [:reserve]).runs
  (unmanaged, managed) = (runs[0], runs[1])
  expect unmanaged.counts.promotions == 0 and unmanaged.allocator_counts.reservations == 0
  expect managed.counts.misses < unmanaged.counts.misses
  expect managed.counts.faults == unmanaged.counts.faults
}

test "a run that reads anything else is refused" {
  config = Config { frames: 100, tlb_entries: 4, policy: :reserve }
  machine = Machine.new(Workload.new(plan).space, config)
  expect checked_run(config, machine, expected_checksum: 1) fails Corrupted { .. }
}

test "its message names the policy in a race" {
  corrupted = Corrupted { config: Config { frames: 256, tlb_entries: 4, policy: :reserve } }
  expect "{corrupted.message(is_race: false)}"
    == "with 1M, the workload didn't read back what it wrote"
  expect "{corrupted.message(is_race: true)}"
    == "in 1M with the reserve policy, the workload didn't read back what it wrote"
}

fn expect_plain_results(workload_plan: Plan, memories: [FrameCount], tlb_entries: Capacity) {
  expected = plain_experiment.run(workload_plan, memories, tlb_entries, Policy.all, promote_at: 100)
  expect run(workload_plan, memories, tlb_entries, Policy.all) == expected
}

type FewChains = Int where 1 <= it <= 20
type FewMoves = Int where 0 <= it <= 1000
type FewFrames = Int where 1 <= it <= 150
type FewEntries = Int where 1 <= it <= 40

test "a small experiment has the plain simulator's results" (
  chains: FewChains,
  moves: FewMoves,
  neighbor_pages: u8,
  seed: u64,
  frames: FewFrames,
  tlb_entries: FewEntries,
) {
  set_time_limit(120s)
  expect_plain_results(Plan { chains, moves, neighbor_pages, seed }, [frames], tlb_entries)
}

test "so does one with large superpages, from ample memory to far too little" {
  set_time_limit(120s)
  larger = Plan { chains: 130, moves: 12_000, neighbor_pages: 200, seed: 7 }
  expect_plain_results(larger, [1500, 740, 640, 500, 90], tlb_entries: each(4, 16, 100))
}

test "so does one with the smallest cache or the largest" {
  set_time_limit(120s)
  expect_plain_results(plan, [3, 30, 100], tlb_entries: each(1, 2, 3, Int.max_value()))
}

test "a run is the same whichever other policies are chosen, and in whatever order" {
  together = run(plan, [40, 100], 4, [:copy, :reserve, :eager]).runs
  policy = each(Policy.all)
  expect run(plan, [40, 100], 4, [policy]).runs
    == together.filter(one => one.config.policy is none or one.config.policy == policy)
}

test "a small experiment that promotes early has the plain simulator's results" (
  chains: FewChains,
  moves: FewMoves,
  neighbor_pages: u8,
  seed: u64,
  frames: FewFrames,
  promote_at: Percent,
) {
  set_time_limit(120s)
  drawn = Plan { chains, moves, neighbor_pages, seed }
  expect run(drawn, [frames], 8, [:reserve], promote_at)
    == plain_experiment.run(drawn, [frames], 8, [:reserve], promote_at)
}

test "so does one that promotes large extents early" {
  set_time_limit(120s)
  larger = Plan { chains: 130, moves: 12_000, neighbor_pages: 200, seed: 7 }
  promote_at = each(1, 13, 60)
  expect run(larger, [1500, 740, 500], 16, [:reserve], promote_at)
    == plain_experiment.run(larger, [1500, 740, 500], 16, [:reserve], promote_at)
}

test "promoting early changes only reserve's runs" (frames: FewFrames, promote_at: Percent) {
  set_time_limit(120s)
  usual = run(plan, [frames], 4, Policy.all)
  early = run(plan, [frames], 4, Policy.all, promote_at)
  expect early.outcome == usual.outcome and early.accesses == usual.accesses
  for at, one in early.runs {
    if one.config.policy != :reserve {
      expect Run { ..one, config: usual.runs[at].config } == usual.runs[at]
    }
  }
}
