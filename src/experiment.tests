const plan = Plan { chains: 8, moves: 300, seed: 1 }

test "every machine sees the same accesses, down to one with a single frame" {
  has_manager = each(false, true)
  runs = run(plan, [1, 20, 100].map(frames => Config { frames, tlb_entries: 4, has_manager })).runs
  for each_run in runs { expect each_run.counts.accesses == runs[0].counts.accesses }
  expect runs[0].counts.page_ins > runs[1].counts.page_ins > 0
  expect runs[2].counts.evictions == 0
}

test "a run that reads anything else is refused" {
  config = Config { frames: 100, tlb_entries: 4, has_manager: true }
  expect run_on(config, Workload.new(plan), expected_checksum: 0) fails Corrupted { .. }
}
