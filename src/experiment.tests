const plan = Plan { chains: 8, moves: 300, neighbor_pages: 16, seed: 1 }

test "every machine sees the same accesses, down to one with a single frame" {
  comparisons = run(plan, [1, 20, 100], tlb_entries: 4).comparisons
  runs = if each(false, true) {
    comparisons.map(c => c.managed)
  } else {
    comparisons.map(c => c.unmanaged)
  }

  for each_run in runs {
    expect each_run.counts.accesses == comparisons[0].managed.counts.accesses
  }

  expect runs[0].counts.page_ins > runs[1].counts.page_ins > 0
  expect runs[2].counts.evictions == 0
}

test "with memory to spare, the manager saves misses and costs no faults" {
  Comparison { unmanaged, managed } = run(plan, [100], tlb_entries: 4).comparisons[0]
  expect unmanaged.counts.promotions == 0 and unmanaged.allocator_counts.reservations == 0
  expect managed.counts.misses < unmanaged.counts.misses
  expect managed.counts.faults == unmanaged.counts.faults
}

test "a run that reads anything else is refused" {
  config = Config { frames: 100, tlb_entries: 4, has_manager: true }
  expect run_on(config, Workload.new(plan), expected_checksum: 0) fails Corrupted { .. }
}
