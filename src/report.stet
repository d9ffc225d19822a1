// Turns an experiment's results into text.
import unicode { Align }
import ./allocator
import ./amount { Amount }
import ./experiment { Comparison, Results, Run }
import ./machine { Counts }
import ./prices { Charge, Prices }
import ./protein
import ./workload { Outcome }

// How the runs were shown to read back what they wrote.
pub table Check | finding: Str {
  checksum      | "the checksum of its pages was right"
  every_word    | "every word that it read was right"
}

// With prices, it's the report of a race, which names each policy and says what it cost.
pub fn text(results: Results, check: Check, prices: Prices?) -> Text {
  comparisons = results.comparisons
  is_race = prices is not none
  var sections: List<Text> = [
    introduction(results, check),
    translation(comparisons, is_race),
    fragmentation(comparisons, is_race),
    paging(comparisons, is_race),
    management(comparisons, is_race),
  ]

  if prices is some(chosen) { sections.push(cost(comparisons, chosen)) }
  sections.push(folding(results.outcome))
  sections.join("\n")
}

fn introduction(results: Results, check: Check) -> Text {
  plan = results.settings.plan
  chains = plan.chains.with_noun("chain")
  moves = plan.moves.with_noun("move")
  accesses = results.accesses.with_commas()
  var lines = "Folded {chains} in {moves}, with seed {plan.seed}.\n"
  lines.add("Each run made {accesses} accesses, and {check.finding}.\n")
  if results.settings.promote_at is some(share) {
    lines.add("Reserved extents were promoted once {share}% full.\n")
  }

  lines
}

fn translation(comparisons: [Comparison], is_race: Bool) -> Text {
  rows = if is_race { misses_by_run(comparisons) } else { misses_by_memory(comparisons) }
  entries = comparisons[0].unmanaged.config.tlb_entries.with_noun("entry", "entries")
  section("Translation, with a cache of {entries}", rows)
}

fn misses_by_run(comparisons: [Comparison]) -> List<Row> {
  rows_for_runs(comparisons, is_race: true, ["misses", "saved"], (run, unmanaged) => {
    [run.counts.misses.with_commas(), share_saved(run, unmanaged, counts => counts.misses)]
  })
}

fn misses_by_memory(comparisons: [Comparison]) -> List<Row> {
  var rows: List<Row> = [row(["memory", "misses without", "with the manager", "saved"])]
  for comparison in comparisons {
    without = comparison.unmanaged.counts.misses
    managed = comparison.managed[0].counts.misses
    saved = percent(without - managed, without)
    rows.push(row([
      memory(comparison.managed[0]),
      without.with_commas(),
      managed.with_commas(),
      saved,
    ]))
  }

  rows
}

fn fragmentation(comparisons: [Comparison], is_race: Bool) -> Text {
  headings: [Str] = ["in use", "in superpages", "reserved, idle", "free", "free, scattered"]
  rows = rows_for_runs(comparisons, is_race, headings, (run, _) => {
    usage = run.usage
    parts = [usage.resident(), usage.in_superpages, usage.idle, usage.free, usage.scattered]
    parts.map(part => percent(part, usage.frames))
  })

  section("Fragmentation, as average shares of memory", rows)
}

fn paging(comparisons: [Comparison], is_race: Bool) -> Text {
  headings: [Str] = [
    "faults", "evictions", "read in", "written out", "longest scan", "zeroed", "copied",
  ]
  shown = if is_race { headings.size } else { headings.size - 2 }
  section("Paging", rows_for_runs(comparisons, is_race, headings[..shown], (run, _) => {
    Counts { faults, evictions, page_ins, page_outs, longest_scan, zeroed, copied, .. } = run.counts
    numbers([faults, evictions, page_ins, page_outs, longest_scan, zeroed, copied][..shown])
  }))
}

fn management(comparisons: [Comparison], is_race: Bool) -> Text {
  var rows: List<Row> = [
    row(["memory", "manager", "reserved", "broken up", "promoted", "demoted", "promoted again"]),
  ]
  for comparison in comparisons {
    for at, run in comparison.managed {
      Counts { promotions, demotions, repromotions, .. } = run.counts
      allocator.Counts { reservations, breakups } = run.allocator_counts
      counts = numbers([reservations, breakups, promotions, demotions, repromotions])
      size = if at == 0 { memory(run) } else { "" }
      rows.push(row([size, manager(run, is_race)]) + counts)
    }
  }

  // Outside a race, the manager's column would only ever say "on".
  if not is_race {
    for edit cells in rows { _ = cells.remove(1) }
  }

  section("What the manager did", rows)
}

fn cost(comparisons: [Comparison], prices: Prices) -> Text {
  headings = Charge.all.map(charge => charge.heading) + ["total", "saved"]
  rows = rows_for_runs(comparisons, is_race: true, headings, (run, unmanaged) => {
    costs =
      Charge.all.map(charge => prices.cost_of(charge, run.counts)) + [prices.total(run.counts)]
    saved = share_saved(run, unmanaged, counts => prices.total(counts))
    costs.map(cycles => cycles.text().with_commas()) + [saved]
  })

  listed = Charge.all.map(charge => "{charge.name}={prices.price_of(charge)}").join(" ")
  section("Cost in cycles, at {listed}", rows)
}

type Row = List<Text>

fn row(cells: [Str]) -> Row { cells.map(cell => "{cell}") }

// Makes the headings, and then a row for each run. `cells` also gets its memory's unmanaged run.
fn rows_for_runs(
  comparisons: [Comparison],
  is_race: Bool,
  headings: [Str],
  cells: fn(Run, Run) -> Row,
) -> List<Row> {
  var rows: List<Row> = [row(["memory", "manager"]) + row(headings)]
  for comparison in comparisons {
    unmanaged = comparison.unmanaged
    rows.push(row([memory(unmanaged), manager(unmanaged, is_race)]) + cells(unmanaged, unmanaged))
    for run in comparison.managed {
      rows.push(row(["", manager(run, is_race)]) + cells(run, unmanaged))
    }
  }

  rows
}

fn manager(run: Run, is_race: Bool) -> Text {
  policy = run.config.policy else return "off"
  if is_race { policy.name } else { "on" }
}

fn section(title: Str, rows: [Row]) -> Text {
  "{title}\n{unicode.format_table(rows, List.filled(rows[0].size, Align.right))}"
}

fn memory(run: Run) -> Text { "{Amount { pages: run.config.frames }}" }
fn numbers(counts: [Int]) -> Row { counts.map(count => count.with_commas()) }

// The share of a figure that a run saved, against the run without the manager.
fn share_saved(run: Run, unmanaged: Run, figure: fn(Counts) -> i128) -> Text {
  if run.config.policy is none { return "-" }
  without = figure(unmanaged.counts)
  percent(without - figure(run.counts), without)
}

fn percent(part: i128, whole: i128) -> Text {
  if whole == 0 { return "-" }
  digits = (100.0 * F64(part) / F64(whole)).to_fixed(1)
  if digits == "-0.0" { "0.0%" } else { "{digits}%" }
}

fn folding(outcome: Outcome) -> Text {
  var summary = "The winning chain ended with {outcome.winner_contacts.with_noun("contact")}."
  if outcome.traced_moves > 0 {
    mean = F64(outcome.traced_contacts) / F64(outcome.traced_moves)
    summary.add(" The traces average {mean.to_fixed(1)}.")
  }

  "{summary}\n{drawing(outcome.winner_shape)}"
}

// Residues go on even rows and columns, and the bonds between them.
fn drawing(shape: [(Int, Int)]) -> Text {
  var marks = Map<(Int, Int), Str>(), left = 0, right = 0, top = 0, bottom = 0
  for residue, (x, y) in shape {
    marks[(2 * x, 2 * y)] = if protein.is_hydrophobic(residue) { "H" } else { "p" }
    (left, right, top, bottom) = (min(left, x), max(right, x), min(top, y), max(bottom, y))
    (next_x, next_y) = shape.get(residue + 1) else continue
    marks[(x + next_x, y + next_y)] = if y == next_y { "-" } else { "|" }
  }

  var picture = ""
  for line_number in 2 * top..=2 * bottom {
    var line = "  "
    for column in 2 * left..=2 * right { line.add(marks.get((column, line_number)) else " ") }
    picture.add("{line.trim_end()}\n")
  }

  picture
}
