// Turns an experiment's results into text.
import unicode { Align }
import ./allocator
import ./amount { Amount }
import ./experiment { Comparison, Results, Run }
import ./machine { Counts }
import ./protein
import ./workload { Outcome }

// How the runs were shown to read back what they wrote.
pub table Check | finding: Str {
  checksum      | "the checksum of its pages was right"
  every_word    | "every word that it read was right"
}

pub fn text(results: Results, check: Check) -> Text {
  comparisons = results.comparisons()
  sections: List<Text> = [
    introduction(results, check),
    translation(comparisons),
    fragmentation(comparisons),
    paging(comparisons),
    management(comparisons),
    folding(results.outcome),
  ]

  sections.join("\n")
}

fn introduction(results: Results, check: Check) -> Text {
  chains = results.plan.chains.with_noun("chain")
  moves = results.plan.moves.with_noun("move")
  accesses = results.accesses.with_commas()
  "Folded {chains} in {moves}, with seed {results.plan.seed}.\n"
    + "Each run made {accesses} accesses, and {check.finding}.\n"
}

fn translation(comparisons: [Comparison]) -> Text {
  var rows: List<Row> = [row(["memory", "misses without", "with the manager", "saved"])]
  for comparison in comparisons {
    without = comparison.unmanaged.counts.misses
    managed = comparison.managed[0].counts.misses
    saved = percent(without - managed, without)
    rows.push(row([
      memory(comparison.managed[0]),
      without.with_commas(),
      managed.with_commas(),
      saved,
    ]))
  }

  entries = comparisons[0].managed[0].config.tlb_entries.with_noun("entry", "entries")
  section("Translation, with a cache of {entries}", rows)
}

fn fragmentation(comparisons: [Comparison]) -> Text {
  headings: [Str] = ["in use", "in superpages", "reserved, idle", "free", "free, scattered"]
  rows = rows_for_runs(comparisons, headings, run => {
    usage = run.usage
    parts = [usage.resident(), usage.in_superpages, usage.idle, usage.free, usage.scattered]
    parts.map(part => percent(part, usage.frames))
  })

  section("Fragmentation, as average shares of memory", rows)
}

fn paging(comparisons: [Comparison]) -> Text {
  headings: [Str] = ["faults", "evictions", "read in", "written out", "longest scan"]
  section("Paging", rows_for_runs(comparisons, headings, run => {
    Counts { faults, evictions, page_ins, page_outs, longest_scan, .. } = run.counts
    numbers([faults, evictions, page_ins, page_outs, longest_scan])
  }))
}

fn management(comparisons: [Comparison]) -> Text {
  var rows: List<Row> = [
    row(["memory", "reserved", "broken up", "promoted", "demoted", "promoted again"]),
  ]
  for comparison in comparisons {
    run = comparison.managed[0]
    Counts { promotions, demotions, repromotions, .. } = run.counts
    allocator.Counts { reservations, breakups } = run.allocator_counts
    counts = numbers([reservations, breakups, promotions, demotions, repromotions])
    rows.push(row([memory(run)]) + counts)
  }

  section("What the manager did", rows)
}

type Row = List<Text>

fn row(cells: [Str]) -> Row { cells.map(cell => "{cell}") }

// Makes the headings, and then a row for each run.
fn rows_for_runs(comparisons: [Comparison], headings: [Str], cells: fn(Run) -> Row) -> List<Row> {
  var rows: List<Row> = [row(["memory", "manager"]) + row(headings)]
  for comparison in comparisons {
    rows.push(row([memory(comparison.unmanaged), "off"]) + cells(comparison.unmanaged))
    rows.push(row(["", "on"]) + cells(comparison.managed[0]))
  }

  rows
}

fn section(title: Str, rows: [Row]) -> Text {
  "{title}\n{unicode.format_table(rows, List.filled(rows[0].size, Align.right))}"
}

fn memory(run: Run) -> Text { "{Amount { pages: run.config.frames }}" }
fn numbers(counts: [Int]) -> Row { counts.map(count => count.with_commas()) }

fn percent(part: Int, whole: Int) -> Text {
  if whole == 0 { return "-" }
  digits = (100.0 * F64(part) / F64(whole)).to_fixed(1)
  if digits == "-0.0" { "0.0%" } else { "{digits}%" }
}

fn folding(outcome: Outcome) -> Text {
  var summary = "The winning chain ended with {outcome.winner_contacts.with_noun("contact")}."
  if outcome.traced_moves > 0 {
    mean = F64(outcome.traced_contacts) / F64(outcome.traced_moves)
    summary.add(" The traces average {mean.to_fixed(1)}.")
  }

  "{summary}\n{drawing(outcome.winner_shape)}"
}

// Residues go on even rows and columns, and the bonds between them.
fn drawing(shape: [(Int, Int)]) -> Text {
  var marks = Map<(Int, Int), Str>(), left = 0, right = 0, top = 0, bottom = 0
  for residue, (x, y) in shape {
    marks[(2 * x, 2 * y)] = if protein.is_hydrophobic(residue) { "H" } else { "p" }
    (left, right, top, bottom) = (min(left, x), max(right, x), min(top, y), max(bottom, y))
    (next_x, next_y) = shape.get(residue + 1) else continue
    marks[(x + next_x, y + next_y)] = if y == next_y { "-" } else { "|" }
  }

  var picture = ""
  for line_number in 2 * top..=2 * bottom {
    var line = "  "
    for column in 2 * left..=2 * right { line.add(marks.get((column, line_number)) else " ") }
    picture.add("{line.trim_end()}\n")
  }

  picture
}
