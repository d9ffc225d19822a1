// Turns an experiment's results into text.
import unicode { Align }
import ./amount { Amount }
import ./experiment { Results, Run }
import ./protein
import ./workload { Outcome }

pub fn text(results: Results) -> Text {
  Results { plan, outcome, runs } = results
  sections: List<Text> = [
    "Folded {plan.chains.with_noun("chain")} in {plan.moves.with_noun("move")}, with seed {plan.seed}.\n"
      + "Each run made {runs[0].counts.accesses.with_commas()} accesses, and read back what it wrote.\n",
    translation(runs),
    paging(runs),
    folding(outcome),
  ]

  sections.join("\n")
}

fn translation(runs: [Run]) -> Text {
  title = "Translation, with {runs[0].config.tlb_entries.with_noun("cache entry", "cache entries")}"
  section(title, ["misses", "miss rate"], runs, run => {
    [run.counts.misses.with_commas(), percent(run.counts.misses, run.counts.accesses, places: 3)]
  })
}

fn paging(runs: [Run]) -> Text {
  section(
    "Paging",
    ["faults", "evictions", "read in", "written out", "longest scan"],
    runs,
    run => {
      counts = run.counts
      numbers([
        counts.faults,
        counts.evictions,
        counts.page_ins,
        counts.page_outs,
        counts.longest_scan,
      ])
    },
  )
}

// Makes a table with a row for each run.
fn section(title: Str, headings: [Str], runs: [Run], cells: fn(Run) -> List<Text>) -> Text {
  var rows: List<List<Text>> = [(["memory"] + headings).map(heading => "{heading}")]
  for run in runs {
    labels: List<Text> = ["{Amount { pages: run.config.frames }}"]
    rows.push(labels + cells(run))
  }

  "{title}\n{unicode.format_table(rows, List.filled(rows[0].size, Align.right))}"
}

fn numbers(counts: [Int]) -> List<Text> { counts.map(count => count.with_commas()) }

fn percent(part: Int, whole: Int, places: Int = 1) -> Text {
  if whole == 0 { "-" } else { "{(100.0 * F64(part) / F64(whole)).to_fixed(places)}%" }
}

fn folding(outcome: Outcome) -> Text {
  var summary = "The best fold has {outcome.best_contacts.with_noun("contact")}."
  if outcome.traced_moves > 0 {
    mean = F64(outcome.traced_contacts) / F64(outcome.traced_moves)
    summary.add(" The traces average {mean.to_fixed(1)}.")
  }

  "{summary}\n{drawing(outcome.best_shape)}"
}

// Residues go on even rows and columns, and the bonds between them.
fn drawing(shape: [(Int, Int)]) -> Text {
  var marks = Map<(Int, Int), Str>(), left = 0, right = 0, top = 0, bottom = 0
  for residue, (x, y) in shape {
    marks[(2 * x, 2 * y)] = if protein.is_hydrophobic(residue) { "H" } else { "p" }
    (left, right, top, bottom) = (min(left, x), max(right, x), min(top, y), max(bottom, y))
    (next_x, next_y) = shape.get(residue + 1) else continue
    marks[(x + next_x, y + next_y)] = if y == next_y { "-" } else { "|" }
  }

  var picture = ""
  for row in 2 * top..=2 * bottom {
    var line = "  "
    for column in 2 * left..=2 * right { line.add(marks.get((column, row)) else " ") }
    picture.add("{line.trim_end()}\n")
  }

  picture
}
