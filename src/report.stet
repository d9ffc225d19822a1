// Turns an experiment's results into text.
import unicode { Align }
import ./amount { Amount }
import ./experiment { Comparison, Results, Run }
import ./machine { Counts }
import ./prices { Charge, Cycles, Prices }
import ./protein
import ./workload { Outcome }

// How the runs were shown to read back what they wrote.
pub table Check | finding: Str {
  checksum      | "the checksum of its pages was right"
  every_word    | "every word that it read was right"
}

// A race's report names each policy, and says what it cost at these prices.
pub type Style = usual | race(Prices)

pub fn text(results: Results, check: Check, style: Style) -> Text {
  tables = Tables { comparisons: results.comparisons, style }
  var sections: List<Text> = [
    introduction(results, check),
    tables.translation(results.settings.tlb_entries),
    tables.fragmentation(),
    tables.paging(),
    tables.management(),
  ]

  if style is :race(prices) { sections.push(tables.cost(prices)) }
  sections.push(folding(results.outcome))
  sections.join("\n")
}

fn introduction(results: Results, check: Check) -> Text {
  plan = results.settings.plan
  chains = plan.chains.with_noun("chain")
  moves = plan.moves.with_noun("move")
  accesses = results.accesses.with_commas()
  var lines = "Folded {chains} in {moves}, with seed {plan.seed}.\n"
  lines.add("Each run made {accesses} accesses, and {check.finding}.\n")
  if results.settings.promote_at is some(share) {
    lines.add("Reserved extents were promoted once {share}% full.\n")
  }

  lines
}

data Tables { comparisons: [Comparison], style: Style }

// Each cell has its column's heading, so that the two can't get out of step.
data Cell { heading: Text, text: Text }

fn count_cell(heading: Str, count: Int) -> Cell { Cell { heading, text: count.with_commas() } }

fn Tables.translation(self, tlb_entries: Int) -> Text {
  title = "Translation, with a cache of {tlb_entries.with_noun("entry", "entries")}"
  match @style {
    :usual => @format(title, :managed_runs, (run, unmanaged) => [
      count_cell("misses without", unmanaged.counts.misses),
      count_cell("with the manager", run.counts.misses),
      saved_cell(run, unmanaged, counts => counts.misses),
    ])
    :race(_) => @format(title, :all_runs, (run, unmanaged) => [
      count_cell("misses", run.counts.misses),
      saved_cell(run, unmanaged, counts => counts.misses),
    ])
  }
}

fn Tables.fragmentation(self) -> Text {
  @format("Fragmentation, as average shares of memory", :all_runs, (run, _) => {
    usage = run.usage
    [
      Cell { heading: "in use", text: percent(usage.resident(), usage.frames) },
      Cell { heading: "in superpages", text: percent(usage.in_superpages, usage.frames) },
      Cell { heading: "reserved, idle", text: percent(usage.idle, usage.frames) },
      Cell { heading: "free", text: percent(usage.free, usage.frames) },
      Cell { heading: "free, scattered", text: percent(usage.scattered, usage.frames) },
    ]
  })
}

fn Tables.paging(self) -> Text {
  @format("Paging", :all_runs, (run, _) => {
    var cells: List<Cell> = [
      count_cell("faults", run.counts.faults),
      count_cell("evictions", run.counts.evictions),
      count_cell("read in", run.counts.page_ins),
      count_cell("written out", run.counts.page_outs),
      count_cell("longest scan", run.counts.longest_scan),
    ]

    if @style is :race(_) {
      cells.push(count_cell("zeroed", run.counts.zeroed))
      cells.push(count_cell("copied", run.counts.copied))
    }

    cells
  })
}

fn Tables.management(self) -> Text {
  @format("What the manager did", :managed_runs, (run, _) => [
    count_cell("reserved", run.allocator_counts.reservations),
    count_cell("broken up", run.allocator_counts.breakups),
    count_cell("promoted", run.counts.promotions),
    count_cell("demoted", run.counts.demotions),
    count_cell("promoted again", run.counts.repromotions),
  ])
}

fn Tables.cost(self, prices: Prices) -> Text {
  listed = Charge.all.map(charge => "{charge.name}={prices.price_of(charge)}").join(" ")
  @format("Cost in cycles, at {listed}", :all_runs, (run, unmanaged) => {
    var cells =
      Charge.all.map(charge => cost_cell(charge.heading, prices.cost_of(charge, run.counts)))
    cells.push(cost_cell("total", prices.total(run.counts)))
    cells.push(saved_cell(run, unmanaged, counts => prices.total(counts)))
    cells
  })
}

fn cost_cell(heading: Str, cycles: Cycles) -> Cell {
  Cell { heading, text: cycles.text().with_commas() }
}

type Rows = all_runs | managed_runs

// Makes a table with a row for each of those runs. `cells` also gets its memory's unmanaged run.
fn Tables.format(self, title: Str, shown: Rows, cells: fn(Run, Run) -> List<Cell>) -> Text {
  // The manager's column is left out where it would only ever say "on".
  has_manager = shown is :all_runs or @style is :race(_)
  var rows = List<List<Cell>>()
  for comparison in @comparisons {
    runs = if shown is :all_runs { comparison.runs() } else { comparison.managed }
    for at, run in runs {
      size = if at == 0 { "{Amount { pages: run.config.frames }}" } else { "" }
      var row: List<Cell> = [Cell { heading: "memory", text: size }]
      if has_manager {
        row.push(Cell { heading: "manager", text: @manager_of(run) })
      }

      rows.push(row + cells(run, comparison.unmanaged))
    }
  }

  headings = rows[0].map(cell => cell.heading)
  lines = [headings] + rows.map(row => row.map(cell => cell.text))
  "{title}\n{unicode.format_table(lines, List.filled(headings.size, Align.right))}"
}

fn Tables.manager_of(self, run: Run) -> Text {
  policy = run.config.policy else return "off"
  if @style is :race(_) { policy.name } else { "on" }
}

// The share of a figure that a run saved, against the run without the manager.
fn saved_cell(run: Run, unmanaged: Run, figure: fn(Counts) -> i128) -> Cell {
  without = figure(unmanaged.counts)
  share = if run.config.policy is none {
    "-"
  } else {
    percent(without - figure(run.counts), without)
  }

  Cell { heading: "saved", text: share }
}

fn percent(part: i128, whole: i128) -> Text {
  if whole == 0 { return "-" }
  digits = (100.0 * F64(part) / F64(whole)).to_fixed(1)
  if digits == "-0.0" { "0.0%" } else { "{digits}%" }
}

fn folding(outcome: Outcome) -> Text {
  var summary = "The winning chain ended with {outcome.winner_contacts.with_noun("contact")}."
  if outcome.traced_moves > 0 {
    mean = F64(outcome.traced_contacts) / F64(outcome.traced_moves)
    summary.add(" The traces average {mean.to_fixed(1)}.")
  }

  "{summary}\n{drawing(outcome.winner_shape)}"
}

// Residues go on even rows and columns, and the bonds between them.
fn drawing(shape: [(Int, Int)]) -> Text {
  var marks = Map<(Int, Int), Str>(), left = 0, right = 0, top = 0, bottom = 0
  for residue, (x, y) in shape {
    marks[(2 * x, 2 * y)] = if protein.is_hydrophobic(residue) { "H" } else { "p" }
    (left, right, top, bottom) = (min(left, x), max(right, x), min(top, y), max(bottom, y))
    (next_x, next_y) = shape.get(residue + 1) else continue
    marks[(x + next_x, y + next_y)] = if y == next_y { "-" } else { "|" }
  }

  var picture = ""
  for line_number in 2 * top..=2 * bottom {
    var line = "  "
    for column in 2 * left..=2 * right { line.add(marks.get((column, line_number)) else " ") }
    picture.add("{line.trim_end()}\n")
  }

  picture
}
