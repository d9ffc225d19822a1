import random
import ./protein { Chains }

const layout = Layout { records: 0, lattices: 10, traces: 20 }

// Returns how many of the moves went too far for the quick way.
fn check_moves(seed: u64, first: Cell, count: Size) -> Int {
  var chains = Chains.new(1), rng = random.new(seed), far_moves = 0
  _ = chains.lay_out(0, first / protein.cell_step)
  chances = protein.chances_at(0.8)
  for _ in 0..count {
    var cells = List<Cell>(), quick = [Visit(0, :load); max_visits_per_move], slow = copy quick
    move = chains.try_move(0, edit rng, chances, edit cells)
    cells.grow_by(cells_per_read, u16.wrap(rng.next()))
    totals = summarize_any(move, cells, layout, edit slow)
    expect summarize(move, cells, layout, edit quick) == totals
    expect quick[..totals.visits] == slow[..totals.visits]
    far_moves += Int(move.count > 0 and reach_of(move, cells) is none)
  }

  far_moves
}

test "the quick summaries agree with going through every access" (seed: u64, first: Cell) {
  _ = check_moves(seed, first, 300)
}

test "the quick summaries are right on a long run, in which some moves reach far" {
  expect check_moves(each(1, 2, 3), 0, 30_000) > 10
}

// There a step to the right leads to the next page too.
test "the quick summaries are right where a chain lies across the end of a page" {
  for seed in 0..40 {
    _ = check_moves(u64(seed), page_step - 24 * protein.cell_step, 300)
  }
}
