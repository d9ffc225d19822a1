import random

// Counts the contacts by looking at every pair of residues.
fn contacts_in(shape: [(Int, Int)]) -> Int {
  var contacts = 0
  for i, (x, y) in shape {
    for j in i + 2..shape.size {
      touches = (x - shape[j].0).abs() + (y - shape[j].1).abs() == 1
      if touches and sequence[i] == 'H' and sequence[j] == 'H' { contacts += 1 }
    }
  }

  contacts
}

test "a chain never crosses itself or miscounts its contacts" (seed: u8, first: Cell) {
  var chains = Chains.new(1), rng = random.new(seed), left_cells = List<Cell>()
  _ = chains.lay_out(0, first / cell_step)
  for _ in 0..100 {
    before = chains.shape(0)
    move = chains.try_move(0, edit rng, chances_at(0.6), edit left_cells)
    shape = chains.shape(0)
    expect Set.of(shape).size == sequence.size
    expect chains.contacts[0] == contacts_in(shape)
    expect move.fate is :kept or shape == before
  }
}

test "a cold chain folds" {
  var chains = Chains.new(1), rng = random.new(1), left_cells = List<Cell>()
  _ = chains.lay_out(0, 0)
  chances = chances_at(0.3)
  for _ in 0..20_000 { _ = chains.try_move(0, edit rng, chances, edit left_cells) }
  expect 14 <= chains.contacts[0] <= 23
}
