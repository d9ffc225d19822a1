import random
import ./memory { PlainMemory }

const chain = Chain { record: 0, lattice: 1024 }

// Counts the contacts by looking at every pair of residues.
fn contacts_in(shape: [(Int, Int)]) -> Int {
  var contacts = 0
  for i, (x, y) in shape {
    for j in i + 2..shape.size {
      touches = (x - shape[j].0).abs() + (y - shape[j].1).abs() == 1
      if touches and sequence[i] == 'H' and sequence[j] == 'H' { contacts += 1 }
    }
  }

  contacts
}

test "a chain never crosses itself or miscounts its contacts" (seed: u8, first: Cell) {
  var memory = PlainMemory.new(5), rng = random.new(seed)
  chain.start(edit memory, first)
  for _ in 0..100 {
    before = chain.shape(edit memory)
    kept = chain.try_move(edit memory, edit rng, temperature: 0.6)
    shape = chain.shape(edit memory)
    expect Set.of(shape).size == sequence.size
    expect chain.contacts(edit memory) == contacts_in(shape)
    expect if kept is some(contacts) { contacts == contacts_in(shape) } else { shape == before }
  }

  for residue in 0..length {
    expect chain.residue_at(edit memory, chain.cell_of(edit memory, residue)) == residue
  }

  var occupied = 0
  for cell in 0..lattice_words {
    occupied += Int(chain.residue_at(edit memory, cell) is not none)
  }

  expect occupied == length
}

test "a cold chain folds" {
  var memory = PlainMemory.new(5), rng = random.new(1)
  chain.start(edit memory, 0)
  for _ in 0..20_000 { _ = chain.try_move(edit memory, edit rng, temperature: 0.3) }
  expect 14 <= chain.contacts(edit memory) <= 23
}
