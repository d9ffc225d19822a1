import random
import ./pages { Address }
import ./words/memory { Memory, FlatMemory }
import ./words/protein as word_protein { Chain }
import ./protein { Chains }

// Lists the page of each access. The lattice is at page 0, so those are the parts' numbers too.
type Watched { memory: FlatMemory, accesses: List<(Part, Access)> = [] }

Watched is Memory {
  fn load(edit self, address: Address) -> u32 {
    @accesses.push((address / words_per_page, :load))
    @memory.load(address)
  }

  fn store(edit self, address: Address, value: u32) {
    @accesses.push((address / words_per_page, :store))
    @memory.store(address, value)
  }

  fn discard(edit self, page: Page) { @memory.discard(page) }
}

fn accesses_of(move: Move, cells: [Cell]) -> List<(Part, Access)> {
  var accesses = List<(Part, Access)>()
  each_access(move, cells, (part, access) => accesses.push((part, access)))
  accesses
}

test "a move's accesses are those of the word workload" (seed: u64, first: Cell) {
  word_chain = Chain { record: lattice_words, lattice: 0 }
  var watched = Watched { memory: FlatMemory.new(5) }, word_rng = random.new(seed)
  var chains = Chains.new(1), rng = random.new(seed), cells = List<Cell>()
  word_chain.start(edit watched, first / cell_step)
  expect accesses_of(chains.lay_out(0, first / cell_step), []) == watched.accesses[lattice_words..]

  chances = protein.chances_at(0.4)
  for _ in 0..300 {
    watched.accesses.clear()
    contacts = word_chain.try_move(edit watched, edit word_rng, temperature: 0.4)
    move = chains.try_move(0, edit rng, chances, edit cells)
    expect accesses_of(move, cells) == watched.accesses
    expect contacts == if move.fate is :kept { Int(chains.contacts[0]) } else { none }
  }

  expect chains.shape(0) == word_chain.shape(edit watched)
}
