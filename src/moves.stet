// The loads and stores that the simulated program makes for a move. It keeps a record of each
// chain's cells and contacts, and a lattice that says which residue is in each cell.
import ./pages { Page, words_per_page }
import ./protein { Cell, Move, cell_step, directions, is_hydrophobic, is_residue, lattice_words }
import ./visit { Access }

pub const record_words = 64

// A trace is a ring of a chain's contacts after each of its latest moves.
pub const trace_words = 4096

pub const lattice_pages = lattice_words / words_per_page

// These are the first pages of the program's three arrays.
pub data Layout { records: Page, lattices: Page, traces: Page }

pub inline fn Layout.record_page(self, chain: u16) -> Page {
  @records + Int(chain) * record_words / words_per_page
}

pub inline fn Layout.lattice_page(self, chain: u16, part: Int) -> Page {
  @lattices + Int(chain) * lattice_pages + part
}

pub inline fn Layout.trace_page(self, chain: u16, part: Int) -> Page {
  @traces + Int(chain) * (trace_words / words_per_page) + part
}

// A move uses parts of its chain. The lattice's pages are the first parts, and the record is last.
pub const record_part = lattice_pages
pub const part_count = record_part + 1
pub type Part = Int where 0 <= it < part_count

pub const page_step = words_per_page * cell_step

pub inline fn part_of(cell: Cell) -> Part { Int(cell) / page_step }

pub inline fn Layout.page(self, chain: u16, part: Part) -> Page {
  if part == record_part { @record_page(chain) } else { @lattice_page(chain, part) }
}

// Makes each of the move's accesses in turn, apart from the store to the trace that follows a kept
// one. `cells` are those of the move's log.
pub inline fn each_access(move: Move, cells: [Cell], make: fn(Part, Access)) {
  if move.fate is :laid_out {
    for residue in 0..protein.length {
      make(record_part, :store)
      make(part_of(move.target +% u16(residue * cell_step)), :store)
    }

    make(record_part, :store)
    return
  }

  // It finds the leader and its anchor, and sees whether the way is clear.
  make(record_part, :load)
  if is_residue(move.residue(-1)) { make(record_part, :load) }
  make(part_of(move.target), :load)
  if move.fate is :target_taken { return }
  if is_residue(move.residue(1)) { make(part_of(move.corner), :load) }
  if move.fate is :corner_taken { return }
  for _ in 0..follower_loads(move) { make(record_part, :load) }

  // It lifts the residues off the lattice and puts them down, and does both again to undo that.
  for pass in 0..if move.fate is :undone { 4 } else { 2 } {
    for at in 0..Int(move.count) {
      cell = if pass is 1 | 2 { new_cell(move, cells, at) } else { old_cell(move, cells, at) }
      make(record_part, if pass % 2 == 0 { :load } else { :store })
      make(part_of(cell), :store)
      if not is_hydrophobic(move.residue(at)) { continue }
      for direction in directions { make(part_of(cell +% direction), :load) }
    }
  }

  if move.fate is :kept {
    make(record_part, :load)
    make(record_part, :store)
  }
}

// Each follower after the first takes two loads, and it takes one to find the residue that stays.
pub inline fn follower_loads(move: Move) -> Int {
  max(2 * (Int(move.count) - 2) + Int(is_residue(move.residue(Int(move.count)))), 0)
}

// These say where the residue that's `at` places behind the leader was, and where it went.
pub inline fn old_cell(move: Move, cells: [Cell], at: Int) -> Cell {
  cells[Int(move.first_cell) + move.residue(at) - move.first_residue()]
}

pub inline fn new_cell(move: Move, cells: [Cell], at: Int) -> Cell {
  vacated = old_cell(move, cells, max(at - 2, 0))
  led = if at == 0 { move.target } else { vacated }
  if at == 1 { move.corner } else { led }
}
