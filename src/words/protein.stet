// The HP model of a protein: a chain of hydrophobic (H) and polar (P) residues on a square lattice.
// A contact is two H's that touch without being bonded, and a good fold has many. A chain keeps all
// of its state in a Memory, so folding it is a stream of loads and stores.
import random { Rng }
import ../pages { Address }
import ./memory { Memory }

// This is a standard benchmark, whose best fold has 23 contacts.
pub const sequence = "PPHPPHHPPHHPPPPPHHHHHHHHHHPPPPPPHHPPHHPPHPPHHHHH"
pub const length = 48

// The lattice wraps around, and is too wide for a chain to meet itself that way.
const side = 64
pub const lattice_words = side * side

// A record has each residue's cell and then the number of contacts. The rest is padding.
pub const record_words = 64

pub type Cell = Int where 0 <= it < lattice_words

// Each word of the lattice is 0, or else 1 more than the residue that's there.
pub data Chain { record: Address, lattice: Address }

// Adding one of these to a cell goes right, down, left or up.
const directions = [1, side, lattice_words - 1, lattice_words - side]

fn step(cell: Cell, direction: Int) -> Cell { (cell + direction) % lattice_words }
pub fn is_hydrophobic(residue: Int) -> Bool { sequence[residue] == 'H' }
fn is_residue(number: Int) -> Bool { 0 <= number < length }
fn are_adjacent(a: Cell, b: Cell) -> Bool { directions.any(direction => step(a, direction) == b) }

// Clears the lattice, and lays the chain out on it in a straight line.
pub fn Chain.start<M: Memory>(self, edit memory: M, first: Cell) {
  for cell in 0..lattice_words { memory.store(@lattice + cell, 0) }
  for residue in 0..length { @place(edit memory, residue, step(first, residue)) }
  memory.store(@record + length, 0)
}

pub fn Chain.contacts<M: Memory>(self, edit memory: M) -> Int { memory.load(@record + length) }

fn Chain.cell_of<M: Memory>(self, edit memory: M, residue: Int) -> Cell {
  Cell(memory.load(@record + residue))
}

// Tries one random move, by the Metropolis rule. If it's kept, returns the new number of contacts.
pub fn Chain.try_move<M: Memory>(self, edit memory: M, edit rng: Rng, temperature: F64) -> Int? {
  var pull = try @propose(edit memory, edit rng)
  gain = @exchange(edit memory, edit pull)
  if gain < 0 and not rng.chance((F64(gain) / temperature).exp()) {
    _ = @exchange(edit memory, edit pull)
    return none
  }

  contacts = @contacts(edit memory) + gain
  memory.store(@record + length, u32(contacts))
  contacts
}

// A pull move: the leader goes to a free cell, and drags the residues on one side after it until
// the chain is joined again. `toward` is 1 or -1, for that side.
data Pull { leader: Int, toward: Int, count: Size = 0, cells: [Cell; length] = [0; length] }

fn Pull.residue(self, at: Int) -> Int { @leader + at * @toward }

fn Pull.add(edit self, cell: Cell) {
  @cells[@count] = cell
  @count += 1
}

// Returns none if the move that it picks is blocked.
fn Chain.propose<M: Memory>(self, edit memory: M, edit rng: Rng) -> Pull? {
  var pull = Pull { leader: rng.below(length), toward: 2 * rng.below(2) - 1 }
  here = @cell_of(edit memory, pull.leader)

  // The leader's target is next to its anchor, and the corner joins that to the cell that it left.
  anchor = pull.residue(-1)
  (target, corner) = if is_residue(anchor) {
    anchored = @cell_of(edit memory, anchor)
    is_upright = anchored % side == here % side
    across = directions[2 * rng.below(2) + Int(not is_upright)]
    (step(anchored, across), step(here, across))
  } else {
    next = step(here, directions[rng.below(4)])
    (step(next, directions[rng.below(4)]), next)
  }

  if @residue_at(edit memory, target) is not none { return none }
  pull.add(target)
  if not is_residue(pull.residue(1)) { return pull }
  if @residue_at(edit memory, corner) is some(there) {
    return if is_residue(anchor) and there == pull.residue(1) { pull } else { none }
  }

  pull.add(corner)
  while is_residue(pull.residue(pull.count)) {
    follower = pull.residue(pull.count)
    if are_adjacent(@cell_of(edit memory, follower), pull.cells[pull.count - 1]) { break }
    pull.add(@cell_of(edit memory, pull.residue(pull.count - 2)))
  }

  pull
}

// Makes the move, and returns the contacts gained. The old cells go in the Pull, so a second call
// undoes the first.
fn Chain.exchange<M: Memory>(self, edit memory: M, edit pull: Pull) -> Int {
  targets = pull.cells
  var gain = 0
  for at in 0..pull.count {
    cell = @cell_of(edit memory, pull.residue(at))
    memory.store(@lattice + cell, 0)
    gain -= @contacts_at(edit memory, pull.residue(at), cell)
    pull.cells[at] = cell
  }

  for at in 0..pull.count {
    @place(edit memory, pull.residue(at), targets[at])
    gain += @contacts_at(edit memory, pull.residue(at), targets[at])
  }

  gain
}

fn Chain.place<M: Memory>(self, edit memory: M, residue: Int, cell: Cell) {
  memory.store(@record + residue, u32(cell))
  memory.store(@lattice + cell, u32(residue + 1))
}

fn Chain.residue_at<M: Memory>(self, edit memory: M, cell: Cell) -> Int? {
  word = Int(memory.load(@lattice + cell))
  if word == 0 { none } else { word - 1 }
}

fn Chain.contacts_at<M: Memory>(self, edit memory: M, residue: Int, cell: Cell) -> Int {
  if not is_hydrophobic(residue) { return 0 }

  var contacts = 0
  for direction in directions {
    other = @residue_at(edit memory, step(cell, direction)) else continue
    if is_hydrophobic(other) and (other - residue).abs() > 1 { contacts += 1 }
  }

  contacts
}

// Returns each residue's column and row, counted from the first residue's.
pub fn Chain.shape<M: Memory>(self, edit memory: M) -> List<(Int, Int)> {
  var points: List<(Int, Int)> = [(0, 0)]
  for residue in 1..length {
    from = @cell_of(edit memory, residue - 1)
    to = @cell_of(edit memory, residue)
    way = directions.find_where(direction => step(from, direction) == to)
    (right, down) = [(1, 0), (0, 1), (-1, 0), (0, -1)][way else panic("a chain stays joined")]
    (column, row) = points[residue - 1]
    points.push((column + right, row + down))
  }

  points
}
