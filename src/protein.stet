// The HP model of a protein: a chain of hydrophobic (H) and polar (P) residues on a square lattice.
// A contact is two H's that touch without being bonded, and a good fold has many.
//
// The simulated program looks cells up in a lattice. This module reaches the same folds by
// comparing all of a chain's cells at once, and logs each move, from which moves.stet works out the
// accesses.
import masks
import random { Rng }

// This is a standard benchmark, whose best fold has 23 contacts.
pub const sequence = "PPHPPHHPPHHPPPPPHHHHHHHHHHPPPPPPHHPPHHPPHPPHHHHH"
pub const length = 48

// The lattice wraps around, and is too wide for a chain to meet itself that way.
const side = 64
pub const lattice_words = side * side

// A cell is its number times cell_step, so that a u16 wraps around just where the lattice does.
pub type Cell = u16
pub const cell_step = 65_536 / lattice_words
pub const row_step = side * cell_step

// Adding one of these to a cell goes right, down, left or up.
pub const directions: [Cell; 4] = [cell_step, row_step, 65_536 - cell_step, 65_536 - row_step]

pub inline fn is_hydrophobic(residue: Int) -> Bool { sequence[residue] == 'H' }
pub inline fn is_residue(number: Int) -> Bool { 0 <= number < length }

inline fn are_adjacent(a: Cell, b: Cell) -> Bool {
  distance = min(a -% b, b -% a)
  (distance == cell_step) | (distance == row_step)
}

pub type Fate = laid_out | target_taken | corner_taken | undone | kept

// A pull move: the leader goes to the target, and drags the residues on one side after it until the
// chain is joined again. The first of those goes to the corner, and each other to where the one two
// ahead of it was. Laying a chain out counts as a move too, with the target as its first cell.
pub data Move {
  chain: u16,
  target: Cell,
  corner: Cell = 0,
  fate: Fate,
  leader: u8 = 0,
  toward: i8 = 1,       // 1 or -1, for the side that's dragged
  count: u8 = 0,        // how many residues moved
  trace_page: u8 = 0,   // which page of the chain's trace a kept move is noted in
  first_cell: u32 = 0,  // its place in the log's cells
}

pub inline fn Move.residue(self, at: Int) -> Int { Int(@leader) + at * Int(@toward) }

// This is the lowest-numbered of the residues that moved.
pub inline fn Move.first_residue(self) -> Int { min(@residue(0), @residue(Int(@count) - 1)) }

// `cells` has where each move's residues were before it, in the order of the sequence.
pub data MoveLog { moves: List<Move> = [], cells: List<Cell> = [] }

// Vector code reads a little way past either end of a chain, and ignores what it finds there.
const margin = 8
const stride = length + 2 * margin

pub type Chains { cells: List<Cell>, pub readonly contacts: List<u8> }

pub fn Chains.new(count: Size) -> Chains {
  Chains { cells: List.filled(stride * (count + 1), 0), contacts: List.filled(count, 0) }
}

// Lays a new chain out in a straight line.
pub fn Chains.lay_out(edit self, chain: u16, first_cell_number: Int) -> Move {
  target = Cell(first_cell_number * cell_step)
  edit cells = @cells.chunk(Int(chain), stride)
  for k in 0..length { cells[margin + k] = target +% u16(k * cell_step) }
  Move { chain, target, fate: :laid_out }
}

// Returns the chance of keeping a move, by the Metropolis rule, for each number of contacts lost.
pub fn chances_at(temperature: F64) -> List<F64> {
  List.filled_by(length, lost => (F64(-lost) / temperature).exp())
}

// Tries one random move, and adds the cells that its residues left to `left_cells`.
pub inline fn Chains.try_move(
  edit self,
  chain: u16,
  edit rng: Rng,
  chances: [F64],
  edit left_cells: List<Cell>,
) -> Move {
  edit cells = @cells[stride * Int(chain)..stride * (Int(chain) + 2)]
  var move = propose(cells, chain, edit rng)
  if move.fate is not :kept { return move }

  var places = [u16(0); length]
  for k in 0..length {
    places[k] = (u16(k) -% u16(move.leader)) *% u16.wrap(move.toward)
  }

  move.count = min(move.count, pulled_count(cells, move, places))
  move.first_cell = u32(left_cells.size)

  // Copying a fixed number of cells needs no branch.
  first = margin + move.first_residue()
  left_cells.extend(cells[first..first + length])
  left_cells.truncate(Int(move.first_cell) + Int(move.count))

  var moved = [Cell(0); length]
  ahead = shifted(cells, -2 * Int(move.toward))
  for k in 0..length {
    (own, vacated) = (cells[margin + k], ahead[k])
    led = if places[k] == 0 { move.target } else { vacated }
    pulled = if places[k] == 1 { move.corner } else { led }
    moved[k] = if places[k] < u16(move.count) { pulled } else { own }
  }

  contacts = count_contacts(moved)
  lost = Int(@contacts[chain]) - contacts
  if lost > 0 and not rng.chance(chances[lost]) { return Move { ..move, fate: :undone } }
  for k in 0..length { cells[margin + k] = moved[k] }
  @contacts[chain] = u8(contacts)
  move
}

// Item k of the result is the cell of residue k + offset.
inline fn shifted(cells: [Cell], offset: Int) -> [Cell] {
  cells[margin + offset..margin + offset + length]
}

// Picks a move. If nothing blocks it, it's :kept so far, and its count is the most that may move.
inline fn propose(cells: [Cell], chain: u16, edit rng: Rng) -> Move {
  require cells.size == 2 * stride

  leader = rng.below(length)
  toward = 2 * rng.below(2) - 1
  here = cells[margin + leader]

  // The leader's target is next to its anchor, and the corner joins that to the cell that it left.
  has_anchor = is_residue(leader - toward)
  (target, corner) = if has_anchor {
    anchored = cells[margin + leader - toward]
    is_level = ((anchored ^ here) & cell_step) != 0
    across = directions[2 * rng.below(2) + Int(is_level)]
    (anchored +% across, here +% across)
  } else {
    next = here +% directions[rng.below(4)]
    (next +% directions[rng.below(4)], next)
  }

  move = Move { chain, target, corner, fate: :kept, leader: u8(leader), toward: i8(toward) }
  is_at_corner = cells[margin + leader + toward] == corner
  moves_alone = (not is_residue(leader + toward)) | (has_anchor & is_at_corner)
  is_target_taken = is_taken(cells, target)
  if is_target_taken | (is_taken(cells, corner) & (not moves_alone)) {
    return Move { ..move, fate: if is_target_taken { :target_taken } else { :corner_taken } }
  }

  to_end = if toward > 0 { length - leader } else { leader + 1 }
  most = if are_adjacent(cells[margin + leader + 2 * toward], corner) { 2 } else { length }
  Move { ..move, count: u8(min(to_end, if moves_alone { 1 } else { most })) }
}

inline fn is_taken(cells: [Cell], cell: Cell) -> Bool {
  own = shifted(cells, 0)
  masks.bitmask_x16(k => (own[k] == cell) | (own[k + 16] == cell) | (own[k + 32] == cell)) != 0
}

// From the third follower on, the pull stops at the first that's next to where the residue ahead of
// it is going. `places` says how far each residue is behind the leader.
inline fn pulled_count(cells: [Cell], move: Move, places: [u16; length]) -> u8 {
  (own, ahead) = (shifted(cells, 0), shifted(cells, -3 * Int(move.toward)))
  var count: u16 = length
  for k in 0..length {
    stays = (places[k] > 2) & are_adjacent(own[k], ahead[k])
    count = min(count, if stays { places[k] } else { u16.max_value() })
  }

  u8(count)
}

// Only an even residue and an odd one can touch, so one of the other kind fills any spare lanes.
fn hydrophobic_residues<n>(parity: Int) -> [Int; n] {
  var lanes = [1 - parity; n], count = 0
  for residue in parity..length by 2 {
    if not is_hydrophobic(residue) { continue }
    lanes[count] = residue
    count += 1
  }

  lanes
}

const even_residues = hydrophobic_residues<16>(0)
const odd_residues = hydrophobic_residues<12>(1)

const hydrophobic_bonds =
  List.filled_by(length - 1, k => Int(is_hydrophobic(k) and is_hydrophobic(k + 1))).sum()

inline fn count_contacts(cells: [Cell; length]) -> Int {
  var evens = [Cell(0); 16], touching = [u16(0); 16], total: u16 = 0
  for k in 0..16 { evens[k] = cells[even_residues[k]] }
  for at in 0..12 {
    odd = cells[odd_residues[at]]
    for k in 0..16 {
      touching[k] += if are_adjacent(evens[k], odd) { 1 } else { 0 }
    }
  }

  for k in 0..16 { total += touching[k] }
  Int(total) - hydrophobic_bonds
}

// Returns each residue's column and row, counted from the first residue's.
pub fn Chains.shape(self, chain: u16) -> List<(Int, Int)> {
  cells = shifted(@cells.chunk(Int(chain), stride), 0)
  var points: List<(Int, Int)> = [(0, 0)]
  for residue in 1..length {
    way = directions.find(cells[residue] -% cells[residue - 1])
    (right, down) = [(1, 0), (0, 1), (-1, 0), (0, -1)][way else panic("a chain stays joined")]
    (column, row) = points[residue - 1]
    points.push((column + right, row + down))
  }

  points
}
